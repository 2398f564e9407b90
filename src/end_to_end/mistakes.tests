// How a file is read, and how its mistakes are reported.
import server/scenarios { run_command }
import /src/helpers { header }
import ./registers { small }
import ./tool { printed, refused, with_tool }

test "a file with mistakes ends with 1, and prints no table" with scenarios {
  with_tool(() => {
    expect run_command("changes -", input: "{small}\nann,2021-12-03,move,Norr,")
      == refused(1, "line 9: the person has already died (the entry before is on line 8)")
    expect run_command("changes -", input: small + "\nx".repeat(22)).stderr
      .ends_with("lifetables: and 2 more problems\n")
  })
}

test "a resident who was born that day is told to have a birth entry" with scenarios {
  start = "{header}1,2020-01-01,resident,Norr,1950-03-01\n2,2020-01-01,resident,Norr"
  with_tool(() => {
    expect run_command("changes -", input: "{start},2020-01-01")
      == refused(1, "line 3: somebody born on that day needs a birth entry")
    expect run_command("changes -", input: "{start},2020-01-02")
      == refused(1, "line 3: the person wasn't born yet")
  })
}

test "two ditto marks are both mistakes, and don't hide the rows between them" with scenarios {
  input = """
    person,date,event,region,born,note
    a,2020-01-01,resident,Norr,1940-03-01,checked
    b,2020-01-01,resident,Norr,1950-03-01,"
    a,2020-05-01,death,,,
    c,2020-12-01,birth,Norr,,"
    """
  with_tool(() => {
    expect run_command("changes - --csv", input: input)
      == refused(1, "line 3: a quote isn't closed\nlifetables: line 5: a quote isn't closed")
    expect run_command("changes -", input: input.replace("death", "dead")).stderr.lines() == [
      "lifetables: line 3: a quote isn't closed",
      "lifetables: line 4: the event has to be resident, birth, immigration, move, emigration or death",
      "lifetables: line 5: a quote isn't closed",
    ]
  })
}

test "a cell may have quoted commas and doubled quotes" with scenarios {
  input = [
    `person,date,event,region,born,note`,
    `a,2020-01-01,resident,"Norr, inre",1940-03-01,"said ""ditto"", twice"`,
    `b,2020-01-01,resident,"Norr, inre",1950-03-01,""""`,
    `a,2020-05-01,death,,,""`,
    `c,2020-12-01,birth,"Norr, inre",,""""`,
  ].join("\n")
  with_tool(() => {
    expect run_command("changes - --csv", input: input) == printed("""
      region,year,opening,births,moved_in,immigrated,deaths,moved_out,emigrated,closing
      "Norr, inre",2020,2,1,0,0,1,0,0,2
      All regions,2020,2,1,0,0,1,0,0,2
      """)
  })
}

test "a damaged file is reported on or refused, and never crashes the program" (
  position: u16,
  new_byte: u8?,
) with scenarios {
  var input = copy small.bytes
  index = Int(position) % input.size
  if new_byte is some(byte) { input[index] = byte } else { input.truncate(index) }
  with_tool(() => {
    scenarios.write_file("damaged.csv", input)
    result = run_command("compare damaged.csv --from 2020 --to 2021 --min-deaths 1 --min-years 1")
    expect result.exit_code <= 2 and result.stdout.is_empty() == (result.exit_code != 0)
  })
}
