// Which years a table has, and when the program refuses to guess them.
import server/scenarios { run_command }
import /src/helpers { header, header_without_born }
import ./registers { NearYear, late_residents, small }
import ./tool { printed, refused, two_openings, with_tool }

test "--help says which year is the first without --from" with scenarios {
  command = each("changes", "lived", "table", "compare")
  with_tool(() => {
    expect run_command("{command} --help").stdout.contains(
      "the first year, if not that of the resident entries, or with none, the first in the file"
    )
  })
}

test "--from can't be before the latest resident entry" with scenarios {
  with_tool(() => {
    input = "{small}\neva,2021-01-01,resident,Norr,1980-05-05"
    expect run_command("changes - --from 2021 --region Norr --csv", input: input) == printed("""
      region,year,opening,births,moved_in,immigrated,deaths,moved_out,emigrated,closing
      Norr,2021,2,0,0,1,0,0,0,3
      """)
    expect run_command("changes - --from 2020", input: input)
      == refused(2, "--from can't be before 2021, when the residents were listed")
  })
}

test "resident entries of more than one year are refused, unless there's a --from" with scenarios {
  with_tool(() => {
    for command in ["changes", "lived", "table", "compare"] {
      expect run_command("{command} - --csv", input: late_residents)
        == two_openings("2020 (line 2)", "2022 (line 6)")
    }

    expect run_command("changes - --from 2022 --csv", input: late_residents) == printed("""
      region,year,opening,births,moved_in,immigrated,deaths,moved_out,emigrated,closing
      Norr,2022,2,0,0,0,0,1,0,1
      Söder,2022,2,0,1,0,0,0,0,3
      All regions,2022,4,0,1,0,0,1,0,4
      """)
  })
}

test "two opening years are each named by their lowest resident line" with scenarios {
  input = header + """
    a,2022-12-01,move,Söder,
    b,2020-01-01,resident,Norr,1950-03-01
    a,2020-01-01,resident,Norr,1960-03-01
    c,2022-01-01,resident,Norr,1970-03-01
    """
  with_tool(() => {
    expect run_command("lived -", input: input) == two_openings("2020 (line 3)", "2022 (line 5)")
  })
}

test "without --from, the tables start with every resident, or the two years are named" (
  first: (NearYear, Bool),
  others: List<(NearYear, Bool)>,
) with scenarios {
  // The moves come first in the file, so people aren't met in the order of their resident lines.
  people = [first] + others
  var rows: List<Text> = ["z,2022-12-01,birth,Norr,"], first_lines = Map<Int, Int>()
  for id, (_, does_move) in people {
    if does_move { rows.push("{id},2022-06-01,move,Söder,") }
  }

  for id, (year, _) in people {
    rows.push("{id},{year}-01-01,resident,Norr,1950-01-01")
    _ = first_lines.get_or_insert(year, rows.size + 1)
  }

  years = first_lines.keys().sorted()
  (earliest, latest) = (years[0], years[years.size - 1])
  input = header + rows.join("\n")
  with_tool(() => {
    chosen = run_command("changes - --from {latest}", input: input)
    expect chosen.exit_code == 0
    expect run_command("changes -", input: input)
      == if earliest == latest {
        chosen
      } else {
        two_openings(
          "{earliest} (line {first_lines[earliest]})",
          "{latest} (line {first_lines[latest]})",
        )
      }
  })
}

test "the years aren't guessed from a stray date" with scenarios {
  with_tool(() => {
    input = "{small}\ncia,9999-12-31,death,,"
    expect run_command("changes -", input: input) == refused(
      2,
      "the dates jump from 2021 (line 8) to 9999 (line 9). Correct them, or give --from and --to",
    )
    expect run_command("changes - --to 2021", input: input) == run_command("changes small.csv")

    early = "{header_without_born}a,0202-01-01,birth,X\nb,2020-01-01,birth,X"
    expect run_command("changes -", input: early).exit_code == 2
    expect run_command("changes - --from 2020", input: early).exit_code == 0
  })
}

test "the years aren't guessed from a stray date in a resident entry" with scenarios {
  with_tool(() => {
    input = "{small}\neva,2202-01-01,resident,Norr,1980-05-05"
    expect run_command("changes -", input: input) == refused(
      2,
      "the dates jump from 2021 (line 8) to 2202 (line 9). Correct them, or give --from and --to",
    )

    // The dates alone don't say which side of the jump is the mistake.
    early = "{small}\neva,0202-01-01,resident,Norr,0180-05-05"
    expect run_command("changes -", input: early).exit_code == 2
    expect run_command("changes - --from 2020", input: early).exit_code == 0
  })
}

test "the years are guessed across 115 years, and no more" with scenarios {
  with_tool(() => {
    start = "{header_without_born}a,1900-01-01,birth,X\n"
    expect run_command("changes -", input: "{start}b,2015-12-31,birth,X").exit_code == 0
    expect run_command("changes -", input: "{start}b,2016-01-01,birth,X") == refused(
      2,
      "the dates jump from 1900 (line 2) to 2016 (line 3). Correct them, or give --from and --to",
    )
  })
}

test "a stray date's refusal names the line of a year's first person, and not its lowest"
    with scenarios {
  input = header + """
    a,2020-01-01,resident,Norr,1950-03-01
    b,2021-05-01,birth,Norr,
    a,2021-12-01,move,Söder,
    b,9999-12-31,death,,
    """
  with_tool(() => {
    expect run_command("changes -", input: input) == refused(
      2,
      "the dates jump from 2021 (line 4) to 9999 (line 5). Correct them, or give --from and --to",
    )
  })
}
