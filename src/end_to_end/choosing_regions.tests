// Which rows --region chooses, and in what order.
import server/scenarios { run_command }
import /src/helpers { header, header_with_sex }
import ./registers { municipalities, small, with_sex }
import ./tool { printed, with_tool }

// With Lund and Malmö grouped as Lund, these are all that have rows.
table Choice | title: Str    | other_spelling: Str {
  region     | "Halmstad"    | "HALMSTAD"
  newcomer   | "Varberg"     | " varberg "
  group      | "Lund"        | "lund"
  totals     | "All regions" | "all Regions"
}

test "years and regions can be chosen, and the table can be CSV" with scenarios {
  with_tool(() => {
    expect run_command("changes - --from 2021 --region SÖDER --csv", input: small) == printed("""
      region,year,opening,births,moved_in,immigrated,deaths,moved_out,emigrated,closing
      Söder,2021,2,0,0,0,1,0,1,0
      """)
  })
}

test "spaces around a name don't matter, even for the totals" with scenarios {
  name = each("Söder", "All regions")
  space = each(" ", "\u{a0}")
  with_tool(() => {
    expect run_command("changes small.csv --region '{space}{name}{space}'")
      == run_command("changes small.csv --region '{name}'")
  })
}

test "a region that's chosen twice is printed once, where it was first chosen" with scenarios {
  input = header + """
    1,2020-01-01,resident,Norr,1950-03-01
    2,2020-01-01,resident,Söder,1940-03-01
    1,2020-06-01,move,Söder,
    2,2020-12-05,death,,
    """
  chosen =
    "--region Söder --region 'All regions' --region Norr --region söder --region 'all regions'"
  with_tool(() => {
    expect run_command("changes - --csv {chosen}", input: input) == printed("""
      region,year,opening,births,moved_in,immigrated,deaths,moved_out,emigrated,closing
      Söder,2020,1,0,1,0,1,0,0,1
      All regions,2020,2,0,1,0,1,1,0,1
      Norr,2020,1,0,0,0,0,1,0,0
      """)
  })
}

test "a group of every region and the totals are both printed" with scenarios {
  chosen = "--group Riket=Norr,Söder --region Riket --region 'All regions' --to 2020 --csv"
  with_tool(() => {
    expect run_command("changes small.csv {chosen}").stdout.lines()[1..]
      == ["Riket,2020,2,1,0,0,0,0,0,3", "All regions,2020,2,1,0,0,0,0,0,3"]
  })
}

test "the chosen rows are those of the whole table, each once and in the options' order" (
  first: Choice,
  others: List<(Choice, Bool)>,
  is_by_sex: Bool,
) with scenarios {
  var chosen = "--region '{first.title}'", wanted: List<Choice> = [first]
  for (choice, is_respelled) in others {
    chosen.add(" --region '{if is_respelled { choice.other_spelling } else { choice.title }}'")
    if not wanted.has(choice) { wanted.push(choice) }
  }

  input = header_with_sex + with_sex("{municipalities.trim_prefix(header)}\n", "F")
  options = "--csv --to 2021 --group Lund=Lund,Malmö {if is_by_sex { "--by-sex" } else { "" }}"
  with_tool(() => {
    for command in ["changes", "lived", "table", "compare --each-year"] {
      whole = run_command("{command} - {options}", input: input).stdout
      rows =
        wanted.flat_map(choice => whole.lines().filter(row => row.starts_with("{choice.title},")))
      expect rows.size >= wanted.size
      expect run_command("{command} - {options} {chosen}", input: input).stdout.lines()[1..] == rows
    }
  })
}
