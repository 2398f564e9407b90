// Without --to, `table` and `compare` need an entry in the December of each year.
import server/scenarios { run_command }
import /src/helpers { header }
import ./registers { NearYear, death_before_50, december_2020, extract, february_2021 }
import ./tool { no_december, printed, run_on_extract, with_tool }

const ends_in_february = "lifetables: warning: the last entry is dated 2021-02-15, and those resident then are counted to the end of 2021\n"

type StrayYear = Int where 1800 <= it <= 2200

table Day      | text: Str {
  new_year     | "01-01"
  mid_february | "02-15"
  november_end | "11-30"
  december_1   | "12-01"
  year_end     | "12-31"
}

// The last two leave no trace in any table.
type Happening = birth | immigration | move | emigration | death | new_address | death_abroad

// Returns one person's rows. Those that only lead up to the happening are dated 2020-01-01.
fn Happening.rows(self, id: Str, date: Str) -> List<Text> {
  resident = "{id},2020-01-01,resident,Söder,1950-12-24"
  match self {
    :birth => ["{id},{date},birth,Norr,"]
    :immigration => ["{id},{date},immigration,Öst,2019-12-31"]
    :move => [resident, "{id},{date},move,Norr,"]
    :emigration => [resident, "{id},{date},emigration,,"]
    :death => [resident, "{id},{date},death,,"]
    :new_address => [resident, "{id},{date},move,Söder,"]
    :death_abroad => [resident, "{id},2020-01-01,emigration,,", "{id},{date},death,,"]
  }
}

test "table and compare refuse the earliest year that has no entry in December" with scenarios {
  command = each("compare", "table --from 2020 --each-year")
  with_tool(() => {
    expect run_on_extract(command, [december_2020, february_2021]) == no_december(2021)
    expect run_on_extract(command, [december_2020, "x,2042-12-02,birth,Norr,"]) == no_december(2021)
    expect run_on_extract(command, [
      "s,2020-11-30,immigration,Söder,1990-05-05", "t,2021-01-04,birth,Norr,",
      "p82,2021-12-15,death,,",
    ]) == no_december(2020)
  })
}

test "a December entry counts in a region that isn't printed" with scenarios {
  with_tool(() => {
    expect run_on_extract("compare --region Norr --csv", [december_2020]) == printed("""
      region,period,years_lived,deaths,crude_rate,adjusted_rate,adjusted_rate_margin,life_expectancy,life_expectancy_margin,note
      Norr,2020,20.1,2,9938.8,,,,,no life table: too little data in the whole file
      """)
  })
}

test "a year before --from needs no entry in December" with scenarios {
  with_tool(() => {
    expect run_on_extract("table --from 2021 --region Norr --csv", [
      "p77,2021-03-01,death,,", "p92,2021-12-15,death,,",
    ])
      == printed("""
        region,period,ages,years_lived,deaths,death_rate,risk_of_dying,survivors,life_expectancy,life_expectancy_margin,note
        Norr,2021,0 to 79,15.2,1,6600.1,,,,,"widened, and no life table: nobody aged 0"
        Norr,2021,80+,3.0,1,33882.2,,,,,"widened, and no life table: nobody aged 0"
        """)
  })
}

test "with --to, a year that has no entry in December only gets a warning" with scenarios {
  with_tool(() => {
    expect run_on_extract("compare --to 2021 --region Norr --csv", [december_2020, february_2021])
      == printed(
        """
          region,period,years_lived,deaths,crude_rate,adjusted_rate,adjusted_rate_margin,life_expectancy,life_expectancy_margin,note
          Norr,2020 to 2021,38.2,3,7846.4,,,,,no life table: too little data in the whole file
          """,
        stderr: ends_in_february,
      )

    rows: List<Text> = [death_before_50, december_2020, february_2021]
    expect run_on_extract("compare --to 2021 --region Norr --csv", rows).stdout.lines()[1]
      == `Norr,2020 to 2021,36.6,4,10914.4,9162.2,10035.0,19.37,31.51,"widened: 0 to 49, 50 to 74, 75 to 84, 85+"`
  })
}

test "changes shows where a file ends" with scenarios {
  with_tool(() => {
    expect run_command("changes - --csv", input: extract([december_2020, february_2021]))
      == printed(
        """
          region,year,opening,births,moved_in,immigrated,deaths,moved_out,emigrated,closing
          Norr,2020,21,0,0,0,2,0,0,19
          Norr,2021,19,0,0,0,1,0,0,18
          Söder,2020,0,0,0,1,0,0,0,1
          Söder,2021,1,0,0,0,0,0,0,1
          All regions,2020,21,0,0,1,2,0,0,20
          All regions,2021,20,0,0,0,1,0,0,19
          """,
        stderr: ends_in_february,
      )
  })
}

test "without --to, the tables are those of --to if every year has a December, and else refused" (
  happenings: List<(NearYear, Day, Happening)>,
  from: NearYear?,
  is_yearly: Bool,
  is_one_region: Bool,
) with scenarios {
  var rows: List<Text> = [death_before_50], decembers = Set<Int>(), last = 2020
  for i, (year, day, happening) in happenings {
    rows.append(happening.rows("h{i}", "{year}-{day.text}"))
    if day.text.starts_with("12-") { decembers.add(year) }
    last = max(last, year)
  }

  var missing: Int? = none
  for year in reverse (from else 2020)..last + 1 {
    if not decembers.has(year) { missing = year }
  }

  var options = "--csv"
  if from is some(year) { options.add(" --from {year}") }
  if is_one_region { options.add(" --region Norr") }
  method = if is_yearly { "{options} --each-year" } else { options }

  with_tool(() => {
    for command in ["table", "compare", "compare --age-mix register"] {
      vouched = run_on_extract("{command} {method} --to {last}", rows)
      expect vouched.exit_code == if (from else 2020) <= last { 0 } else { 2 }
      expect run_on_extract("{command} {method}", rows)
        == (missing.map(year => no_december(year)) else vouched)
    }

    for command in ["changes", "lived"] {
      expect run_command("{command} - {options}", input: extract(rows))
        == run_command("{command} - {options} --to {last}", input: extract(rows))
    }
  })
}

test "the refusal of a stray early year says to give both ends" with scenarios {
  input = header + """
    1,2020-01-01,immigration,Norr,1950-03-01
    2,2002-03-01,birth,Norr,
    1,2020-12-05,death,,
    """
  with_tool(() => {
    expect run_command("compare -", input: input) == no_december(2002)
  })
}

test "following a refusal's advice leaves out a stray date, on either side" (year: StrayYear)
    with scenarios {
  command = each("table", "compare")
  input = header + """
    a,2020-01-01,immigration,Norr,1950-03-01
    b,2020-12-05,birth,Norr,
    a,2021-12-05,death,,
    """
  with_tool(() => {
    for stray in [year, 2019, 2022] {
      with_stray = "{input}\nx,{stray}-06-15,birth,Norr,"
      advice = run_command("{command} -", input: with_stray).stderr
      var options = ""
      if advice.contains("--from") { options.add(" --from 2020") }
      if advice.contains("--to") { options.add(" --to 2021") }

      title = run_command("{command} - {options}", input: with_stray).stdout.lines()[0]
      expect title.ends_with(", 2020 to 2021")
    }
  })
}
