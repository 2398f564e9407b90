// Years whose deaths jump are refused, or warned of.
import server/scenarios { run_command }
import /src/helpers { header_with_sex }
import ./registers { NearYear, with_deaths }
import ./tool { any_data, deaths_jump, printed, with_tool }

// These are on both sides of each limit.
table Toll | deaths: Int {
  hundred  | 100
  fifty    | 50
  fewer    | 49
  almost   | 99
  odd      | 101
  nobody   | 0
}

table View  | options: Str {
  whole     | ""
  one_town  | "--region Ö1"
  by_sex    | "--by-sex"
  one_group | "--group Län=Ö0,Ö2 --region Län --by-sex"
}

fn expected_jump(tolls: [Toll], first: Int, last: Int) -> Text? {
  for year in first..last {
    (a, b) = (tolls[year - 2020].deaths, tolls[year - 2019].deaths)
    if (a >= 100 and F64(b) < F64(a) / 2.0) or (b >= 100 and F64(a) < F64(b) / 2.0) {
      return "{a} in {year} to {b} in {year + 1}"
    }
  }

  none
}

test "a sample whose last year's deaths haven't been delivered is refused" with scenarios {
  with_tool(() => {
    rows = run_command("sample --people 20000 --from 2023").stdout.lines().map(row => copy row)
    input = rows.filter(row => not (row.contains(",2024-") and row.contains(",death,"))).join("\n")
    deaths = input.count(",death,")
    expect run_command("compare -", input: input) == deaths_jump("{deaths} in 2023 to 0 in 2024")
  })
}

test "the deaths jump if a year has 100, and the next or the one before has under half as many"
    with scenarios {
  command = each("compare - {any_data}", "table - --each-year --from 2020 {any_data}")
  with_tool(() => {
    expect run_command(command, input: with_deaths([100, 49]))
      == deaths_jump("100 in 2020 to 49 in 2021")
    expect run_command(command, input: with_deaths([1, 50, 101, 0]))
      == deaths_jump("50 in 2021 to 101 in 2022")
  })
}

test "the deaths don't jump from 100 to 50, or from 99 to none" with scenarios {
  with_tool(() => {
    expect run_command("compare - {any_data}", input: with_deaths([100, 50])) == printed("""
      region,period,years_lived,deaths,crude_rate,adjusted_rate,adjusted_rate_margin,life_expectancy,life_expectancy_margin,note
      Norr,2020 to 2021,231.2,150,64885.7,55907.5,12966.5,1.99,0.71,"widened: 0 to 49, 50 to 74, 75 to 84, 90+"
      All regions,2020 to 2021,231.2,150,64885.7,55907.5,12966.5,1.99,0.71,"widened: 0 to 49, 50 to 74, 75 to 84, 90+"
      """)
    expect run_command("compare - {any_data}", input: with_deaths([99, 0])).stderr == ""
  })
}

test "with --to, and in changes, a jump in the deaths is only a warning" with scenarios {
  input = with_deaths([1, 0, 100])
  warning = "lifetables: warning: the deaths go from 0 in 2021 to 100 in 2022\n"
  with_tool(() => {
    expect run_command("compare - --to 2022 {any_data}", input: input) == printed(
      """
        region,period,years_lived,deaths,crude_rate,adjusted_rate,adjusted_rate_margin,life_expectancy,life_expectancy_margin,note
        Norr,2020 to 2022,357.7,101,28239.4,24747.8,6954.5,4.43,1.89,"widened: 0 to 49, 50 to 74, 75 to 84, 90+"
        All regions,2020 to 2022,357.7,101,28239.4,24747.8,6954.5,4.43,1.89,"widened: 0 to 49, 50 to 74, 75 to 84, 90+"
        """,
      stderr: warning,
    )
    expect run_command("changes - --csv", input: input) == printed(
      """
        region,year,opening,births,moved_in,immigrated,deaths,moved_out,emigrated,closing
        Norr,2020,122,0,0,0,1,0,0,121
        Norr,2021,121,1,0,0,0,0,0,122
        Norr,2022,122,0,0,0,100,0,0,22
        All regions,2020,122,0,0,0,1,0,0,121
        All regions,2021,121,1,0,0,0,0,0,122
        All regions,2022,122,0,0,0,100,0,0,22
        """,
      stderr: warning,
    )
  })
}

test "the earliest jump in the table's years is refused or warned of, whatever is printed" (
  tolls: [Toll; 3],
  from: NearYear?,
  to: NearYear,
  view: View,
) with scenarios {
  // Each year also has a death abroad, which doesn't count, and a sex that changes.
  var input = copy header_with_sex
  for at, toll in tolls {
    year = 2020 + at
    input.add("a{at},2020-01-01,resident,Ö{at},1950-01-01,F\n")
    input.add("a{at},2020-01-01,emigration,,,\na{at},{year}-12-01,death,,,M\n")
    for i in 0..toll.deaths {
      input.add("{at}-{i},2020-01-01,resident,Ö{i % 3},1940-01-01,{i % 2 + 1}\n")
      input.add("{at}-{i},{year}-{if i % 2 == 0 { "01-01" } else { "12-31" }},death,,,\n")
    }
  }

  first = from else 2020
  options = "{view.options} {from.map(year => "--from {year}") else ""}"
  with_tool(() => {
    for (command, last) in [
      ("compare -", 2022),
      ("table - --each-year", 2022),
      ("changes -", 2022),
      ("lived -", 2022),
      ("compare - --to {max(first, to)}", max(first, to)),
      ("table - --to 2022", 2022),
    ] {
      result = run_command("{command} {options}", input: input)
      jump = expected_jump(tolls, first, last)
      if jump is some(words) and command is "compare -" | "table - --each-year" {
        expect result == deaths_jump(words)
        continue
      }

      // The warnings about the deaths abroad and the sexes come before it.
      expect result.exit_code == 0 and result.stdout != ""
      expect result.stderr.cut_text("lifetables: warning: the deaths go from ").1
        == jump.map(words => "{words}\n")
    }
  })
}
