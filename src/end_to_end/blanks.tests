// When the life expectancy and the adjusted rate are left blank, and the reason that is given.
import server/scenarios { run_command }
import /src/helpers { header, header_without_born }
import ./registers { dying, one_in_each_age_group, survivors }
import ./tool { any_data, no_early_deaths, printed, with_tool }

// Norr has 100 residents of each age up to 74, and two of each age from 65 die.
fn without_the_old() -> Text {
  var text = copy header
  for age in 0..75 {
    for i in 0..100 {
      text.add("{age}-{i},2020-01-01,resident,Norr,{2019 - age}-12-31\n")
      if age >= 65 and i < 2 { text.add("{age}-{i},2020-12-15,death,,\n") }
    }
  }

  text
}

test "table says why there's no life table" with scenarios {
  with_tool(() => {
    expect run_command("table small.csv --region Norr --each-year") == printed(
      """
        Life tables, 2020 to 2021

        Region  Period  Ages  Years lived  Deaths  Death rate  Risk  Survivors  Life expectancy  ±  Note
        Norr    2020    0+            0.8       0         0.0                                       widened, and no life table: too little data
        Norr    2021    0+            1.9       0         0.0                                       widened, and no life table: too little data

        Rates are deaths per 100,000 years lived. ± gives a 95% confidence interval.
        Age bands are widened until each has at least 10 deaths and 20 years lived.
        Risk is the chance of dying within the band. Survivors, of 100,000 born, and life expectancy are at its start.
        """,
      stderr: no_early_deaths,
    )
    expect run_command("table small.csv --min-deaths 0").exit_code == 2
  })
}

test "compare leaves figures blank where nobody lived" with scenarios {
  with_tool(() => {
    input = "{header_without_born}a,2020-12-31,birth,X\na,2020-12-31,death,X\n"
    expect run_command("compare - --age-mix register --csv", input: input).stdout.lines()[1]
      == "X,2020,0.0,1,,,,,,no life table: too little data"
  })
}

test "a file that leaves out the old gets no life expectancy or adjusted rate" with scenarios {
  with_tool(() => {
    expect run_command("compare - --region Norr --csv", input: without_the_old()).stdout.lines()[1]
      == "Norr,2020,7514.5,20,266.2,,,,,no life table: too few aged 90+ in all regions"
  })
}

test "too few aged 90+ is the reason, even if a band of all regions is also too wide"
    with scenarios {
  under_90 = one_in_each_age_group("n", ["Norr"]).lines()[..19].join("\n")
  input = "{header}{under_90}\nn72,2020-06-01,death,,\nn82,2020-12-10,death,,"
  with_tool(() => {
    expect run_command("compare - {any_data}", input: input) == printed("""
      region,period,years_lived,deaths,crude_rate,adjusted_rate,adjusted_rate_margin,life_expectancy,life_expectancy_margin,note
      Norr,2020,18.4,2,10873.8,,,,,no life table: too few aged 90+ in all regions
      All regions,2020,18.4,2,10873.8,,,,,no life table: too few aged 90+ in all regions
      """)
  })
}

test "nobody gets figures if a band of all regions together is 0 to 54" with scenarios {
  input = header + one_in_each_age_group("n", ["Norr"]) + """
    n52,2020-06-01,death,,
    n72,2020-09-01,death,,
    n87,2020-12-10,death,,
    """
  with_tool(() => {
    expect run_command("compare - {any_data}", input: input) == printed("""
      region,period,years_lived,deaths,crude_rate,adjusted_rate,adjusted_rate_margin,life_expectancy,life_expectancy_margin,note
      Norr,2020,20.1,3,14952.9,,,,,no life table: too little data in the whole file
      All regions,2020,20.1,3,14952.9,,,,,no life table: too little data in the whole file
      """)
  })
}

test "each year's bands are judged by themselves, and 1 to 54 is too wide" with scenarios {
  input = header + one_in_each_age_group("n", ["Norr"]) + """
    n48,2020-01-01,resident,Norr,1971-12-01
    n73,2020-01-01,resident,Norr,1946-12-01
    n47,2020-06-01,death,,
    n72,2020-09-01,death,,
    n87,2020-12-10,death,,
    a,2021-01-01,birth,Norr,
    b,2021-03-01,birth,Norr,
    b,2021-03-20,death,,
    n52,2021-04-01,death,,
    n73,2021-08-01,death,,
    n82,2021-12-03,death,,
    """
  with_tool(() => {
    expect run_command("table - --each-year --region Norr {any_data}", input: input) == printed("""
      region,period,ages,years_lived,deaths,death_rate,risk_of_dying,survivors,life_expectancy,life_expectancy_margin,note
      Norr,2020,0 to 49,11.4,1,8742.2,0.98736,100000,11.37,21.51,widened
      Norr,2020,50 to 74,5.7,1,17610.9,0.98776,1264,5.67,10.92,widened
      Norr,2020,75+,5.0,1,20201.9,1.00000,15,4.95,9.70,widened
      Norr,2021,0,1.1,1,95117.2,,,,,no life table: too little data in the whole file
      Norr,2021,1 to 54,11.2,1,8897.7,,,,,"widened, and no life table: too little data in the whole file"
      Norr,2021,55 to 74,3.6,1,27945.7,,,,,"widened, and no life table: too little data in the whole file"
      Norr,2021,75+,3.9,1,25524.1,,,,,"widened, and no life table: too little data in the whole file"
      """)
  })
}

test "a band of 0 to 49 passes, and a region with two expected deaths is too small" with scenarios {
  input =
    header + one_in_each_age_group("n", ["Norr"]) + one_in_each_age_group("s", ["Söder"]) + """
      n72,2020-09-01,death,,
      n87,2020-12-10,death,,
      s47,2020-06-01,death,,
      s82,2020-10-05,death,,
      """
  with_tool(() => {
    expect run_command("compare - --region Norr --region 'All regions' {any_data}", input: input)
      == printed("""
        region,period,years_lived,deaths,crude_rate,adjusted_rate,adjusted_rate_margin,life_expectancy,life_expectancy_margin,note
        Norr,2020,20.6,2,9685.8,,,,,no life table: too small a population
        All regions,2020,40.9,4,9788.3,8085.1,8944.5,20.27,32.58,"widened: 0 to 49, 50 to 74, 75 to 84, 85+"
        """)
  })
}

test "a region with too few expected deaths is blank, however many died there" with scenarios {
  input = header
    + survivors(1, "Holmen")
    + dying([47, 72, 87], "Holmen")
    + survivors(6, "Staden")
    + dying([47, 47, 72, 72, 87, 87], "Staden")
    + survivors(3, "Viken")
    + dying([47, 77], "Viken")
  with_tool(() => {
    expect run_command("compare - {any_data}", input: input) == printed("""
      region,period,years_lived,deaths,crude_rate,adjusted_rate,adjusted_rate_margin,life_expectancy,life_expectancy_margin,note
      Holmen,2020,23.8,3,12603.5,,,,,no life table: too small a population
      Staden,2020,131.8,6,4552.3,4280.8,3699.1,29.83,28.11,"widened: 0 to 49, 50 to 74, 75+"
      Viken,2020,65.0,2,3078.5,,,,,no life table: too little data in old age
      All regions,2020,220.6,11,4987.0,4560.1,2964.6,26.41,19.68,"widened: 0 to 49, 50 to 74, 80+"
      """)
  })
}
