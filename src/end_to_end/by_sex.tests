// What --by-sex reads and prints, including "Women less men".
import server/scenarios { run_command }
import /src/helpers { header, header_with_sex }
import ./registers { one_in_each_age_group, two_regions, with_sex }
import ./tool { any_data, no_december, no_early_deaths, printed, refused, with_tool }

// Person 2 is a man whose later entries say F.
const both_sexes = header_with_sex + """
  1,2020-01-01,resident,Skåne,1941-07-01,F
  2,2020-01-01,resident,Skåne,1990-02-03, m 
  3,2020-03-15,birth,Skåne,,k
  2,2020-06-01,emigration,,,F
  1,2020-10-01,move,Halland,,
  4,2020-11-05,immigration,Skåne,1975-05-05,1
  2,2021-02-01,immigration,Skåne,,F
  5,2021-04-04,birth,Halland,,2
  1,2021-12-02,death,,,F
  """

// Söder has few men. Only a man's entry is dated in December.
fn few_men_in_the_south() -> Text {
  var text = copy header_with_sex
  for (prefix, region, sex) in [("a", "Norr", "F"), ("b", "Norr", "M"), ("c", "Söder", "F")] {
    text.add("{prefix}-twin,2020-01-01,resident,{region},2019-12-20,{sex}\n")
    text.add(with_sex(one_in_each_age_group(prefix, [region], :june), sex))
  }

  for id, (region, sex, born, died) in [
    ("Norr", "F", 1972, "03-01"),
    ("Norr", "F", 1942, "05-10"),
    ("Norr", "F", 1927, "09-01"),
    ("Norr", "M", 1997, "04-01"),
    ("Norr", "M", 1972, "08-01"),
    ("Norr", "M", 1952, "02-10"),
    ("Norr", "M", 1937, "12-05"),
    ("Söder", "F", 1952, "07-01"),
    ("Söder", "F", 1932, "10-01"),
    ("Söder", "M", 1967, "11-01"),
  ] {
    text.add("{id},2020-01-01,resident,{region},{born}-06-15,{sex}\n{id},2020-{died},death,,,\n")
  }

  text + "d,2020-01-01,resident,Söder,1987-06-15,M\ne,2020-01-01,resident,Söder,1962-06-15,M\n"
}

fn other_sex(people: Str, line: Int) -> Text {
  "lifetables: warning: {people} a later entry with the other sex, first on line {line}. The sex in a person's first entry is used\n"
}

test "--by-sex refuses an unknown sex, a first entry with none and a file with no such column"
    with scenarios {
  command = each("changes", "lived", "table", "compare")
  start = "{header_with_sex}1,2020-01-01,resident,Skåne,1941-07-01,F\n"
  with_tool(() => {
    expect run_command("{command} - --by-sex", input: "{start}1,2020-12-02,death,,,X")
      == refused(1, "line 3: the sex has to be F, K or 2 for a woman, or M or 1 for a man")
    expect run_command(
      "{command} - --by-sex",
      input: "{start}2,2020-12-02,move,Halland,,M\n2,2020-03-15,birth,Skåne,,",
    ) == refused(1, "line 4: a person's first entry needs their sex, in the sex column")
    expect run_command("{command} small.csv --by-sex")
      == refused(1, "line 1: the header has no sex column")
  })
}

test "the sex column changes nothing without --by-sex, whatever it holds" with scenarios {
  command = each("changes", "lived", "table", "compare")
  input = header_with_sex + with_sex(two_regions().trim_prefix(header), each("F", "", "?"))
  with_tool(() => {
    expect run_command("{command} -", input: input) == run_command("{command} two.csv")
  })
}

test "one warning counts the people whose sex changes, in any year and region" with scenarios {
  // Neither the first person in the file nor the earliest such entry has the lowest line.
  input = header_with_sex + """
    a,2020-01-01,resident,Norr,1950-01-01,F
    b,2022-06-01,move,Norr,,F
    a,2020-03-01,move,Söder,,M
    b,2021-06-01,move,Öst,,F
    b,2020-01-01,resident,Söder,1950-01-01,M
    a,2020-12-01,death,,,F
    c,2020-02-01,birth,Norr,,K
    c,2022-12-02,death,,,2
    """
  command =
    each("changes", "lived --to 2020", "table --region Öst --from 2022", "compare --to 2021")
  with_tool(() => {
    expect run_command("{command} - --by-sex", input: input).stderr == other_sex("2 people have", 3)
    expect run_command("{command} -", input: input).stderr == ""
    expect run_command("compare - --by-sex", input: input) == no_december(2021)
  })
}

test "changes --by-sex has rows for women, men and both, even where there's nobody" with scenarios {
  with_tool(() => {
    expect run_command("changes - --by-sex --csv", input: both_sexes) == printed(
      """
        region,sex,year,opening,births,moved_in,immigrated,deaths,moved_out,emigrated,closing
        Halland,women,2020,0,0,1,0,0,0,0,1
        Halland,women,2021,1,1,0,0,1,0,0,1
        Halland,men,2020,0,0,0,0,0,0,0,0
        Halland,men,2021,0,0,0,0,0,0,0,0
        Halland,both,2020,0,0,1,0,0,0,0,1
        Halland,both,2021,1,1,0,0,1,0,0,1
        Skåne,women,2020,1,1,0,0,0,1,0,1
        Skåne,women,2021,1,0,0,0,0,0,0,1
        Skåne,men,2020,1,0,0,1,0,0,1,1
        Skåne,men,2021,1,0,0,1,0,0,0,2
        Skåne,both,2020,2,1,0,1,0,1,1,2
        Skåne,both,2021,2,0,0,1,0,0,0,3
        All regions,women,2020,1,1,1,0,0,1,0,2
        All regions,women,2021,2,1,0,0,1,0,0,2
        All regions,men,2020,1,0,0,1,0,0,1,1
        All regions,men,2021,1,0,0,1,0,0,0,2
        All regions,both,2020,2,1,1,1,0,1,1,3
        All regions,both,2021,3,1,0,1,1,0,0,4
        """,
      stderr: no_early_deaths + other_sex("1 person has", 5),
    )
  })
}

test "lived --by-sex leaves out a sex that a region doesn't have" with scenarios {
  input = header_with_sex + """
    1,2020-12-02,death,,,
    1,2020-01-01,resident,Skåne,1941-07-01,F
    2,2020-01-01,resident,Skåne,1941-03-01,M
    2,2020-10-01,move,Halland,,
    """
  with_tool(() => {
    expect run_command("lived - --by-sex --csv", input: input) == printed("""
      region,sex,year,age,days_lived,years_lived,deaths,death_rate
      Halland,men,2020,79,92,0.252,0,0.0
      Halland,both,2020,79,92,0.252,0,0.0
      Skåne,women,2020,78,182,0.498,0,0.0
      Skåne,women,2020,79,154,0.422,1,237175.3
      Skåne,men,2020,78,60,0.164,0,0.0
      Skåne,men,2020,79,214,0.586,0,0.0
      Skåne,both,2020,78,242,0.663,0,0.0
      Skåne,both,2020,79,368,1.008,1,99252.7
      All regions,women,2020,78,182,0.498,0,0.0
      All regions,women,2020,79,154,0.422,1,237175.3
      All regions,men,2020,78,60,0.164,0,0.0
      All regions,men,2020,79,306,0.838,0,0.0
      All regions,both,2020,78,242,0.663,0,0.0
      All regions,both,2020,79,460,1.259,1,79402.2
      """)
  })
}

test "table --by-sex widens each sex's bands, and judges each by itself" with scenarios {
  with_tool(() => {
    expect run_command("table - --by-sex --region Söder {any_data}", input: few_men_in_the_south())
      == printed("""
        region,sex,period,ages,years_lived,deaths,death_rate,risk_of_dying,survivors,life_expectancy,life_expectancy_margin,note
        Söder,women,2020,0 to 69,16.5,1,6049.2,,,,,"widened, and no life table: too small a population"
        Söder,women,2020,70+,6.8,1,14787.4,,,,,"widened, and no life table: too small a population"
        Söder,men,2020,0+,2.8,1,35221.8,,,,,"widened, and no life table: too little data in old age"
        Söder,both,2020,0 to 54,14.9,1,6727.8,0.97210,100000,22.86,28.15,widened
        Söder,both,2020,55 to 69,4.5,1,22190.2,0.96415,2790,4.62,9.26,widened
        Söder,both,2020,70+,6.8,1,14787.4,1.00000,100,7.65,13.61,widened
        """)
  })
}

test "a sex that the file doesn't have has too little data" with scenarios {
  input = header_with_sex + with_sex(two_regions().trim_prefix(header), "M")
  with_tool(() => {
    expect run_command("table - --by-sex --region Norr {any_data}", input: input).stdout.lines()[1]
      == `Norr,women,2020,0+,0.0,0,,,,,,"widened, and no life table: too little data"`
  })
}

test "women and men are adjusted to the register's one age mix" with scenarios {
  command = "compare - --by-sex --age-mix register --region Norr {any_data}"
  with_tool(() => {
    expect run_command(command, input: few_men_in_the_south()) == printed("""
      region,sex,period,years_lived,deaths,crude_rate,adjusted_rate,adjusted_rate_margin,life_expectancy,life_expectancy_margin,sex_gap,sex_gap_margin,note
      Norr,women,2020,23.2,3,12912.4,12709.4,14382.6,12.12,22.97,,,"widened: 0 to 49, 50 to 79, 80+"
      Norr,men,2020,23.9,4,16725.8,17068.0,16787.7,7.21,13.42,,,"widened: 0 to 24, 25 to 49, 50 to 69, 70+"
      Norr,both,2020,47.1,7,14846.7,14768.7,10979.6,12.74,17.89,4.91,26.60,"widened: 0 to 24, 25 to 49, 50 to 69, 70 to 79, 85+"
      """)
  })
}

test "compare --by-sex gives the gap where both sexes have a life expectancy" with scenarios {
  with_tool(() => {
    expect run_command("compare - --by-sex {any_data}", input: few_men_in_the_south())
      == printed("""
        region,sex,period,years_lived,deaths,crude_rate,adjusted_rate,adjusted_rate_margin,life_expectancy,life_expectancy_margin,sex_gap,sex_gap_margin,note
        Norr,women,2020,23.2,3,12912.4,11008.3,13941.1,12.12,22.97,,,"widened: 0 to 49, 50 to 79, 80+"
        Norr,men,2020,23.9,4,16725.8,18075.8,18978.1,7.21,13.42,,,"widened: 0 to 24, 25 to 49, 50 to 69, 70+"
        Norr,both,2020,47.1,7,14846.7,14620.7,12071.6,12.74,17.89,4.91,26.60,"widened: 0 to 24, 25 to 49, 50 to 69, 70 to 79, 85+"
        Söder,women,2020,23.3,2,8586.0,,,,,,,no life table: too small a population
        Söder,men,2020,2.8,1,35221.8,,,,,,,no life table: too little data in old age
        Söder,both,2020,26.1,3,11479.8,10601.1,12622.2,22.86,28.15,,,"widened: 0 to 54, 55 to 69, 70+"
        All regions,women,2020,46.5,5,10746.4,8572.1,8759.4,22.17,33.22,,,"widened: 0 to 49, 50 to 69, 70 to 79, 80 to 89, 90+"
        All regions,men,2020,26.8,5,18688.6,19064.1,17291.3,7.24,13.62,,,"widened: 0 to 24, 25 to 49, 55 to 69, 70+"
        All regions,both,2020,73.3,10,13646.0,13091.6,9041.4,17.24,19.76,14.93,35.91,"widened: 0 to 24, 25 to 49, 55 to 69, 70 to 79, 90+"
        """)
  })
}

test "with --each-year, each year has its own gap" with scenarios {
  women = with_sex(one_in_each_age_group("f", ["Norr"]), "F")
  men = with_sex(one_in_each_age_group("m", ["Norr"]), "M")
  input = header_with_sex + women + men + """
    fb,2021-01-01,birth,Norr,,F
    mb,2021-01-01,birth,Norr,,M
    d0,2020-01-01,resident,Norr,1973-01-01,F
    d0,2020-06-01,death,,,
    d1,2020-01-01,resident,Norr,1948-01-01,F
    d1,2020-09-01,death,,,
    d2,2020-01-01,resident,Norr,1933-01-01,F
    d2,2020-12-10,death,,,
    d3,2020-01-01,resident,Norr,1998-01-01,M
    d3,2020-03-01,death,,,
    d4,2020-01-01,resident,Norr,1973-01-01,M
    d4,2020-04-01,death,,,
    d5,2020-01-01,resident,Norr,1953-01-01,M
    d5,2020-05-01,death,,,
    d6,2020-01-01,resident,Norr,1938-01-01,M
    d6,2020-11-01,death,,,
    d7,2020-01-01,resident,Norr,2004-01-01,F
    d7,2021-02-01,death,,,
    d8,2020-01-01,resident,Norr,1979-01-01,F
    d8,2021-04-01,death,,,
    d9,2020-01-01,resident,Norr,1954-01-01,F
    d9,2021-07-01,death,,,
    d10,2020-01-01,resident,Norr,1939-01-01,F
    d10,2021-12-03,death,,,
    d11,2020-01-01,resident,Norr,1974-01-01,M
    d11,2021-08-01,death,,,
    d12,2020-01-01,resident,Norr,1944-01-01,M
    d12,2021-10-01,death,,,
    d13,2020-01-01,resident,Norr,1929-01-01,M
    d13,2021-11-01,death,,,
    """
  with_tool(() => {
    expect run_command("compare - --by-sex --each-year --region Norr {any_data}", input: input)
      == printed("""
        region,sex,period,years_lived,deaths,crude_rate,adjusted_rate,adjusted_rate_margin,life_expectancy,life_expectancy_margin,sex_gap,sex_gap_margin,note
        Norr,women,2020,27.1,3,11079.4,10322.7,12767.6,13.28,24.52,,,"widened: 0 to 49, 50 to 74, 75+"
        Norr,women,2021,23.7,4,16855.1,17585.4,18487.7,6.05,11.28,,,"widened: 0 to 19, 20 to 44, 45 to 69, 70+"
        Norr,men,2020,25.6,4,15607.3,17145.2,17978.5,6.18,11.90,,,"widened: 0 to 24, 25 to 49, 50 to 69, 70+"
        Norr,men,2021,24.1,3,12424.9,10929.3,13864.2,12.46,23.33,,,"widened: 0 to 49, 50 to 79, 80+"
        Norr,both,2020,52.7,7,13281.1,13173.0,10723.7,12.17,18.22,7.10,27.25,"widened: 0 to 24, 25 to 49, 50 to 69, 75 to 84, 85+"
        Norr,both,2021,47.9,7,14620.9,13732.6,11386.0,11.61,17.89,-6.41,25.91,"widened: 0 to 19, 20 to 44, 50 to 69, 70 to 79, 85+"
        """)
  })
}

test "the gap is negative if men live longer" with scenarios {
  input = few_men_in_the_south().replace(",F\n", ",1\n").replace(",M\n", ",2\n")
  command = "compare - --by-sex --region Norr --min-deaths 1 --min-years 1"
  with_tool(() => {
    expect run_command(command, input: input) == printed("""
      Regions compared, 2020

      Region  Sex    Period  Years lived  Deaths  Crude rate  Adjusted rate         ±  Life expectancy      ±  Women less men      ±  Note
      Norr    women  2020           23.9       4    16,725.8       18,075.8  18,978.1             7.21  13.42                         widened: 0 to 24, 25 to 49, 50 to 69, 70+
      Norr    men    2020           23.2       3    12,912.4       11,008.3  13,941.1            12.12  22.97                         widened: 0 to 49, 50 to 79, 80+
      Norr    both   2020           47.1       7    14,846.7       14,620.7  12,071.6            12.74  17.89           -4.91  26.60  widened: 0 to 24, 25 to 49, 50 to 69, 70 to 79, 85+

      Rates are deaths per 100,000 years lived. ± gives a 95% confidence interval.
      Age bands are widened until each has at least 1 death and 1 year lived.
      Rates are adjusted to the European Standard Population of 2013. Life expectancy is at birth.
      """)
    expect run_command("{command} --csv", input: input).stdout.contains(",17.89,-4.91,26.60,")
  })
}

test "a both row has the gap even if its own figures are blank" with scenarios {
  // Together, the six deaths at 62 end a band, and the two at 67 are too few to end another.
  var input = header_with_sex
    + with_sex(one_in_each_age_group("f", ["Norr"]), "F")
    + with_sex(one_in_each_age_group("m", ["Norr"]), "M")
  for sex in ["F", "M"] {
    for id, age in [47, 47, 47, 47, 62, 62, 62, 67, 97, 97, 97, 97] {
      input.add("{sex}{id},2020-01-01,resident,Norr,{2020 - age}-01-01,{sex}\n")
      input.add("{sex}{id},2020-12-01,death,,,\n")
    }
  }

  with_tool(() => {
    result = run_command("compare - --by-sex --csv --min-deaths 4 --min-years 1", input: input)

    // The margin is that of each sex, 3.60, times the square root of 2.
    expect result.stdout.lines()[3]
      == "Norr,both,2020,64.1,24,37442.3,,,,,0.00,5.09,no life table: too little data in old age"
  })
}
