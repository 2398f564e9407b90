// What --group prints, and which groups are refused.
import server/scenarios { run_command }
import /src/helpers { header, header_with_sex }
import ./registers { municipalities, one_in_each_age_group }
import ./tool { any_data, no_early_deaths, printed, refused, with_tool }

// Skåne has a resident in each age group, in Malmö and Lund by turns, and so has Halmstad.
fn two_counties() -> Text {
  residents = one_in_each_age_group("s", ["Malmö", "Lund"], :june)
    + one_in_each_age_group("h", ["Halmstad"], :june)
  header + residents + """
    s47,2020-09-01,death,,
    s72,2020-10-01,death,,
    s87,2020-11-01,death,,
    h42,2020-08-01,death,Halmstad,
    h77,2020-07-01,death,Halmstad,
    h87,2020-05-01,death,Halmstad,
    s22,2020-12-10,move,Malmö,
    """
}

// Person 2 goes from Malmö to Lund by way of Halmstad, in one day.
const day_trip = header_with_sex + """
  1,2020-01-01,resident,Lund,1941-07-01,F
  2,2020-01-01,resident,Malmö,1990-02-03,M
  3,2020-01-01,resident,Halmstad,1975-05-05,M
  1,2020-04-01,move,Malmö,,
  2,2020-06-01,move,Halmstad,,
  2,2020-06-01,move,Lund,,
  3,2020-08-01,emigration,,,
  3,2020-12-05,death,,,
  """

test "a move within a group is neither in nor out, for the group or for all regions"
    with scenarios {
  regions = each("Lund,Malmö", "Malmö,Lund,MALMÖ")
  with_tool(() => {
    expect run_command("changes - --group Skåne={regions} --csv", input: municipalities) == printed(
      """
        region,year,opening,births,moved_in,immigrated,deaths,moved_out,emigrated,closing
        Halmstad,2020,1,0,0,0,0,1,0,0
        Halmstad,2021,0,0,0,0,0,0,0,0
        Skåne,2020,2,1,1,0,0,0,0,4
        Skåne,2021,4,0,0,1,1,1,1,2
        Varberg,2020,0,0,0,0,0,0,0,0
        Varberg,2021,0,0,1,0,0,0,0,1
        All regions,2020,3,1,1,0,0,1,0,4
        All regions,2021,4,0,1,1,1,1,1,3
        """,
      stderr: no_early_deaths,
    )
  })
}

test "leaving a group and coming back on one day is a move out and a move in" with scenarios {
  chosen = "--region 'All regions' --region skåne --region Skåne"
  with_tool(() => {
    expect run_command(
      "changes - --by-sex --group Skåne=Lund,Malmö {chosen} --csv",
      input: day_trip,
    )
      == printed(
        """
          region,sex,year,opening,births,moved_in,immigrated,deaths,moved_out,emigrated,closing
          All regions,women,2020,1,0,0,0,0,0,0,1
          All regions,men,2020,2,0,2,0,0,2,1,1
          All regions,both,2020,3,0,2,0,0,2,1,2
          Skåne,women,2020,1,0,0,0,0,0,0,1
          Skåne,men,2020,1,0,1,0,0,1,0,1
          Skåne,both,2020,2,0,1,0,0,1,0,2
          """,
        stderr: "lifetables: warning: left out 1 death of people who had emigrated\n",
      )
  })
}

test "a region in two groups is refused, wherever it's listed" with scenarios {
  groups = "--group Skåne=Lund,Malmö --group Kust=Halmstad,Malmö"
  with_tool(() => {
    expect run_command("changes - {groups}", input: day_trip)
      == refused(2, "Malmö can't be in two groups, Skåne and Kust")
  })
}

test "--region chooses a group, which has each sex's days and deaths" with scenarios {
  input = header_with_sex + """
    1,2020-01-01,resident,Lund,1941-07-01,F
    2,2020-01-01,resident,Malmö,1941-03-01,M
    3,2020-01-01,resident,Halmstad,1980-01-01,M
    1,2020-04-01,move,Malmö,,
    2,2020-10-01,move,Halmstad,,
    1,2020-12-02,death,,,
    """
  command = "lived - --group ' Skåne = lund , MALMÖ ' --by-sex --region skåne --csv"
  with_tool(() => {
    expect run_command(command, input: input) == printed("""
      region,sex,year,age,days_lived,years_lived,deaths,death_rate
      Skåne,women,2020,78,182,0.498,0,0.0
      Skåne,women,2020,79,154,0.422,1,237175.3
      Skåne,men,2020,78,60,0.164,0,0.0
      Skåne,men,2020,79,214,0.586,0,0.0
      Skåne,both,2020,78,242,0.663,0,0.0
      Skåne,both,2020,79,368,1.008,1,99252.7
      """)
  })
}

test "a group may have one region, or the name of one of its own" with scenarios {
  input = header + """
    1,2020-01-01,resident,UPPSALA,1960-04-04
    2,2020-01-01,resident,Knivsta,1985-08-08
    3,2020-01-01,resident,Visby,1999-09-09
    4,2020-01-01,resident,Sala,1950-10-10
    3,2020-08-20,move,Knivsta,
    4,2020-09-01,move,Visby,
    2,2021-12-15,move,UPPSALA,
    """
  command = "changes - --group Uppsala=Uppsala,Knivsta --group Gotland=Visby"
  with_tool(() => {
    expect run_command(command, input: input) == printed("""
      Population changes, 2020 to 2021

      Region       Year  Opening  Births  Moved in  Immigrated  Deaths  Moved out  Emigrated  Closing
      Gotland      2020        1       0         1           0       0          1          0        1
      Gotland      2021        1       0         0           0       0          0          0        1
      Sala         2020        1       0         0           0       0          1          0        0
      Sala         2021        0       0         0           0       0          0          0        0
      Uppsala      2020        2       0         1           0       0          0          0        3
      Uppsala      2021        3       0         0           0       0          0          0        3
      All regions  2020        4       0         2           0       0          2          0        4
      All regions  2021        4       0         0           0       0          0          0        4
      """)
    expect run_command("{command} --region UPPSALA --to 2020 --csv", input: input).stdout
        .lines()[1..]
      == ["Uppsala,2020,2,0,1,0,0,0,0,3"]
  })
}

test "a group's bands and figures come from its own days and deaths" with scenarios {
  options = "--group Skåne=Lund,Malmö {any_data}"
  with_tool(() => {
    expect run_command("compare - {options}", input: two_counties()) == printed("""
      region,period,years_lived,deaths,crude_rate,adjusted_rate,adjusted_rate_margin,life_expectancy,life_expectancy_margin,note
      Halmstad,2020,19.4,3,15424.4,13993.1,17649.1,9.55,18.14,"widened: 0 to 44, 45 to 79, 80+"
      Skåne,2020,20.3,3,14785.5,16264.5,19924.2,16.56,26.04,"widened: 0 to 49, 50 to 74, 75+"
      All regions,2020,39.7,6,15098.2,14073.5,12800.3,17.85,26.61,"widened: 0 to 44, 50 to 74, 80+"
      """)
    expect run_command("table - --region Skåne {options}", input: two_counties()) == printed("""
      region,period,ages,years_lived,deaths,death_rate,risk_of_dying,survivors,life_expectancy,life_expectancy_margin,note
      Skåne,2020,0 to 49,10.7,1,9355.8,0.99699,100000,16.56,26.04,widened
      Skåne,2020,50 to 74,4.8,1,21015.5,0.99477,301,4.75,9.19,widened
      Skåne,2020,75+,4.8,1,20647.3,1.00000,2,3.14,8.16,widened
      """)
  })
}

test "a group that doesn't fit the file or --region is refused, by name" with scenarios {
  command = each("changes", "lived", "table", "compare")
  with_tool(() => {
    for (options, message) in [
      ("Skåne=Lund,Malmö,Ystad", "the file has no region called Ystad"),
      ("Skåne=Lund,Malmö,Ystad --region Halmstad", "the file has no region called Ystad"),
      (
        "Halmstad=Lund,Malmö",
        "a group can't be called Halmstad, since that's a region outside the group",
      ),
      ("Skåne=Lund --group skåne=Malmö", "more than one group is called skåne"),
      (
        "Skåne=Lund,Malmö --group Kust=Malmö,Varberg",
        "Malmö can't be in two groups, Skåne and Kust",
      ),
      (
        "Skåne=Lund,Malmö --region Lund",
        "Lund has no rows of its own, since it's in the group Skåne",
      ),
      (
        "Lund=Lund,Malmö --region Malmö",
        "Malmö has no rows of its own, since it's in the group Lund",
      ),
    ] {
      expect run_command("{command} - --group {options}", input: municipalities)
        == refused(2, message)
    }
  })
}

test "a group that isn't well formed is refused before the file is read" with scenarios {
  group = each("Skåne", "=Lund", "Skåne=", "Skåne=Lund,,Malmö")
  with_tool(() => {
    result = run_command("changes missing.csv --group {group}")
    expect result.exit_code == 2 and result.stdout == ""
    expect result.stderr.contains("must be NAME=REGION,REGION,... with no name blank")
  })
}

test "a group hides no contradiction between its regions" with scenarios {
  input = municipalities.replace("death,Malmö", "death,Lund")
  with_tool(() => {
    expect run_command("changes - --group Skåne=Lund,Malmö", input: input)
      == refused(1, "line 12: the person lives in another region (the entry before is on line 6)")
  })
}
