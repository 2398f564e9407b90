// What each command prints for a file that's in order.
import csv
import server/scenarios { run_command }
import /src/helpers { header, header_without_born }
import ./registers { dying, one_in_each_age_group }
import ./tool { no_early_deaths, printed, with_tool }

test "changes prints each region's years, and their totals" with scenarios {
  with_tool(() => {
    expect run_command("changes small.csv") == printed(
      """
        Population changes, 2020 to 2021

        Region       Year  Opening  Births  Moved in  Immigrated  Deaths  Moved out  Emigrated  Closing
        Norr         2020        1       1         0           0       0          1          0        1
        Norr         2021        1       0         0           1       0          0          0        2
        Söder        2020        1       0         1           0       0          0          0        2
        Söder        2021        2       0         0           0       1          0          1        0
        All regions  2020        2       1         1           0       0          1          0        3
        All regions  2021        3       0         0           1       1          0          1        2
        """,
      stderr: no_early_deaths,
    )
  })
}

test "lived cuts each life at birthdays, new years and moves" with scenarios {
  with_tool(() => {
    expect run_command("lived small.csv --region Söder") == printed(
      """
        Time lived, 2020 to 2021

        Region  Year  Age  Days lived  Years lived  Deaths  Death rate
        Söder   2020   19          59        0.162       0         0.0
        Söder   2020   20         307        0.841       0         0.0
        Söder   2020   80          92        0.252       0         0.0
        Söder   2021   20          59        0.162       0         0.0
        Söder   2021   21           1        0.003       0         0.0
        Söder   2021   80         181        0.496       0         0.0
        Söder   2021   81         154        0.422       1   237,175.3

        Rates are deaths per 100,000 years lived.
        """,
      stderr: no_early_deaths,
    )
  })
}

test "somebody born on 29 February turns a year older on 1 March" with scenarios {
  input = """
    Event,note,born,Region,date,person
    death,,,,2021-12-02,a
    resident,x,1940-02-29,Norr,2021-01-01,a
    move,,,Söder,2021-03-01,a
    """
  with_tool(() => {
    expect run_command("lived -", input: input) == printed("""
      Time lived, 2021

      Region       Year  Age  Days lived  Years lived  Deaths  Death rate
      Norr         2021   80          59        0.162       0         0.0
      Söder        2021   81         276        0.756       1   132,337.0
      All regions  2021   80          59        0.162       0         0.0
      All regions  2021   81         276        0.756       1   132,337.0

      Rates are deaths per 100,000 years lived.
      """)
  })
}

test "table prints a life table, and marks its widened bands" with scenarios {
  with_tool(() => {
    expect run_command("table two.csv --min-deaths 1 --min-years 1 --region Norr --csv")
      == printed("""
        region,period,ages,years_lived,deaths,death_rate,risk_of_dying,survivors,life_expectancy,life_expectancy_margin,note
        Norr,2020,0 to 64,64.6,1,1548.4,0.63432,100000,46.18,42.11,widened
        Norr,2020,65 to 84,19.9,2,10026.1,0.86579,36568,12.22,14.17,widened
        Norr,2020,85+,15.5,1,6456.6,1.00000,4908,15.67,31.40,widened
        """)

    // The last band of all regions together is a standard one.
    expect run_command("table two.csv --min-deaths 1 --min-years 1 --csv").stdout
      .ends_with("\nAll regions,2020,95+,8.0,1,12538.6,1.00000,925,7.98,15.63,\n")
  })
}

test "a life table in a terminal has commas and footnotes" with scenarios {
  input = header + one_in_each_age_group("n", ["Norr"]) + """
    n47,2020-06-01,death,,
    n72,2020-09-01,death,,
    n87,2020-12-10,death,,
    """
  with_tool(() => {
    expect run_command("table - --region Norr --min-deaths 1 --min-years 1", input: input)
      == printed("""
        Life tables, 2020

        Region  Period  Ages      Years lived  Deaths  Death rate     Risk  Survivors  Life expectancy      ±  Note
        Norr    2020    0 to 49          10.4       1     9,581.6  0.99169    100,000            10.39  19.84  widened
        Norr    2020    50 to 74          4.7       1    21,384.7  0.99523        831             4.68   9.14  widened
        Norr    2020    75+               5.0       1    20,201.9  1.00000          4             4.95   9.70  widened

        Rates are deaths per 100,000 years lived. ± gives a 95% confidence interval.
        Age bands are widened until each has at least 1 death and 1 year lived.
        Risk is the chance of dying within the band. Survivors, of 100,000 born, and life expectancy are at its start.
        """)
  })
}

test "compare prints adjusted rates and life expectancy, and lists the widened bands"
    with scenarios {
  with_tool(() => {
    expect run_command("compare two.csv --min-deaths 1 --min-years 1") == printed("""
      Regions compared, 2020

      Region       Period  Years lived  Deaths  Crude rate  Adjusted rate        ±  Life expectancy      ±  Note
      Norr         2020          100.0       4     3,999.2        2,990.3  3,299.9            46.18  42.11  widened: 0 to 64, 65 to 84, 85+
      Söder        2020           49.9       4     8,013.4        6,157.6  6,815.9            18.11  32.27  widened: 0 to 34, 35 to 74, 75+
      All regions  2020          149.9       8     5,335.6        3,571.5  2,983.2            39.59  35.16  widened: 0 to 34, 35 to 64, 65 to 74, 75 to 84, 85 to 94

      Rates are deaths per 100,000 years lived. ± gives a 95% confidence interval.
      Age bands are widened until each has at least 1 death and 1 year lived.
      Rates are adjusted to the European Standard Population of 2013. Life expectancy is at birth.
      """)
  })
}

test "the register's own age mix has every region in it, whichever are printed" with scenarios {
  with_tool(() => {
    result = run_command(
      "compare two.csv --min-deaths 1 --min-years 1 --age-mix register --region Söder --csv"
    )
    expect result.stdout.lines()[1]
      == `Söder,2020,49.9,4,8013.4,8049.3,7888.6,18.11,32.27,"widened: 0 to 34, 35 to 74, 75+"`
  })
}

test "a region's name can't run as a spreadsheet's formula" with scenarios {
  with_tool(() => {
    input = "{header_without_born}a,2020-12-01,birth,=1+1"
    rows = csv.rows(run_command("changes - --csv", input: input).stdout, ',') catch _ {
      panic("the output isn't CSV")
    }

    expect rows[1].join(",") == "'=1+1,2020,0,1,0,0,0,0,0,1"
  })
}

test "a group's name can't run as a spreadsheet's formula" with scenarios {
  with_tool(() => {
    expect run_command("changes small.csv --group +A1+1=Norr --csv").stdout
      .lines()[1]
      .starts_with(`"'+A1+1",`)
  })
}
