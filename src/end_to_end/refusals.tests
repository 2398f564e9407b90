// Requests that can't be met, and which refusal is given when several apply.
import server/scenarios { run_command }
import /src/helpers { header }
import ./registers { december_2020, february_2021, late_residents, with_deaths }
import ./tool { no_december, refused, run_on_extract, two_openings, with_tool }

test "a request that can't be met ends with 2" with scenarios {
  with_tool(() => {
    expect run_command("changes x") == refused(2, "\"x\": no such file or folder")
    expect run_command("changes small.csv --region Öst")
      == refused(2, "the file has no region called Öst")
    expect run_command("changes small.csv --from 2019")
      == refused(2, "--from can't be before 2020, when the residents were listed")
    expect run_command("changes small.csv --from 2022")
      == refused(2, "there are no years from 2022 to 2021")
    expect run_command("changes small.csv --to 10000").exit_code == 2
  })
}

test "two opening years are refused after contradictions and bad options, but before a missing December"
    with scenarios {
  with_tool(() => {
    twice = """
      a,2020-01-01,resident,Norr,1940-03-01
      a,2021-01-01,resident,Norr,1940-03-01
      b,2021-12-01,birth,Norr,
      """
    expect run_command("compare -", input: header + twice) == refused(
      1,
      "line 3: this has to be the person's first entry (the entry before is on line 2)",
    )
    expect run_command("compare - --region Öst", input: late_residents)
      == refused(2, "the file has no region called Öst")
    expect run_command("compare - --to 2021", input: late_residents)
      == refused(2, "there are no years from 2022 to 2021")

    no_2023 = "{late_residents}\nf,2023-02-01,birth,Norr,"
    expect run_command("compare -", input: no_2023)
      == two_openings("2020 (line 2)", "2022 (line 6)")
    expect run_command("compare - --from 2022", input: no_2023) == no_december(2023)
  })
}

test "a missing December is refused after mistakes, bad options and stray dates" with scenarios {
  command = each("compare", "table")
  with_tool(() => {
    expect run_on_extract(command, [december_2020, february_2021, "p82,2021-02-16,move,Söder,"])
      == refused(1, "line 27: the person has already died (the entry before is on line 26)")
    expect run_on_extract(command, ["x,2021-02-16,move,,"])
      == refused(1, "line 25: this event needs a region")
    expect run_on_extract("{command} --region Öst", [])
      == refused(2, "the file has no region called Öst")
    expect run_on_extract("{command} --from 2019", [])
      == refused(2, "--from can't be before 2020, when the residents were listed")
    expect run_on_extract("{command} --from 2021", [])
      == refused(2, "there are no years from 2021 to 2020")
    expect run_on_extract(command, ["x,9999-12-31,birth,Norr,"]) == refused(
      2,
      "the dates jump from 2020 (line 2) to 9999 (line 25). Correct them, or give --from and --to",
    )
  })
}

test "every other refusal comes before that of a jump in the deaths" with scenarios {
  command = each("compare", "table")
  input = with_deaths([100, 0])
  with_tool(() => {
    expect run_command("{command} -", input: "{input}x,2022-03-01,birth,Norr,") == no_december(2022)
    expect run_command("{command} -", input: "{input}x,2021-01-01,resident,Norr,1980-01-01")
      == two_openings("2020 (line 2)", "2021 (line 224)")
    expect run_command("{command} - --region Öst", input: input)
      == refused(2, "the file has no region called Öst")
    expect run_command("{command} -", input: "{input}x,2021-03-01,death,,")
      == refused(1, "line 224: no birth, immigration or resident entry comes before this one")
  })
}
