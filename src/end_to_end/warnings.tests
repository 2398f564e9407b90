// The warnings that come with a table. Those about sexes and jumps are tested with their rules.
import server/scenarios { run_command }
import /src/helpers { header, header_without_born }
import ./tool { with_tool }

test "a file that may not cover the years gets warnings, and still gets its table" with scenarios {
  with_tool(() => {
    input = header_without_born + """
      a,1900-06-01,birth,X
      b,1950-01-01,birth,X
      b,1960-01-01,emigration,
      b,2015-11-30,death,
      """
    result = run_command("changes -", input: input)
    expect result.exit_code == 0 and result.stdout.starts_with("Population changes, 1900 to 2015")
    expect result.stderr.lines() == [
      "lifetables: warning: no death is recorded before 2015. If the file leaves out earlier ones, use --from 2015",
      "lifetables: warning: the last entry is dated 2015-11-30, and those resident then are counted to the end of 2015",
      "lifetables: warning: somebody is counted at age 115 or more, so a death or an emigration may be missing",
      "lifetables: warning: left out 1 death of people who had emigrated",
    ]
    expect run_command("changes - --to 2014", input: input).stderr.lines().size == 1
  })
}

test "warnings are about the chosen years, in every region" with scenarios {
  with_tool(() => {
    input = header + """
      a,2020-01-01,resident,Söder,1906-06-01
      b,2020-01-01,resident,Norr,1950-01-01
      b,2020-02-01,emigration,,
      b,2020-12-31,death,,
      c,2021-12-31,birth,Norr,
      """
    expect run_command("changes - --region Norr --to 2020", input: input).stderr
      == "lifetables: warning: left out 1 death of people who had emigrated\n"
    expect run_command("changes - --region Norr --from 2021", input: input).stderr
      == "lifetables: warning: somebody is counted at age 115 or more, so a death or an emigration may be missing\n"
  })
}
