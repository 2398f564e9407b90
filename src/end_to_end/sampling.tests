// The registers that `sample` makes up.
import server/scenarios { run_command }
import /src/helpers { header_with_sex }
import ./tool { printed, with_tool }

test "a made-up register is valid, and its seed repeats it" with scenarios {
  years = each("", "--from 101 --to 102", "--from 9990 --to 9999")
  with_tool(() => {
    register = run_command("sample --people 500 {years}").stdout
    expect run_command("sample --people 500 {years}").stdout == register
    expect run_command("sample --people 500 --seed 2 {years}").stdout != register

    result = run_command("changes - --csv", input: register)
    expect result.exit_code == 0
    expect result.stdout.lines()
        .first_where(row => row.starts_with("All regions"))
        ?.split(',')
        .get(2)
      == "500"
    expect run_command("sample --from 2025 --to 2024").exit_code == 2
  })
}

test "sample --by-sex ends each row with the person's one sex" with scenarios {
  with_tool(() => {
    register = run_command("sample --people 500 --by-sex").stdout
    rows = register.lines()
    expect "{rows[0]}\n" == header_with_sex
    expect Set.of(rows[1..].map(row => copy row.last_bytes(2))) == Set.of<Text>([",F", ",M"])

    result = run_command("changes - --by-sex", input: register)
    expect result.exit_code == 0 and result.stderr == ""
  })
}

test "without --by-sex, a seed makes the register that it always has" with scenarios {
  with_tool(() => {
    expect run_command("sample --people 4 --from 2000 --to 2039 --seed 3") == printed("""
      person,date,event,region,born
      1,2000-01-01,resident,Storstaden,1959-03-13
      1,2020-07-11,emigration,,
      2,2000-01-01,resident,Storstaden,1955-08-08
      3,2000-01-01,resident,Bruksbygden,1956-02-05
      4,2000-01-01,resident,Storstaden,1963-02-21
      4,2034-02-08,move,Storstaden,
      """)
  })
}
