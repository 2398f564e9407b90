fn csv_line(name: Str, number: Str) -> Text {
  columns: List<Column> = [
    Column { heading: "Name", name: "name", kind: :label },
    Column { heading: "Number", name: "number" },
  ]
  Table { title: "", columns, rows: [[name, number]] }.to_csv().lines()[1]
}

test "a negative number doesn't change how its row is quoted" {
  expect csv_line("Norr", "-4.91") == "Norr,-4.91"
  expect csv_line("Norr, inre", "-4.91") == `"Norr, inre",-4.91`
}

test "a name can't run as a formula, even beside a negative number" {
  name = each("=1+1", "-A1", "+A1", "@A1")
  number = each("4.91", "-4.91")
  expect csv_line(name, number) == "\"'{name}\",\"{number}\""
  expect csv_line("a;{name}", number) == "\"a;'{name}\",\"{number}\""
}
