import ./helpers { date, header, header_with_sex }
import ./sexes { Sex }

fn read(text: Str, is_by_sex: Bool = false) -> Register {
  var reader = Reader.new(is_by_sex)
  for line in text.lines() { reader.add_line(line) }
  reader.finish()
}

fn problems_in(text: Str, is_by_sex: Bool = false) -> List<Text> {
  read(text, is_by_sex).each_life(_ => {}) catch e {
    return e.listed.map(problem => "{problem.line}: {problem.message}")
  }

  []
}

test "columns are found by name, and entries are gathered by person" {
  register = read("""
    Event, Region ,note,date,person
    birth,"Nord, övre",x,2020-01-02,a

    birth,Syd,"a note",2020-01-03,b
    Death ,,, 2021-01-02, a
    """)
  expect register.regions.names == ["Nord, övre", "Syd"]
  expect register.entries == [
    Entry { person: 0, line: 2, date: date("2020-01-02"), event: :birth(0) },
    Entry { person: 0, line: 5, date: date("2021-01-02"), event: :death(none) },
    Entry { person: 1, line: 4, date: date("2020-01-03"), event: :birth(1) },
  ]
}

test "spellings of one name are one region" {
  var regions = Regions {}
  expect ["Skåne", " SKÅNE ", "Ska\u{30a}ne", "blekinge", " "].map(
    name => regions.find_or_add(name)
  ) == [some(0), some(0), some(0), some(1), none]
  expect regions.find("skåne") == 0
  expect regions.find("Skane") is none
  expect regions.sorted_by_name() == [1, 0]
}

test "a doubled or invisible space inside a name makes another region" {
  space = each("  ", "\u{a0}", " \u{200b}")
  var regions = Regions {}
  expect regions.find_or_add("Upplands Väsby") == 0
  expect regions.find_or_add("Upplands{space}Väsby") == 1
}

test "a file needs a header and an entry" {
  expect problems_in(each("", header)) == ["1: the file has no entries"]
  expect problems_in("a,2020-01-01,birth,X\nb,2020-01-01,birth,X")
    == ["1: the header has no person column"]
  expect problems_in("person,date,event,region,Date")
    == ["1: the header has more than one date column"]
}

test "every bad row is reported" {
  rows = """
    a,2021-02-29,birth,X,
    b,2021-01-01,wedding,X,
    c,2021-01-01,move,,
     ,2021-01-01,birth,X,
    e,2021-01-02,resident,X,1950-01-01
    f,2021-01-01,resident,X,1950
    g,2021-01-01,birth,X
    h,2021-01-01,birth,all regions,
    i,2021-01-01,birth,"X,
    """
  expect problems_in(header + rows) == [
    "2: the date column needs a real date, written as 2024-12-31",
    "3: the event has to be resident, birth, immigration, move, emigration or death",
    "4: this event needs a region",
    "5: the person column is blank",
    "6: a resident entry has to be dated 1 January",
    "7: the born column needs a real date, written as 2024-12-31",
    "8: expected 5 cells, as in the header, and found 4",
    "9: the name \"All regions\" is kept for the totals",
    "10: a quote isn't closed",
  ]
}

test "a resident entry on the first of another month is refused" {
  expect problems_in("{header}a,2020-07-01,resident,X,1950-01-01")
    == ["2: a resident entry has to be dated 1 January"]
}

test "a second born column is refused" {
  expect problems_in("person,date,event,region,born,born")
    == ["1: the header has more than one born column"]
}

test "ids that differ in case are different people" {
  register = read("{header}a,2020-01-01,birth,X,\nA,2020-01-01,birth,X,")
  expect register.entries.map(entry => entry.person) == [0, 1]
}

test "a no-break space around an id is ignored, like any other" {
  expect problems_in("{header}a,2020-01-01,birth,X,\na\u{a0},2020-01-01,birth,X,")
    == ["3: this has to be the person's first entry (the entry before is on line 2)"]
  expect problems_in("{header}\u{a0},2020-01-01,birth,X,") == ["2: the person column is blank"]
}

test "a contradiction is reported once, wherever the person is in the file" {
  rows = "a,2020-01-01,birth,X,\nb,2020-01-01,move,X,\nc,2020-01-01,birth,X,\nd,0000-01-01,resident,X,0000-01-01"
  expect problems_in(header + rows) == [
    "3: no birth, immigration or resident entry comes before this one",
    "5: somebody born on that day needs a birth entry",
  ]
}

test "each person's first contradiction is reported" {
  rows = "a,2022-01-01,move,Y,\nb,2020-01-01,death,,\na,2020-01-01,birth,X,\na,2021-01-01,death,X,"
  expect problems_in(header + rows) == [
    "2: the person has already died (the entry before is on line 5)",
    "3: no birth, immigration or resident entry comes before this one",
  ]
}

test "an unclosed quote is one mistake, however much of the file follows it" {
  rows = "b,2020-01-01,birth,X,\n".repeat(each(1, 50_000))
  expect problems_in("{header}a,2020-01-01,birth,\"X,\n{rows}") == ["2: a quote isn't closed"]
}

test "an unclosed quote is named as such, even in a row that's too long or in the header" {
  expect problems_in("{header}a,2020-01-01,birth,\"{"X".repeat(1 << 20)},\nb")
    == ["2: a quote isn't closed", "3: expected 5 cells, as in the header, and found 1"]
  expect problems_in("person,date,event,region,\"\na,2020-01-01,birth,X,\"")
    == ["1: a quote isn't closed"]
}

// Each but the first is one mistake.
table Piece  | text: Str {
  good_row   | "a,2020-01-01,birth,X,"
  bad_date   | "a,2020-13-01,birth,X,"
  short_row  | "a"
  bare_quote | "a,2020-01-01,birth,X\"Y,"
  long_line  | "a,2020-01-01,birth,The name of a region that goes on and on for far too long,"
  open_quote | "a,2020-01-01,birth,\"X,"
  long_quote | "a,2020-01-01,birth,\"The name of a region that goes on and on for far too long,"
}

test "each mistake is counted once, at its own line" (pieces: List<Piece>) {
  var reader = Reader.new(), mistakes = List<Size>()
  reader.rows.max_row_bytes = 60
  reader.add_line(header)
  for at, piece in pieces {
    if piece != :good_row { mistakes.push(at + 2) }
    reader.add_line(piece.text)
  }

  expect reader.problems.count == mistakes.size
  expect reader.problems.listed.map(problem => problem.line) == mistakes.first_items(20)
}

table Mark | text: Str {
  quote    | "\""
  comma    | ","
  space    | " "
  word     | "ditto"
}

test "each line is an entry or a mistake, just as it would be alone" (
  first: List<Mark>,
  others: List<List<Mark>>,
) {
  start = "person,date,event,region,note\n"
  var file = copy start, problems = Problems {}
  for at, note in [first] + others {
    line = "{at},2020-01-01,birth,X,{note.map(mark => mark.text).join("")}\n"
    file.add(line)
    _ = read(start + line) catch alone {
      expect alone.count == 1
      problems.add(at + 2, alone.listed[0].message)
    }
  }

  register = read(file) catch together {
    expect together == problems
    return
  }

  expect problems.count == 0
  expect register.entries.map(entry => Int(entry.line))
    == List.filled_by(others.size + 1, at => at + 2)
}

test "problems past the twentieth are only counted" {
  _ = read(header + "x\n".repeat(25)) catch e {
    expect (e.listed.size, e.count) == (20, 25)
    return
  }

  expect false
}

fn born_as(sex: Str) -> Text { "person,date, Sex ,event,region\na,2020-01-01,{sex},birth,X" }

test "a sex is read in either case, whatever spaces are around it" {
  space = each("", " ", "\u{a0}")
  for (cells, sex) in [("F f K k 2", SexCell.given(:woman)), ("M m 1", :given(:man))] {
    for cell in cells.words() {
      expect read(born_as("{space}{cell}{space}"), is_by_sex: true).entries[0].sex == sex
    }
  }

  expect read(born_as(space), is_by_sex: true).entries[0].sex == :blank
}

test "any other sex is a mistake, unless the column isn't read" {
  file = born_as(each("X", "0", "3", "01", "FM", "female", "-", "\u{212a}"))
  expect problems_in(file, is_by_sex: true)
    == ["2: the sex has to be F, K or 2 for a woman, or M or 1 for a man"]
  expect read(file).entries[0].sex == :unread
}

test "there has to be one sex column, if it's read" {
  expect problems_in("{header}a,2020-01-01,birth,X,", is_by_sex: true)
    == ["1: the header has no sex column"]

  twice = "person,date,event,region,sex,sex\na,2020-01-01,birth,X,F,F"
  expect problems_in(twice, is_by_sex: true) == ["1: the header has more than one sex column"]
  expect problems_in(twice) == []
}

test "a person's first entry in time has to give their sex" {
  first = each("birth,X,", "resident,X,1950-01-01", "immigration,X,1950-01-01")
  file = "{header_with_sex}a,2020-12-02,move,Y,,M\na,2020-01-01,{first},"
  expect problems_in(file, is_by_sex: true)
    == ["3: a person's first entry needs their sex, in the sex column"]
  expect problems_in(file) == []
}

test "a missing sex is reported only if nothing else is wrong with the entry" {
  rows = "a,2020-01-01,move,X,,\nb,2020-01-01,resident,X,,"
  expect problems_in(header_with_sex + rows, is_by_sex: true) == problems_in(header_with_sex + rows)
}

test "the first entry's sex holds for life, even if the others are of the same day" {
  later = each("", "F", "M")
  rows = "a,2020-01-01,death,,,{later}\na,2020-01-01,move,Y,,{later}\na,2020-01-01,birth,X,,F"
  var sexes = List<Sex?>()
  read(header_with_sex + rows, is_by_sex: true).each_life(life => sexes.push(life.sex))
  expect sexes == [some(:woman)]
}
