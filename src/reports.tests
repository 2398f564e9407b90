// Compares the tables with a model that follows each person through the calendar, a day at a time.
// The model calls none of the program's code.
import random
import time { Date }
import ./helpers { date }
import ./register { Reader }
import ./study { Request }

type Place = a | b | c
type Step = go(Place) | leave | die

// Short waits make events share a day, or fall next to the new years and leap days below.
table Wait | days: Int {
  no_time  | 0
  day      | 1
  to_leap  | 59
  season   | 100
  year     | 365
  longer   | 366
}

table Start | text: Str {
  early     | "2018-06-15"
  eve       | "2019-12-31"
  new_year  | "2020-01-01"
  leap_day  | "2020-02-29"
  march     | "2020-03-01"
  late      | "2021-12-31"
}

table Origin | born: Str? {
  native     | none
  leapling   | "1940-02-29"
  january    | "1990-01-01"
  december   | "1990-12-31"
}

data Person { origin: Origin, start: Start, place: Place, steps: List<(Wait, Step)> }

type Model {
  rows: List<(Date, Text)> = [],
  counts: Map<(Text, Int, Text), Int> = Map(),  // The key is a region, a year and what's counted.
}

fn Model.count(edit self, place: Place, year: Int, what: Str) {
  if not (2020 <= year <= 2021) { return }
  for region in [place.name, "All regions"] { @counts.increment((region, year, what)) }
}

fn Model.follow(edit self, id: Int, person: Person) {
  start = date(person.start.text)
  born = person.origin.born.map(text => date(text)) else start
  is_native = person.origin == :native
  is_listed = not is_native and person.start == :new_year
  first_event = if is_native { "birth" } else if is_listed { "resident" } else { "immigration" }
  @rows.push((start, "{id},{start},{first_event},{person.place.name},{born}"))
  @count(
    person.place,
    start.year,
    if is_native { "births" } else if is_listed { "opening" } else { "immigrated" },
  )

  var home: Place? = person.place, steps = person.steps.reversed(), waited = 0
  for today in start.through(date("2022-02-01")) {
    age = (
      (today.year - born.year) * 10_000 + (today.month - born.month) * 100 + today.day - born.day
    ) / 10_000
    while steps.last() is some((wait, step)) and wait.days == waited {
      @take_step(id, today, age, home, step)
      home = if step is :go(place) { place } else { none }
      steps.truncate(if step == :die { 0 } else { steps.size - 1 })
      waited = 0
    }

    waited += 1
    place = home else continue
    @count(place, today.year, "days at {age}")
    if (today.month, today.day) == (12, 31) {
      @count(place, today.year, "closing")
      @count(place, today.year + 1, "opening")
    }
  }
}

fn Model.take_step(edit self, id: Int, today: Date, age: Int, home: Place?, step: Step) {
  match (home, step) {
    (some(from), :go(to)) => {
      @rows.push((today, "{id},{today},move,{to.name},"))
      if from == to { return }
      @count(from, today.year, "moved_out")
      @count(to, today.year, "moved_in")
    }
    (some(from), :leave) => {
      @rows.push((today, "{id},{today},emigration,,"))
      @count(from, today.year, "emigrated")
    }
    (some(from), :die) => {
      @rows.push((today, "{id},{today},death,{from.name},"))
      @count(from, today.year, "deaths")
      @count(from, today.year, "deaths at {age}")
    }
    (none, :go(to)) => {
      @rows.push((today, "{id},{today},immigration,{to.name},"))
      @count(to, today.year, "immigrated")
    }
    (none, :leave) => {}
    (none, :die) => @rows.push((today, "{id},{today},death,,"))
  }
}

// Reads the numbers other than 0 back from both tables.
fn counts_in(study: Study) -> Map<(Text, Int, Text), Int> {
  var cells = List<(List<Text>, Text, Text)>()
  table = changes(study)
  for row in table.rows {
    for i in 2..row.size { cells.push((row, table.columns[i].name, row[i])) }
  }

  for row in lived(study).rows {
    cells.push((row, "days at {row[2]}", row[3]))
    cells.push((row, "deaths at {row[2]}", row[5]))
  }

  var counts = Map<(Text, Int, Text), Int>()
  for (row, what, cell) in cells {
    year = row[1].to_int() else panic("a year is a number")
    if cell != "0" {
      counts.get_or_insert((row[0], year, what), 0) += cell.to_int()
        else panic("a count is a number")
    }
  }

  counts
}

test "the tables agree with a count of every day" (first: Person, others: List<Person>, seed: u8) {
  var model = Model {}
  for id, person in [first] + others.first_items(5) { model.follow(id, person) }

  // The dates are shuffled, and rows with the same date stay in order.
  var reader = Reader.new()
  reader.add_line("person,date,event,region,born")
  shuffled = model.rows.sorted_by(((day, _)) => {
    var rng = random.stream(seed, day.day_number())
    rng.next()
  })

  for (_, row) in shuffled { reader.add_line(row) }

  expect counts_in(Study.of(reader.finish(), Request { from: 2020, to: 2021 })) == model.counts
}

test "a difference keeps its sign, unless it rounds to nothing" {
  expect [-0.006, -0.004, -0.0, 0.0, 0.004, 0.006].map(years => format_difference(years))
    == ["-0.01", "0.00", "0.00", "0.00", "0.00", "0.01"]
}
