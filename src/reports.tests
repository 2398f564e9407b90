// Compares the tables with a model that follows each person through the calendar, a day at a time.
// The model calls none of the program's code.
import random
import time { Date }
import ./helpers { date, header_with_sex }
import ./register { Reader }
import ./request { Group, Request }

type Place = a | b | c | d
type County = east | west
type Step = go(Place) | leave | die

// Short waits make events share a day, or fall next to the new years and leap days below.
table Wait | days: Int {
  no_time  | 0
  day      | 1
  to_leap  | 59
  season   | 100
  year     | 365
  longer   | 366
}

table Start | text: Str {
  early     | "2018-06-15"
  eve       | "2019-12-31"
  new_year  | "2020-01-01"
  leap_day  | "2020-02-29"
  march     | "2020-03-01"
  late      | "2021-12-31"
}

table Origin | born: Str? {
  native     | none
  leapling   | "1940-02-29"
  january    | "1990-01-01"
  december   | "1990-12-31"
}

data Person {
  is_woman: Bool,
  origin: Origin,
  start: Start,
  place: Place,
  steps: List<(Wait, Step)>,
}

type Model {
  is_by_sex: Bool,
  counties: [County?; 4] = [none; 4],  // This has an item for each place.
  sex: Text = "",                      // That of the person who is being followed.
  rows: List<(Date, Text)> = [],
  // The key is a row's labels, a year and what's counted.
  counts: Map<(Text, Int, Text), Int> = Map(),
}

fn Model.printed_name(self, place: Place) -> Text {
  if @counties[Int(place)] is some(county) { county.name } else { place.name }
}

fn Model.count(edit self, place: Place, year: Int, what: Str) {
  if not (2020 <= year <= 2021) { return }
  for region in [@printed_name(place), "All regions"] {
    labels: List<Text> = if @is_by_sex { ["{region},{@sex}", "{region},both"] } else { [region] }
    for label in labels { @counts.increment((label, year, what)) }
  }
}

fn Model.follow(edit self, id: Int, person: Person) {
  start = date(person.start.text)
  born = person.origin.born.map(text => date(text)) else start
  is_native = person.origin == :native
  is_listed = not is_native and person.start == :new_year
  first_event = if is_native { "birth" } else if is_listed { "resident" } else { "immigration" }
  @sex = if person.is_woman { "women" } else { "men" }
  code = if person.is_woman { "F" } else { "M" }
  @rows.push((start, "{id},{start},{first_event},{person.place.name},{born},{code}"))
  @count(
    person.place,
    start.year,
    if is_native { "births" } else if is_listed { "opening" } else { "immigrated" },
  )

  var home: Place? = person.place, steps = person.steps.reversed(), waited = 0
  for today in start.through(date("2022-02-01")) {
    age = (
      (today.year - born.year) * 10_000 + (today.month - born.month) * 100 + today.day - born.day
    ) / 10_000
    while steps.last() is some((wait, step)) and wait.days == waited {
      @take_step(id, today, age, home, step)
      home = if step is :go(place) { place } else { none }
      steps.truncate(if step == :die { 0 } else { steps.size - 1 })
      waited = 0
    }

    waited += 1
    place = home else continue
    @count(place, today.year, "days at {age}")
    if (today.month, today.day) == (12, 31) {
      @count(place, today.year, "closing")
      @count(place, today.year + 1, "opening")
    }
  }
}

// These entries give either sex or none, whatever the first one gave.
fn Model.take_step(edit self, id: Int, today: Date, age: Int, home: Place?, step: Step) {
  match (home, step) {
    (some(from), :go(to)) => {
      @rows.push((today, "{id},{today},move,{to.name},,F"))
      if @printed_name(from) == @printed_name(to) { return }
      @count(from, today.year, "moved_out")
      @count(to, today.year, "moved_in")
    }
    (some(from), :leave) => {
      @rows.push((today, "{id},{today},emigration,,,"))
      @count(from, today.year, "emigrated")
    }
    (some(from), :die) => {
      @rows.push((today, "{id},{today},death,{from.name},,M"))
      @count(from, today.year, "deaths")
      @count(from, today.year, "deaths at {age}")
    }
    (none, :go(to)) => {
      @rows.push((today, "{id},{today},immigration,{to.name},,M"))
      @count(to, today.year, "immigrated")
    }
    (none, :leave) => {}
    (none, :die) => @rows.push((today, "{id},{today},death,,,F"))
  }
}

// Reads the numbers other than 0 back from both tables.
fn counts_in(study: Study) -> Map<(Text, Int, Text), Int> {
  var cells = List<(List<Text>, Text, Text)>()
  table = changes(study)
  year_at = if study.is_by_sex { 2 } else { 1 }
  for row in table.rows {
    for i in year_at + 1..row.size { cells.push((row, table.columns[i].name, row[i])) }
  }

  for row in lived(study).rows {
    cells.push((row, "days at {row[year_at + 1]}", row[year_at + 2]))
    cells.push((row, "deaths at {row[year_at + 1]}", row[year_at + 4]))
  }

  var counts = Map<(Text, Int, Text), Int>()
  for (row, what, cell) in cells {
    year = row[year_at].to_int() else panic("a year is a number")
    if cell != "0" {
      counts.get_or_insert((row[..year_at].join(","), year, what), 0) += cell.to_int()
        else panic("a count is a number")
    }
  }

  counts
}

test "the tables agree with a count of every day" (
  first: Person,
  others: List<Person>,
  seed: u8,
  is_by_sex: Bool,
) {
  check_days(Model { is_by_sex }, [first] + others.first_items(5), seed)
}

test "the tables agree with a count of every day, however the regions are grouped" (
  counties: [County?; 4],
  walks: (List<(Wait, Step)>, List<(Wait, Step)>),
  others: List<Person>,
  seed: u8,
  is_by_sex: Bool,
) {
  // Somebody starts in each place, so that it's in the file, and then goes to all the others.
  tour = Place.all.map(place => (Wait.to_leap, Step.go(place)))
  locals = Place.all.map(place => Person {
    is_woman: place is :a | :d,
    origin: :january,
    start: :new_year,
    place,
    steps: if place is :a | :b { walks.0 + tour } else { tour + walks.1 },
  })

  check_days(Model { is_by_sex, counties }, locals + others.first_items(3), seed)
}

fn Model.groups(self) -> List<Group> {
  County.all
    .map(county => Group {
      name: county.name,
      regions: Place.all
        .filter(place => @counties[Int(place)] == county)
        .map(place => copy place.name),
    })
    .filter(group => not group.regions.is_empty())
}

fn check_days(take model: Model, people: [Person], seed: u8) {
  for id, person in people { model.follow(id, person) }

  // The dates are shuffled, and rows with the same date stay in order.
  var reader = Reader.new(model.is_by_sex)
  reader.add_line(header_with_sex)
  shuffled = model.rows.sorted_by(((day, _)) => {
    var rng = random.stream(seed, day.day_number())
    rng.next()
  })

  for (_, row) in shuffled { reader.add_line(row) }

  request = Request { from: 2020, to: 2021, groups: model.groups() }
  expect counts_in(Study.of(reader.finish(), request)) == model.counts
}

test "a difference keeps its sign, unless it rounds to nothing" {
  expect [-0.006, -0.004, -0.0, 0.0, 0.004, 0.006].map(years => format_difference(years))
    == ["-0.01", "0.00", "0.00", "0.00", "0.00", "0.01"]
}
