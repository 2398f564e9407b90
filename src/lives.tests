import ./helpers { date }

// Numbers the entries from line 1.
fn life_of(events: [(Str, Event)], born: Str? = none) -> Life {
  var entries = List<Entry>()
  for index, (day, event) in events {
    entries.push(Entry { person: 0, line: index + 1, date: date(day), event })
  }

  entries[0].born = born.map(text => date(text))
  Life.of(entries)
}

fn Life.outline(self) -> List<Text> {
  @stays.map(stay => {
    ending = if stay.ending is some(end) { "{end.exit.name} {end.date}" } else { "now" }
    "{stay.region}: {stay.entrance.name} {stay.start} to {ending}"
  })
}

test "entries in any order make the same stays" (is_reversed: Bool) {
  var events: List<(Str, Event)> = [
    ("2000-05-01", :birth(0)),
    ("2005-06-01", :move(1)),
    ("2006-06-01", :move(1)),
    ("2010-07-01", :emigration(1)),
    ("2012-08-01", :immigration(2)),
    ("2020-09-01", :death(none)),
  ]
  if is_reversed { events.reverse() }

  expect not life_of(events).died_abroad()
  expect life_of(events).outline() == [
    "0: birth 2000-05-01 to move 2005-06-01",
    "1: move 2005-06-01 to emigration 2010-07-01",
    "2: immigration 2012-08-01 to death 2020-09-01",
  ]
}

test "on one day, a birth comes first and a death last" {
  day = "2000-05-01"
  expect life_of([(day, :death(2)), (day, :move(1)), (day, :move(2)), (day, :birth(0))]).outline()
    == [
      "0: birth {day} to move {day}",
      "1: move {day} to move {day}",
      "2: move {day} to death {day}",
    ]
}

test "a resident was there the day before" {
  expect life_of([("2020-01-01", :resident(0))], born: "2019-12-31").outline()
    == ["0: immigration 2019-12-31 to now"]
}

test "a death abroad ends no stay" {
  life = life_of([
    ("2000-05-01", :birth(0)),
    ("2001-01-01", :emigration(none)),
    ("2002-01-01", :death(none)),
  ])
  expect life.died_abroad()
  expect life.outline() == ["0: birth 2000-05-01 to emigration 2001-01-01"]
}

fn conflict_in(events: [Event], born: Str? = none) -> Conflict? {
  dated = List.filled_by(events.size, i => ("200{i}-01-01", events[i]))
  _ = life_of(dated.map(((day, event)) => (day[..], event)), born) catch e { return e.conflict }
  none
}

test "an impossible first entry is refused" {
  expect conflict_in([each(Event.move(0), :emigration(0), :death(none))]) == :no_beginning
  expect conflict_in([each(Event.resident(0), :immigration(0))]) == :no_date_of_birth
  expect conflict_in([:immigration(0)], born: "2000-01-02") == :not_yet_born
  expect conflict_in([:immigration(0)], born: "2000-01-01") is none
  expect conflict_in([:resident(0)], born: "2000-01-02") == :not_yet_born
  expect conflict_in([:resident(0)], born: "2000-01-01") == :born_that_day
  expect conflict_in([:birth(0)], born: "1999-01-01") == :two_dates_of_birth
}

test "an impossible later entry is refused" {
  expect conflict_in([:birth(0), each(Event.birth(0), :resident(0))]) == :not_first
  expect conflict_in([:birth(0), :immigration(1)]) == :already_resident
  expect conflict_in([:birth(0), each(Event.death(1), :emigration(1))]) == :wrong_region
  expect conflict_in([:birth(0), :death(0), each(Event.death(0), :move(1), :immigration(0))])
    == :dead
  expect conflict_in([:birth(0), :emigration(0), each(Event.move(0), :emigration(none), :death(0))])
    == :abroad
}

test "a contradiction names its line, and that of the entry before it" {
  expect life_of(
    [("2001-01-01", :move(1)), ("2000-01-01", :birth(0))],
    born: "1999-01-01",
  ) fails Contradiction { line: 1, conflict: :two_dates_of_birth, previous_line: some(2) }
}
