// A stay is an unbroken time in one region. This module cuts one at new years and birthdays.
//
// An event takes effect as its day begins, so a stay includes the day on which it starts, and not
// the day on which it ends.
import time { Date, Year }

pub type Entrance = birth | move | immigration
pub type Exit = death | move | emigration
pub data Ending { date: Date, exit: Exit }

pub data Stay {
  region: Size,
  born: Date,
  start: Date,
  entrance: Entrance,
  ending: Ending?,  // This is none if the person still lives there.
} where born.day_number() <= start.day_number() and is_in_order(start, ending)

fn is_in_order(start: Date, ending: Ending?) -> Bool {
  ending is not some(end) or start.day_number() <= end.date.day_number()
}

pub spec fn Stay.includes(self, day: Date) -> Bool {
  @start.day_number() <= day.day_number()
    and (@ending is not some(end) or day.day_number() < end.date.day_number())
}

// Says whether the stay includes the last day of `year`.
pub fn Stay.outlasts(self, year: Int) -> Bool {
  claim every day: Date {
    if day.year == year and day.month == 12 and day.day == 31 { result == @includes(day) }
  }

  @start.year <= year and (@ending is not some(end) or end.date.year > year)
}

pub fn Stay.starts_by(self, entrance: Entrance, year: Year) -> Bool {
  @entrance == entrance and @start.year == year
}

pub fn Stay.ends_by(self, exit: Exit, year: Year) -> Bool {
  @ending is some(end) and end.exit == exit and end.date.year == year
}

// Returns the age in whole years. A birthday on 29 February falls on 1 March in a common year.
pub fn age_on(day: Date, born: Date) -> Int {
  is_before_birthday = day.month < born.month or (day.month == born.month and day.day < born.day)
  day.year - born.year - Int(is_before_birthday)
}

// The days from `start` up to but not including `end`, as day numbers, all lived at one age.
pub data Piece { age: Int, start: Int, end: Int }

pub fn Piece.days(self) -> Int {
  claim result == range_list(@start, @end).size

  max(@end - @start, 0)
}

pub spec fn Piece.includes(self, day: Date) -> Bool { @start <= day.day_number() < @end }

// Returns the parts of the stay that come before and after the birthday in `year`. Either may be
// empty.
pub fn Stay.cut(self, year: Year) -> (Piece, Piece) {
  // The pieces hold the stay's days in that year, and no others.
  claim every day: Date {
    (result.0.includes(day) or result.1.includes(day)) == (@includes(day) and day.year == year)
  }

  // No day is in both, and each is in the piece for the person's age on that day.
  claim every day: Date { not (result.0.includes(day) and result.1.includes(day)) }
  claim every day: Date {
    if result.0.includes(day) { result.0.age == age_on(day, @born) }
  }

  claim every day: Date {
    if result.1.includes(day) { result.1.age == age_on(day, @born) }
  }

  new_year = Date { year, month: 1, day: 1 }
  new_years_eve = Date { year, month: 12, day: 31 }
  birthday = Date.of(year, @born.month, @born.day) else Date { year, month: 3, day: 1 }

  start = max(@start.day_number(), new_year.day_number())
  var end: Int = new_years_eve.day_number() + 1
  if @ending is some(ending) { end = min(end, ending.date.day_number()) }

  age = year - @born.year
  (
    Piece { age: age - 1, start, end: min(end, birthday.day_number()) },
    Piece { age, start: max(start, birthday.day_number()), end },
  )
}
