// Names the whole numbers that the tables print, so that one claim can cover all of them. Only
// claims use this module.
import time { Date, DayNumber, Year }
import ./ledger { Period }
import ./stays { Entrance, Exit, Piece, Stay, age_on }

// The ages from `first` up to but not including `end`, or with no upper limit if that's none.
pub spec data Ages { first: Int, end: Int? }

pub spec fn Ages.has(self, age: Int) -> Bool {
  @first <= age and (@end is not some(end) or age < end)
}

pub spec fn only(age: Int) -> Ages { Ages { first: age, end: age + 1 } }

pub spec type Figure =
  | days_at(Ages)
  | deaths_at(Ages)
  | opening
  | births
  | moves_in
  | immigrations
  | deaths
  | moves_out
  | emigrations
  | closing

spec fn day_numbers(year: Year) -> [Int] {
  range_list(
    Date { year, month: 1, day: 1 }.day_number(),
    Date { year, month: 12, day: 31 }.day_number() + 1,
  )
}

spec fn is_lived(stay: Stay, day_number: Int, ages: Ages) -> Bool {
  number = DayNumber.of(day_number) else return false
  day = Date.from_day_number(number)
  stay.includes(day) and ages.has(age_on(day, stay.born))
}

// Goes through the year a day at a time.
pub spec fn days_lived(stay: Stay, year: Year, ages: Ages) -> Int {
  opaque
  day_numbers(year).count(number => is_lived(stay, number, ages))
}

spec fn starts(stay: Stay, year: Year, entrance: Entrance) -> Bool {
  stay.start.year == year and stay.entrance == entrance
}

spec fn ends(stay: Stay, year: Year, exit: Exit) -> Bool {
  stay.ending is some(end) and end.date.year == year and end.exit == exit
}

// Returns what the stay adds to its region's figure for that year.
pub spec fn share(stay: Stay, year: Int, figure: Figure) -> Int {
  if not (0 <= year <= 9999) { return 0 }
  match figure {
    :days_at(ages) => days_lived(stay, year, ages)
    :deaths_at(ages) => Int(
      ends(stay, year, :death)
        and stay.ending is some(end)
        and ages.has(age_on(end.date, stay.born))
    )
    :opening => Int(year > 0 and stay.includes(Date { year: year - 1, month: 12, day: 31 }))
    :births => Int(starts(stay, year, :birth))
    :moves_in => Int(starts(stay, year, :move))
    :immigrations => Int(starts(stay, year, :immigration))
    :deaths => Int(ends(stay, year, :death))
    :moves_out => Int(ends(stay, year, :move))
    :emigrations => Int(ends(stay, year, :emigration))
    :closing => Int(stay.includes(Date { year, month: 12, day: 31 }))
  }
}

// Returns the figure that these stays give one region in one year.
pub spec fn counted(stays: [Stay], region: Int, year: Int, figure: Figure) -> Int {
  stays.sum(stay => if stay.region == region { share(stay, year, figure) } else { 0 })
}

pub spec fn counted_over(stays: [Stay], region: Int, first: Int, end: Int, figure: Figure) -> Int {
  range_list(first, end).sum(year => counted(stays, region, year, figure))
}

// Returns the figure that these stays give several regions and years together.
pub spec fn counted_in(stays: [Stay], regions: [Size], years: Period, figure: Figure) -> Int {
  regions.sum(region => counted_over(stays, region, years.first, years.last + 1, figure))
}

pub spec fn counted_anywhere(stays: [Stay], year: Int, figure: Figure) -> Int {
  stays.sum(stay => share(stay, year, figure))
}

pub proof fn regions_add_up(stays: [Stay], regions: [Size], year: Int, figure: Figure) {
  require every stay in stays { regions.count_of(stay.region) == 1 }
  claim regions.sum(region => counted(stays, region, year, figure))
    == counted_anywhere(stays, year, figure)

  sum_by_rows_or_columns(
    regions,
    stays,
    (region, stay) => if stay.region == region { share(stay, year, figure) } else { 0 },
    region => counted(stays, region, year, figure),
    stay => share(stay, year, figure),
  )
}

pub proof fn regions_add_up_over(stays: [Stay], regions: [Size], years: Period, figure: Figure) {
  require every stay in stays { regions.count_of(stay.region) == 1 }
  claim counted_in(stays, regions, years, figure)
    == range_list(years.first, years.last + 1).sum(year => counted_anywhere(stays, year, figure))

  prove every year in years.first..=years.last {
    regions.sum(region => counted(stays, region, year, figure))
      == counted_anywhere(stays, year, figure)
  } by {
    regions_add_up(stays, regions, year, figure)
  }

  sum_by_rows_or_columns(
    regions,
    range_list(years.first, years.last + 1),
    (region, year) => counted(stays, region, year, figure),
    region => counted_over(stays, region, years.first, years.last + 1, figure),
    year => counted_anywhere(stays, year, figure),
  )
}

pub spec fn piece_days(piece: Piece, ages: Ages) -> Int {
  if ages.has(piece.age) { max(piece.end - piece.start, 0) } else { 0 }
}

// The code never counts single days. It takes the lengths of two pieces, which comes to the same.
pub proof fn pieces_hold_the_days(stay: Stay, year: Year, ages: Ages) {
  claim days_lived(stay, year, ages)
    == piece_days(stay.cut(year).0, ages) + piece_days(stay.cut(year).1, ages)

  (before, after) = stay.cut(year)
  first = Date { year, month: 1, day: 1 }.day_number()
  end = Date { year, month: 12, day: 31 }.day_number() + 1

  // Stay.cut's claims are about dates, so this restates them for the year's day numbers.
  prove every number in first..end {
    is_lived(stay, number, ages) == (is_in(before, number, ages) or is_in(after, number, ages))
  }

  count_same(
    range_list(first, end),
    number => is_lived(stay, number, ages),
    number => is_in(before, number, ages) or is_in(after, number, ages),
  )
  count_two_pieces(before, after, first, end, ages)
}

spec fn is_in(piece: Piece, number: Int, ages: Ages) -> Bool {
  ages.has(piece.age) and piece.start <= number < piece.end
}

proof fn count_two_pieces(a: Piece, b: Piece, first: Int, end: Int, ages: Ages) {
  require a.end <= b.start and first <= a.start and first <= b.start
  decreases end - first
  claim range_list(first, end).count(number => is_in(a, number, ages) or is_in(b, number, ages))
    == (if ages.has(a.age) { max(min(a.end, end) - a.start, 0) } else { 0 })
      + if ages.has(b.age) { max(min(b.end, end) - b.start, 0) } else { 0 }

  if first < end { count_two_pieces(a, b, first, end - 1, ages) }
}
