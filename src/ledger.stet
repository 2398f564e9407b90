// Adds up stays into days lived, deaths and population changes, for each region and year.
import time { Year }
import ./balance { Balance }
import ./figures {
  Ages, Figure, counted, counted_in, counted_over, days_lived, only, pieces_hold_the_days, share,
}
import ./stays { Piece, Stay, age_on }

// Whole calendar years, including both ends.
pub data Period { first: Year, last: Year } where first <= last

pub Period is Shown {
  fn text(self) -> Text {
    if @first == @last { "{@first}" } else { "{@first} to {@last}" }
  }
}

pub fn Period.covers(self, years: Period) -> Bool { @first <= years.first and years.last <= @last }

pub fn Period.each_year(self) -> List<Period> {
  claim result.size == @last - @first + 1
  claim every i, year in result { year.first == @first + i and year.last == year.first }

  List.filled_by(@last - @first + 1, i => Period { first: @first + i, last: @first + i })
}

// Time is kept in whole days, so that no sum is ever rounded.
pub data Tally { days: Int = 0, deaths: Int = 0 }

pub fn Tally.years(self) -> F64 { F64(@days) / 365.25 }

// Returns the deaths for each year lived, or none if no time was lived.
pub fn Tally.rate(self) -> F64? {
  if @days > 0 { F64(@deaths) / @years() } else { none }
}

pub fn Tally.plus(self, other: Tally) -> Tally {
  Tally { days: @days + other.days, deaths: @deaths + other.deaths }
}

// All that happened in one region in one year, or the sum of several of those.
pub data Sheet { balance: Balance = Balance.new(), by_age: Map<Int, Tally> = Map() }

pub fn Sheet.at_age(self, age: Int) -> Tally {
  claim result.days == @days_at(only(age)) and result.deaths == @deaths_at(only(age))

  @by_age.get(age) else Tally {}
}

// Returns the ages that have a tally, from the youngest.
pub fn Sheet.ages(self) -> List<Int> {
  claim every i in 1..result.size { result[i - 1] < result[i] }
  claim every age: Int {
    result.has(age) or (@days_at(only(age)) == 0 and @deaths_at(only(age)) == 0)
  }

  @by_age.keys().sorted()
}

pub spec fn Sheet.days_at(self, ages: Ages) -> Int {
  @by_age.entry_list().sum(entry => if ages.has(entry.key) { entry.value.days } else { 0 })
}

pub spec fn Sheet.deaths_at(self, ages: Ages) -> Int {
  @by_age.entry_list().sum(entry => if ages.has(entry.key) { entry.value.deaths } else { 0 })
}

pub spec fn Sheet.figure(self, figure: Figure) -> Int {
  match figure {
    :days_at(ages) => @days_at(ages)
    :deaths_at(ages) => @deaths_at(ages)
    :opening => @balance.opening
    :births => @balance.births
    :moves_in => @balance.moves_in
    :immigrations => @balance.immigrations
    :deaths => @balance.deaths
    :moves_out => @balance.moves_out
    :emigrations => @balance.emigrations
    :closing => @balance.closing
  }
}

fn Sheet.add_tally(edit self, age: Int, tally: Tally) {
  claim every ages: Ages {
    @days_at(ages) == (old self).days_at(ages) + if ages.has(age) { tally.days } else { 0 }
  }

  claim every ages: Ages {
    @deaths_at(ages) == (old self).deaths_at(ages) + if ages.has(age) { tally.deaths } else { 0 }
  }

  edit total = @by_age.get_or_insert(age, Tally {})
  total = total.plus(tally)
}

fn Sheet.add_piece(edit self, piece: Piece) {
  if piece.days() > 0 { @add_tally(piece.age, Tally { days: piece.days() }) }
}

fn Sheet.add_days(edit self, stay: Stay, year: Year) {
  claim every ages: Ages {
    @days_at(ages) == (old self).days_at(ages) + days_lived(stay, year, ages)
  } by {
    pieces_hold_the_days(stay, year, ages)
  }

  claim every ages: Ages { @deaths_at(ages) == (old self).deaths_at(ages) }

  (before_birthday, after_birthday) = stay.cut(year)
  @add_piece(before_birthday)
  @add_piece(after_birthday)
}

fn Sheet.add_stay(edit self, stay: Stay, year: Year) {
  claim every figure: Figure {
    @figure(figure) == (old self).figure(figure) + share(stay, year, figure)
  }

  @balance = @balance.plus(Balance.of_stay(stay, year))

  @add_days(stay, year)

  if stay.ending is some(end) and end.exit == :death and end.date.year == year {
    @add_tally(age_on(end.date, stay.born), Tally { deaths: 1 })
  }
}

fn Sheet.add_sheet(edit self, other: Sheet) {
  claim every figure: Figure {
    @figure(figure) == (old self).figure(figure) + other.figure(figure)
  }

  @balance = @balance.plus(other.balance)
  for age, tally in other.by_age { @add_tally(age, tally) }
}

pub type Ledger {
  pub readonly period: Period,
  sheets: Map<(Int, Int), Sheet>,                              // The key is a region and a year.
  pub readonly stays: ProofOnly<List<Stay>> = proof_only([]),  // All that have been added.
}
  claim every region: Size, figure: Figure {
    every year in @period.first..=@period.last {
      sheet_in(@sheets, region, year).figure(figure) == counted(@stays, region, year, figure)
    }
  }

  // Each year opens as the one before it closed.
  claim every region: Size {
    every year in @period.first..@period.last {
      sheet_in(@sheets, region, year).balance.closing
        == sheet_in(@sheets, region, year + 1).balance.opening
    }
  }

spec fn sheet_in(sheets: Map<(Int, Int), Sheet>, region: Int, year: Int) -> Sheet {
  sheets.get((region, year)) else Sheet {}
}

pub fn Ledger.new(period: Period) -> Ledger { Ledger { period, sheets: Map() } }

pub fn Ledger.add(edit self, stay: Stay) {
  // With the claim on Ledger, these say that the stay adds its share to each of its region's
  // figures.
  claim @period == old @period
  claim @stays == old @stays + [stay]

  // This says more than the figures can. An age with no days and no deaths changes no figure, but
  // would get a row in `lived`.
  claim every region: Size, year: Year {
    if region != stay.region {
      identical(sheet_in(@sheets, region, year), sheet_in(old @sheets, region, year))
    }
  }

  first = max(@period.first, stay.start.year)
  last = if stay.ending is some(end) { min(@period.last, end.date.year) } else { @period.last }
  for year in first..last + 1 {
    invariant every figure: Figure {
      every done in first..year {
        sheet_in(@sheets, stay.region, done).figure(figure)
          == sheet_in(old @sheets, stay.region, done).figure(figure) + share(stay, done, figure)
      }
    }

    invariant every region: Size, other: Year {
      if region != stay.region or not (first <= other < year) {
        identical(sheet_in(@sheets, region, other), sheet_in(old @sheets, region, other))
      }
    }

    @sheets.get_or_insert_by((stay.region, year), () => Sheet {}).add_stay(stay, year)
  }

  @stays = proof_only(@stays + [stay])

  // Ledger's claim that each year opens as the last closed needs these two figures by name.
  prove every region: Size {
    every year in @period.first..@period.last {
      sheet_in(@sheets, region, year).figure(:closing)
        == sheet_in(@sheets, region, year + 1).figure(:opening)
    }
  }
}

pub fn Ledger.add_all(edit self, stays: [Stay]) {
  claim @period == old @period and @stays == old @stays + stays

  for stay in stays { @add(stay) }
}

// Returns the sum of these regions' sheets for these years.
pub fn Ledger.total(self, regions: [Size], years: Period) -> Sheet {
  claim if @period.covers(years) {
    every figure: Figure {
      result.figure(figure) == counted_in(@stays, regions, years, figure)
    }
  }

  var total = Sheet {}
  for at, region in regions {
    invariant if @period.covers(years) {
      every figure: Figure {
        total.figure(figure) == counted_in(@stays, regions[..at], years, figure)
      }
    }

    spec before = total
    for year in years.first..years.last + 1 {
      invariant if @period.covers(years) {
        every figure: Figure {
          total.figure(figure)
            == before.figure(figure) + counted_over(@stays, region, years.first, year, figure)
        }
      }

      if @sheets.get((region, year)) is some(sheet) { total.add_sheet(sheet) }
    }
  }

  total
}

// This is much quicker than `total`, since it doesn't go through the ages.
pub fn Ledger.deaths(self, regions: [Size], year: Year) -> Int {
  claim if @period.first <= year <= @period.last {
    result == regions.sum(region => counted(@stays, region, year, :deaths))
  }

  regions.sum(region => if @sheets.get((region, year)) is some(sheet) {
    sheet.balance.deaths
  } else {
    0
  })
}
