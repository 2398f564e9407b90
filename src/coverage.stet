// Judges whether the file covers the chosen years in full. If it may not, `table` and `compare` are
// refused, unless the user vouches for the years with --to.
import time { Year }
import ./figures { counted_anywhere, regions_add_up }
import ./ledger { Ledger, Period }
import ./lives { Entry }
import ./stays { Stay }

// Fewer deaths than this can halve from one year to the next by chance.
const many_deaths = 100

pub spec fn seems_complete(entries: [Entry], stays: [Stay], period: Period) -> Bool {
  has_steady_deaths(stays, period)
    and every year in period.first..=period.last { has_december(entries, year) }
}

spec fn has_december(entries: [Entry], year: Int) -> Bool {
  any entry in entries { entry.date.year == year and entry.date.month == 12 }
}

// Says whether no year with 100 deaths or more is next to one with under half as many.
spec fn has_steady_deaths(stays: [Stay], period: Period) -> Bool {
  every year in period.first..period.last {
    are_steady(counted_anywhere(stays, year, :deaths), counted_anywhere(stays, year + 1, :deaths))
  }
}

spec fn are_steady(a: Int, b: Int) -> Bool { (a < 100 or 2 * b >= a) and (b < 100 or 2 * a >= b) }

// Returns why the file may not cover the period. A missing December is named before a jump.
pub fn find_doubt(entries: [Entry], period: Period, death_jump: DeathJump?) -> Text? {
  claim (result is none)
    == (death_jump is none
      and every year in period.first..=period.last { has_december(entries, year) })

  if first_without_december(entries, period) is some(year) {
    return "no entry is dated in December {year}, so the file may not cover that year"
  }

  death_jump.map(jump => "{jump}, so the file may be missing some")
}

fn first_without_december(entries: [Entry], period: Period) -> Year? {
  claim match result {
    some(found) => period.first <= found <= period.last
      and not has_december(entries, found)
      and every year in period.first..found { has_december(entries, year) }
    none => every year in period.first..=period.last { has_december(entries, year) }
  }

  var decembers = Set<Year>()
  for at, entry in entries {
    invariant every year: Year { decembers.has(year) == has_december(entries[..at], year) }

    if entry.date.month == 12 { decembers.add(entry.date.year) }
  }

  for year in period.first..=period.last {
    if not decembers.has(year) { return year }
  }

  none
}

// The deaths in `year` and in the year after it.
pub data DeathJump { year: Int, before: Int, after: Int }

pub DeathJump is Shown {
  fn text(self) -> Text {
    "the deaths go from {@before} in {@year} to {@after} in {@year + 1}"
  }
}

pub fn first_death_jump(ledger: Ledger, everywhere: [Size]) -> DeathJump? {
  proved require every stay in ledger.stays { everywhere.count_of(stay.region) == 1 }
  claim (result is none) == has_steady_deaths(ledger.stays, ledger.period)

  var before = deaths_in(ledger, everywhere, ledger.period.first)
  for year in ledger.period.first..ledger.period.last {
    invariant before == counted_anywhere(ledger.stays, year, :deaths)

    after = deaths_in(ledger, everywhere, year + 1)
    if is_death_jump(before, after) { return DeathJump { year, before, after } }
    before = after
  }

  none
}

fn is_death_jump(before: Int, after: Int) -> Bool {
  most = max(before, after)
  most >= many_deaths and 2 * min(before, after) < most
}

fn deaths_in(ledger: Ledger, everywhere: [Size], year: Year) -> Int {
  proved require every stay in ledger.stays { everywhere.count_of(stay.region) == 1 }
  proved require ledger.period.first <= year <= ledger.period.last
  claim result == counted_anywhere(ledger.stays, year, :deaths)

  proof regions_add_up(ledger.stays, everywhere, year, :deaths)
  ledger.deaths(everywhere, year)
}
