// Chooses the years of a table, from the options and the dates of the file's entries.
import time { Year }
import ./ledger { Period }
import ./lives { Entry }
import ./request { BadRequest, Request }

// If more years than this pass from one entry to the next, one of the dates is probably a stray.
const longest_silence = 115

// The years in which the file has entries, each with the line that a refusal names for it.
pub type FileYears {
  // Any line will do to show a year. This is the first that's met, and since the entries are in the
  // order of their people, it needn't be the lowest.
  example_lines: Map<Year, Size>,
  // The user is told where each list of residents begins, so these have to be the lowest.
  first_resident_lines: Map<Year, Size>,
  // The latest year with a resident entry. Before it, the file knows only part of the population.
  opening: Year?,
  pub readonly entries: ProofOnly<List<Entry>>,
}
  claim every entry in @entries { @example_lines.has(entry.date.year) }
  claim every year, _ in @example_lines {
    any entry in @entries { entry.date.year == year }
  }

  claim every entry in @entries {
    entry.event is not :resident(_) or @first_resident_lines.has(entry.date.year)
  }

  claim every year, _ in @first_resident_lines {
    any entry in @entries { entry.event is :resident(_) and entry.date.year == year }
  }

  claim @opening == @first_resident_lines.keys().max()

pub fn FileYears.of(entries: [Entry]) -> FileYears {
  claim result.entries == entries

  var example_lines = Map<Year, Size>(), first_resident_lines = Map<Year, Size>()
  for entry in entries {
    _ = example_lines.get_or_insert(entry.date.year, entry.line)
    if entry.event is :resident(_) {
      edit line = first_resident_lines.get_or_insert(entry.date.year, entry.line)
      line = min(line, entry.line)
    }
  }

  opening = first_resident_lines.keys().max()
  FileYears { example_lines, first_resident_lines, opening, entries: proof_only(entries) }
}

pub spec fn fits(period: Period, entries: [Entry], request: Request) -> Bool {
  (request.from is none or request.from == period.first)
    and (request.to is none or request.to == period.last)
    // The day on which a resident is taken to have arrived is never reported.
    and (every entry in entries {
      entry.event is not :resident(_) or entry.date.year <= period.first
    })
    // Unless the user ends it sooner, it reaches the last entry, and goes no further.
    and (request.to is not none
      or ((every entry in entries { entry.date.year <= period.last })
        and any entry in entries { entry.date.year == period.last }))
}

// Says whether no more than 115 years pass from one entry to the next, between these years.
pub spec fn has_no_long_silence(entries: [Entry], from: Int, to: Int) -> Bool {
  opaque
  every early in entries, late in entries {
    if early.date.year < to and from < late.date.year and late.date.year - early.date.year > 115 {
      any entry in entries { early.date.year < entry.date.year < late.date.year }
    }
  }
}

pub fn choose_period(file: FileYears, request: Request) -> Period {
  claim if succeeds { fits(result, file.entries, request) }

  // An end that the user didn't give is never taken from a file with a stray date on that side.
  claim if succeeds and request.from is none { has_no_long_silence(file.entries, 0, result.last) }
  claim if succeeds and request.to is none { has_no_long_silence(file.entries, result.first, 9999) }

  years = file.example_lines.keys().sorted()
  first = request.from else file.opening else years[0]
  last = request.to else years[years.size - 1]
  if file.opening is some(year) and first < year {
    fail BadRequest { message: "--from can't be before {year}, when the residents were listed" }
  }

  if first > last {
    fail BadRequest { message: "there are no years from {first} to {last}" }
  }

  // A stray date such as 9999-12-31 would have everyone counted for thousands of years.
  for i in 1..years.size {
    invariant request.from is not none or are_close(years, i, 0, last)
    invariant request.to is not none or are_close(years, i, first, 9999)

    (before, after) = (years[i - 1], years[i])
    is_guessed = (request.from is none and before < last) or (request.to is none and first < after)
    if is_guessed and after - before > longest_silence {
      fail BadRequest {
        message: "the dates jump from {before} (line {file.example_lines[before]}) to {after} (line {file.example_lines[after]}). Correct them, or give --from and --to",
      }
    }
  }

  prove if request.from is none { has_no_long_silence(file.entries, 0, last) } by {
    close_years_leave_no_long_silence(file.entries, years, 0, last)
  }

  prove if request.to is none { has_no_long_silence(file.entries, first, 9999) } by {
    close_years_leave_no_long_silence(file.entries, years, first, 9999)
  }

  Period { first, last }
}

// The years start with the latest resident entry, so one that's dated late would drop those before.
pub fn check_one_opening(file: FileYears) {
  claim succeeds == every a in file.entries, b in file.entries {
    a.event is not :resident(_) or b.event is not :resident(_) or a.date.year == b.date.year
  }

  lines = file.first_resident_lines
  earliest = lines.keys().min() else return
  latest = file.opening else return
  if earliest != latest {
    fail BadRequest {
      message: "the resident entries are of more than one year, from {earliest} (line {lines[earliest]}) to {latest} (line {lines[latest]}). Correct them, or give --from",
    }
  }
}

spec fn are_close(years: [Year], count: Int, from: Int, to: Int) -> Bool {
  count <= years.size and every i in 1..count {
    if years[i - 1] < to and from < years[i] { years[i] - years[i - 1] <= 115 }
  }
}

proof fn a_year_is_between(years: [Year], early: Int, late: Int, from: Int, to: Int) {
  require years.is_sorted() and are_close(years, years.size, from, to)
  require 0 <= early < late < years.size
  require years[early] < to and from < years[late] and years[late] - years[early] > 115
  decreases late - early
  claim any year in years { years[early] < year < years[late] }

  if years[early + 1] == years[early] { a_year_is_between(years, early + 1, late, from, to) }
}

proof fn close_years_leave_no_long_silence(entries: [Entry], years: [Year], from: Int, to: Int) {
  require years.is_sorted() and are_close(years, years.size, from, to)
  require every entry in entries { years.has(entry.date.year) }
  require every year in years {
    any entry in entries { entry.date.year == year }
  }

  claim has_no_long_silence(entries, from, to)

  prove every early in 0..years.size, late in 0..years.size {
    if years[early] < to and from < years[late] and years[late] - years[early] > 115 {
      any year in years { years[early] < year < years[late] }
    }
  } by {
    a_year_is_between(years, early, late, from, to)
  }
}
