// The tables that the commands print.
import ./areas { Area }
import ./bands { Band, Banded, Minimum, age_group_count, ages_in, total }
import ./blanks { BlankReason, supports_figures }
import ./figures { Figure, only }
import ./ledger { Period, Tally }
import ./mortality { Estimate, Mortality, european_standard }
import ./sexes { Sexes }
import ./study { Study }
import ./tables { Column, Table }

const region_column = Column { heading: "Region", name: "region", kind: :label }
const sex_column = Column { heading: "Sex", name: "sex", kind: :label }
const year_column = Column { heading: "Year", name: "year", kind: :label }
const deaths_column = Column { heading: "Deaths", name: "deaths" }
const years_lived_column = Column { heading: "Years lived", name: "years_lived" }
const rate_column = Column { heading: "Death rate", name: "death_rate" }
const period_column = Column { heading: "Period", name: "period", kind: :label }
const expectancy_column = Column { heading: "Life expectancy", name: "life_expectancy" }
const expectancy_margin_column = Column { heading: "±", name: "life_expectancy_margin" }
const note_column = Column { heading: "Note", name: "note", kind: :label }

const sex_gap_columns: List<Column> = [
  Column { heading: "Women less men", name: "sex_gap" },
  Column { heading: "±", name: "sex_gap_margin" },
]

const rate_footnote = "Rates are deaths per 100,000 years lived."
const margin_footnote = "± gives a 95% confidence interval."

// A figure that can't be worked out is left blank.
fn format_rate(rate: F64?) -> Text { rate.map(value => (value * 100_000.0).to_fixed(1)) else "" }

// Every table starts with these columns.
fn label_columns(study: Study) -> List<Column> {
  if study.is_by_sex { [region_column, sex_column] } else { [region_column] }
}

spec fn are_labels(cells: [Text], study: Study, area: Area) -> Bool {
  cells.size == 1 + Int(study.is_by_sex)
    and cells[0] == area.name
    and (not study.is_by_sex or cells[1] == area.sexes.name)
}

fn labels(study: Study, area: Area) -> List<Text> {
  claim are_labels(result, study, area)

  if study.is_by_sex { [area.name, area.sexes.name] } else { [area.name] }
}

// Says whether the cell has this figure, written in decimal.
spec fn shows(cell: Str, study: Study, area: Area, years: Period, figure: Figure) -> Bool {
  cell.bytes == signed_decimal(study.figure(area, years, figure))
}

spec fn is_changes_row(row: [Text], study: Study, area: Area, year: Period) -> Bool {
  opaque
  if row.size < 9 { return false }
  cells = row[row.size - 9..]
  are_labels(row[..row.size - 9], study, area)
    and cells[0].bytes == signed_decimal(year.first)
    and shows(cells[1], study, area, year, :opening)
    and shows(cells[2], study, area, year, :births)
    and shows(cells[3], study, area, year, :moves_in)
    and shows(cells[4], study, area, year, :immigrations)
    and shows(cells[5], study, area, year, :deaths)
    and shows(cells[6], study, area, year, :moves_out)
    and shows(cells[7], study, area, year, :emigrations)
    and shows(cells[8], study, area, year, :closing)
    and study.balances(area, year)
}

fn changes_row(study: Study, area: Area, year: Period) -> List<Text> {
  proved require study.period().covers(year) and year.first == year.last
  claim is_changes_row(result, study, area, year)

  balance = study.sheet(area, year).balance
  labels(study, area) + [
    "{year.first}",
    "{balance.opening}",
    "{balance.births}",
    "{balance.moves_in}",
    "{balance.immigrations}",
    "{balance.deaths}",
    "{balance.moves_out}",
    "{balance.emigrations}",
    "{balance.closing}",
  ]
}

pub fn changes(study: Study) -> Table {
  // There's a row for each area and year, in that order.
  spec years = study.period().each_year()
  claim result.rows.size == study.areas.size * years.size
  claim every i, row in result.rows {
    is_changes_row(row, study, study.areas[i / years.size], years[i % years.size])
  }

  columns = label_columns(study) + [
    year_column,
    Column { heading: "Opening", name: "opening" },
    Column { heading: "Births", name: "births" },
    Column { heading: "Moved in", name: "moved_in" },
    Column { heading: "Immigrated", name: "immigrated" },
    deaths_column,
    Column { heading: "Moved out", name: "moved_out" },
    Column { heading: "Emigrated", name: "emigrated" },
    Column { heading: "Closing", name: "closing" },
  ]

  var rows = List<List<Text>>()
  for at, area in study.areas {
    invariant rows.size == at * years.size

    for done, year in study.period().each_year() {
      invariant rows.size == at * years.size + done
      invariant every i, row in rows {
        is_changes_row(row, study, study.areas[i / years.size], years[i % years.size])
      }

      prove rows.size / years.size == at and rows.size % years.size == done
      rows.push(changes_row(study, area, year))
    }
  }

  Table { title: "Population changes, {study.period()}", columns, rows }
}

spec fn is_lived_row(row: [Text], study: Study, area: Area, year: Period, age: Int) -> Bool {
  opaque
  if row.size < 6 { return false }
  cells = row[row.size - 6..]
  are_labels(row[..row.size - 6], study, area)
    and cells[0].bytes == signed_decimal(year.first)
    and cells[1].bytes == signed_decimal(age)
    and shows(cells[2], study, area, year, :days_at(only(age)))
    and shows(cells[4], study, area, year, :deaths_at(only(age)))
}

fn lived_rows(study: Study, area: Area, year: Period) -> List<List<Text>> {
  proved require study.period().covers(year) and year.first == year.last

  // Each age has at most one row, and one that's left out has no days and no deaths.
  spec ages = study.sheet(area, year).ages()
  claim result.size == ages.size
  claim every i, row in result { is_lived_row(row, study, area, year, ages[i]) }
  claim every age: Int {
    ages.has(age)
      or (study.figure(area, year, :days_at(only(age))) == 0
        and study.figure(area, year, :deaths_at(only(age))) == 0)
  }

  sheet = study.sheet(area, year)
  sheet.ages().map(age => {
    tally = sheet.at_age(age)
    labels(study, area) + [
      "{year.first}",
      "{age}",
      "{tally.days}",
      tally.years().to_fixed(3),
      "{tally.deaths}",
      format_rate(tally.rate()),
    ]
  })
}

pub fn lived(study: Study) -> Table {
  columns = label_columns(study) + [
    year_column,
    Column { heading: "Age", name: "age" },
    Column { heading: "Days lived", name: "days_lived" },
    years_lived_column,
    deaths_column,
    rate_column,
  ]

  rows = study.areas.flat_map(
    area => study.period().each_year().flat_map(year => lived_rows(study, area, year))
  )
  Table { title: "Time lived, {study.period()}", columns, rows, footnotes: [rate_footnote] }
}

pub data Method { minimum: Minimum, is_yearly: Bool }

fn Method.periods(self, study: Study) -> List<Period> {
  claim result.size > 0 and every period in result { study.period().covers(period) }

  if @is_yearly { study.period().each_year() } else { [study.period()] }
}

fn Method.footnotes(self) -> List<Text> {
  deaths = @minimum.deaths.with_noun("death", "deaths")
  years = @minimum.years.with_noun("year", "years")
  [
    "{rate_footnote} {margin_footnote}",
    "Age bands are widened until each has at least {deaths} and {years} lived.",
  ]
}

// Tells a table's subjects apart. No two areas have the same name.
type SubjectKey { area_name: Text, sexes: Sexes, period: Period }

// One area in one period. `reference` is the same sexes in all regions together, in that period.
type Subject { key: SubjectKey, labels: List<Text>, own: Banded, reference: Frozen<Banded> }

spec fn Subject.is_of(self, study: Study, area: Area, period: Period, minimum: Minimum) -> Bool {
  opaque
  are_labels(@labels, study, area)
    and @key.area_name == area.name
    and @key.sexes == area.sexes
    and @key.period == period
    and is_banded(@own, study, area, period, minimum)
    and is_banded(@reference, study, study.everywhere.with_sexes(area.sexes), period, minimum)
}

spec fn Subject.has_figures(self) -> Bool { supports_figures(@own, @reference) }

spec fn is_banded(
  counts: Banded,
  study: Study,
  area: Area,
  period: Period,
  minimum: Minimum,
) -> Bool {
  opaque
  study.has_age_groups(area, period, counts.tallies) and counts.minimum == minimum
}

fn banded(study: Study, area: Area, period: Period, minimum: Minimum) -> Banded {
  proved require study.period().covers(period)
  claim succeeds == study.is_covered()
  claim if succeeds { is_banded(result, study, area, period, minimum) }

  Banded.of(study.age_groups(area, period), minimum)
}

// Returns all regions together, for each of the periods.
fn references_for(
  study: Study,
  sexes: Sexes,
  periods: [Period],
  minimum: Minimum,
) -> List<Frozen<Banded>> {
  proved require periods.size > 0 and every period in periods { study.period().covers(period) }
  claim succeeds == study.is_covered()
  claim if succeeds {
    result.size == periods.size and every i, reference in result {
      is_banded(reference, study, study.everywhere.with_sexes(sexes), periods[i], minimum)
    }
  }

  everywhere = study.everywhere.with_sexes(sexes)
  var references = List<Frozen<Banded>>()
  for at, period in periods {
    invariant at == 0 or study.is_covered()

    references.push(Frozen.of(banded(study, everywhere, period, minimum)))
  }

  references
}

fn subjects(study: Study, method: Method) -> List<Subject> {
  claim succeeds == study.is_covered()

  // There's one for each area and period, in that order.
  spec wanted = method.periods(study)
  claim if succeeds { result.size == study.areas.size * wanted.size }
  claim if succeeds {
    every i, subject in result {
      subject.is_of(study, study.areas[i / wanted.size], wanted[i % wanted.size], method.minimum)
    }
  }

  periods = method.periods(study)
  references = Sexes.all.map(sexes => references_for(study, sexes, periods, method.minimum))

  var found = List<Subject>()
  for at, area in study.areas {
    invariant found.size == at * periods.size

    for i, period in periods {
      invariant every k, subject in found {
        subject.is_of(
          study,
          study.areas[k / periods.size],
          periods[k % periods.size],
          method.minimum,
        )
      }

      own = banded(study, area, period, method.minimum)
      reference = references[Int(area.sexes)][i]
      key = SubjectKey { area_name: area.name, sexes: area.sexes, period }
      found.push(Subject { key, labels: labels(study, area), own, reference })
    }
  }

  found
}

fn expectancy_cells(expectancy: Estimate) -> List<Text> {
  [expectancy.value.to_fixed(2), expectancy.margin().to_fixed(2)]
}

fn tally_cells(tally: Tally) -> List<Text> {
  [tally.years().to_fixed(1), "{tally.deaths}", format_rate(tally.rate())]
}

fn blank_note(reason: BlankReason) -> Text { "no life table: {reason}" }

pub fn life_tables(study: Study, method: Method) -> Table {
  claim succeeds == study.is_covered()

  columns = label_columns(study) + [
    period_column,
    Column { heading: "Ages", name: "ages", kind: :label },
    years_lived_column,
    deaths_column,
    rate_column,
    Column { heading: "Risk", name: "risk_of_dying" },
    Column { heading: "Survivors", name: "survivors" },
    expectancy_column,
    expectancy_margin_column,
    note_column,
  ]

  rows = subjects(study, method).flat_map(subject => life_table_rows(subject))
  footnotes = method.footnotes() + [
    "Risk is the chance of dying within the band. Survivors, of 100,000 born, and life expectancy are at its start.",
  ]
  Table { title: "Life tables, {study.period()}", columns, rows, footnotes }
}

spec fn is_band_row(row: [Text], subject: Subject, band: Band) -> Bool {
  at = subject.labels.size
  row.size == at + 10
    and band.end <= subject.own.tallies.size
    and row[..at] == subject.labels
    and row[at + 3].bytes
      == signed_decimal(subject.own.tallies[band.first..band.end].sum(tally => tally.deaths))
    and row[at + 9].starts_with("widened") == (band.end > band.first + 1)
}

fn life_table_rows(subject: Subject) -> List<List<Text>> {
  claim result.size == subject.own.bands.size
  claim every i, row in result { is_band_row(row, subject, subject.own.bands[i]) }

  // The figures are blank where the data can't support them.
  claim if not subject.has_figures() {
    every row in result {
      every at in 5..9 { row[subject.labels.size + at].is_empty() }
    }
  }

  bands = subject.own.bands
  mortality = Mortality.of(subject.own, subject.reference) catch reason {
    return bands.map(band => life_table_row(subject, band, ["", "", "", ""], reason))
  }

  var rows = List<List<Text>>(), survivors = 100_000.0
  for i, life in mortality.life_table() {
    figures =
      [(1.0 - life.survival).to_fixed(5), survivors.to_fixed(0)] + expectancy_cells(life.expectancy)
    rows.push(life_table_row(subject, bands[i], figures, none))
    survivors *= life.survival
  }

  rows
}

fn life_table_row(
  subject: Subject,
  band: Band,
  figures: [Text],
  blank: BlankReason?,
) -> List<Text> {
  require figures.size == 4
  claim is_band_row(result, subject, band)
    and result[subject.labels.size + 5..subject.labels.size + 9] == figures

  var notes = List<Text>()
  if band.is_widened() { notes.push("widened") }
  if blank is some(reason) { notes.push(blank_note(reason)) }

  subject.labels
    + ["{subject.key.period}", "{band}"]
    + tally_cells(total(subject.own.tallies[band.first..band.end]))
    + figures
    + [notes.join(", and ")]
}

pub table AgeMix | description: Str {
  europe         | "the European Standard Population of 2013"
  register       | "the age mix of all regions together"
}

// A table has one mix for all its years and for both sexes, so that they can be compared too.
fn AgeMix.weights(self, study: Study) -> List<Int> {
  claim if succeeds and self == :register {
    result.size == age_group_count and every age_group, days in result {
      days == study.figure(study.everywhere, study.period(), :days_at(ages_in(age_group)))
    }
  }

  match self {
    :europe => copy european_standard[..]
    :register => study.age_groups(study.everywhere, study.period()).map(tally => tally.days)
  }
}

pub fn comparison(study: Study, method: Method, age_mix: AgeMix) -> Table {
  claim succeeds == study.is_covered()

  // Every adjusted rate in the table has the same age mix.
  claim AgeMix.weights.calls.size <= 1
  claim before Mortality.adjusted_rate(_, mix) {
    last AgeMix.weights returned sizes and sizes == mix
  }

  var columns = label_columns(study) + [
    period_column,
    years_lived_column,
    deaths_column,
    Column { heading: "Crude rate", name: "crude_rate" },
    Column { heading: "Adjusted rate", name: "adjusted_rate" },
    Column { heading: "±", name: "adjusted_rate_margin" },
    expectancy_column,
    expectancy_margin_column,
  ]
  if study.is_by_sex { columns.extend(sex_gap_columns) }
  columns.push(note_column)

  weights = age_mix.weights(study)
  var compared = List<Compared>()
  for subject in take subjects(study, method) { compared.push(Compared.of(subject, weights)) }
  rows = if study.is_by_sex { rows_with_sex_gaps(compared) } else { plain_rows(compared) }
  footnotes = method.footnotes()
    + ["Rates are adjusted to {age_mix.description}. Life expectancy is at birth."]
  Table { title: "Regions compared, {study.period()}", columns, rows, footnotes }
}

// All that a row of `compare` gets from its own subject.
type Compared {
  key: SubjectKey,
  start: List<Text>,  // These are the cells before the figures.
  figures: List<Text>,
  note: Text,
  expectancy: Estimate?,
}

fn Compared.of(take subject: Subject, weights: [Int]) -> Compared {
  claim result.figures.size == 4
  claim (result.expectancy is not none) == subject.has_figures()
  claim if subject.has_figures() {
    result.note.starts_with("widened: ")
      == any band in subject.own.bands { band.end > band.first + 1 }
  } else {
    (every at in 0..4 { result.figures[at].is_empty() })
      and result.note.starts_with("no life table: ")
  }

  Subject { key, labels: label_cells, own, reference } = take subject
  start = label_cells + ["{key.period}"] + tally_cells(total(own.tallies))
  mortality = Mortality.of(own, reference) catch reason {
    return Compared {
      key,
      start,
      figures: ["", "", "", ""],
      note: blank_note(reason),
      expectancy: none,
    }
  }

  adjusted = mortality.adjusted_rate(weights)
  expectancy = mortality.life_expectancy()
  figures =
    [format_rate(adjusted.value), format_rate(adjusted.margin())] + expectancy_cells(expectancy)
  widened = own.bands.filter(band => band.is_widened()).map(band => "{band}")
  note = if widened.is_empty() { "" } else { "widened: {widened.join(", ")}" }
  Compared { key, start, figures, note, expectancy }
}

fn Compared.into_row(take self, take sex_gap: List<Text>) -> List<Text> {
  var row = take @start
  row.append(take @figures)
  row.append(sex_gap)
  row.push(take @note)
  row
}

fn plain_rows(take compared: List<Compared>) -> List<List<Text>> {
  var rows = List<List<Text>>()
  for item in take compared { rows.push(item.into_row(sex_gap: [])) }
  rows
}

// Each `both` row gets "Women less men" for its own area and period.
fn rows_with_sex_gaps(take compared: List<Compared>) -> List<List<Text>> {
  var expectancies = Map<SubjectKey, Estimate>()
  for item in compared {
    if item.expectancy is some(expectancy) { expectancies[item.key] = expectancy }
  }

  var rows = List<List<Text>>()
  for item in take compared {
    sex_gap: List<Text> = if item.key.sexes == :both {
      sex_gap_cells(
        expectancies.get(SubjectKey { ..item.key, sexes: :women }),
        expectancies.get(SubjectKey { ..item.key, sexes: :men }),
      )
    } else {
      ["", ""]
    }

    rows.push(item.into_row(sex_gap))
  }

  rows
}

fn sex_gap_cells(women: Estimate?, men: Estimate?) -> List<Text> {
  claim result.size == 2
  claim if women is none or men is none {
    every cell in result { cell.is_empty() }
  }

  (some(womens), some(mens)) = (women, men) else return ["", ""]
  sex_gap = womens.less(mens)
  [format_difference(sex_gap.value), sex_gap.margin().to_fixed(2)]
}

fn format_difference(years: F64) -> Text {
  text = years.to_fixed(2)
  if text == "-0.00" { "0.00" } else { text }
}
