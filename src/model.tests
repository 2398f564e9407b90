// Makes up a small register, and works out what `table` and `compare` should print for it, by the
// method in README.md. It calls none of the program's code, and has to stay that way.
//
// Everything happens on the first of a month, so that it can count a month at a time.
import random
import ./eurostat { standard_ages }
import ./helpers { header_with_sex }

// The regions differ in age, and the years in mortality, so that a figure changes if it rests on
// the wrong ones. Few people live in Holm. The women are older than the men.
const regions = ["Alby", "Berga", "Holm"]
const region_shares = [0.5, 0.42, 0.08]
const youthfulness = [1.0, 0.7, 1.2]
pub const years = [2020, 2021, 2022]
const monthly_risks = [0.002, 0.005, 0.003]

// These have an item for each age group.
data Counts { days: List<Int> = List.filled(21, 0), deaths: List<Int> = List.filled(21, 0) }

pub type World {
  young_risk: F64,  // This scales the risk of dying before 50.
  pub readonly file: Text = header_with_sex,
  counts: Map<(Int, Text, Int), Counts> = Map(),  // The key is a region, a sex and a year.
}

// Month 0 is January of the year 0.
fn first_of(month: Int) -> Text { "{month / 12}-{(month % 12 + 1).zero_pad(2)}-01" }

fn days_in(month: Int) -> Int {
  [31, if month / 12 == 2020 { 29 } else { 28 }, 31, 30, 31, 30, 31, 31, 30, 31, 30, 31][month % 12]
}

pub fn World.new(people: Int, seed: Int, young_risk: F64 = 1.0) -> World {
  var world = World { young_risk }, rng = random.new(seed)
  for id in 0..people {
    // The first three make sure that each region is in the file.
    region = if id < 3 {
      id
    } else {
      rng.weighted(region_shares) else panic("shares are positive")
    }

    age = (1230.0 * rng.float().pow(youthfulness[region])).to_int_clamped(0, 1230)
    born = if id % 8 == 7 { 2020 * 12 + rng.below(36) } else { 2020 * 12 - 1 - age }
    world.follow(id, born, region, edit rng)
  }

  world
}

fn World.follow(edit self, id: Int, born: Int, first_region: Int, edit rng: random.Rng) {
  start = max(born, 2020 * 12)
  event = if born == start { "birth" } else { "resident" }
  is_woman = id % 5 < if born < 1960 * 12 { 3 } else { 2 }
  (sex, code, other_code) = if is_woman { ("women", "F", "M") } else { ("men", "M", "F") }
  @file.add("{id},{first_of(start)},{event},{regions[first_region]},{first_of(born)},{code}\n")

  var region = first_region
  for month in start..2023 * 12 {
    if rng.chance(0.004) {
      region = rng.below(3)
      @file.add("{id},{first_of(month)},move,{regions[region]},,{other_code}\n")
    }

    age = (month - born) / 12
    age_group = age_group_at(age)
    edit counts = @counts.get_or_insert_by((region, sex, month / 12), () => Counts {})
    risk = monthly_risks[month / 12 - 2020] * (1.0 + F64(age) / 40.0)
    if rng.chance(if age < 50 { risk * @young_risk } else { risk }) {
      counts.deaths[age_group] += 1
      @file.add("{id},{first_of(month)},death,,,\n")
      return
    }

    counts.days[age_group] += days_in(month)
  }
}

fn World.counts_of(self, wanted: [Text], sexes: Str, period: [Int]) -> Counts {
  var total = Counts {}
  for (region, sex, year), counts in @counts {
    if sexes != "both" and sexes != sex { continue }
    if not period.has(year) or not wanted.has(regions[region]) { continue }
    for age_group in 0..21 {
      total.days[age_group] += counts.days[age_group]
      total.deaths[age_group] += counts.deaths[age_group]
    }
  }

  total
}

// What the command line asks for. With no `areas`, it asks for all of them.
pub data Choices {
  years: List<Int>,
  areas: List<Text> = [],
  groups: List<(Text, List<Text>)> = [],  // Each is a name and its regions.
  is_yearly: Bool,
  is_own_mix: Bool,
  is_by_sex: Bool = false,
  min_deaths: Int,
  min_years: Int,
}

fn Choices.regions_of(self, area: Str) -> List<Text> {
  if area == "All regions" { return regions.map(region => copy region) }
  if @groups.first_where(group => group.0 == area) is some(group) { group.1 } else { [area] }
}

// Every name here starts with a capital, so sorting needn't ignore case.
pub fn Choices.all_areas(self) -> List<Text> {
  var names = @groups.map(group => group.0)
  for region in regions {
    if not @groups.any(group => group.1.has(region)) { names.push(region) }
  }

  names.sorted() + ["All regions"]
}

// A band is the list of its age groups.
type Band = List<Int>

fn all_ages() -> Band { List.filled_by(21, age_group => age_group) }

fn Counts.years_in(self, band: [Int]) -> F64 {
  F64(band.sum(age_group => @days[age_group])) / 365.25
}

fn Counts.deaths_in(self, band: [Int]) -> Int { band.sum(age_group => @deaths[age_group]) }
fn Counts.rate_in(self, band: [Int]) -> F64 { F64(@deaths_in(band)) / @years_in(band) }

fn Counts.is_enough(self, band: [Int], choices: Choices) -> Bool {
  @deaths_in(band) >= choices.min_deaths and @years_in(band) >= F64(choices.min_years)
}

fn Counts.bands(self, choices: Choices) -> List<Band> {
  var bands = List<Band>(), open = List<Int>()
  for age_group in 0..21 {
    open.push(age_group)
    if @is_enough(open, choices) { bands.push(replace(edit open, [])) }
  }

  below = bands.pop() else []
  bands + [below + open]
}

fn label(band: [Int]) -> Text {
  youngest = standard_ages[band[0]]
  if band.size == 1 { return youngest.ages }
  if band.has(20) { return "{youngest.first_age}+" }
  "{youngest.first_age} to {standard_ages[band[0] + band.size].first_age - 1}"
}

fn age_group_at(age: Int) -> Int {
  standard_ages.count(standard => standard.first_age <= age) - 1
}

// Counts the ages from 0 to 99 that are in the band.
fn ages_spanned(band: [Int]) -> Int {
  List.filled_by(100, age => age).count(age => band.has(age_group_at(age)))
}

// Returns the chance of living from the start of the age group `from` to that of `to`, and the
// years lived on the way. Unlike the program, it goes from young to old.
fn live_through(rates: [F64], from: Int, to: Int) -> (F64, F64) {
  var alive = 1.0, lived = 0.0
  for age_group in from..to {
    left = if age_group == 20 {
      0.0
    } else {
      width = standard_ages[age_group + 1].first_age - standard_ages[age_group].first_age
      alive * (-rates[age_group] * F64(width)).exp()
    }

    lived += (alive - left) / rates[age_group]
    alive = left
  }

  (alive, lived)
}

pub type Cell = words(Text) | number(value: F64, places: Int)

// A number may be off by what rounding it takes, and by the error of the model's slopes.
pub fn Cell.is_printed_as(self, printed: Str) -> Bool {
  match self {
    :words(text) => printed == text
    :number(value, places) => printed.to_float() is some(number)
      and (printed.cut('.').1 else "").size == places
      and (number - value).abs() <= 0.5 * 0.1.powi(places) + 1e-6 * value.abs()
  }
}

// One area in one period.
type Case {
  area: Text,
  sexes: Text,
  period: List<Int>,
  counts: Counts,
  everywhere: Counts,
  bands: List<Band>,
  choices: Choices,
}

fn World.cases(self, choices: Choices) -> List<Case> {
  var areas = List<Text>()
  for area in choices.areas { areas.push_unique(area) }
  if areas.is_empty() { areas = choices.all_areas() }

  periods: List<List<Int>> = if choices.is_yearly {
    choices.years.map(year => List.filled(1, year))
  } else {
    [choices.years]
  }

  rows: List<Text> = if choices.is_by_sex { ["women", "men", "both"] } else { ["both"] }
  areas.flat_map(
    area => rows.flat_map(sexes => periods.map(period => @case(area, sexes, period, choices)))
  )
}

fn World.case(self, area: Str, sexes: Str, period: List<Int>, choices: Choices) -> Case {
  counts = @counts_of(choices.regions_of(area), sexes, period)
  everywhere = @counts_of(choices.regions_of("All regions"), sexes, period)
  Case { area, sexes, period, counts, everywhere, bands: counts.bands(choices), choices }
}

fn Case.blank_reason(self) -> Text? {
  if not @counts.is_enough(all_ages(), @choices) { return "too little data" }
  last = @bands[@bands.size - 1][0]
  if standard_ages[last].first_age < 70 { return "too little data in old age" }
  if @counts.days[..last].find(0) is some(empty) {
    return "nobody aged {standard_ages[empty].ages}"
  }

  very_old = all_ages().filter(age_group => standard_ages[age_group].first_age >= 90)
  if @everywhere.years_in(very_old) < F64(@choices.min_years) {
    return "too few aged 90+ in all regions"
  }

  if @everywhere.bands(@choices).any(band => ages_spanned(band) > 50) {
    return "too little data in the whole file"
  }

  if (@expected_deaths(all_ages()) + 0.5).floor() >= F64(3 * @choices.min_deaths) { return none }
  "too small a population"
}

// Returns each age group's rate in all regions, which is that of its band there.
fn Case.pattern(self) -> List<F64> {
  @everywhere.bands(@choices).flat_map(band => band.map(_ => @everywhere.rate_in(band)))
}

fn Case.expected_deaths(self, band: [Int]) -> F64 {
  pattern = @pattern()
  var expected = 0.0
  for age_group in band {
    expected += pattern[age_group] * @counts.years_in([age_group])
  }

  expected
}

// Returns each age group's rate: that of all regions, times the band's deaths over those expected.
fn Case.rates(self) -> List<F64> {
  pattern = @pattern()
  @bands.flat_map(band => {
    expected = @expected_deaths(band)
    band.map(age_group => pattern[age_group] * F64(@counts.deaths_in(band)) / expected)
  })
}

// Returns a figure and its margin, which it finds by nudging each band's rates both ways.
fn Case.estimate(self, places: Int, figure: fn([F64]) -> F64) -> List<Cell> {
  rates = @rates()
  var variance = 0.0
  for band in @bands {
    var higher = copy rates, lower = copy rates
    for age_group in band {
      higher[age_group] *= 1.00001
      lower[age_group] *= 0.99999
    }

    slope = (figure(higher) - figure(lower)) / 0.00002
    variance += slope * slope / F64(@counts.deaths_in(band))
  }

  [:number(figure(rates), places), :number(1.96 * variance.sqrt(), places)]
}

fn Case.expectancy(self, age_group: Int) -> List<Cell> {
  @estimate(2, rates => live_through(rates, age_group, 21).1)
}

fn Case.heading(self) -> List<Cell> {
  last = @period[@period.size - 1]
  var cells: List<Cell> = [:words(@area)]
  if @choices.is_by_sex { cells.push(:words(@sexes)) }
  cells + [Cell.words(if @period.size == 1 { "{last}" } else { "{@period[0]} to {last}" })]
}

fn Case.tally(self, band: [Int]) -> List<Cell> {
  years_lived = @counts.years_in(band)
  [
    :number(years_lived, 1),
    :words("{@counts.deaths_in(band)}"),
    if years_lived == 0.0 { :words("") } else { :number(100_000.0 * @counts.rate_in(band), 1) },
  ]
}

fn blanks(count: Size) -> List<Cell> { List.filled(count, Cell.words("")) }

fn World.sex_gap(self, case: Case) -> List<Cell> {
  if not case.choices.is_by_sex { return [] }
  women = @case(case.area, "women", case.period, case.choices)
  men = @case(case.area, "men", case.period, case.choices)
  if case.sexes != "both" or women.blank_reason() is not none or men.blank_reason() is not none {
    return blanks(2)
  }

  [:number(womens, _), :number(womens_margin, _)] = women.expectancy(0) else panic("it's a number")
  [:number(mens, _), :number(mens_margin, _)] = men.expectancy(0) else panic("it's a number")
  [:number(womens - mens, 2), :number((womens_margin.powi(2) + mens_margin.powi(2)).sqrt(), 2)]
}

pub fn World.comparison(self, choices: Choices) -> List<List<Cell>> {
  mix = if choices.is_own_mix {
    @counts_of(choices.regions_of("All regions"), "both", choices.years).days
  } else {
    standard_ages.map(standard => standard.people)
  }

  @cases(choices).map(case => {
    start = case.heading() + case.tally(all_ages())
    if case.blank_reason() is some(reason) {
      return start + blanks(4) + @sex_gap(case) + [Cell.words("no life table: {reason}")]
    }

    adjusted = case.estimate(1, rates => {
      var deaths = 0.0
      for age_group, rate in rates { deaths += rate * F64(mix[age_group]) }
      100_000.0 * deaths / F64(mix.sum())
    })

    widened = case.bands.filter(band => band.size > 1).map(band => label(band)).join(", ")
    note = if widened.is_empty() { "" } else { "widened: {widened}" }
    start + adjusted + case.expectancy(0) + @sex_gap(case) + [Cell.words(note)]
  })
}

pub fn World.life_tables(self, choices: Choices) -> List<List<Cell>> {
  @cases(choices).flat_map(case => case.bands.map(band => {
    start = case.heading() + [Cell.words(label(band))] + case.tally(band)
    if case.blank_reason() is some(reason) {
      note = "{if band.size > 1 { "widened, and " } else { "" }}no life table: {reason}"
      return start + blanks(4) + [Cell.words(note)]
    }

    rates = case.rates()
    risk = Cell.number(1.0 - live_through(rates, band[0], band[0] + band.size).0, 5)
    survivors = Cell.number(100_000.0 * live_through(rates, 0, band[0]).0, 0)
    note = Cell.words(if band.size > 1 { "widened" } else { "" })
    start + [risk, survivors] + case.expectancy(band[0]) + [note]
  }))
}
