// Works out life expectancy and adjusted death rates from an area's deaths and time lived.
//
// The variances treat each band's deaths as a Poisson count, and all else as exact.
import big { Integer }
import ./bands { Band, Banded, Minimum, age_group_count, ages_in, first_age, has_enough, total }
import ./ledger { Tally }

// Most deaths come after this age, so a last band that starts before it would leave life expectancy
// to guesswork. A region of students would seem to live for centuries.
const earliest_last_band = 70

// An area's last band borrows the way that rates rise with age, so somewhere people have to reach
// these ages, which are 90 and over. Otherwise a younger age group's rate would last for ever.
const very_old = Band { first: 19, end: age_group_count }

// A band of all regions together has no pattern to borrow, so it has one rate for all its ages.
// Over more years of age than this, that rate says too much about how old the residents are.
const widest_flat_band = 50

// An area has to expect this many times the minimum of deaths. A smaller one would mostly get its
// figures in its unlucky years.
const minimums_to_expect = 3

// Why an area gets no life expectancy or adjusted rate.
pub type BlankReason =
  | too_little_data
  | too_little_in_old_age
  | nobody_aged(Band)
  | too_few_very_old
  | too_little_in_whole_file
  | too_small_a_population

pub BlankReason is Shown {
  fn text(self) -> Text {
    match self {
      :too_little_data => "too little data"
      :too_little_in_old_age => "too little data in old age"
      :nobody_aged(band) => "nobody aged {band}"
      :too_few_very_old => "too few aged {very_old} in all regions"
      :too_little_in_whole_file => "too little data in the whole file"
      :too_small_a_population => "too small a population"
    }
  }
}

pub data Estimate { value: F64, variance: F64 }

// Returns half the width of a 95% confidence interval.
pub fn Estimate.margin(self) -> F64 { 1.96 * @variance.sqrt() }

// The two have to rest on different deaths, or their variances wouldn't add up.
pub fn Estimate.less(self, other: Estimate) -> Estimate {
  Estimate { value: @value - other.value, variance: @variance + other.variance }
}

// A band with its deaths, and a death rate for each of its age groups.
data FittedBand { band: Band, deaths: F64, rates: List<F64> }

pub type Mortality { bands: List<FittedBand> }

pub spec fn Mortality.has_bands(self, bands: [Band]) -> Bool {
  @bands.size == bands.size and every i, fitted in @bands { fitted.band == bands[i] }
}

pub spec fn Mortality.band_count(self) -> Int { @bands.size }

// Says whether no band spans more than 50 years of age. The last counts as ending at 99.
spec fn are_narrow(bands: [Band]) -> Bool {
  every band in bands {
    (ages_in(band.end - 1).end else 100) - ages_in(band.first).first <= 50
  }
}

spec data Fraction { numerator: Int, denominator: Int }

// Halves are rounded up.
spec fn Fraction.rounds_to_at_least(self, least: Int) -> Bool {
  2 * @numerator + @denominator >= 2 * least * @denominator
}

// Returns the deaths that the days lived in `tallies` would give at the reference's rate in each
// of these bands. The area's own deaths play no part.
spec fn expected_in(bands: [Band], tallies: [Tally], reference: [Tally]) -> Fraction {
  nothing = Fraction { numerator: 0, denominator: 1 }
  band = bands.last() else return nothing
  if band.end > tallies.size or band.end > reference.size { return nothing }

  days = tallies[band.first..band.end].sum(tally => tally.days)
  all_days = reference[band.first..band.end].sum(tally => tally.days)
  all_deaths = reference[band.first..band.end].sum(tally => tally.deaths)
  younger = expected_in(bands[..bands.size - 1], tallies, reference)
  Fraction {
    numerator: younger.numerator * all_days + younger.denominator * days * all_deaths,
    denominator: younger.denominator * all_days,
  }
}

// Says whether there's enough data from age 70 up, somebody lived in each age group below the last
// band, all regions together have enough time lived from age 90 up, and narrow bands, and enough
// deaths are expected.
pub spec fn supports_figures(area: Banded, reference: Banded) -> Bool {
  last = area.bands.last() else return false
  has_enough(area.tallies, area.minimum)
    and ages_in(last.first).first >= 70
    and (every i, tally in area.tallies { i >= last.first or tally.days != 0 })
    // The last two age groups are 90 to 94 and 95+.
    and 100 * (reference.tallies[19].days + reference.tallies[20].days)
      >= 36_525 * area.minimum.years
    and are_narrow(reference.bands)
    and expected_in(reference.bands, area.tallies, reference.tallies)
      .rounds_to_at_least(3 * area.minimum.deaths)
}

// Fails with a BlankReason if the area's data can't support a life table. `reference` is all
// regions together, so it includes `area`.
//
// One rate for a whole widened band would depend on which of its ages the residents happen to be,
// and that's the bias that these tables exist to remove. So the band takes the reference's rate for
// each age group, scaled until it gives the band's own number of deaths.
pub fn Mortality.of(area: Banded, reference: Banded) -> Mortality {
  require area.minimum == reference.minimum
  claim succeeds == supports_figures(area, reference)
  claim if succeeds { result.has_bands(area.bands) }

  // Nobody's life expectancy is made up from the young alone.
  claim if succeeds {
    any age_group in 15..age_group_count { has_enough(area.tallies[age_group..], area.minimum) }
  }

  // Nor are the death rates of the young made up from the old: the file has enough data under 50.
  claim if succeeds {
    any end in 1..=11 { has_enough(reference.tallies[..end], area.minimum) }
  }

  minimum = area.minimum
  if not minimum.is_met_by(area.tallies) { fail BlankReason.too_little_data }
  if find_blank_reason(area.tallies, area.bands) is some(reason) { fail reason }
  if not minimum.has_enough_time(total(reference.tallies[very_old.first..])) {
    fail BlankReason.too_few_very_old
  }

  if reference.bands.any(band => band.span() > widest_flat_band) {
    fail BlankReason.too_little_in_whole_file
  }

  if is_too_small(area.tallies, reference.tallies, reference.bands, minimum) {
    fail BlankReason.too_small_a_population
  }

  pattern = rates_by_age_group(reference.tallies, reference.bands)
  fitted = area.bands.map(band => fit(band, area.tallies, pattern))
  Mortality { bands: fitted }
}

fn find_blank_reason(tallies: [Tally], bands: [Band]) -> BlankReason? {
  last_band = bands.last() else panic("there's always a band")
  if first_age(last_band.first) < earliest_last_band { return :too_little_in_old_age }

  empty = try tallies[..last_band.first].find_where(tally => tally.days == 0)
  :nobody_aged(Band { first: empty, end: empty + 1 })
}

// `bands` are the reference's. The expected deaths are kept as a fraction, since floating-point
// numbers could put an exact half on the wrong side.
fn is_too_small(tallies: [Tally], reference: [Tally], bands: [Band], minimum: Minimum) -> Bool {
  proved require every band in bands { band.end <= tallies.size and band.end <= reference.size }
  claim result != expected_in(bands, tallies, reference).rounds_to_at_least(3 * minimum.deaths)

  var numerator = Integer.from_int(0), denominator = Integer.from_int(1)
  for at, band in bands {
    invariant numerator.value() == expected_in(bands[..at], tallies, reference).numerator
    invariant denominator.value() == expected_in(bands[..at], tallies, reference).denominator

    days = total(tallies[band.first..band.end]).days
    everywhere = total(reference[band.first..band.end])
    numerator =
      numerator.mul_int(everywhere.days).add(denominator.mul_int(days).mul_int(everywhere.deaths))
    denominator = denominator.mul_int(everywhere.days)
  }

  // A half is rounded up, so the total may be that much short.
  least_halves = 2 * minimums_to_expect * minimum.deaths - 1
  numerator.mul_int(2).compare(denominator.mul_int(least_halves)) < 0
}

// Gives each age group the rate of its band.
fn rates_by_age_group(tallies: [Tally], bands: [Band]) -> List<F64> {
  bands.flat_map(band => {
    rate = total(tallies[band.first..band.end]).rate() else panic("a band has enough time lived")
    List.filled(band.end - band.first, rate)
  })
}

fn fit(band: Band, tallies: [Tally], pattern: [F64]) -> FittedBand {
  claim result.band == band

  var expected = 0.0
  for age_group in band.first..band.end {
    expected += pattern[age_group] * tallies[age_group].years()
  }

  deaths = F64(total(tallies[band.first..band.end]).deaths)
  rates = pattern[band.first..band.end].map(rate => rate * deaths / expected)
  FittedBand { band, deaths, rates }
}

// `survival` is the chance that somebody who enters the band outlives it, and `expectancy` is the
// years that they have left as they enter it.
pub data LifeRow { survival: F64, expectancy: Estimate }

// Returns a row for each band, from the youngest. The death rate is constant within each age group.
pub fn Mortality.life_table(self) -> List<LifeRow> {
  claim result.size == @band_count()

  var rows = List<LifeRow>(), older = Estimate { value: 0.0, variance: 0.0 }
  for fitted in reverse @bands {
    row = life_row(fitted, older)
    rows.push(row)
    older = row.expectancy
  }

  rows.reversed()
}

// Works back from the expectancy at the band's end, so it never divides by the share that survives.
fn life_row(fitted: FittedBand, older: Estimate) -> LifeRow {
  // `slope` is the derivative of `years_left` by the logarithm of the band's rates.
  var years_left = older.value, slope = 0.0, survival = 1.0
  for age_group in reverse fitted.band.first..fitted.band.end {
    rate = fitted.rates[age_group - fitted.band.first]
    if age_group == age_group_count - 1 {
      (years_left, slope, survival) = (1.0 / rate, -1.0 / rate, 0.0)
      continue
    }

    width = F64(first_age(age_group + 1) - first_age(age_group))
    passing = (-rate * width).exp()
    years_within = -(-rate * width).expm1() / rate
    slope = width * passing * (1.0 - rate * years_left) - years_within + passing * slope
    years_left = years_within + passing * years_left
    survival *= passing
  }

  variance = slope * slope / fitted.deaths + survival * survival * older.variance
  LifeRow { survival, expectancy: Estimate { value: years_left, variance } }
}

pub fn Mortality.life_expectancy(self) -> Estimate { @life_table()[0].expectancy }

// The European Standard Population of 2013, from Eurostat. It adds up to 100,000.
pub const european_standard: [Int; age_group_count] = [
  1000, 4000, 5500, 5500, 5500, 6000, 6000, 6500, 7000, 7000, 7000,
  7000, 6500, 6000, 5500, 5000, 4000, 2500, 1500, 800, 200,
]

// Returns the death rate that the area would have if its age groups had these sizes.
pub fn Mortality.adjusted_rate(self, age_mix: [Int]) -> Estimate {
  require age_mix.size == age_group_count and age_mix.sum() > 0

  var value = 0.0, variance = 0.0
  for fitted in @bands {
    var share = 0.0
    for i, rate in fitted.rates {
      share += rate * F64(age_mix[fitted.band.first + i]) / F64(age_mix.sum())
    }

    value += share
    variance += share * share / fitted.deaths
  }

  Estimate { value, variance }
}
