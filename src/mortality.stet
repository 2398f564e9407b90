// Works out life expectancy and adjusted death rates from an area's deaths and time lived.
//
// The variances treat each band's deaths as a Poisson count, and all else as exact.
import ./bands { Band, Banded, age_group_count, first_age, has_enough, total }
import ./blanks { find_blank_reason, supports_figures }
import ./ledger { Tally }

pub data Estimate { value: F64, variance: F64 }

// Returns half the width of a 95% confidence interval.
pub fn Estimate.margin(self) -> F64 { 1.96 * @variance.sqrt() }

// The two have to rest on different deaths, or their variances wouldn't add up.
pub fn Estimate.less(self, other: Estimate) -> Estimate {
  Estimate { value: @value - other.value, variance: @variance + other.variance }
}

// A band with its deaths, and a death rate for each of its age groups.
data FittedBand { band: Band, deaths: F64, rates: List<F64> }

pub type Mortality { bands: List<FittedBand> }

pub spec fn Mortality.has_bands(self, bands: [Band]) -> Bool {
  @bands.size == bands.size and every i, fitted in @bands { fitted.band == bands[i] }
}

pub spec fn Mortality.band_count(self) -> Int { @bands.size }

// Fails with a BlankReason if the area's data can't support a life table. `reference` is all
// regions together, so it includes `area`.
//
// One rate for a whole widened band would depend on which of its ages the residents happen to be,
// and that's the bias that these tables exist to remove. So the band takes the reference's rate for
// each age group, scaled until it gives the band's own number of deaths.
pub fn Mortality.of(area: Banded, reference: Banded) -> Mortality {
  require area.minimum == reference.minimum
  claim succeeds == supports_figures(area, reference)
  claim if succeeds { result.has_bands(area.bands) }

  // Nobody's life expectancy is made up from the young alone.
  claim if succeeds {
    any age_group in 15..age_group_count { has_enough(area.tallies[age_group..], area.minimum) }
  }

  // Nor are the death rates of the young made up from the old: the file has enough data under 50.
  claim if succeeds {
    any end in 1..=11 { has_enough(reference.tallies[..end], area.minimum) }
  }

  if find_blank_reason(area, reference) is some(reason) { fail reason }

  pattern = rates_by_age_group(reference.tallies, reference.bands)
  fitted = area.bands.map(band => fit(band, area.tallies, pattern))
  Mortality { bands: fitted }
}

// Gives each age group the rate of its band.
fn rates_by_age_group(tallies: [Tally], bands: [Band]) -> List<F64> {
  bands.flat_map(band => {
    rate = total(tallies[band.first..band.end]).rate() else panic("a band has enough time lived")
    List.filled(band.end - band.first, rate)
  })
}

fn fit(band: Band, tallies: [Tally], pattern: [F64]) -> FittedBand {
  claim result.band == band

  var expected = 0.0
  for age_group in band.first..band.end {
    expected += pattern[age_group] * tallies[age_group].years()
  }

  deaths = F64(total(tallies[band.first..band.end]).deaths)
  rates = pattern[band.first..band.end].map(rate => rate * deaths / expected)
  FittedBand { band, deaths, rates }
}

// `survival` is the chance that somebody who enters the band outlives it, and `expectancy` is the
// years that they have left as they enter it.
pub data LifeRow { survival: F64, expectancy: Estimate }

// Returns a row for each band, from the youngest. The death rate is constant within each age group.
pub fn Mortality.life_table(self) -> List<LifeRow> {
  claim result.size == @band_count()

  var rows = List<LifeRow>(), older = Estimate { value: 0.0, variance: 0.0 }
  for fitted in reverse @bands {
    row = life_row(fitted, older)
    rows.push(row)
    older = row.expectancy
  }

  rows.reversed()
}

// Works back from the expectancy at the band's end, so it never divides by the share that survives.
fn life_row(fitted: FittedBand, older: Estimate) -> LifeRow {
  // `slope` is the derivative of `years_left` by the logarithm of the band's rates.
  var years_left = older.value, slope = 0.0, survival = 1.0
  for age_group in reverse fitted.band.first..fitted.band.end {
    rate = fitted.rates[age_group - fitted.band.first]
    if age_group == age_group_count - 1 {
      (years_left, slope, survival) = (1.0 / rate, -1.0 / rate, 0.0)
      continue
    }

    width = F64(first_age(age_group + 1) - first_age(age_group))
    passing = (-rate * width).exp()
    years_within = -(-rate * width).expm1() / rate
    slope = width * passing * (1.0 - rate * years_left) - years_within + passing * slope
    years_left = years_within + passing * years_left
    survival *= passing
  }

  variance = slope * slope / fitted.deaths + survival * survival * older.variance
  LifeRow { survival, expectancy: Estimate { value: years_left, variance } }
}

pub fn Mortality.life_expectancy(self) -> Estimate { @life_table()[0].expectancy }

// The European Standard Population of 2013, from Eurostat. It adds up to 100,000.
pub const european_standard: [Int; age_group_count] = [
  1000, 4000, 5500, 5500, 5500, 6000, 6000, 6500, 7000, 7000, 7000,
  7000, 6500, 6000, 5500, 5000, 4000, 2500, 1500, 800, 200,
]

// Returns the death rate that the area would have if its age groups had these sizes.
pub fn Mortality.adjusted_rate(self, age_mix: [Int]) -> Estimate {
  require age_mix.size == age_group_count and age_mix.sum() > 0

  var value = 0.0, variance = 0.0
  for fitted in @bands {
    var share = 0.0
    for i, rate in fitted.rates {
      share += rate * F64(age_mix[fitted.band.first + i]) / F64(age_mix.sum())
    }

    value += share
    variance += share * share / fitted.deaths
  }

  Estimate { value, variance }
}
