// Decides whether an area's data can support a life expectancy and an adjusted rate.
//
// `reference` is all regions together, for the same sexes and period, so it includes the area.
import big { Integer }
import ./bands { Band, Banded, age_group_count, ages_in, first_age, has_enough, total }
import ./ledger { Tally }

// Most deaths come after this age, so a last band that starts before it would leave life expectancy
// to guesswork. A region of students would seem to live for centuries.
const earliest_last_band = 70

// An area's last band borrows the way that rates rise with age, so somewhere people have to reach
// these ages, which are 90 and over. Otherwise a younger age group's rate would last for ever.
const very_old = Band { first: 19, end: age_group_count }

// A band of all regions together has no pattern to borrow, so it has one rate for all its ages.
// Over more years of age than this, that rate says too much about how old the residents are.
const widest_flat_band = 50

// An area has to expect this many times the minimum of deaths. A smaller one would mostly get its
// figures in its unlucky years.
const minimums_to_expect = 3

// Why an area gets no life expectancy or adjusted rate.
pub type BlankReason =
  | too_little_data
  | too_little_in_old_age
  | nobody_aged(Band)
  | too_few_very_old
  | too_little_in_whole_file
  | too_small_a_population

pub BlankReason is Shown {
  fn text(self) -> Text {
    match self {
      :too_little_data => "too little data"
      :too_little_in_old_age => "too little data in old age"
      :nobody_aged(band) => "nobody aged {band}"
      :too_few_very_old => "too few aged {very_old} in all regions"
      :too_little_in_whole_file => "too little data in the whole file"
      :too_small_a_population => "too small a population"
    }
  }
}

// Several reasons often apply, and the user is told only the first. So their order here is part of
// the output, and README.md lists them in the same order.
pub fn find_blank_reason(area: Banded, reference: Banded) -> BlankReason? {
  claim (result is none) == supports_figures(area, reference)

  last_band = area.bands.last() else panic("there's always a band")
  very_old_everywhere = total(reference.tallies[very_old.first..])

  if not area.minimum.is_met_by(area.tallies) { return :too_little_data }
  if first_age(last_band.first) < earliest_last_band { return :too_little_in_old_age }
  if first_unlived(area.tallies[..last_band.first]) is some(ages) { return :nobody_aged(ages) }
  if not area.minimum.has_enough_time(very_old_everywhere) { return :too_few_very_old }
  if reference.bands.any(band => band.span() > widest_flat_band) {
    return :too_little_in_whole_file
  }

  if is_too_small(area, reference) { return :too_small_a_population }
  none
}

// Returns the youngest age group in which nobody lived.
fn first_unlived(tallies: [Tally]) -> Band? {
  age_group = try tallies.find_where(tally => tally.days == 0)
  Band { first: age_group, end: age_group + 1 }
}

// The expected deaths are kept as a fraction, since floating-point numbers could put an exact half
// on the wrong side.
fn is_too_small(area: Banded, reference: Banded) -> Bool {
  claim result != expected_in(reference.bands, area.tallies, reference.tallies)
    .rounds_to_at_least(3 * area.minimum.deaths)

  var numerator = Integer.from_int(0), denominator = Integer.from_int(1)
  for at, band in reference.bands {
    invariant numerator.value()
      == expected_in(reference.bands[..at], area.tallies, reference.tallies).numerator
    invariant denominator.value()
      == expected_in(reference.bands[..at], area.tallies, reference.tallies).denominator

    days = total(area.tallies[band.first..band.end]).days
    everywhere = total(reference.tallies[band.first..band.end])
    numerator =
      numerator.mul_int(everywhere.days).add(denominator.mul_int(days).mul_int(everywhere.deaths))
    denominator = denominator.mul_int(everywhere.days)
  }

  // A half is rounded up, so the total may be that much short.
  least_halves = 2 * minimums_to_expect * area.minimum.deaths - 1
  numerator.mul_int(2).compare(denominator.mul_int(least_halves)) < 0
}

// Says whether there's enough data from age 70 up, somebody lived in each age group below the last
// band, all regions together have enough time lived from age 90 up, and narrow bands, and enough
// deaths are expected.
pub spec fn supports_figures(area: Banded, reference: Banded) -> Bool {
  last = area.bands.last() else return false
  has_enough(area.tallies, area.minimum)
    and ages_in(last.first).first >= 70
    and (every i, tally in area.tallies { i >= last.first or tally.days != 0 })
    // The last two age groups are 90 to 94 and 95+.
    and 100 * (reference.tallies[19].days + reference.tallies[20].days)
      >= 36_525 * area.minimum.years
    and are_narrow(reference.bands)
    and expected_in(reference.bands, area.tallies, reference.tallies)
      .rounds_to_at_least(3 * area.minimum.deaths)
}

// Says whether no band spans more than 50 years of age. The last counts as ending at 99.
spec fn are_narrow(bands: [Band]) -> Bool {
  every band in bands {
    (ages_in(band.end - 1).end else 100) - ages_in(band.first).first <= 50
  }
}

spec data Fraction { numerator: Int, denominator: Int }

// Halves are rounded up.
spec fn Fraction.rounds_to_at_least(self, least: Int) -> Bool {
  2 * @numerator + @denominator >= 2 * least * @denominator
}

// Returns the deaths that the days lived in `tallies` would give at the reference's rate in each
// of these bands. The area's own deaths play no part.
spec fn expected_in(bands: [Band], tallies: [Tally], reference: [Tally]) -> Fraction {
  nothing = Fraction { numerator: 0, denominator: 1 }
  band = bands.last() else return nothing
  if band.end > tallies.size or band.end > reference.size { return nothing }

  days = tallies[band.first..band.end].sum(tally => tally.days)
  all_days = reference[band.first..band.end].sum(tally => tally.days)
  all_deaths = reference[band.first..band.end].sum(tally => tally.deaths)
  younger = expected_in(bands[..bands.size - 1], tallies, reference)
  Fraction {
    numerator: younger.numerator * all_days + younger.denominator * days * all_deaths,
    denominator: younger.denominator * all_days,
  }
}
