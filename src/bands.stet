// Sorts ages into the standard age groups, and joins those with too little data into wider bands.
// A list called `tallies` has one for each age group. A plain "group" is always a --group.
import ./figures { Ages }
import ./ledger { Sheet, Tally }

// The age groups are 0, 1 to 4, 5 to 9, and so on up to 95+.
pub const age_group_count = 21

pub fn first_age(age_group: Int) -> Int {
  if age_group <= 1 { age_group } else { 5 * (age_group - 1) }
}

fn age_group_of(age: Int) -> Int {
  require age >= 0
  claim 0 <= result < age_group_count and first_age(result) <= age
  claim result == age_group_count - 1 or age < first_age(result + 1)

  if age == 0 { 0 } else { min(age / 5 + 1, age_group_count - 1) }
}

// The ages in a age group, as README.md gives them.
pub spec fn ages_in(age_group: Int) -> Ages {
  match age_group {
    0 => Ages { first: 0, end: 1 }
    1 => Ages { first: 1, end: 5 }
    20 => Ages { first: 95, end: none }
    else => Ages { first: 5 * age_group - 5, end: 5 * age_group }
  }
}

pub fn by_age_group(sheet: Sheet) -> List<Tally> {
  claim result.size == age_group_count
  claim every age_group, tally in result {
    tally.days == sheet.days_at(ages_in(age_group))
      and tally.deaths == sheet.deaths_at(ages_in(age_group))
  }

  // So no day or death is lost.
  claim result.sum(tally => tally.days) == sheet.by_age.values().sum(tally => tally.days)
  claim result.sum(tally => tally.deaths) == sheet.by_age.values().sum(tally => tally.deaths)

  var tallies = List.filled(age_group_count, Tally {})
  for age, tally in sheet.by_age {
    edit sum = tallies[age_group_of(age)]
    sum = sum.plus(tally)
  }

  tallies
}

pub fn total(tallies: [Tally]) -> Tally {
  claim result.days == tallies.sum(tally => tally.days)
  claim result.deaths == tallies.sum(tally => tally.deaths)

  Tally { days: tallies.sum(tally => tally.days), deaths: tallies.sum(tally => tally.deaths) }
}

pub type AtLeastOne = Int where it >= 1

// The least data that a band should have.
pub data Minimum { deaths: AtLeastOne, years: AtLeastOne }

pub spec fn has_enough(tallies: [Tally], minimum: Minimum) -> Bool {
  tallies.sum(tally => tally.deaths) >= minimum.deaths
    and 100 * tallies.sum(tally => tally.days) >= 36_525 * minimum.years
}

pub fn Minimum.is_met_by(self, tallies: [Tally]) -> Bool {
  claim result == has_enough(tallies, self)

  tally = total(tallies)
  tally.deaths >= @deaths and @has_enough_time(tally)
}

pub fn Minimum.has_enough_time(self, tally: Tally) -> Bool {
  tally.days * 4 / 1461 >= @years  // Four years have 1,461 days.
}

// The age groups from `first` up to but not including `end`.
pub data Band { first: Size, end: Size } where first < end

pub fn Band.is_widened(self) -> Bool { @end - @first > 1 }

// Returns how many years of age the band has. The last counts as ending at 99.
pub fn Band.span(self) -> Int { first_age(@end) - first_age(@first) }

pub Band is Shown {
  fn text(self) -> Text {
    youngest = first_age(@first)
    if @end == age_group_count { return "{youngest}+" }
    oldest = first_age(@end) - 1
    if youngest == oldest { "{youngest}" } else { "{youngest} to {oldest}" }
  }
}

// An area's tallies with their bands, so that the bands are worked out only once.
pub type Banded {
  pub readonly tallies: List<Tally>,
  pub readonly minimum: Minimum,
  pub readonly bands: List<Band>,
}
  claim @tallies.size == age_group_count and @bands == widen(@tallies, @minimum)

pub fn Banded.of(take tallies: List<Tally>, minimum: Minimum) -> Banded {
  require tallies.size == age_group_count
  claim result.tallies == old tallies and result.minimum == minimum

  bands = widen(tallies, minimum)
  Banded { tallies, minimum, bands }
}

// Goes from young to old, and ends a band as soon as both it and the older ages have enough data.
pub fn widen(tallies: [Tally], minimum: Minimum) -> List<Band> {
  require not tallies.is_empty()

  // Every age group is in exactly one band.
  claim result.size > 0 and result[0].first == 0 and result[result.size - 1].end == tallies.size
  claim every i in 1..result.size { result[i - 1].end == result[i].first }
  claim every band in result { band.end <= tallies.size }

  // So no day or death is lost.
  claim result.sum(band => tallies[band.first..band.end].sum(tally => tally.days))
    == tallies.sum(tally => tally.days)
  claim result.sum(band => tallies[band.first..band.end].sum(tally => tally.deaths))
    == tallies.sum(tally => tally.deaths)

  // Every band has enough data, unless all ages together have too little and are one band.
  claim if result.size > 1 or has_enough(tallies, minimum) {
    every band in result { has_enough(tallies[band.first..band.end], minimum) }
  }

  // No band is wider than it has to be.
  claim every band in result {
    every cut in band.first + 1..band.end {
      not (has_enough(tallies[band.first..cut], minimum) and has_enough(tallies[cut..], minimum))
    }
  }

  // The search would give this too, but a table may have thousands of tiny areas.
  if not minimum.is_met_by(tallies) { return [Band { first: 0, end: tallies.size }] }

  var bands = List<Band>(), first: Size = 0
  for end in 1..tallies.size {
    invariant first < end and bands.all(band => band.end <= tallies.size)
    invariant bands.sum(band => tallies[band.first..band.end].sum(tally => tally.days))
      == tallies[..first].sum(tally => tally.days)
    invariant bands.sum(band => tallies[band.first..band.end].sum(tally => tally.deaths))
      == tallies[..first].sum(tally => tally.deaths)

    if minimum.is_met_by(tallies[first..end]) and minimum.is_met_by(tallies[end..]) {
      bands.push(Band { first, end })
      first = end
    }
  }

  bands.push(Band { first, end: tallies.size })
  bands
}
