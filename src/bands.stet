// Sorts ages into the standard groups, and joins groups that have too little data into wider bands.
import ./figures { Ages }
import ./ledger { Sheet, Tally }

// The groups are 0, 1 to 4, 5 to 9, and so on up to 95+.
pub const group_count = 21

pub fn first_age(group: Int) -> Int {
  if group <= 1 { group } else { 5 * (group - 1) }
}

fn group_of(age: Int) -> Int {
  require age >= 0
  claim 0 <= result < group_count and first_age(result) <= age
  claim result == group_count - 1 or age < first_age(result + 1)

  if age == 0 { 0 } else { min(age / 5 + 1, group_count - 1) }
}

// The ages in a group, as README.md gives them.
pub spec fn ages_in(group: Int) -> Ages {
  match group {
    0 => Ages { first: 0, end: 1 }
    1 => Ages { first: 1, end: 5 }
    20 => Ages { first: 95, end: none }
    else => Ages { first: 5 * group - 5, end: 5 * group }
  }
}

pub fn by_group(sheet: Sheet) -> List<Tally> {
  claim result.size == group_count
  claim every group, tally in result {
    tally.days == sheet.days_at(ages_in(group)) and tally.deaths == sheet.deaths_at(ages_in(group))
  }

  // So no day or death is lost.
  claim result.sum(group => group.days) == sheet.by_age.values().sum(tally => tally.days)
  claim result.sum(group => group.deaths) == sheet.by_age.values().sum(tally => tally.deaths)

  var groups = List.filled(group_count, Tally {})
  for age, tally in sheet.by_age {
    edit group = groups[group_of(age)]
    group = group.plus(tally)
  }

  groups
}

pub fn total(groups: [Tally]) -> Tally {
  claim result.days == groups.sum(group => group.days)
  claim result.deaths == groups.sum(group => group.deaths)

  Tally { days: groups.sum(group => group.days), deaths: groups.sum(group => group.deaths) }
}

pub type AtLeastOne = Int where it >= 1

// The least data that a band should have.
pub data Minimum { deaths: AtLeastOne, years: AtLeastOne }

pub spec fn has_enough(groups: [Tally], minimum: Minimum) -> Bool {
  groups.sum(group => group.deaths) >= minimum.deaths
    and 100 * groups.sum(group => group.days) >= 36_525 * minimum.years
}

pub fn Minimum.is_met_by(self, groups: [Tally]) -> Bool {
  claim result == has_enough(groups, self)

  tally = total(groups)
  tally.deaths >= @deaths and @has_enough_time(tally)
}

pub fn Minimum.has_enough_time(self, tally: Tally) -> Bool {
  tally.days * 4 / 1461 >= @years  // Four years have 1,461 days.
}

// The groups from `first` up to but not including `end`.
pub data Band { first: Size, end: Size } where first < end

pub fn Band.is_widened(self) -> Bool { @end - @first > 1 }

// Returns how many years of age the band has. The last counts as ending at 99.
pub fn Band.span(self) -> Int { first_age(@end) - first_age(@first) }

pub Band is Shown {
  fn text(self) -> Text {
    youngest = first_age(@first)
    if @end == group_count { return "{youngest}+" }
    oldest = first_age(@end) - 1
    if youngest == oldest { "{youngest}" } else { "{youngest} to {oldest}" }
  }
}

// Goes from young to old, and ends a band as soon as both it and the older ages have enough data.
pub fn widen(groups: [Tally], minimum: Minimum) -> List<Band> {
  require not groups.is_empty()

  // Every group is in exactly one band.
  claim result.size > 0 and result[0].first == 0 and result[result.size - 1].end == groups.size
  claim every i in 1..result.size { result[i - 1].end == result[i].first }
  claim every band in result { band.end <= groups.size }

  // So no day or death is lost.
  claim result.sum(band => groups[band.first..band.end].sum(group => group.days))
    == groups.sum(group => group.days)
  claim result.sum(band => groups[band.first..band.end].sum(group => group.deaths))
    == groups.sum(group => group.deaths)

  // Every band has enough data, unless all ages together have too little and are one band.
  claim if result.size > 1 or has_enough(groups, minimum) {
    every band in result { has_enough(groups[band.first..band.end], minimum) }
  }

  // No band is wider than it has to be.
  claim every band in result {
    every cut in band.first + 1..band.end {
      not (has_enough(groups[band.first..cut], minimum) and has_enough(groups[cut..], minimum))
    }
  }

  var bands = List<Band>(), first: Size = 0
  for end in 1..groups.size {
    invariant first < end and bands.all(band => band.end <= groups.size)
    invariant bands.sum(band => groups[band.first..band.end].sum(group => group.days))
      == groups[..first].sum(group => group.days)
    invariant bands.sum(band => groups[band.first..band.end].sum(group => group.deaths))
      == groups[..first].sum(group => group.deaths)

    if minimum.is_met_by(groups[first..end]) and minimum.is_met_by(groups[end..]) {
      bands.push(Band { first, end })
      first = end
    }
  }

  bands.push(Band { first, end: groups.size })
  bands
}
