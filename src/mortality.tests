import ./bands { Minimum, by_age_group, widen }
import ./eurostat { standard_ages }
import ./ledger { Sheet }

const usual = Minimum { deaths: 10, years: 20 }

fn is_close(a: F64, b: F64, within: F64 = 1e-9) -> Bool { (a - b).abs() <= within * b.abs() }

// A unit is 4,000 years lived, and these are the deaths in one.
const unit_days = 1_461_000
const unit_deaths = [9, 1, 1, 1, 1, 2, 2, 3, 3, 4, 7, 11, 18, 30, 50, 90, 160, 300, 560, 950, 1600]

fn population(units: fn(Int) -> Int, risk: Int = 1) -> List<Tally> {
  List.filled_by(age_group_count, age_group => Tally {
    days: unit_days * units(age_group),
    deaths: unit_deaths[age_group] * units(age_group) * risk,
  })
}

fn mortality_of(tallies: [Tally], reference: [Tally], minimum: Minimum) -> Mortality {
  Mortality.of(Banded.of(tallies, minimum), Banded.of(reference, minimum))
}

fn alone(tallies: [Tally]) -> Mortality { mortality_of(tallies, tallies, usual) }

test "with one rate at every age, life expectancy is its inverse" {
  mortality = alone(List.filled(age_group_count, Tally { days: unit_days, deaths: 50 }))
  for row in mortality.life_table() { expect is_close(row.expectancy.value, 80.0) }
  expect is_close(mortality.adjusted_rate(european_standard).value, 0.0125)
  expect european_standard.sum() == 100_000
}

test "each age has its European weight" {
  for standard in standard_ages {
    age_group = by_age_group(Sheet {
      by_age: Map.of_pairs([(standard.first_age, Tally { days: 1 })]),
    }).find_where(tally => tally.days == 1) else panic("an age is in a age_group")

    band = Band { first: age_group, end: age_group + 1 }
    expect ("{band}", european_standard[age_group]) == ("{standard.ages}", standard.people)

    // One more death for each year lived at these ages raises the rate by their share of people.
    var tallies = population(_ => 10)
    before = alone(tallies).adjusted_rate(european_standard).value
    tallies[age_group].deaths += 40_000
    after = alone(tallies).adjusted_rate(european_standard).value
    expect is_close(after - before, F64(standard.people) / 100_000.0)
  }
}

test "life expectancy is the area under the survival curve" {
  var alive = 1.0, area = 0.0
  for step in 0..200_000 {
    age = step / 1000
    rate = F64(unit_deaths[if age == 0 { 0 } else { min(age / 5 + 1, 20) }]) / 4000.0
    area += alive * (-rate / 2000.0).exp() / 1000.0
    alive *= (-rate / 1000.0).exp()
  }

  expect is_close(alone(population(_ => 10)).life_expectancy().value, area, within: 1e-7)
}

test "the same rates give the same figures, whatever the age mix and the bands" (
  sizes: [u8; age_group_count],
  minimum_deaths: u8,
  is_doubled: Bool,
) {
  risk = if is_doubled { 2 } else { 1 }
  minimum = Minimum { deaths: Int(minimum_deaths) + 1, years: 20 }
  reference = population(_ => 1000)
  uneven =
    mortality_of(population(age_group => Int(sizes[age_group]) + 1, risk), reference, minimum)
  even = alone(population(_ => 10, risk))

  expect is_close(uneven.life_expectancy().value, even.life_expectancy().value)
  expect is_close(
    uneven.adjusted_rate(european_standard).value,
    even.adjusted_rate(european_standard).value,
  )
}

test "adjusting to an area's own age mix gives its crude rate" (sizes: [u8; age_group_count]) {
  tallies = population(age_group => Int(sizes[age_group]) + 1)
  reference = tallies.map(tally => tally.plus(Tally { days: unit_days, deaths: 77 }))
  adjusted = mortality_of(tallies, reference, usual).adjusted_rate(tallies.map(tally => tally.days))
  crude = total(tallies).rate() else panic("time was lived")
  expect is_close(adjusted.value, crude)
  expect is_close(adjusted.variance, crude * crude / F64(total(tallies).deaths))
}

test "the variance of life expectancy agrees with nudging each band's rates" {
  mortality = mortality_of(population(_ => 1), population(_ => 100), Minimum {
    deaths: each(10, 500),
    years: 20,
  })

  estimate = mortality.life_expectancy()
  var variance = 0.0
  for index, fitted in mortality.bands {
    var nudged = copy mortality
    for edit rate in nudged.bands[index].rates { rate *= 1.000001 }
    slope = (nudged.life_expectancy().value - estimate.value) / 0.000001
    variance += slope * slope / fitted.deaths
  }

  expect is_close(estimate.variance, variance, within: 1e-4)
}

test "no figures are given where the data can't support them" {
  expect alone(population(_ => 0)) fails :too_little_data
  expect alone(population(age_group => Int(first_age(age_group) < 70))) fails :too_little_in_old_age
  under_75 = population(age_group => Int(first_age(age_group) < 75))
  expect mortality_of(under_75, population(_ => 1), usual).bands.last()?.band
    == Band { first: 15, end: 21 }
  expect alone(under_75) fails :too_few_very_old
  expect alone(population(age_group => Int(first_age(age_group) >= 65))) fails :nobody_aged(Band {
    first: 0,
    end: 1,
  })
}

test "20 years lived from age 90 are enough, and a day less isn't" {
  var tallies = population(age_group => Int(first_age(age_group) < 90))
  (tallies[19].days, tallies[20].days) = (7000, 305)
  expect alone(tallies).bands.last()?.band == Band { first: 18, end: 21 }

  tallies[20].days -= 1
  expect alone(tallies) fails :too_few_very_old
}

test "a last band of all regions together may be 50+, and not 45+" {
  // The region's own bands are 0 to 69 and 70+, since hardly anybody there is under 65.
  var tallies = List.filled(age_group_count, Tally { days: 1 })
  tallies[14] = Tally { days: unit_days }
  tallies[15] = Tally { days: unit_days, deaths: 400 }
  var reference = tallies.map(tally => tally.plus(Tally { days: unit_days }))

  (tallies[10].deaths, reference[10].deaths) = (10, 10)
  expect widen(reference, usual).map(band => "{band}") == ["0 to 49", "50+"]
  expect mortality_of(tallies, reference, usual).bands.size == 2

  tallies.swap(9, 10)
  reference.swap(9, 10)
  expect widen(reference, usual).map(band => "{band}") == ["0 to 44", "45+"]
  expect mortality_of(tallies, reference, usual) fails :too_little_in_whole_file
}

// All regions have six times the area's days at each age, and 177 deaths. So 29.5 are expected,
// which floating-point numbers may miss.
test "29.5 expected deaths are enough and a day less isn't, however many died in the area" (
  extra_days: [u16; age_group_count],
  deaths_in_middle_age: u8,
  is_unlucky: Bool,
) {
  var tallies = List.filled_by(age_group_count, age_group => Tally {
    days: 10_000 + Int(extra_days[age_group]),
  })

  var reference = tallies.map(tally => Tally { days: 6 * tally.days })
  middle = 10 + Int(deaths_in_middle_age) % 100
  for (age_group, deaths) in [(8, 10), (12, middle), (16, 157 - middle), (20, 10)] {
    reference[age_group].deaths = deaths
    tallies[age_group].deaths = if is_unlucky { deaths } else if age_group > 12 { 10 } else { 0 }
  }

  expect mortality_of(tallies, reference, usual).bands.size >= 2

  tallies[each(0, 12, 20)].days -= 1
  expect mortality_of(tallies, reference, usual) fails :too_small_a_population
}

// A few stray residents may be left at the ages that the register leaves out.
test "cutting a register off at any age gives no life expectancy, or one within a year" (
  sizes: [u8; age_group_count],
  stray_days: [u8; age_group_count],
) {
  kept = each(1..=age_group_count)
  whole = population(age_group => Int(sizes[age_group]) + 10)
  cut = List.filled_by(age_group_count, age_group => if age_group < kept {
    whole[age_group]
  } else {
    Tally { days: Int(stray_days[age_group]) }
  })

  mortality = alone(cut) catch _ {
    expect kept < age_group_count
    return
  }

  expect (mortality.life_expectancy().value - alone(whole).life_expectancy().value).abs() < 1.0
}

test "extreme data gives a blank or finite figures" (
  days: [u32; age_group_count],
  deaths: [u32; age_group_count],
) {
  tallies =
    List.filled_by(age_group_count, i => Tally { days: Int(days[i]), deaths: Int(deaths[i]) })
  mortality = alone(tallies) catch _ { return }
  for row in mortality.life_table() {
    expect 0.0 <= row.survival <= 1.0
    expect 0.0 < row.expectancy.value < F64.infinity() and row.expectancy.margin() < F64.infinity()
  }
}
