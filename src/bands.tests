const usual = Minimum { deaths: 10, years: 20 }

// Every age group has 100 years lived and 10 deaths, apart from these.
fn widened_with(changes: [(Int, Tally)]) -> List<Text> {
  var tallies = List.filled(age_group_count, Tally { days: 36_525, deaths: 10 })
  for (age, tally) in changes { tallies[age_group_of(age)] = tally }
  widen(tallies, usual).filter(band => band.is_widened()).map(band => "{band}")
}

test "age groups with enough data are left alone" {
  expect widened_with([]) == []
  expect widened_with([(40, Tally { days: 7305, deaths: 10 })]) == []
}

test "a age group that's short of deaths or of time joins the next older one" {
  expect widened_with([(0, Tally { days: 36_525, deaths: 9 })]) == ["0 to 4"]
  expect widened_with([(40, Tally { days: 7304, deaths: 10 })]) == ["40 to 49"]
  expect widened_with([(1, Tally {}), (5, Tally {}), (20, Tally {})]) == ["1 to 14", "20 to 29"]
}

test "the oldest age groups join a younger one" {
  expect widened_with([(90, Tally { days: 100, deaths: 1 }), (95, Tally {})]) == ["85+"]
}

test "with too little data in all, there's one band" {
  expect widen(List.filled(age_group_count, Tally {}), usual).map(band => "{band}") == ["0+"]
}

test "ages are added up in their age groups" {
  by_age = Map.of([0, 1, 4, 5, 94, 95, 130], age => (age, Tally { days: age, deaths: 1 }))
  tallies = by_age_group(Sheet { by_age })
  expect [0, 1, 2, 19, 20].map(age_group => (tallies[age_group].days, tallies[age_group].deaths))
    == [(0, 1), (5, 2), (5, 1), (94, 1), (225, 2)]
  expect total(tallies) == Tally { days: 329, deaths: 7 }
}
