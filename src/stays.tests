import ./helpers { date }

fn stay(born: Str, start: Str, end: Str? = none) -> Stay {
  ending = end.map(text => Ending { date: date(text), exit: :death })
  Stay { region: 0, born: date(born), start: date(start), entrance: :immigration, ending }
}

// Lists the age and the number of days of each piece that isn't empty.
fn Stay.days_by_age(self, year: Year) -> List<(Int, Int)> {
  (before, after) = @cut(year)
  [before, after].filter(piece => piece.days() > 0).map(piece => (piece.age, piece.days()))
}

test "a whole year is cut at the birthday" {
  expect stay("1980-03-10", "2000-01-01").days_by_age(2021) == [(40, 68), (41, 297)]
  expect stay("1980-03-10", "2000-01-01").days_by_age(2020) == [(39, 69), (40, 297)]
  expect stay("1980-01-01", "2000-01-01").days_by_age(2021) == [(41, 365)]
  expect stay("1980-12-31", "2000-01-01").days_by_age(2021) == [(40, 364), (41, 1)]
}

test "a birthday on 29 February falls on 1 March in a common year" {
  leapling = stay("2000-02-29", "2000-02-29")
  expect leapling.days_by_age(2000) == [(0, 307)]
  expect leapling.days_by_age(2001) == [(0, 59), (1, 306)]
  expect leapling.days_by_age(2004) == [(3, 59), (4, 307)]
  expect age_on(date("2001-02-28"), date("2000-02-29")) == 0
  expect age_on(date("2001-03-01"), date("2000-02-29")) == 1
}

test "a stay includes its first day and not its last" {
  expect stay("1980-03-10", "2021-03-09", "2021-03-11").days_by_age(2021) == [(40, 1), (41, 1)]
  expect stay("1980-03-10", "2021-03-09", "2021-03-09").days_by_age(2021) == []
  expect stay("1980-03-10", "2020-12-31", "2021-01-01").days_by_age(2020) == [(40, 1)]
  expect stay("1980-03-10", "2020-12-31", "2021-01-01").days_by_age(2021) == []
}

test "the first and last years of the calendar" {
  expect stay("0000-01-01", "0000-01-01").days_by_age(0) == [(0, 366)]
  expect stay("0000-01-01", "0000-01-01").days_by_age(9999) == [(9999, 365)]
  expect stay("2000-01-01", "2000-01-01").days_by_age(1999) == []
}
