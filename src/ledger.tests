import ./helpers { date }
import ./stays { Ending, Exit }

fn born_in_region(region: Size, born: Str, end: Str, exit: Exit) -> Stay {
  ending = Ending { date: date(end), exit }
  Stay { region, born: date(born), start: date(born), entrance: :birth, ending }
}

fn ledger_of(stays: [Stay]) -> Ledger {
  var ledger = Ledger.new(Period { first: 2020, last: 2022 })
  for stay in stays { ledger.add(stay) }
  ledger
}

fn Ledger.sheet_for(self, region: Size, year: Year) -> Sheet {
  @total([region], Period { first: year, last: year })
}

test "a life is spread over its ages and years" {
  ledger = ledger_of([born_in_region(0, "1950-07-01", "2021-07-11", :death)])
  expect ledger.sheet_for(0, 2020).by_age
    == Map.of_pairs([(69, Tally { days: 182 }), (70, Tally { days: 184 })])
  expect ledger.sheet_for(0, 2021).by_age
    == Map.of_pairs([(70, Tally { days: 181 }), (71, Tally { days: 10, deaths: 1 })])
  expect ledger.sheet_for(0, 2022).by_age.is_empty()
  expect ledger.sheet_for(0, 2019).by_age.is_empty()
  expect ledger.sheet_for(1, 2020).by_age.is_empty()
  expect ledger.total([0, 1], ledger.period).at_age(70) == Tally { days: 365 }
}

test "a death on the day of birth is a birth and a death, with no time lived" {
  sheet = ledger_of([born_in_region(0, "2021-05-05", "2021-05-05", :death)]).sheet_for(0, 2021)
  expect sheet.at_age(0) == Tally { days: 0, deaths: 1 }
  balance = sheet.balance
  expect (balance.opening, balance.births, balance.deaths, balance.closing) == (0, 1, 1, 0)
}

test "somebody who leaves on 1 January is in that year's opening population" {
  ledger = ledger_of([born_in_region(0, "1950-07-01", "2021-01-01", :emigration)])
  expect ledger.sheet_for(0, 2020).balance.closing == 1
  balance = ledger.sheet_for(0, 2021).balance
  expect (balance.opening, balance.emigrations, balance.deaths, balance.closing) == (1, 1, 0, 0)
}
