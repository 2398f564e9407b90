// The registers, and the parts of registers, that tests in several files use.
import /src/helpers { header }

pub const small = header + """
  ann,2020-01-01,resident,Norr,1940-07-01
  bo,2020-01-01,resident,Söder,2000-02-29
  ann,2020-10-01,move,Söder,
  cia,2020-12-31,birth,Norr,
  dag,2021-02-01,immigration,Norr,1990-01-01
  bo,2021-03-02,emigration,,
  ann,2021-12-02,death,Söder,
  """

// Norr has one resident of each age up to 99, and Söder one of every other age. Four die in each.
// The figures that the tests expect were worked out by a separate program.
pub fn two_regions() -> Text {
  var text = copy header
  for (region, step, dying) in [("Norr", 1, [60, 80, 81, 97]), ("Söder", 2, [30, 72, 90, 92])] {
    for age in 0..100 {
      if age % step != 0 { continue }
      text.add("{region}{age},2020-01-01,resident,{region},{2019 - age}-07-01\n")
      if dying.has(age) { text.add("{region}{age},2020-12-15,death,,\n") }
    }
  }

  text
}

pub const late_residents = header + """
  a,2020-01-01,resident,Norr,1940-03-01
  b,2020-01-01,resident,Norr,1950-03-01
  a,2020-12-05,death,,
  c,2021-12-01,birth,Norr,
  d,2022-01-01,resident,Söder,1980-05-05
  e,2022-01-01,resident,Söder,1982-07-07
  b,2022-12-09,move,Söder,
  """

pub const municipalities = header + """
  1,2020-01-01,resident,Lund,1941-07-01
  2,2020-01-01,resident,Malmö,1990-02-03
  3,2020-01-01,resident,Halmstad,1975-05-05
  4,2020-03-15,birth,Lund,
  1,2020-10-01,move,Malmö,
  3,2020-11-05,move,Lund,
  2,2021-02-01,move,Lund,
  2,2021-06-01,move,Varberg,
  4,2021-05-20,emigration,Lund,
  4,2021-09-01,immigration,Malmö,
  1,2021-12-02,death,Malmö,
  """

pub table Birthdays | infant: Str | others: Str {
  december          | "12-01"     | "12-01"
  june              | "12-20"     | "06-15"
}

// Returns the rows of 21 residents, who are 0, 2, 7 and so on up to 97 as 2020 begins. Each one's
// id is the prefix and that age, and they live in the regions by turns.
pub fn one_in_each_age_group(
  prefix: Str,
  regions: [Str],
  birthdays: Birthdays = :december,
) -> Text {
  var text = ""
  for at in 0..21 {
    (age, birthday) = if at == 0 { (0, birthdays.infant) } else { (5 * at - 3, birthdays.others) }
    region = regions[at % regions.size]
    text.add("{prefix}{age},2020-01-01,resident,{region},{2019 - age}-{birthday}\n")
  }

  text
}

// Returns the rows of `count` residents in each age group, none of whom dies.
pub fn survivors(count: Size, region: Str) -> Text {
  List.filled_by(count, i => one_in_each_age_group("{region}{i}-", [region], :june)).join("")
}

// Returns the rows of residents who die at these ages, early in the December of `year`.
pub fn dying(ages: [Int], region: Str, year: Int = 2020) -> Text {
  var text = ""
  for i, age in ages {
    text.add("{region}{year}-{i},2020-01-01,resident,{region},{year - 1 - age}-12-25\n")
    text.add("{region}{year}-{i},{year}-12-0{i % 9 + 1},death,,\n")
  }

  text
}

// Norr has this many deaths in each year from 2020 on. A year with none has a birth in December.
pub fn with_deaths(deaths: [Size]) -> Text {
  var text = header + survivors(1, "Norr")
  for at, count in deaths {
    text.add(dying(List.filled_by(count, i => [47, 72, 87, 82, 92][i % 5]), "Norr", 2020 + at))
    if count == 0 { text.add("b{at},{2020 + at}-12-10,birth,Norr,\n") }
  }

  text
}

// Norr has a resident in each age group, all born in December, and two of them die in 2020. No
// entry is dated in a December, unless it's in `rows`.
pub fn extract(rows: [Text]) -> Text {
  header
    + one_in_each_age_group("p", ["Norr"])
    + "p72,2020-06-01,death,,\np87,2020-09-01,death,Norr,\n"
    + rows.join("\n")
}

pub const december_2020 = "s,2020-12-01,immigration,Söder,1990-05-05"
pub const february_2021 = "p82,2021-02-15,death,,"

// Without one, an extract's figures are blank.
pub const death_before_50 = "p47,2020-06-01,death,,"

pub fn with_sex(rows: Str, sex: Str) -> Text { rows.replace("\n", ",{sex}\n") }

pub type NearYear = Int where 2020 <= it <= 2022
