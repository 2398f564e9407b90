// Compares every cell of `table` and `compare` with the model in src/model.tests.
import csv
import server/scenarios { CommandResult, run_command }
import /src/model { Cell, Choices, World }
import ./registers { NearYear }
import ./tool { with_tool }

type Crowd = Int where 3 <= it <= 500
type Few = Int where 1 <= it <= 12
type Pick = Int where 0 <= it <= 3

table Grouping | options: Str {
  sorted_last  | "Ö=Alby,Holm"
  own_name     | "Berga=Holm,Berga"
  two          | "Län=Berga,Alby Ada=Holm"
  everything   | "Riket=Alby,Berga,Holm"
}

// Checks every cell of `table` and `compare` against the model, and returns compare's rows.
fn check_against_model(world: World, choices: Choices) -> List<List<Text>> {
  var options = "--csv --from {choices.years[0]} --to {choices.years[choices.years.size - 1]}"
  options.add(" --min-deaths {choices.min_deaths} --min-years {choices.min_years}")
  if choices.is_yearly { options.add(" --each-year") }
  if choices.is_by_sex { options.add(" --by-sex") }
  for area in choices.areas { options.add(" --region '{area}'") }
  for (name, regions) in choices.groups { options.add(" --group {name}={regions.join(",")}") }
  mix = if choices.is_own_mix { "--age-mix register" } else { "" }

  _ = check_rows(run_command("table - {options}", input: world.file), world.life_tables(choices))
  check_rows(run_command("compare - {options} {mix}", input: world.file), world.comparison(choices))
}

fn check_rows(result: CommandResult, expected: [List<Cell>]) -> List<List<Text>> {
  expect result.exit_code == 0
  rows = (csv.rows(result.stdout, ',') catch _ { panic("the output isn't CSV") })[1..]
  expect rows.map(row => row.size) == expected.map(row => row.size)
  for i, row in rows {
    for j, cell in row { expect expected[i][j].is_printed_as(cell) }
  }

  copy rows
}

test "table and compare agree with a plain model, whatever the options" (
  seed: u8,
  crowd: Crowd,
  ends: (NearYear, NearYear),
  picks: (Pick?, Pick?),
  is_yearly: Bool,
  is_own_mix: Bool,
  is_by_sex: Bool,
  min_deaths: Few,
  min_years: Few,
  do_few_die_young: Bool,
) with scenarios {
  names: List<Text> = ["Alby", "Berga", "Holm", "All regions"]
  choices = Choices {
    years: model.years.filter(year => min(ends.0, ends.1) <= year <= max(ends.0, ends.1)),
    areas: [picks.0, picks.1].filter_map(pick => pick.map(at => names[at])),
    is_yearly,
    is_own_mix,
    is_by_sex,
    min_deaths,
    min_years,
  }

  // Drawn numbers lean toward small ones, and a small crowd seldom gets any figures.
  world = World.new(503 - crowd, seed, young_risk: if do_few_die_young { 0.25 } else { 1.0 })
  with_tool(() => { _ = check_against_model(world, choices) })
}

test "table and compare agree with the plain model for groups too" (
  grouping: Grouping,
  seed: u8,
  pick: Pick?,
  is_yearly: Bool,
  is_own_mix: Bool,
  is_by_sex: Bool,
  min_deaths: Few,
) with scenarios {
  groups = grouping.options.words().map(option => {
    (name, some(regions)) = option.cut('=') else panic("a group has an =")
    (copy name, regions.split(',').map(region => copy region))
  })

  var choices = Choices {
    years: [2020, 2021, 2022],
    groups,
    is_yearly,
    is_own_mix,
    is_by_sex,
    min_deaths,
    min_years: 1,
  }

  if pick is some(at) and choices.all_areas().get(at) is some(area) { choices.areas = [area] }

  with_tool(() => { _ = check_against_model(World.new(500, seed), choices) })
}

test "each year's figures rest on that year's age pattern, and on the age mix of all the years"
    with scenarios {
  choices = Choices {
    years: [2020, 2021, 2022],
    is_yearly: true,
    is_own_mix: each(false, true),
    min_deaths: 3,
    min_years: 5,
  }

  with_tool(() => {
    rows = check_against_model(World.new(1500, 1), choices)

    // Blank figures, or bands that borrow nothing, would show little.
    expect rows.filter(row => row[0] is "Alby" | "Berga" and not row[9].starts_with("widened: "))
      == []
  })
}

test "each sex has its own age pattern and each year its own gap, and all share one age mix"
    with scenarios {
  choices = Choices {
    years: [2020, 2021, 2022],
    is_yearly: true,
    is_own_mix: each(false, true),
    is_by_sex: true,
    min_deaths: 3,
    min_years: 5,
  }

  with_tool(() => {
    rows = check_against_model(World.new(3000, 1), choices)
    gaps = rows.filter(row => row[0] is "Alby" | "Berga" and row[1] == "both").map(row => row[10])
    expect gaps.size == 6 and not gaps.has("") and gaps.any(gap => gap.starts_with("-"))
  })
}

test "compare has no note where no band was widened" with scenarios {
  choices = Choices {
    years: [2020, 2021, 2022],
    areas: ["All regions"],
    is_yearly: false,
    is_own_mix: false,
    min_deaths: 1,
    min_years: 1,
  }

  with_tool(() => {
    expect check_against_model(World.new(1500, 1), choices).map(row => row[9].size) == [0]
  })
}

test "as the bands of all regions widen, the figures go blank when the model's do" with scenarios {
  world = World.new(500, 1, young_risk: 0.25)
  is_yearly = each(false, true)
  with_tool(() => {
    var notes = List<Text>()
    for min_deaths in 1..=12 {
      choices = Choices {
        years: [2020, 2021, 2022],
        is_yearly,
        is_own_mix: false,
        min_deaths,
        min_years: 1,
      }

      notes.append(check_against_model(world, choices).map(row => row[9]))
    }

    expect notes.any(note => note.starts_with("widened: "))
    expect notes.has("no life table: too little data in the whole file")
  })
}

test "one sex can have too little data in the whole file where the other doesn't" with scenarios {
  world = World.new(1000, 1, young_risk: 0.25)
  with_tool(() => {
    var is_one_blank = false
    for min_deaths in 1..=12 {
      choices = Choices {
        years: [2020, 2021, 2022],
        areas: ["All regions"],
        is_yearly: false,
        is_own_mix: false,
        is_by_sex: true,
        min_deaths,
        min_years: 1,
      }

      notes = check_against_model(world, choices).map(row => row[12])
      if notes.count(note => note.ends_with("in the whole file")) == 1 { is_one_blank = true }
    }

    expect is_one_blank
  })
}

test "as the minimum rises, each sex and year becomes too small a population when the model's does"
    with scenarios {
  world = World.new(1500, 1)
  is_yearly = each(false, true)
  with_tool(() => {
    var notes = List<Text>()
    for min_deaths in 1..=8 {
      choices = Choices {
        years: [2020, 2021, 2022],
        is_yearly,
        is_own_mix: false,
        is_by_sex: true,
        min_deaths,
        min_years: 1,
      }

      notes.append(check_against_model(world, choices).map(row => row[12]))
    }

    expect notes.any(note => note.starts_with("widened: "))
    expect notes.has("no life table: too small a population")
  })
}
