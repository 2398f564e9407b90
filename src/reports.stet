// The tables that the commands print.
import ./study { Study }
import ./tables { Column, Table }

const region_column = Column { heading: "Region", name: "region", kind: :label }
const year_column = Column { heading: "Year", name: "year", kind: :label }
const deaths_column = Column { heading: "Deaths", name: "deaths" }
const years_lived_column = Column { heading: "Years lived", name: "years_lived" }
const rate_column = Column { heading: "Death rate", name: "death_rate" }

const rate_footnote = "Rates are deaths per 100,000 years lived."

// A figure that can't be worked out is left blank.
fn format_rate(rate: F64?) -> Text { rate.map(value => (value * 100_000.0).to_fixed(1)) else "" }

pub fn changes(study: Study) -> Table {
  columns: List<Column> = [
    region_column,
    year_column,
    Column { heading: "Opening", name: "opening" },
    Column { heading: "Births", name: "births" },
    Column { heading: "Moved in", name: "moved_in" },
    Column { heading: "Immigrated", name: "immigrated" },
    deaths_column,
    Column { heading: "Moved out", name: "moved_out" },
    Column { heading: "Emigrated", name: "emigrated" },
    Column { heading: "Closing", name: "closing" },
  ]

  var rows = List<List<Text>>()
  for area in study.areas {
    for year in study.period().each_year() {
      balance = study.sheet(area, year).balance
      counts = [
        balance.opening,
        balance.births,
        balance.moves_in,
        balance.immigrations,
        balance.deaths,
        balance.moves_out,
        balance.emigrations,
        balance.closing,
      ]
      rows.push([area.name, "{year}"] + counts.map(count => "{count}"))
    }
  }

  Table { title: "Population changes, {study.period()}", columns, rows }
}

pub fn lived(study: Study) -> Table {
  columns: List<Column> = [
    region_column,
    year_column,
    Column { heading: "Age", name: "age" },
    Column { heading: "Days lived", name: "days_lived" },
    years_lived_column,
    deaths_column,
    rate_column,
  ]

  var rows = List<List<Text>>()
  for area in study.areas {
    for year in study.period().each_year() {
      sheet = study.sheet(area, year)
      for age in sheet.by_age.keys().sorted() {
        tally = sheet.at_age(age)
        rows.push([
          area.name,
          "{year}",
          "{age}",
          "{tally.days}",
          tally.years().to_fixed(3),
          "{tally.deaths}",
          format_rate(tally.rate()),
        ])
      }
    }
  }

  Table { title: "Time lived, {study.period()}", columns, rows, footnotes: [rate_footnote] }
}
