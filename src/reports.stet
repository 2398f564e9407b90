// The tables that the commands print.
import ./study { Study }
import ./tables { Column, Table }

const region_column = Column { heading: "Region", name: "region", kind: :label }
const year_column = Column { heading: "Year", name: "year", kind: :label }
const deaths_column = Column { heading: "Deaths", name: "deaths" }

pub fn changes(study: Study) -> Table {
  columns: List<Column> = [
    region_column,
    year_column,
    Column { heading: "Opening", name: "opening" },
    Column { heading: "Births", name: "births" },
    Column { heading: "Moved in", name: "moved_in" },
    Column { heading: "Immigrated", name: "immigrated" },
    deaths_column,
    Column { heading: "Moved out", name: "moved_out" },
    Column { heading: "Emigrated", name: "emigrated" },
    Column { heading: "Closing", name: "closing" },
  ]

  var rows = List<List<Text>>()
  for area in study.areas {
    for year in study.period().each_year() {
      balance = study.sheet(area, year).balance
      counts = [
        balance.opening,
        balance.births,
        balance.moves_in,
        balance.immigrations,
        balance.deaths,
        balance.moves_out,
        balance.emigrations,
        balance.closing,
      ]
      rows.push([area.name, "{year}"] + counts.map(count => "{count}"))
    }
  }

  Table { title: "Population changes, {study.period()}", columns, rows }
}
