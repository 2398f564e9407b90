// Lays out a table for a terminal, or as CSV.
import csv
import unicode

// A :number is aligned right, and gets commas between its thousands in a terminal.
pub type Kind = label | number

// `heading` is for a terminal, and `name` is for CSV.
pub data Column { heading: Text, name: Text, kind: Kind = :number }

pub data Table {
  title: Text,
  columns: List<Column>,
  rows: List<List<Text>>,
  footnotes: List<Text> = [],
}

pub fn Table.to_text(self) -> Text {
  var lines: List<List<Text>> = [@columns.map(column => column.heading)]
  for row in @rows {
    lines.push(List.filled_by(row.size, i => if @columns[i].kind == :number {
      row[i].with_commas()
    } else {
      row[i]
    }))
  }

  alignments =
    @columns.map(column => if column.kind == :number { unicode.Align.right } else { :left })
  var text = "{@title}\n\n{unicode.format_table(lines, alignments)}"
  if not @footnotes.is_empty() { text.add("\n{@footnotes.join("\n")}\n") }
  text
}

// CSV has no title or footnotes, so whatever qualifies a row has to be in one of its cells.
pub fn Table.to_csv(self) -> Text {
  var text = escaped_row(@columns.map(column => column.name))
  for row in @rows {
    text.add(if @is_escaped_just_for_a_sign(row) { exact_row(row) } else { escaped_row(row) })
  }

  text
}

// A negative number is no formula, but escaping it would put every cell of its row in quotes.
fn Table.is_escaped_just_for_a_sign(self, row: [Text]) -> Bool {
  if not row.any(cell => cell.starts_with("-")) { return false }
  var unsigned = copy row
  for i, column in @columns {
    if column.kind == :number { unsigned[i] = row[i].trim_prefix("-") }
  }

  escaped_row(unsigned) == exact_row(unsigned)
}

// No cell of this row can run as a spreadsheet's formula.
fn escaped_row(row: [Text]) -> Text {
  var writer = csv.Writer.for_people(',', line_ending: :lf)
  writer.write_row(row)
  writer.take_text()
}

fn exact_row(row: [Text]) -> Text {
  var text = ""
  csv.add_exact_row(edit text, row, ',', line_ending: :lf)
  text
}
