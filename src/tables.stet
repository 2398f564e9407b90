// Lays out a table for a terminal, or as CSV.
import csv
import unicode

// A :number is aligned right, and gets commas between its thousands in a terminal.
pub type Kind = label | number

// `heading` is for a terminal, and `name` is for CSV.
pub data Column { heading: Text, name: Text, kind: Kind = :number }

pub data Table {
  title: Text,
  columns: List<Column>,
  rows: List<List<Text>>,
  footnotes: List<Text> = [],
}

pub fn Table.to_text(self) -> Text {
  var lines: List<List<Text>> = [@columns.map(column => column.heading)]
  for row in @rows {
    lines.push(List.filled_by(row.size, i => if @columns[i].kind == :number {
      row[i].with_commas()
    } else {
      row[i]
    }))
  }

  alignments =
    @columns.map(column => if column.kind == :number { unicode.Align.right } else { :left })
  var text = "{@title}\n\n{unicode.format_table(lines, alignments)}"
  if not @footnotes.is_empty() { text.add("\n{@footnotes.join("\n")}\n") }
  text
}

// CSV has no title or footnotes, so whatever qualifies a row has to be in one of its cells.
pub fn Table.to_csv(self) -> Text {
  var writer = csv.Writer.for_people(',', line_ending: :lf)
  writer.write_row(@columns.map(column => column.name))
  for row in @rows { writer.write_row(row) }
  writer.take_text()
}
