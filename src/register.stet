// Reads a register's CSV file a line at a time, and gathers its entries by person.
import csv
import time { Date }
import unicode
import ./histories { are_read_alike, are_within }
import ./lives { Entry, Event, Life }
import ./sexes { SexCell }

pub const all_regions = "All regions"  // The name of the totals, which no region may have.

pub fn means_all_regions(name: Str) -> Bool {
  unicode.name_key(name) == unicode.name_key(all_regions)
}

// One mistake in an export can spoil millions of lines, so the rest are only counted.
const max_listed_problems = 20

// No message quotes a cell, since cells hold personal data.
pub data Problem { line: Size, message: Text }

// The failure for a file that has mistakes in it.
pub data Problems { listed: List<Problem> = [], count: Int = 0 }

fn Problems.add(edit self, line: Size, message: Str) {
  @count += 1
  if @listed.size < max_listed_problems { @listed.push(Problem { line, message }) }
}

type BadRow { message: Text }

// Where each column is in a row.
type Columns {
  person: Size,
  date: Size,
  event: Size,
  region: Size,
  born: Size?,
  sex: Size?,
  count: Size,
}

fn Columns.of_header(header: [Text], is_by_sex: Bool) -> Columns {
  names = header.map(name => name.trim().lower_ascii())
  Columns {
    person: required_column(names, "person"),
    date: required_column(names, "date"),
    event: required_column(names, "event"),
    region: required_column(names, "region"),
    born: find_column(names, "born"),
    sex: if is_by_sex { required_column(names, "sex") } else { none },
    count: names.size,
  }
}

fn find_column(names: [Text], wanted: Str) -> Size? {
  if names.count(name => name == wanted) > 1 {
    fail BadRow { message: "the header has more than one {wanted} column" }
  }

  names.find_where(name => name == wanted)
}

fn required_column(names: [Text], wanted: Str) -> Size {
  find_column(names, wanted) else fail BadRow { message: "the header has no {wanted} column" }
}

// Names that differ only in case, or in how an accent was typed, are the same region.
pub type Regions {
  pub readonly names: List<Text> = [],  // Each is as it was first written.
  by_key: Map<Text, Size> = Map(),
  by_spelling: Map<Text, Size> = Map(),  // This saves working out a key for every row.
}
  claim every _, region in @by_key { region < @names.size }
  claim every _, region in @by_spelling { region < @names.size }

pub fn Regions.find(self, name: Str) -> Size? { @by_key.get(unicode.name_key(name)) }

// Returns none for a blank cell.
fn Regions.find_or_add(edit self, cell: Str) -> Size? {
  claim @names.size >= old @names.size
  claim if succeeds and result is some(region) { region < @names.size }

  if @by_spelling.get(cell) is some(region) { return region }
  key = unicode.name_key(cell)
  if key.is_empty() { return none }
  if means_all_regions(cell) {
    fail BadRow { message: "the name \"{all_regions}\" is kept for the totals" }
  }

  region = @by_key.get_or_insert(key, @names.size)
  if region == @names.size { @names.push(unicode.trim(cell)) }
  @by_spelling[cell] = region
  region
}

pub fn Regions.sorted_by_name(self) -> List<Size> {
  claim every region: Size { result.count_of(region) == Int(region < @names.size) }

  List
    .filled_by(@names.size, region => Size(region))
    .sorted_by(region => unicode.name_key(@names[region]))
}

fn parse_date(cell: Str, column: Str) -> Date {
  Date.parse(cell.trim())
    else fail BadRow { message: "the {column} column needs a real date, written as 2024-12-31" }
}

fn parse_event(cell: Str, region: Size?) -> Event {
  match cell.trim().lower_ascii() {
    "resident" => :resident(required_region(region))
    "birth" => :birth(required_region(region))
    "immigration" => :immigration(required_region(region))
    "move" => :move(required_region(region))
    "emigration" => :emigration(region)
    "death" => :death(region)
    else => fail BadRow {
      message: "the event has to be resident, birth, immigration, move, emigration or death",
    }
  }
}

fn required_region(region: Size?) -> Size {
  region else fail BadRow { message: "this event needs a region" }
}

// K is for the Swedish "kvinna".
fn parse_sex(cell: Str) -> SexCell {
  match unicode.trim(cell).lower_ascii() {
    "" => :blank
    "f" | "k" | "2" => :given(:woman)
    "m" | "1" => :given(:man)
    else => fail BadRow { message: "the sex has to be F, K or 2 for a woman, or M or 1 for a man" }
  }
}

// Turns rows into entries.
type Parser {
  is_by_sex: Bool,
  columns: Columns? = none,  // This is none until the header has been read.
  people: Map<Text, Size> = Map(),
  regions: Regions = Regions {},
  entries: List<Entry> = [],
}
  claim are_within(@entries, @regions.names.size) and are_read_alike(@entries, @is_by_sex)
  claim @columns is not some(columns) or (columns.sex is not none) == @is_by_sex

fn Parser.add_row(edit self, row: [Text], line: Size) {
  columns = @columns else {
    @columns = Columns.of_header(row, @is_by_sex)
    return
  }

  if row.size != columns.count {
    fail BadRow {
      message: "expected {columns.count} cells, as in the header, and found {row.size}",
    }
  }

  id = unicode.trim(row[columns.person])
  if id.is_empty() { fail BadRow { message: "the person column is blank" } }

  date = parse_date(row[columns.date], "date")
  event = parse_event(row[columns.event], @regions.find_or_add(row[columns.region]))
  if event is :resident(_) and (date.month, date.day) != (1, 1) {
    fail BadRow { message: "a resident entry has to be dated 1 January" }
  }

  born = if columns.born is some(at) and not row[at].is_blank() {
    parse_date(row[at], "born")
  } else {
    none
  }

  sex: SexCell = if columns.sex is some(at) { parse_sex(row[at]) } else { :unread }

  person = @people.get_or_insert(id, @people.size)
  @entries.push(Entry { person, line, date, event, born, sex })
}

pub type Reader { rows: csv.LineReader, parser: Parser, problems: Problems = Problems {} }
  // No row is left open, to swallow the next line.
  claim not @rows.is_mid_row() and not @rows.reread_after_error

pub fn Reader.new(is_by_sex: Bool = false) -> Reader {
  Reader { rows: csv.line_reader(','), parser: Parser { is_by_sex } }
}

pub fn Reader.add_line(edit self, line: [u8]) {
  match read_row(edit @rows, line) {
    :need_input => {}  // The line is blank.
    :invalid(kind) => @problems.add(@rows.line, "{kind.message()}")
    :row => @parser.add_row(@rows.row, @rows.line) catch e { @problems.add(@rows.line, e.message) }
  }

  // Without a header, no later row can be understood.
  if @parser.columns is none and @problems.count > 0 { fail @problems }
}

// CSV lets a quoted cell go on to the next line, but here a row ends with its line.
fn read_row(edit rows: csv.LineReader, line: [u8]) -> csv.LineResult {
  proved require not rows.is_mid_row() and not rows.reread_after_error
  claim not rows.is_mid_row() and not rows.reread_after_error

  result = rows.add_line(line)
  if not rows.is_mid_row() { return result }

  _ = rows.end()  // This doesn't report the quote if the row was also too long.
  :invalid(:unclosed_quote)
}

pub fn Reader.finish(take self) -> Register {
  if @problems.count == 0 and @parser.entries.is_empty() {
    @problems.add(1, "the file has no entries")
  }

  if @problems.count > 0 { fail @problems }

  Register.of(take @parser.regions, take @parser.entries, @parser.is_by_sex)
}

// A person's entries are next to each other, in the order of their lines. There's at least one.
pub type Register {
  pub readonly regions: Regions,
  pub readonly entries: List<Entry>,
  pub readonly is_by_sex: Bool,
}
  claim are_within(@entries, @regions.names.size) and are_read_alike(@entries, @is_by_sex)
  claim every i in 1..@entries.size { @entries[i - 1].person <= @entries[i].person }

fn Register.of(take regions: Regions, take entries: List<Entry>, is_by_sex: Bool) -> Register {
  proved require are_within(entries, regions.names.size) and are_read_alike(entries, is_by_sex)
  claim is_permutation(result.entries, old entries)

  // The order of a person's lines settles that of their migrations on one day.
  claim keeps_ties(result.entries, old entries, (a, b) => a.person < b.person)

  entries.sort_by_int(entry => entry.person)
  Register { regions, entries, is_by_sex }
}

pub spec fn people_in(entries: [Entry]) -> List<List<Entry>> {
  entries.chunks_by(entry => entry.person)
}

// Visits each person's life, and fails if any makes no sense.
pub fn Register.each_life(self, visit: fn(Life)) {
  people = @entries.chunks_by(entry => entry.person)
  for at, entries in people {
    life = Life.of(entries) catch _ { fail contradictions_in(people[at..]) }
    visit(life)
  }
}

fn contradictions_in(people: [[Entry]]) -> Problems {
  var problems = Problems {}
  for entries in people {
    _ = Life.of(entries) catch e {
      context = if e.previous_line is some(line) {
        " (the entry before is on line {line})"
      } else {
        ""
      }

      problems.add(e.line, "{e.conflict.message}{context}")
    }
  }

  problems
}
