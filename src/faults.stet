// Reads a survey: a table with a header, and then a row for each fault.
import csv
import ./notation { degrees_of, dip_of, strike_of }
import ./sphere { Azimuth, Dip, Plane, bearing_of }

pub data Fault { name: Text, plane: Plane }

pub table Problem     | message: Str {
  not_utf8            | "the table isn't UTF-8 text"
  no_direction_column | "the header needs a column named strike or dip_direction"
  no_dip_column       | "the header needs a column named dip"
  bad_strike          | notation.bad_strike
  bad_dip_direction   | "the dip direction has to be a number from 0 to 360, or a compass point such as NW"
  empty_dip_direction | "the dip direction can be empty only where the dip is 0 or 90"
  side_without_strike | "a compass point or an empty dip direction needs a strike from 0 to 360"
  side_along_strike   | notation.side_along_strike
  bad_dip             | notation.bad_dip
  row_in_quotes       | "a quote here runs on over a line with enough cells for a row, as ditto marks do"
  no_faults           | "there are no measurements"
}

pub data BadSurvey { line: Int, problem: Problem }

pub fn decode(bytes: [u8]) -> Str {
  if bytes.utf8() is some(text) { return text }
  bad_byte = bytes.find_invalid_utf8() else panic("they aren't UTF-8")
  fail BadSurvey { line: 1 + bytes[..bad_byte].count(byte => byte == '\n'), problem: :not_utf8 }
}

pub fn parse(text: Str) -> List<Fault> {
  claim if succeeds { result.size > 0 }

  // No row is skipped: there's a fault for each one after the header.
  claim if succeeds {
    result.size == rows_in(csv.without_bom(text, true), separator_of(text)) - 1
  }

  spec body = csv.without_bom(text, true)
  var table = Table(text)
  table.read_header()
  columns = columns_in(table.reader)

  var faults = List<Fault>()
  while table.read_row() {
    invariant faults.size + rows_in(table.reader.remaining(), table.separator)
      == max(rows_in(body, table.separator) - 1, 0)

    plane = plane_in(table.reader.row, columns) catch problem { table.refuse(problem) }
    faults.push(Fault { name: name_in(table.reader, columns), plane })
  }

  if faults.is_empty() { table.refuse(:no_faults) }
  faults
}

// A survey that's being read. The reader has the cells of the latest row, and its first line.
data Table {
  text: Str,
  separator: csv.Separator,
  reader: csv.Reader,
  width: Size = 0,  // how many of the header's cells have been read
}

fn Table.new(text: Str) -> Table {
  separator = separator_of(text)

  // A `named_reader` would refuse any repeated heading.
  Table { text, separator, reader: csv.reader(text, separator) }
}

fn Table.read_header(edit self) {
  _ = @reader.next() catch broken {
    @width = @reader.row.size
    @refuse_broken_row(broken)
  }

  @width = @reader.row.size
  @check_quotes()
}

// Reads a row under the header, which has to be just as wide. Returns false if there's none left.
fn Table.read_row(edit self) -> Bool {
  @reader.max_cells = @width  // This saves reading the rest of a wider row.
  has_row = @reader.next() catch broken { @refuse_broken_row(broken) }
  if not has_row { return false }

  @check_quotes()
  if @reader.row.size != @width {
    fail csv.ParseError { line: @reader.line, kind: :wrong_cell_count }
  }

  true
}

// Checks the later lines of a row or header that was read whole.
fn Table.check_quotes(self) {
  if not @reader.row.any(cell => cell.has('\n')) { return }

  // Reading drops only quotes, and the separators between cells. So with the cells joined again,
  // each line has as many separators as it has in the text, and the text needn't be searched.
  unquoted = @reader.row.join("{Char(@separator)}")
  @check_later_lines(unquoted.lines()[1..])
}

// The reader names the line where a row or header breaks, which may be far below the stray quote.
// So its later lines are checked first. Its cells are incomplete, so those lines have to come from
// the text. That's slow, but it happens only once.
fn Table.refuse_broken_row(self, broken: csv.ParseError) -> never {
  if broken.line > @reader.line {
    lines = @text.lines()
    last = if broken.kind is :unclosed_quote { lines.size } else { broken.line }
    @check_later_lines(lines[@reader.line..last])
  }

  if broken.kind is :too_many_cells { fail csv.ParseError { ..broken, kind: :wrong_cell_count } }
  fail broken
}

// Two stray quotes make one cell of all that's between them. So a row is refused if any of its
// lines after the first could be a row itself.
fn Table.check_later_lines(self, lines: [Str]) {
  if lines.any(line => line.split(@separator).count() >= @width) { @refuse(:row_in_quotes) }
}

fn Table.refuse(self, problem: Problem) -> never { fail BadSurvey { line: @reader.line, problem } }

// The positions of the columns that are read.
data Columns { name: Int?, strike: Int?, dip: Int, dip_direction: Int? }

fn columns_in(header: csv.Reader) -> Columns {
  line = header.line
  names = header.row.map(heading => column_name(heading))
  if known_names.any(known => names.count(name => name == known) > 1) {
    fail csv.ParseError { line, kind: :duplicate_column }
  }

  if not has_direction(names) { fail BadSurvey { line, problem: :no_direction_column } }
  Columns {
    name: names.find("name"),
    strike: names.find("strike"),
    dip: names.find("dip") else fail BadSurvey { line, problem: :no_dip_column },
    dip_direction: dip_direction_names.filter_map(name => names.find(name)).first(),
  }
}

const separators: List<csv.Separator> = [',', ';', '\t', '|']

// If no separator gives a survey's header, the table is refused, and a guess serves to say why.
fn separator_of(text: Str) -> csv.Separator {
  separators.first_where(it => has_header(text, it)) else csv.guess_separator(text)
}

pub fn starts_with_header(text: Str) -> Bool { separators.any(it => has_header(text, it)) }

fn has_header(text: Str, separator: csv.Separator) -> Bool {
  var rows = csv.reader(text, separator)
  _ = rows.next() catch _ { return false }
  names = rows.row.map(heading => column_name(heading))
  names.has("dip") and has_direction(names)
}

// If a header has several of these, the earliest in this list is read.
const dip_direction_names: List<Text> = [
  "dip_direction", "dip_dir", "dipdir", "dip_azimuth", "dip_quadrant", "dip_side",
]

const known_names: List<Text> = ["name", "strike", "dip"] + dip_direction_names

fn has_direction(names: [Text]) -> Bool {
  names.has("strike") or dip_direction_names.any(name => names.has(name))
}

fn column_name(heading: Str) -> Text {
  heading.trim().lower_ascii().replace(" ", "_").replace("-", "_")
}

// Blank lines aren't rows.
spec fn rows_in(text: [u8], separator: u8) -> Int { csv.table_of(text, separator).size }

fn plane_in(row: [Text], columns: Columns) -> Plane {
  dip = dip_of(row[columns.dip]) else fail Problem.bad_dip
  strike = if columns.strike is some(column) { strike_of(row[column]) } else { none }
  if columns.dip_direction is some(column) {
    return plane_by_dip_direction(row[column].trim(), strike, dip)
  }

  Plane.from_strike(strike else fail Problem.bad_strike, dip)
}

// A number wins over the strike, since it doesn't depend on the right-hand rule.
fn plane_by_dip_direction(cell: Str, strike: Azimuth?, dip: Dip) -> Plane {
  if degrees_of(cell) is some(degrees) {
    return Plane { dip_direction: Azimuth.of(degrees) else fail Problem.bad_dip_direction, dip }
  }

  if cell.is_empty() {
    if dip != 0.0 and dip != 90.0 { fail Problem.empty_dip_direction }
    return Plane.from_strike(strike else fail Problem.side_without_strike, dip)
  }

  side = bearing_of(cell) else fail Problem.bad_dip_direction
  Plane.toward(side, strike else fail Problem.side_without_strike, dip)
    else fail Problem.side_along_strike
}

fn name_in(rows: csv.Reader, columns: Columns) -> Text {
  if columns.name is some(column) and not rows.row[column].is_blank() {
    return rows.row[column].trim()
  }

  "line {rows.line}"
}
