import random
import ./samples { Reading, WholeDip }

fn fault(name: Str, dip_direction: F64, dip: F64) -> Fault {
  Fault { name, plane: Plane { dip_direction, dip } }
}

// Rows, and mistakes in them.

test "either kind of direction is read, and a dip direction wins" {
  expect parse("strike,dip\n010,60.5\n") == [fault("line 2", 100.0, 60.5)]
  expect parse("dip,dip_direction\n90,360\n") == [fault("line 2", 360.0, 90.0)]
  expect parse("strike,dip,dip_direction\n10,60,280\n") == [fault("line 2", 280.0, 60.0)]
}

test "a spreadsheet's export is read" {
  text = "\u{feff}Name; Dip Direction;Dip;Notes\r\nወንጂ 1; 100°; 80;fresh, open\r\n\r\n;5;6;\r\n"
  expect parse(text) == [fault("ወንጂ 1", 100.0, 80.0), fault("line 4", 5.0, 6.0)]
}

test "every row comes back, in order" (first: Reading, rest: List<Reading>) {
  readings = [first] + rest
  text = "dip_direction,dip\n" + readings.map(it => "{it.dip_direction},{it.dip}").join("\n")
  expect parse(text).map(it => it.plane)
    == readings.map(it => Plane { dip_direction: F64(it.dip_direction), dip: F64(it.dip) })
}

test "a bad number is refused with its line" {
  dip = each("", "steep", "-1", "90.01", "NaN", "inf", "1e999", "60NE")
  expect parse("strike,dip\n1,2\n3,{dip}\n") fails BadSurvey { line: 3, problem: :bad_dip }
  expect parse("strike,dip\n361,2\n") fails BadSurvey { line: 2, problem: :bad_strike }
  expect parse("dip_direction,dip\n-5,2\n") fails BadSurvey { line: 2, problem: :bad_dip_direction }
}

test "a table of the wrong shape is refused" {
  expect parse("") fails BadSurvey { line: 1, problem: :no_direction_column }
  expect parse("10,60\n20,70\n") fails BadSurvey { line: 1, problem: :no_direction_column }
  expect parse("strike,plunge\n10,60\n") fails BadSurvey { line: 1, problem: :no_dip_column }
  expect parse("strike,dip\n") fails BadSurvey { problem: :no_faults, .. }
  expect parse("strike,dip\n10,60\n20\n") fails csv.ParseError { line: 3, .. }
}

test "the first bad row is named, wherever it is" (before: List<Reading?>, after: List<Reading?>) {
  (row, problem) = each(
    ("10;20;60,5", Problem.bad_dip),
    (";;", Problem.bad_dip),
    ("10;20,5;60", Problem.bad_dip_direction),
    ("10;;60", Problem.empty_dip_direction),  // The strike doesn't stand in for it.
  )
  lines =
    ["strike;dip_direction;dip"] + rows_or_blanks(before) + [Text(row)] + rows_or_blanks(after)
  expect parse(lines.join("\n") + "\nx;x;x") fails BadSurvey(bad)
    and bad == BadSurvey { line: before.size + 2, problem }
}

fn rows_or_blanks(readings: [Reading?]) -> List<Text> {
  readings.map(reading => if reading is some(it) { "0;{it.dip_direction};{it.dip}" } else { "" })
}

// Changes one byte of a valid table, or cuts the table off there.
test "a damaged table is read or refused, without a panic" (position: u16, new_byte: u8?) {
  var input = copy "name,strike,dip\n\"a,b\",10.5,60°\nc,360,90\n".bytes
  at = Int(position) % input.size
  if new_byte is some(byte) { input[at] = byte } else { input.truncate(at) }
  faults = parse(input.utf8_lossy()) catch _ { return }
  expect 1 <= faults.size <= 3
}

test "a degree sign that isn't in UTF-8 is refused with its line" {
  input = concat(["strike,dip\r\n1,2°\r\n\r\n3,4", [0xb0], "\r\n5,6\r\n"])
  expect decode(input) fails BadSurvey { line: 4, problem: :not_utf8 }
}

// The header: its separator and its columns.

test "every separator and spelling of a column is read" {
  separator = each(",", ";", "\t", "|")
  header = [each("dip_direction", "Dip Direction", "DIP-DIRECTION"), "Dip"].join(separator)
  expect parse("{header}\n100.5{separator}60°\n") == [fault("line 2", 100.5, 60.0)]
}

test "commas in other places don't hide a header's separator" {
  expect parse("strike;dip;site, zone, region, country\n10;20;Wonji, East Shewa, Oromia, ET\n")
    == [fault("line 2", 100.0, 20.0)]
  expect parse("strike;dip;slip, dip, rake\n10;20;x\n") == [fault("line 2", 100.0, 20.0)]
  expect parse("strike;dip\n10;20\n10,20\n11,21\n12,22\n") fails csv.ParseError { line: 3, .. }
}

type Separator = Int where 0 <= it < 4
type FewCells = Int where 1 <= it <= 6

test "the header alone decides the separator" (
  own: Separator,
  other: Separator,
  heading_words: FewCells,
  note_words: FewCells,
  readings: List<Reading>,
) {
  if own == other { return }
  separators = [",", ";", "\t", "|"]
  heading = List.filled_by(heading_words, at => "word{at}").join(separators[other])
  note = List.filled(note_words, Text("word")).join(separators[other])
  rows = [["dip_direction", "dip", heading], ["1", "2", note]]
    + readings.map(it => ["{it.dip_direction}", "{it.dip}", note])
  table = rows.map(row => row.join(separators[own]) + "\n").join("")
  expect parse(table).size == readings.size + 1

  foreign = ["1", "2", "3"].join(separators[other]) + "\n"
  expect parse(table + foreign.repeat(20)) fails csv.ParseError(bad) and bad.line == rows.size + 1
}

// The headings and compass points that README.md gives, written out apart from the code's lists.
const side_headings: List<Text> = [
  "dip_direction", "dip_dir", "dipdir", "dip_azimuth", "dip_quadrant", "dip_side",
]

type Heading = Int where 0 <= it < 6

test "of several columns for the side, only the earliest in the list is read" (
  drawn: List<Heading>,
) {
  columns = Set.of(drawn).keys()
  earliest = columns.min() else return
  header = columns.map(it => side_headings[it]).join(",")
  other = each("E", "100", "", "junk")
  row = columns.map(it => if it == earliest { "W" } else { other }).join(",")
  expect parse("strike,dip,{header}\n10,60,{row}") == [fault("line 2", 280.0, 60.0)]

  row_with_gap = columns.map(it => if it == earliest { "" } else { "W" }).join(",")
  expect only_plane("strike,dip,{header}\n10,60,{row_with_gap}") is none
}

test "a side under a heading that isn't known is ignored, and the right-hand rule holds" {
  expect parse("strike,dip,{each("side", "dip_dir.", "azimuth")}\n10,60,W")
    == [fault("line 2", 100.0, 60.0)]
}

table Ignored | heading: Str {
  notes       | "notes"
  respelled   | " Notes"
  site        | "site"
  near_miss   | "dips"
  unnamed     | ""
}

test "columns that aren't read change nothing, whatever they're called" (
  before: List<Ignored>,
  after: List<Ignored>,
  reading: Reading,
) {
  header = "name,{each("strike", "dip_dir")},dip"
  row = "a,{reading.dip_direction},{reading.dip}"
  headings = before.map(it => Text(it.heading)) + [header] + after.map(it => Text(it.heading))
  wide_row = "1,".repeat(before.size) + row + ",2".repeat(after.size)
  expect parse("{headings.join(",")}\n{wide_row}") == parse("{header}\n{row}")

  // Every row still needs a cell for each of them.
  misfit = each(wide_row + ",3", wide_row.replace("a,", ""))
  expect parse("{headings.join(",")}\n{wide_row}\n\n{misfit}") fails csv.ParseError {
    line: 4,
    kind: :wrong_cell_count,
  }
}

test "a name that can be read is refused if it's repeated, even where another outranks it" {
  names = ["name", "strike", "dip"] + side_headings
  repeated = names[each(0..9)]
  again = each(repeated, " " + repeated.upper_ascii().replace("_", "-"))
  expect parse("\n{names.join(",")},{again}\n{"1,".repeat(9)}1") fails csv.ParseError {
    line: 2,
    kind: :duplicate_column,
  }
}

// The side that a fault dips to.

const points: List<Text> = [
  "N", "NNE", "NE", "ENE", "E", "ESE", "SE", "SSE", "S", "SSW", "SW", "WSW", "W", "WNW", "NW",
  "NNW",
]

// The model works in tenths of a degree, so that it's exact.
type Tenths = Int where 0 <= it <= 3600
type Point = Int where 0 <= it < 16
type Side = number(Tenths) | point(Point) | empty

fn decimal(tenths: Int) -> Text { "{tenths / 10}.{tenths % 10}" }

fn tenths_between(a: Int, b: Int) -> Int { min((a - b).floor_mod(3600), (b - a).floor_mod(3600)) }

fn Side.cell(self) -> Text {
  match self {
    :number(tenths) => decimal(tenths)
    :point(point) => points[point]
    :empty => ""
  }
}

// The dip direction that a row means, or none if it has to be refused.
fn Side.meaning(self, strike: Tenths?, dip: Int) -> Int? {
  match self {
    :number(tenths) => tenths
    :empty => if dip == 0 or dip == 90 { ((try strike) + 900) % 3600 } else { none }
    :point(point) => {
      end = try strike
      if [end, end + 1800].any(it => tenths_between(it, 225 * point) < 200) { return none }
      [(end + 900) % 3600, (end + 2700) % 3600].min_by(it => tenths_between(it, 225 * point))
    }
  }
}

// The plane in a table of one row, or none if that row is refused.
fn only_plane(text: Str) -> Plane? {
  faults = parse(text) catch e {
    expect e is BadSurvey(bad) and bad.line == 2
    return none
  }

  expect faults.size == 1
  faults[0].plane
}

fn expect_direction(plane: Plane?, tenths: Int?) {
  expect plane.map(it => it.dip_direction.round_to(9)) == tenths.map(it => F64(it) / 10.0)
}

test "a row dips to the side that's written or is refused, under any heading" (
  strike: Tenths?,
  side: Side,
  any_dip: WholeDip,
) {
  heading = side_headings[each(0..6)]
  dip = each(any_dip, 0, 90)
  strike_cell = strike.map(it => decimal(it)) else ""
  for spelled in [heading, heading.upper_ascii().replace("_", " "), heading.replace("_", "-")] {
    for cell in [side.cell(), " {side.cell().lower_ascii()} "] {
      plane = only_plane("strike,dip,{spelled}\n{strike_cell},{dip},{cell}")
      expect_direction(plane, side.meaning(strike, dip))
      if plane is some(it) { expect it.dip == F64(dip) }
      expect_direction(only_plane("{spelled};dip\n{cell};{dip}"), side.meaning(none, dip))
    }
  }
}

test "each point chooses its side of every strike, to the last digit from either end" {
  point = each(0..16)
  for strike in 0..=1800 {
    plane = only_plane("strike,dip,dip_dir\n{decimal(strike)},60,{points[point]}")
    expect_direction(plane, Side.point(point).meaning(strike, 60))
    expect only_plane("strike,dip,dip_dir\n{decimal(strike + 1800)},60,{points[point]}") == plane
  }
}

test "a side that's neither a number nor a point is refused, even for a vertical fault" {
  cell = each("west", "N W", "NNNE", "EN", "W°", "°", "280W", "-", "?", "-1", "360.1", "NaN")
  expect parse(
    "strike,dip,{side_headings[each(0..6)]}\n10,{each(0, 60, 90)},{cell}"
  ) fails BadSurvey { line: 2, problem: :bad_dip_direction }
}

test "a bad strike matters only where the side needs it" {
  start = "strike,dip,dip_dir\n{each("", "N10E", "-1", "360.1")},90,"
  expect parse(start + "280") == [fault("line 2", 280.0, 90.0)]
  expect only_plane(start + each("W", "")) is none
}

test "the limits on a point and on an empty cell are exact" {
  expect only_plane("strike,dip,dip_dir\n{each("20", "200", "160", "340")},60,N") is not none
  strike = each("19.999999999999", "199.999999999999", "160.000000000001", "340.000000000001")
  expect only_plane("strike,dip,dip_dir\n{strike},60,N") is none
  expect only_plane("strike,dip,dip_dir\n10,{each("0.001", "89.999")},") is none
}

// Quotes.

test "ditto marks don't swallow a measurement" {
  text = each(
    "name,strike,dip\nWonji,10,80\n\",12,82\n\",14,84\n",
    "strike,dip,notes\n10,80,fresh\n12,82,\"\n14,84,\"\n",
  )
  expect parse(text) fails BadSurvey { line: 3, .. }
}

// In the first column, a note of several lines leaves a whole row on its last.
table Note | cell: Str                             | is_sound_first: Bool | is_sound_last: Bool {
  plain    | "fresh"                               | true                 | true
  quoted   | "\"fresh, open\""                     | true                 | true
  wrapped  | "\"fresh,\nopen, wet, red\r\n2, 5\""  | false                | true
  wide     | "\"fresh,\nopen, wet, red,\r\n2, 5\"" | false                | false
  ditto    | "\""                                  | false                | false
  opened   | "\"fresh"                             | false                | false
  closed   | "5\""                                 | false                | false
}

data NotedRow { before: Note, reading: Reading, after: Note }

test "whatever its notes, a table gives every measurement or is refused" (rows: List<NotedRow>) {
  separator = each(",", ";")
  newline = each("\n", "\r\n")

  // Each run of rows is a table, since one stray quote is enough to have a long one refused.
  for start in 0..rows.size {
    for end in start + 1..=min(start + 4, rows.size) {
      written = rows[start..end]
      lines = written.map(
        it => "{it.before.cell},{it.reading.dip_direction},{it.reading.dip},{it.after.cell}"
      )
      text = "name,dip_direction,dip,notes{newline}{lines.join(newline)}".replace(",", separator)
      faults = parse(text) catch _ {
        expect written.any(it => not it.before.is_sound_first or not it.after.is_sound_last)
        continue
      }

      expect faults.map(it => it.plane.dip) == written.map(it => F64(it.reading.dip))
    }
  }
}

// Two columns of measurements among up to five of notes, with stray quotes in any line. The numbers
// can't always be read, and some lines are short of cells.
fn table_with_strays(edit rng: random.Rng, separator: Str) -> List<Text> {
  (before, after) = (rng.below(4), rng.below(3))
  notes =
    ["x", "\"", "\"", "\"x", "x\"", "\"\"", "\"x{separator}x\""].first_items(rng.between(2, 8))
  List.filled_by(rng.between(2, 6), at => {
    is_plain = rng.below(3) == 0
    var cells = List.filled_by(before + after, _ => {
      if is_plain { Text("x") } else { notes[rng.below(notes.size)] }
    })

    measured = if at == 0 {
      "strike" + separator + "dip"
    } else {
      "10" + separator + ["60", "60", "60W", ""][rng.below(4)]
    }

    cells.insert(before, measured)
    if at > 0 and rng.below(8) == 0 { _ = cells.pop() }
    cells.join(separator)
  })
}

test "every line that's as wide as the header starts a fault, or the table is refused" (seed: u16) {
  var rng = random.new(seed), accepted = 0
  for _ in 0..400 {
    separator = separators[rng.below(4)]
    lines = table_with_strays(edit rng, "{Char(separator)}")
    text = lines.join(["\n", "\r\n"][rng.below(2)])
    faults = parse(text) catch _ { continue }
    accepted += 1

    width = csv.rows(text, separator)[0].size
    full = List
      .filled_by(lines.size, at => at + 1)
      .filter(line => line > 1 and lines[line - 1].split(separator).count() >= width)
    expect full.filter(line => not faults.any(it => it.name == "line {line}")) == []
  }

  expect accepted > 0
}

type NoteColumn = Int where 0 <= it <= 2
type NoteLines = List<FewCells> where 2 <= it.size <= 4

// A table of five columns, in which one note has these numbers of cells on its lines. Its row
// starts on line 4, or its header on line 2.
fn table_with_note(lines: NoteLines, column: NoteColumn, ending: Str, is_header: Bool) -> Text {
  note = lines.map(cells => "x" + ",x".repeat(cells - 1)).join("\n")
  notes = "x,".repeat(column) + "\"{note}{ending}" + ",x".repeat(2 - column)
  if is_header { return "\nstrike,dip,{notes}\n1,2,x,x,x\n" }
  "\nstrike,dip,x,x,x\n1,2,x,x,x\n3,4,{notes}\n5,6,x,x,x\n"
}

test "a note is refused just when a line after its first has as many cells as the header" (
  lines: NoteLines,
  column: NoteColumn,
  is_header: Bool,
) {
  text = table_with_note(lines, column, each("\"", "\"\"\""), is_header)
    .replace(",", each(",", ";", "\t", "|"))
    .replace("\n", each("\n", "\r\n"))

  // The cells after the note are on its last line too.
  if lines[1..].any(cells => cells >= 5) or lines[lines.size - 1] + 2 - column >= 5 {
    expect parse(text) fails BadSurvey(bad)
      and bad == BadSurvey { line: if is_header { 2 } else { 4 }, problem: :row_in_quotes }
  } else {
    expect parse(text).size == if is_header { 1 } else { 3 }
  }
}

test "a row that hides another is named by its first line, even if it breaks further down" {
  is_header = each(false, true)
  ending = each("", "\"x", "\",x\"", "\",\"", "\"\rx")
  text = table_with_note([1, 6, 1], each(0..3), ending, is_header)
  expect first_bad_line(text.replace(",", each(",", ";", "\t", "|")))
    == if is_header { 2 } else { 4 }
}

fn first_bad_line(text: Str) -> Int? {
  _ = parse(text) catch e {
    return match e {
      BadSurvey(bad) => bad.line
      csv.ParseError(bad) => bad.line
    }
  }

  none
}

test "a broken note that hides no row is named where it breaks" {
  expect parse(table_with_note([1, 4, 1], 2, "\"x", false)) fails csv.ParseError {
    line: 6,
    kind: :text_after_quote,
  }
}
