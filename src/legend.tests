import random
import ./analysis { analyze }
import ./faults { Fault }
import ./picture { Element }
import ./plot { picture_of }
import ./samples { crowded, evenly_spread, faults_of, pole, ring, set, twelve_families }
import ./sets { NamedSet }
import ./sphere { Pole }

// The words in the legend, in the order that they're written, with a bar after each label.
fn words_for(poles: [Pole], radius: F64 = 20.0, sets: [NamedSet] = []) -> Text {
  legend = draw(analyze(faults_of(poles), radius, 5, sets), [1.0])
  var words = ""
  for piece in legend.marks.text().split_text("</text>") {
    if piece.cut_last('>').1 is some(label) { words.add("{label}|") }
  }

  words
}

test "the legend gives each family, each angle and the scattered faults" {
  families =
    List.filled(9, pole(90, 90)) + List.filled(8, pole(90, 40)) + List.filled(7, pole(0, 90))
  words = words_for(families + [pole(225, 50), pole(300, 30)])
  expect words.contains("|strike 000°, dip 40° E|F2|8 faults, spread 0°|")
  expect words.contains("|Angles between average planes|F1|F2|F2|50°|F3|90°|90°|")
  expect words.contains("|Scattered|f24, f25|")
}

test "the legend gives a family's own spread" {
  words = words_for(List.filled(4, pole(90, 34)) + List.filled(4, pole(90, 46)))
  expect words.contains("|strike 000°, dip 40° E|F1|8 faults, spread 6°|")
}

test "a diffuse family is said to be, and is left out of the angles" {
  var rng = random.new(1)
  words =
    words_for(ring(edit rng, 120) + List.filled(20, pole(0, 20)) + List.filled(15, pole(180, 20)))
  expect words.contains("|too diffuse for an average plane|F1|")
  expect words.contains("|Angles between average planes|F2|F3|40°|Density")
}

test "the legend names each set, counts those that are too small, and explains the cones" {
  poles = List.filled(9, pole(90, 90)) + List.filled(8, pole(90, 40)) + [pole(225, 50)]
  sets = [set("lone", 225, 50, 5), set("east", 90, 45, 10), set("border", 0, 60, 5)]
  words = words_for(poles, sets: sets)
  expect words.starts_with("Families|strike 000°, vertical|F1|9 faults, spread 0°|")
  expect words.contains("|east|F2|strike 000°, dip 40° E|8 faults, spread 0°|")
  expect words.contains("|Sets too small for a family|border|0 faults|lone|1 fault|")
  expect words.contains("|Cone of a named set") and words.contains("|Cone of a set too small")
}

test "with no sets, the legend doesn't mention them" {
  expect not words_for(List.filled(9, pole(90, 90))).lower_ascii().contains("set")
}

test "each angle is in its two families' row and column, and on the page" {
  analysis = analyze(crowded(), 10.0, 5)
  drawn = picture_of(analysis)
  tags = drawn.tags().filter(it => not drawn.is_on_net(it.spot))
  texts = drawn.elements.filter(it => it.name == "text")
  cells = texts.filter(it => it.has("font-size", "14") and it.has("text-anchor", "middle"))
  read_off = cells.map(cell => {
    column = tags.first_where(it => it.spot.x == cell.spot().x) else panic("it has a column")
    row = tags.first_where(it => it.spot.y.is_near(cell.spot().y, 6.0)) else panic("it has a row")
    "{column.words} {row.words} {cell.text}"
  })

  expect read_off.size == 10
  expect read_off.sorted() == analysis.angles.map(
    it => "F{it.first + 1} F{it.second + 1} {it.degrees.round_to(8).round()}°"
  )
  expect texts.all(it => it.spot().y < drawn.elements[0].number("height"))
}

test "a long table of angles refers to the report" {
  words = words_for(twelve_families(), 5.0)
  expect words.contains("|F12|") and words.contains("|The rest are in the text report.|")
}

test "the page grows to hold twelve families, and the angles between eight" {
  analysis = analyze(faults_of(twelve_families()), 5.0, 5)
  drawn = picture_of(analysis)
  texts = drawn.elements.filter(it => it.name == "text")
  expect texts.count(it => it.has("font-size", "14") and it.has("text-anchor", "middle")) == 28
  expect texts.all(it => it.spot().y < drawn.elements[0].number("height"))
}

test "scattered faults that don't fit are counted" {
  words = words_for(evenly_spread(200))
  expect words.contains("|None stands out.|")
  expect words.contains(", f49|and 150 more, listed in the text report|")
}

expect names_that_fit(["a".repeat(80), "b"]) == 1
expect names_that_fit(["ወ".repeat(14), "b".repeat(14), "c"]) == 2
expect names_that_fit(["a".repeat(14), "b".repeat(15)]) == 1

// The lines under "Scattered", in a plot whose faults have these names and make no family.
fn scattered_lines(names: [Text]) -> List<Element> {
  faults = names.map(name => Fault { name, plane: pole(100, 60).plane() })
  drawn = picture_of(analyze(faults, 20.0, names.size + 1))
  heading = drawn.elements.find_where(it => it.text == "Scattered") else panic("there's a list")
  drawn.elements[heading + 1..]
}

test "two long names in capitals get a line each, and short ones share" {
  long: List<Text> = ["KOKA_DAM_DOWNSTREAM_W01", "KOKA_DAM_DOWNSTREAM_W02"]
  expect scattered_lines(long).map(it => it.text) == long
  expect scattered_lines(["R054", "R055", "R056"]).map(it => it.text) == ["R054, R055, R056"]
}

// Some characters' widths in Helvetica and Arial, in thousandths of the font's size. The first
// three are the widest that they have in ASCII.
table Glyph  | char: Str | width: Int {
  at_sign    | "@"       | 1015
  big_w      | "W"       | 944
  percent    | "%"       | 889
  big_m      | "M"       | 833
  big_o      | "O"       | 778
  big_a      | "A"       | 667
  digit      | "0"       | 556
  underscore | "_"       | 556
  small_i    | "i"       | 222
}

type RunLength = Int where 1 <= it <= 40

// Each name is one character, repeated.
fn check_scattered(runs: [(Glyph, RunLength)]) {
  lines = scattered_lines(runs.map(((glyph, length)) => glyph.char.repeat(length)))
  lists = lines.filter(it => not it.text.starts_with("and "))
  expect lists.size <= 8

  var listed = 0
  for line in lists {
    on_line = runs[listed..listed + line.text.count(", ") + 1]
    expect line.text == on_line.map(((glyph, length)) => glyph.char.repeat(length)).join(", ")
    width = on_line.sum(((glyph, length)) => glyph.width * length) + 556 * (on_line.size - 1)
    right = line.spot().x + line.number("font-size") * F64(width) / 1000.0
    expect on_line.size == 1 or right <= 1260.0
    listed += on_line.size
  }

  expect lines.size == lists.size + Int(listed < runs.size)
  if listed < runs.size {
    expect lists.size == 8 and lines[8].text.starts_with("and {runs.size - listed} more,")
  }
}

test "names share a line only if they fit on the page, and all are listed or counted" {
  set_time_limit(120s)
  glyph = each(Glyph.all)
  check_scattered(List.filled(60, (glyph, each(1, 2, 4, 8, 9, 14, 15, 16, 23, 40))))
}

test "any mix of scattered names fits on the page, and all are listed or counted" (
  first: (Glyph, RunLength),
  rest: List<(Glyph, RunLength)>,
) {
  set_time_limit(120s)
  check_scattered([first] + rest)
}
