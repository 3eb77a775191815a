// The column of keys and tables beside the net.
import markup
import vectors { Vec2, vec2 }
import ./analysis { Analysis, SmallSet }
import ./canvas { Style, faint_ink, family_color, ink, paper, text_at }
import ./cones
import ./families { Grouping }
import ./marks { diamond, tag }
import ./shading
import ./wording { degrees, family_name, orientation }

const left = 890.0
const indent = 44.0

// What fits in the column. Past these, it refers to the report, which has everything.
const max_tabled_families = 8
const max_scattered_lines = 8

// Fonts differ, so each character is given the font's size, 12 pixels, which is more than a W
// takes. The column has 370.
const line_chars = 30

// `bottom` is the baseline of the last line so far.
pub type Legend { pub readonly marks: Html = "", pub readonly bottom: F64 = 84.0 }

pub fn draw(analysis: Analysis, levels: [F64]) -> Legend {
  var legend = Legend {}
  legend.add_families(analysis.grouping)
  if not analysis.small_sets.is_empty() { legend.add_small_sets(analysis.small_sets) }
  if not analysis.angles.is_empty() { legend.add_angles(analysis) }
  legend.add_density(levels, analysis.density.radius)
  legend.add_symbols()
  if not analysis.sets.is_empty() { legend.add_cone_symbols() }

  strays = analysis.grouping.scattered.map(row => analysis.faults[row].name)
  if not strays.is_empty() { legend.add_scattered(strays) }
  legend
}

// Moves down by `gap`, and writes a line there.
fn Legend.add_line(edit self, gap: F64, x: F64, style: Style, words: Str) {
  @bottom += gap
  @marks.add(
    text_at(vec2(left + x, @bottom), style, words, if style is :note { faint_ink } else { ink })
  )
}

fn Legend.add_heading(edit self, words: Str) { @add_line(40.0, 0.0, :heading, words) }

// The center of a symbol on the last line.
fn Legend.symbol_spot(self, x: F64 = 16.0) -> Vec2<F64> { vec2(left + x, @bottom - 4.5) }

fn Legend.add_tag(edit self, family: Int, x: F64 = 16.0) {
  @marks.add(tag(@symbol_spot(x), family_name(family), family_color(family), "white"))
}

fn Legend.add_families(edit self, grouping: Grouping) {
  @add_heading("Families")
  if grouping.families.is_empty() { @add_line(24.0, 0.0, :body, "None stands out.") }
  for position, family in grouping.families {
    plane = match family.average.pole {
      some(pole) => orientation(pole.plane())
      none => "too diffuse for an average plane"
    }

    match family.origin {
      :named(name) => {
        @add_line(27.0, indent, :name, name)
        @add_tag(position)
        @add_line(18.0, indent, :body, plane)
      }
      :found(_, _) => {
        @add_line(27.0, indent, :body, plane)
        @add_tag(position)
      }
    }

    size = family.members.size.with_noun("fault")
    @add_line(16.0, indent, :note, "{size}, spread {degrees(family.average.spread)}")
  }
}

// A count has its own line, so that a long name can't push it off the page.
fn Legend.add_small_sets(edit self, sets: [SmallSet]) {
  @add_heading("Sets too small for a family")
  for set in sets {
    @add_line(24.0, indent, :name, set.name)
    @add_outline(cones.small_set_color)
    @add_line(16.0, indent, :note, set.size.with_noun("fault"))
  }
}

// A triangular table, with a row and a column for each family that has an average plane.
fn Legend.add_angles(edit self, analysis: Analysis) {
  averaged = analysis.averages().map(((family, _)) => family)
  tabled = averaged.first_items(max_tabled_families)

  @add_heading("Angles between average planes")
  @bottom += 27.0
  for column in 0..tabled.size - 1 { @add_tag(tabled[column], column_x(column)) }
  for row in tabled[1..] {
    @bottom += 24.0
    @add_tag(row)
    for angle in analysis.angles {
      if angle.second != row { continue }
      column = tabled.find(angle.first) else panic("an angle's first family is the earlier one")
      @add_line(0.0, column_x(column), :centered_body, degrees(angle.degrees))
    }
  }

  if averaged.size > tabled.size {
    @add_line(22.0, 0.0, :note, "The rest are in the text report.")
  }
}

fn column_x(column: Int) -> F64 { 60.0 + 41.0 * F64(column) }

fn Legend.add_density(edit self, levels: [F64], radius: F64) {
  @add_heading("Density of poles")
  @add_line(18.0, 0.0, :note, "In multiples of an even spread, counted within {radius}°")
  @marks.add(shading.key(vec2(left, @bottom + 10.0), levels))
  @bottom += 39.0
}

fn Legend.add_symbols(edit self) {
  @add_line(34.0, indent, :note, "Pole of a fault in a family")
  @add_dot(family_color(0), "white")
  @add_line(21.0, indent, :note, "Pole of a scattered fault")
  @add_dot(paper, faint_ink)
  @add_line(21.0, indent, :note, "Pole of an average plane")
  @marks.add(diamond(@symbol_spot(), family_color(0)))
  @add_line(21.0, indent, :note, "Average plane")
  @add_stroke(family_color(0), 2.4, "none")
  @add_line(21.0, indent, :note, "Angle between two planes, from pole to pole")
  @add_stroke(ink, 1.0, "5 4")
}

fn Legend.add_cone_symbols(edit self) {
  @add_line(21.0, indent, :note, "Cone of a named set, in its family's color")
  @add_outline(family_color(0))
  @add_line(21.0, indent, :note, "Cone of a set too small for a family")
  @add_outline(cones.small_set_color)
}

fn Legend.add_outline(edit self, color: Str) {
  @marks.add(cones.outline("M{left + 1.0} {@symbol_spot().y}h30", color))
}

fn Legend.add_dot(edit self, fill: Str, outline: Str) {
  spot = @symbol_spot()
  @marks.add("<circle cx='{spot.x}' cy='{spot.y}' r='4' fill='{fill}' stroke='{outline}'/>\n")
}

fn Legend.add_stroke(edit self, color: Str, width: F64, dashes: Str) {
  path = "M{left} {@symbol_spot().y}h32"
  @marks.add(
    "<path d='{path}' stroke='{color}' stroke-width='{width}' stroke-dasharray='{dashes}'/>\n"
  )
}

fn Legend.add_scattered(edit self, names: [Text]) {
  @add_heading("Scattered")
  @bottom += 4.0

  var listed = 0
  for _ in 0..max_scattered_lines {
    count = names_that_fit(names[listed..])
    if count == 0 { break }
    @add_line(17.0, 0.0, :note, names[listed..listed + count].join(", "))
    listed += count
  }

  if listed < names.size {
    @add_line(
      17.0,
      0.0,
      :note,
      "and {(names.size - listed).with_commas()} more, listed in the text report",
    )
  }
}

// How many of the first names make a line. A name that's too long gets a line to itself.
fn names_that_fit(names: [Text]) -> Int {
  var chars = 0
  for count, name in names {
    chars += name.char_count()
    if chars > line_chars and count > 0 { return count }
    chars += ", ".size
  }

  names.size
}
