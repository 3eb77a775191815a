// Draws the average planes on the net, and the angles between them.
import markup
import math { tau }
import vectors { Vec2, vec2 }
import ./analysis { Analysis, Angle }
import ./canvas { center, family_color, ink, on_page, path_data, pixels, radius, text_at }
import ./labels { Layout }
import ./net { Curve }
import ./sphere { Pole }
import ./wording { degrees, family_name }

// Arcs between more families than this would be a tangle.
const max_joined_families = 4

// The lines go under the poles' dots, and the marks go over them.
pub data Overlay { lines: Html = "", marks: Html = "" }

pub fn draw(analysis: Analysis) -> Overlay {
  averages =
    analysis.averages().map(((family, pole)) => (family, among_dots(analysis, family, pole)))
  var overlay = Overlay {}
  var layout = Layout {
    dots: analysis.faults.map(fault => on_page(net.place(fault.plane.pole()))),
    labels: averages.map(((_, pole)) => on_page(net.place(pole))),
  }

  joined = averages.first_items(max_joined_families)
  for angle in analysis.angles {
    (_, from) = joined.first_where(((family, _)) => family == angle.first) else continue
    (_, to) = joined.first_where(((family, _)) => family == angle.second) else continue
    overlay.add_angle(edit layout, net.arc(from, to), angle)
  }

  for (family, pole) in averages { overlay.add_plane(edit layout, family, pole) }

  // A pole's tag would seem to name any plane that it landed on, so it avoids them as it does dots.
  for (_, pole) in averages {
    for curve in net.outline(pole.plane()) {
      layout.dots.extend(curve.points.map(point => on_page(point)))
    }
  }

  for (family, pole) in averages { overlay.add_pole(edit layout, family, pole) }
  overlay
}

// A vertical plane's pole could go on either rim. This picks the one with most of its family's
// dots.
fn among_dots(analysis: Analysis, family: Int, average: Pole) -> Pole {
  other = average.on_other_rim() else return average
  members = analysis.grouping.families[family].members
  near_other = members.count(at => analysis.faults[at].plane.pole().unit.dot(other.unit) > 0.0)
  if 2 * near_other > members.size { other } else { average }
}

fn Overlay.add_angle(edit self, edit layout: Layout, arc: [Curve], angle: Angle) {
  @lines.add("<path d='{path_data(arc)}' fill='none' stroke='{ink}' stroke-dasharray='5 4'/>\n")

  // An arc that crosses the rim is hard to follow, so the label names its ends.
  words = "{family_name(angle.first)}–{family_name(angle.second)} {degrees(angle.degrees)}"
  longest = arc.max_by(piece => piece.span()) else panic("an arc has a piece")
  @marks.add(tag(layout.place(spots_along(longest)), words, "white", ink))
}

fn Overlay.add_plane(edit self, edit layout: Layout, family: Int, pole: Pole) {
  color = family_color(family)
  outline = net.outline(pole.plane())
  @lines.add(
    "<path class='plane' d='{path_data(outline)}' fill='none' stroke='{color}' stroke-width='2.4'/>\n"
  )

  @marks.add(tag(layout.place(spots_along(outline[0])), family_name(family), color, "white"))
}

fn Overlay.add_pole(edit self, edit layout: Layout, family: Int, pole: Pole) {
  color = family_color(family)
  spot = on_page(net.place(pole))
  @marks.add(diamond(spot, color))
  @marks.add(tag(layout.place(spots_around(spot)), family_name(family), "white", color))
}

// From the middle of the curve outward.
fn spots_along(curve: Curve) -> List<Vec2<F64>> {
  middle = curve.points.size / 2
  order = List.filled_by(curve.points.size, at => at).sorted_by(at => (at - middle).abs())
  order.map(at => on_page(curve.points[at]))
}

// Nearest first, and all inside the rim, so that they keep clear of the compass.
fn spots_around(spot: Vec2<F64>) -> List<Vec2<F64>> {
  var spots = List<Vec2<F64>>()
  for distance in [40.0, 56.0, 72.0, 88.0] {
    for step in 0..16 {
      turn = tau * F64(step) / 16.0
      spots.push(spot + vec2(turn.cos(), turn.sin()).scale(distance))
    }
  }

  spots.filter(near => (near - center).length() < radius - 20.0)
}

pub fn diamond(spot: Vec2<F64>, color: Str) -> Html {
  """
    <path d="M{pixels(spot.x)} {pixels(spot.y - 9.0)}l9 9l-9 9l-9 -9z" fill="white" stroke="{color}"
      stroke-width="3"/>

    """
}

pub fn tag(spot: Vec2<F64>, words: Str, fill: Str, color: Str) -> Html {
  width = 12.0 + 7.0 * F64(words.char_count())
  """
    <rect x="{pixels(spot.x - width / 2.0)}" y="{pixels(spot.y - 9.5)}" width="{width}" height="19"
      rx="9.5" fill="{fill}" stroke="{color}" stroke-width="0.8"/>
    {text_at(spot + vec2(0.0, 4.3), :tag, words, color)}
    """
}
