// Draws the average planes on the net, and the angles between them.
import markup
import math { tau }
import vectors { Vec2, vec2 }
import ./analysis { Analysis, Angle }
import ./canvas { center, family_color, ink, on_page, path_data, radius }
import ./labels { Label, Layout }
import ./marks { diamond, tag }
import ./net { Curve }
import ./sphere { Pole }
import ./wording { degrees, family_name }

// Arcs between more families than this would be a tangle.
const max_joined_families = 4

// The lines go under the poles' dots, and the marks go over them.
pub data Overlay { lines: Html = "", marks: Html = "" }

// The labels may still move, so they aren't drawn yet.
data Draft { dots: List<Vec2<F64>>, lines: Html = "", labels: List<Label> = [] }

pub fn draw(analysis: Analysis) -> Overlay {
  var draft = Draft.of(analysis)
  labels.uncover(edit draft.labels, draft.dots, canvas.dot_radius(draft.dots.size))
  Overlay { lines: draft.lines, marks: draft.marks() }
}

fn Draft.of(analysis: Analysis) -> Draft {
  averages =
    analysis.averages().map(((family, pole)) => (family, among_dots(analysis, family, pole)))
  dots = analysis.faults.map(fault => on_page(net.place(fault.plane.pole())))
  var draft = Draft { dots }
  var layout = Layout { dots, labels: averages.map(((_, pole)) => on_page(net.place(pole))) }

  // A label could hide the whole of a narrow cone, so it avoids their edges as it does dots.
  edges = analysis.sets.flat_map(set => net.cone(set.pole, F64(set.cone)))
  layout.dots.extend(points_on(edges))

  joined = averages.first_items(max_joined_families)
  for angle in analysis.angles {
    (_, from) = joined.first_where(((family, _)) => family == angle.first) else continue
    (_, to) = joined.first_where(((family, _)) => family == angle.second) else continue
    draft.add_angle(edit layout, net.arc(from, to), angle)
  }

  for (family, pole) in averages {
    others = points_on_planes(averages.filter(((other, _)) => other != family))
    draft.add_plane(edit layout, family, pole, others)
  }

  // A pole's tag would seem to name any plane that it landed on, so it avoids them as it does dots.
  planes = points_on_planes(averages)
  layout.dots.extend(planes)
  for (family, pole) in averages { draft.add_pole(edit layout, family, pole, planes) }

  draft
}

fn points_on_planes(averages: [(Int, Pole)]) -> List<Vec2<F64>> {
  points_on(averages.flat_map(((_, pole)) => net.outline(pole.plane())))
}

fn points_on(curves: [Curve]) -> List<Vec2<F64>> {
  curves.flat_map(curve => curve.points.map(point => on_page(point)))
}

// A vertical plane's pole could go on either rim. This picks the one with most of its family's
// dots.
fn among_dots(analysis: Analysis, family: Int, average: Pole) -> Pole {
  other = average.on_other_rim() else return average
  members = analysis.grouping.families[family].members
  near_other = members.count(at => analysis.faults[at].plane.pole().unit.dot(other.unit) > 0.0)
  if 2 * near_other > members.size { other } else { average }
}

fn Draft.add_angle(edit self, edit layout: Layout, arc: [Curve], angle: Angle) {
  @lines.add("<path d='{path_data(arc)}' fill='none' stroke='{ink}' stroke-dasharray='5 4'/>\n")

  // An arc that crosses the rim is hard to follow, so the label names its ends.
  words = "{family_name(angle.first)}–{family_name(angle.second)} {degrees(angle.degrees)}"
  longest = arc.max_by(piece => piece.span()) else panic("an arc has a piece")
  choices = spots_along(longest)
  @labels.push(Label { words, fill: "white", color: ink, spot: layout.place(choices), choices })
}

fn Draft.add_plane(edit self, edit layout: Layout, family: Int, pole: Pole, avoids: [Vec2<F64>]) {
  color = family_color(family)
  outline = net.outline(pole.plane())
  @lines.add(
    "<path class='plane' d='{path_data(outline)}' fill='none' stroke='{color}' stroke-width='2.4'/>\n"
  )

  words = family_name(family)
  choices = spots_along(outline[0])
  spot = layout.place(choices)
  @labels.push(Label { words, fill: color, color: "white", spot, choices, avoids })
}

fn Draft.add_pole(edit self, edit layout: Layout, family: Int, pole: Pole, avoids: [Vec2<F64>]) {
  words = family_name(family)
  color = family_color(family)
  marked = on_page(net.place(pole))
  choices = spots_around(marked)
  spot = layout.place(choices)
  @labels.push(Label { words, fill: "white", color, spot, choices, avoids, pole: marked })
}

fn Draft.marks(self) -> Html {
  var marks: Html = ""
  for label in @labels {
    if label.pole is some(pole) { marks.add(diamond(pole, label.color)) }
    marks.add(tag(label.spot, label.words, label.fill, label.color))
  }

  marks
}

// From the middle of the curve outward.
fn spots_along(curve: Curve) -> List<Vec2<F64>> {
  middle = curve.points.size / 2
  order = List.filled_by(curve.points.size, at => at).sorted_by(at => (at - middle).abs())
  order.map(at => on_page(curve.points[at]))
}

// Nearest first, and all inside the rim, so that they keep clear of the compass.
fn spots_around(spot: Vec2<F64>) -> List<Vec2<F64>> {
  var spots = List<Vec2<F64>>()
  for distance in [40.0, 56.0, 72.0, 88.0] {
    for step in 0..16 {
      turn = tau * F64(step) / 16.0
      spots.push(spot + vec2(turn.cos(), turn.sin()).scale(distance))
    }
  }

  spots.filter(near => (near - center).length() < radius - 20.0)
}
