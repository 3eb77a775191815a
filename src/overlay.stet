// Draws the average planes on the net, and the angles between them.
import markup
import vectors { Vec2 }
import ./analysis { Analysis, Angle }
import ./canvas { family_color, ink, on_page, path_data }
import ./labels { Backdrop, Label, spots_along, spots_around }
import ./marks { diamond, tag }
import ./net { Curve }
import ./sphere { Pole }
import ./wording { degrees, family_name }

// Arcs between more families than this would be a tangle.
const max_joined_families = 4

// The lines go under the poles' dots, and the marks go over them.
pub data Overlay { lines: Html = "", marks: Html = "" }

// The lines, and the labels that need room.
data Draft { lines: Html = "", labels: List<Label> = [] }

pub fn draw(analysis: Analysis) -> Overlay {
  draft = Draft.of(analysis)
  spots = labels.arrange(draft.labels, backdrop_of(analysis))

  var marks: Html = ""
  for at, label in draft.labels {
    if label.pole is some(pole) { marks.add(diamond(pole, label.color)) }
    marks.add(tag(spots[at], label.words, label.fill, label.color))
  }

  Overlay { lines: draft.lines, marks }
}

fn backdrop_of(analysis: Analysis) -> Backdrop {
  Backdrop {
    dots: analysis.faults.map(fault => on_page(net.place(fault.plane.pole()))),
    dot_radius: canvas.dot_radius(analysis.faults.size),
    cone_edges: points_on(analysis.sets.flat_map(set => net.cone(set.pole, F64(set.cone)))),
  }
}

// Labels are placed and moved in the order that they're added: angles, planes and then poles.
fn Draft.of(analysis: Analysis) -> Draft {
  averages =
    analysis.averages().map(((family, pole)) => (family, among_dots(analysis, family, pole)))
  var draft = Draft {}

  joined = averages.first_items(max_joined_families)
  for angle in analysis.angles {
    (_, from) = joined.first_where(((family, _)) => family == angle.first) else continue
    (_, to) = joined.first_where(((family, _)) => family == angle.second) else continue
    draft.add_angle(net.arc(from, to), angle)
  }

  for (family, pole) in averages {
    others = points_on_planes(averages.filter(((other, _)) => other != family))
    draft.add_plane(family, pole, others)
  }

  planes = points_on_planes(averages)
  for (family, pole) in averages { draft.add_pole(family, pole, planes) }
  draft
}

fn points_on_planes(averages: [(Int, Pole)]) -> List<Vec2<F64>> {
  points_on(averages.flat_map(((_, pole)) => net.outline(pole.plane())))
}

fn points_on(curves: [Curve]) -> List<Vec2<F64>> {
  curves.flat_map(curve => curve.points.map(point => on_page(point)))
}

// A vertical plane's pole could go on either rim. This picks the one with most of its family's
// dots.
fn among_dots(analysis: Analysis, family: Int, average: Pole) -> Pole {
  other = average.on_other_rim() else return average
  members = analysis.grouping.families[family].members
  near_other = members.count(row => analysis.faults[row].plane.pole().unit.dot(other.unit) > 0.0)
  if 2 * near_other > members.size { other } else { average }
}

fn Draft.add_angle(edit self, arc: [Curve], angle: Angle) {
  @lines.add("<path d='{path_data(arc)}' fill='none' stroke='{ink}' stroke-dasharray='5 4'/>\n")

  // An arc that crosses the rim is hard to follow, so the label names its ends.
  words = "{family_name(angle.first)}–{family_name(angle.second)} {degrees(angle.degrees)}"
  longest = arc.max_by(piece => piece.span()) else panic("an arc has a piece")
  @labels.push(Label { words, fill: "white", color: ink, choices: spots_along(longest) })
}

fn Draft.add_plane(edit self, family: Int, pole: Pole, take avoids: List<Vec2<F64>>) {
  color = family_color(family)
  outline = net.outline(pole.plane())
  @lines.add(
    "<path class='plane' d='{path_data(outline)}' fill='none' stroke='{color}' stroke-width='2.4'/>\n"
  )

  words = family_name(family)
  choices = spots_along(outline[0])
  @labels.push(Label { words, fill: color, color: "white", choices, avoids })
}

fn Draft.add_pole(edit self, family: Int, pole: Pole, take avoids: List<Vec2<F64>>) {
  words = family_name(family)
  color = family_color(family)
  marked = on_page(net.place(pole))
  choices = spots_around(marked)
  @labels.push(Label { words, fill: "white", color, choices, avoids, pole: marked })
}
