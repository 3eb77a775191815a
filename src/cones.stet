// Outlines the cones of the named sets on the net.
import markup
import ./analysis { Analysis }
import ./canvas { family_color, path_data }
import ./net

pub const small_set_color = "#777777"

pub fn draw(analysis: Analysis) -> Html {
  var outlines: Html = ""
  for set in analysis.sets.sorted_by(it => it.name) {
    color = match analysis.grouping.families.find_where(it => it.origin == :named(set.name)) {
      some(family) => family_color(family)
      none => small_set_color
    }

    outlines.add(outline(path_data(net.cone(set.pole, F64(set.cone))), color))
  }

  outlines
}

// Dashes and dots tell it from a plane or a contour, which is solid, and an arc, which is dashed.
pub fn outline(path: Str, color: Str) -> Html {
  """
    <path d="{path}" fill="none" stroke="{color}" stroke-width="1.8" stroke-linecap="round"
      stroke-dasharray="10 4.5 0.1 4.5"/>

    """
}
