// The analysis as an SVG picture.
import markup
import vectors { vec2 }
import ./analysis { Analysis }
import ./canvas {
  center, faint_ink, family_color, ink, on_page, paper, path_data, pixels, radius, text_at,
}
import ./compass
import ./cones
import ./contours { Samples }
import ./legend
import ./net
import ./overlay
import ./shading
import ./wording { family_name, orientation, summary }

const width = 1260
const min_height = 930.0

pub fn draw(analysis: Analysis, title: Str) -> Text {
  samples = Samples.of(analysis.density)
  levels = shading.levels_up_to(samples.highest())
  planes = overlay.draw(analysis)
  side = legend.draw(analysis, levels)
  height = max(min_height, side.bottom + 40.0)
  counts = summary(analysis.faults.size, analysis.grouping)
  subtitle = "{counts}. Poles on a lower-hemisphere, equal-area net."
  page: Html = """
    <svg xmlns="http://www.w3.org/2000/svg" width="{width}" height="{height}"
      viewBox="0 0 {width} {height}" font-family="Helvetica, Arial, sans-serif">
    <title>{title}</title>
    <rect width="{width}" height="{height}" fill="{paper}"/>
    {text_at(vec2(40.0, 52.0), :title, title)}
    {text_at(vec2(40.0, 78.0), :body, subtitle, faint_ink)}
    {shading.draw(samples, levels)}
    {grid()}
    {compass.draw()}
    {cones.draw(analysis)}{planes.lines}
    {poles(analysis)}
    {planes.marks}
    {side.marks}
    </svg>

    """
  page.xml()
}

fn grid() -> Html {
  """
    <path id="grid" d="{path_data(net.grid())}"
      fill="none" stroke="{ink}" stroke-opacity="0.17" stroke-width="0.8"/>
    <circle id="rim" cx="{center.x}" cy="{center.y}" r="{radius}"
      fill="none" stroke="{ink}" stroke-width="1.6"/>
    """
}

// A family's poles are filled with its color, and scattered ones are hollow.
fn poles(analysis: Analysis) -> Html {
  var groups: List<Html> = [
    dots(analysis, analysis.grouping.scattered, "scattered", paper, faint_ink),
  ]
  for position, family in analysis.grouping.families {
    groups.push(
      dots(analysis, family.members, family_name(position), family_color(position), "white")
    )
  }

  Html.join(groups)
}

// A browser shows a dot's title when the pointer rests on it.
fn dots(analysis: Analysis, members: [Int], group: Str, fill: Str, outline: Str) -> Html {
  size = canvas.dot_radius(analysis.faults.size)
  var circles: Html = ""
  for member in members {
    fault = analysis.faults[member]
    spot = on_page(net.place(fault.plane.pole()))
    title: Html = "<title>{fault.name}: {orientation(fault.plane)} ({group})</title>"
    circles.add("<circle cx='{pixels(spot.x)}' cy='{pixels(spot.y)}' r='{size}'>{title}</circle>\n")
  }

  "<g fill='{fill}' stroke='{outline}' stroke-width='{size / 4.0}'>\n{circles}</g>\n"
}
