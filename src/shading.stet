// Shades the net by density, and draws the key to the shades.
import markup
import vectors { Vec2, vec2 }
import ./canvas { center, faint_ink, path_data, radius, text_at }
import ./contours { Samples }

// From the lowest level to the highest. They're warm and pale, so that the poles stand out.
const shades: List<Text> = [
  "#faf0d2", "#f7e2ae", "#f4d08e", "#f0ba73", "#e9a25f", "#df8950", "#d07047", "#bb5a43",
]

const contour_color = "#9c6b3a"

// The last is enough for the densest survey, which is 789 times as dense as an even spread.
const round_steps: List<F64> = [0.5, 1.0, 2.0, 3.0, 4.0, 5.0, 10.0, 15.0, 20.0, 30.0, 50.0, 100.0]

// The densities at which the shade changes: an even spread, and then round steps up to the highest.
pub fn levels_up_to(highest: F64) -> List<F64> {
  step = round_steps.first_where(size => size * F64(shades.size) > highest)
    else panic("no density is that high")
  multiples = List.filled_by(shades.size - 1, at => F64(at + 1) * step)
  [1.0] + multiples.filter(level => 1.0 < level <= highest)
}

pub fn draw(samples: Samples, levels: [F64]) -> Html {
  var bands = List<Html>()
  for at, level in levels {
    bands.push("<path d='{path_data(samples.outline(level))}' fill='{shades[at]}'/>\n")
  }

  """
    <clipPath id="disc"><circle cx="{center.x}" cy="{center.y}" r="{radius}"/></clipPath>
    <circle cx="{center.x}" cy="{center.y}" r="{radius}" fill="white"/>
    <g clip-path="url(#disc)" fill-rule="evenodd" stroke="{contour_color}" stroke-opacity="0.45"
      stroke-width="0.7">
    {bands}</g>
    """
}

pub fn key(corner: Vec2<F64>, levels: [F64]) -> Html {
  var marks: Html = swatch(corner, "white", 0.0)
  for at, level in levels {
    marks.add(swatch(corner + vec2(F64(at + 1) * swatch_width, 0.0), shades[at], level))
  }

  marks
}

const swatch_width = 36.0

fn swatch(corner: Vec2<F64>, color: Str, level: F64) -> Html {
  """
    <rect x="{corner.x}" y="{corner.y}" width="{swatch_width}" height="14" fill="{color}"
      stroke="{contour_color}" stroke-opacity="0.45" stroke-width="0.7"/>
    {text_at(corner + vec2(0.0, 29.0), :centered_note, "{level}", faint_ink)}
    """
}
