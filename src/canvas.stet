// Where the net is on the page, and the marks that the plot and its legend share. Lengths are in
// pixels, and y runs down.
import markup
import vectors { Vec2, vec2 }
import ./net { Curve }

pub const center = vec2(440.0, 500.0)
pub const radius = 360.0

pub const paper = "#fdfbf6"
pub const ink = "#2b2622"
pub const faint_ink = "#6f675e"

const family_colors: List<Text> = [
  "#0b62b0", "#c2255c", "#0b7d5a", "#7040b8", "#b34700", "#0a7c91", "#5c7200", "#3d4670",
]

pub fn family_color(position: Int) -> Str { family_colors[position % family_colors.size] }

pub fn on_page(point: Vec2<F64>) -> Vec2<F64> { center + vec2(point.x, -point.y).scale(radius) }

// Dots shrink in a large survey, or they would hide the shading.
pub fn dot_radius(fault_count: Size) -> F64 {
  (48.0 / F64(fault_count).sqrt()).clamp(0.1, 4.0).round_to(2)
}

pub fn pixels(length: F64) -> F64 { length.round_to(1) }

// The `d` of a path that draws these curves.
pub fn path_data(curves: [Curve]) -> Text {
  var data = ""
  for curve in curves {
    for at, point in curve.points {
      spot = on_page(point)
      data.add("{if at == 0 { "M" } else { "L" }}{pixels(spot.x)} {pixels(spot.y)}")
    }
  }

  data
}

pub table Style    | size: Int | weight: Str | anchor: Str {
  title            | 26        | "bold"      | "start"
  heading          | 15        | "bold"      | "start"
  name             | 14        | "bold"      | "start"
  body             | 14        | "normal"    | "start"
  note             | 12        | "normal"    | "start"
  centered_heading | 15        | "bold"      | "middle"
  tag              | 12        | "bold"      | "middle"
  centered_body    | 14        | "normal"    | "middle"
  centered_note    | 12        | "normal"    | "middle"
}

pub fn text_at(spot: Vec2<F64>, style: Style, words: Str, color: Str = ink) -> Html {
  """
    <text x="{pixels(spot.x)}" y="{pixels(spot.y)}" font-size="{style.size}"
      font-weight="{style.weight}" text-anchor="{style.anchor}" fill="{color}">{words}</text>

    """
}
