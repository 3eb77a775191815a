// Tags and diamonds: how each is drawn, and the room that it takes. Lengths are in pixels.
import markup
import vectors { Vec2, vec2 }
import ./canvas { center, pixels, radius, text_at }

// A box with round ends: all that's within `half_height` of a level line, `half_length` each way.
pub data Outline { middle: Vec2<F64>, half_length: F64, half_height: F64 }

// It's negative for a point inside.
pub fn Outline.gap_to(self, point: Vec2<F64>) -> F64 {
  past_end = max((point.x - @middle.x).abs() - @half_length, 0.0)
  vec2(past_end, point.y - @middle.y).length() - @half_height
}

pub fn Outline.gap_between(self, other: Outline) -> F64 {
  both = Outline { ..self, half_length: @half_length + other.half_length }
  both.gap_to(other.middle) - other.half_height
}

pub fn Outline.is_inside_rim(self) -> Bool {
  offset = @middle - center
  vec2(offset.x.abs() + @half_length, offset.y).length() + @half_height <= radius
}

const tag_height = 19.0

// Half of the border is outside the outline, so two tags overlap if their gap is less than this.
pub const tag_border = 0.8

fn tag_width(words: Str) -> F64 { 12.0 + 7.0 * F64(words.char_count()) }

pub fn tag(spot: Vec2<F64>, words: Str, fill: Str, color: Str) -> Html {
  width = tag_width(words)
  corner = spot - vec2(width, tag_height).scale(0.5)
  """
    <rect x="{pixels(corner.x)}" y="{pixels(corner.y)}" width="{width}" height="{tag_height}"
      rx="{tag_height / 2.0}" fill="{fill}" stroke="{color}" stroke-width="{tag_border}"/>
    {text_at(spot + vec2(0.0, 4.3), :tag, words, color)}
    """
}

pub fn tag_outline(spot: Vec2<F64>, words: Str) -> Outline {
  half_height = tag_height / 2.0
  Outline { middle: spot, half_length: tag_width(words) / 2.0 - half_height, half_height }
}

const diamond_radius = 9.0  // from the middle to a corner
const diamond_border = 3.0

pub fn diamond(spot: Vec2<F64>, color: Str) -> Html {
  step = diamond_radius
  sides = "l{step} {step}l-{step} {step}l-{step} -{step}z"
  """
    <path d="M{pixels(spot.x)} {pixels(spot.y - step)}{sides}" fill="white" stroke="{color}"
      stroke-width="{diamond_border}"/>

    """
}

// The circle through the corners of its border, to the nearest pixel.
pub fn diamond_outline(spot: Vec2<F64>) -> Outline {
  to_corner = diamond_radius + diamond_border / 2.0.sqrt()
  Outline { middle: spot, half_length: 0.0, half_height: to_corner.round() }
}
