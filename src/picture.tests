// Reads an SVG back as someone would who has only the picture. It shares no code with the drawing,
// and takes the net's place and size from the rim that's drawn.
import vectors { Vec2, vec2, vec3 }
import ./sphere { Pole }

// `attributes` includes those of the enclosing group, and `text` is what follows the opening tag.
pub data Element { name: Text, attributes: Map<Text, Text>, text: Text }
pub data Picture { elements: List<Element>, center: Vec2<F64>, radius: F64 }

pub fn Picture.of(svg: Str) -> Picture {
  var elements = List<Element>(), inherited = Map<Text, Text>()
  for piece in svg.split('<') {
    (tag, some(text)) = piece.cut('>') else continue
    if tag == "/g" { inherited.clear() }
    if tag.starts_with("/") { continue }

    var attributes = copy inherited
    uniform = tag.replace("\"", "'")
    for pair in uniform.split('\'').list().chunks(2) {
      if pair is [key, value] {
        attributes[(key.words().last() else panic("it has a name")).trim_suffix("=")] = value
      }
    }

    name = tag.words().first() else panic("it has a name")
    if name == "g" { inherited = copy attributes }
    elements.push(Element { name, attributes, text: text.trim() })
  }

  [rim] = elements.filter(it => it.has("id", "rim")) else panic("there's one rim")
  Picture { elements, center: rim.spot(), radius: rim.number("r") }
}

pub fn Element.has(self, key: Str, value: Str) -> Bool {
  @attributes.get(key) is some(found) and found == value
}

pub fn Element.get(self, key: Str) -> Text { @attributes.get(key) else panic("there's no {key}") }

pub fn Element.number(self, key: Str) -> F64 { number(@get(key)) }

pub fn number(text: Str) -> F64 { text.to_float() else panic("{text} isn't a number") }

// The middle of a circle or a rectangle, or where a text is anchored.
pub fn Element.spot(self) -> Vec2<F64> {
  if @name == "circle" { return vec2(@number("cx"), @number("cy")) }
  corner = vec2(@number("x"), @number("y"))
  if @name == "rect" {
    corner + vec2(@number("width"), @number("height")).scale(0.5)
  } else {
    corner
  }
}

// The points of each piece of a path that's made of M and L.
pub fn Element.pieces(self) -> List<List<Vec2<F64>>> {
  data = @get("d")
  data.trim_prefix("M").split('M').map(piece => piece.split('L').map(pair => point(pair)))
}

pub fn point(pair: Str) -> Vec2<F64> {
  (x, some(y)) = pair.cut(' ') else panic("{pair} isn't a point")
  vec2(number(x), number(y))
}

// Clockwise from the top of the page, in radians.
pub fn Picture.bearing(self, spot: Vec2<F64>) -> F64 {
  (spot.x - @center.x).atan2(@center.y - spot.y)
}

// On an equal-area net, a line that's tilted by t is √2 sin(t / 2) radii from the center.
pub fn Picture.pole_at(self, spot: Vec2<F64>) -> Pole {
  tilt = 2.0 * ((spot - @center).length() / @radius / 2.0.sqrt()).asin()
  bearing = @bearing(spot)
  Pole.along(vec3(tilt.sin() * bearing.sin(), tilt.sin() * bearing.cos(), tilt.cos()))
}

// How many times closed curves wind around a spot.
pub fn winding(curves: [List<Vec2<F64>>], spot: Vec2<F64>) -> Int {
  var turns = 0
  for curve in curves {
    for at in 1..curve.size {
      a = curve[at - 1]
      b = curve[at]
      if (a.y > spot.y) == (b.y > spot.y) { continue }
      if spot.x < a.x + (b.x - a.x) * (spot.y - a.y) / (b.y - a.y) {
        turns += if a.y < b.y { 1 } else { -1 }
      }
    }
  }

  turns
}

// Some words in a rounded box.
pub data Tag { words: Text, spot: Vec2<F64>, size: Vec2<F64>, fill: Text, ink: Text }

// Whether a tag overlaps a dot. Both were rounded to a tenth of a pixel, so a near miss counts.
pub fn Tag.touches(self, dot: Element) -> Bool {
  straight = (@size.x - @size.y) / 2.0
  nearest = vec2(dot.spot().x.clamp(@spot.x - straight, @spot.x + straight), @spot.y)
  (dot.spot() - nearest).length() < @size.y / 2.0 + dot.number("r") + 0.2
}

// The space between two tags, which is negative if they overlap.
pub fn Tag.gap_to(self, other: Tag) -> F64 {
  straight = (@size.x - @size.y + other.size.x - other.size.y) / 2.0
  apart = other.spot - @spot
  (apart - vec2(apart.x.clamp(-straight, straight), 0.0)).length() - (@size.y + other.size.y) / 2.0
}

// A fault's dot is a circle with a title.
pub fn Picture.dots(self) -> List<Element> {
  var dots = List<Element>()
  for at, element in @elements {
    if element.name == "circle" and @elements[at + 1].name == "title" { dots.push(element) }
  }

  dots
}

pub fn Picture.tags(self) -> List<Tag> {
  var tags = List<Tag>()
  for at, box in @elements {
    if not box.attributes.has("rx") { continue }
    label = @elements[at + 1]
    tags.push(Tag {
      words: label.text,
      spot: box.spot(),
      size: vec2(box.number("width"), box.number("height")),
      fill: box.get("fill"),
      ink: label.get("fill"),
    })
  }

  tags
}

// The compass's words, in boxes that just hold their letters.
pub fn Picture.compass(self) -> List<Tag> {
  around = @elements.filter(
    it => it.name == "text" and (it.spot() - @center).length().is_near(@radius + 27.0, 10.0)
  )
  expect around.size == 12
  around.map(it => Tag {
    words: it.text,
    spot: it.spot() - vec2(0.0, 5.0),
    size: vec2(if it.text.size == 1 { 14.0 } else { 26.0 }, 14.0),
    fill: "none",
    ink: it.get("fill"),
  })
}

pub fn Picture.is_on_net(self, spot: Vec2<F64>) -> Bool {
  (spot - @center).length() < @radius + 0.2
}

// The color that the legend gives a family.
pub fn Picture.color_of(self, family: Str) -> Text {
  tags = @tags().filter(it => it.words == family and not @is_on_net(it.spot))
  tags[0].fill
}
