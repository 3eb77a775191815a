import random
import ./analysis { analyze }
import ./density { Density }
import ./picture { Picture, number, winding }
import ./plot { picture_of }
import ./samples { cluster, faults_of, noise, pole, ring }
import ./sphere { Pole }

expect levels_up_to(1.2) == [1.0]
expect levels_up_to(3.2) == [1.0, 1.5, 2.0, 2.5, 3.0]
expect levels_up_to(13.0) == [1.0, 2.0, 4.0, 6.0, 8.0, 10.0, 12.0]

test "there's a shade for every level, up to the densest survey" {
  expect Density([pole(0, 0)], 5.0).at(pole(0, 0)) < 789.0
  for tenths in 10..=7890 {
    highest = F64(tenths) / 10.0
    levels = levels_up_to(highest)
    expect levels.size <= shades.size
    expect highest * 0.6 < levels[levels.size - 1] <= highest
  }
}

test "the key has the shades that the net has" {
  samples = Samples.of(Density([pole(0, 0)], 20.0))
  levels = levels_up_to(samples.highest())
  for at, shade in shades {
    expect draw(samples, levels).text().contains(shade) == (at < levels.size)
    expect key(center, levels).text().contains(shade) == (at < levels.size)
  }
}

// The density from its definition, in multiples of an even spread.
fn plain_density(poles: [Pole], degrees: F64, point: Pole) -> F64 {
  circle = 1.0 - degrees.to_radians().cos()
  var count = 0.0
  for other in poles {
    share = (1.0 - other.unit.dot(point.unit).abs()) / circle
    if share < 1.0 { count += (1.0 - share).powi(2) }
  }

  3.0 * count / (circle * F64(poles.size))
}

// A swatch stands for the densities from the number under its left edge to the one under its right.
data Swatch { color: Text, low: F64, high: F64 }

fn key_in(drawn: Picture) -> List<Swatch> {
  drawn.elements.filter(it => it.name == "rect" and it.has("height", "14")).map(box => {
    corner = vec2(box.number("x"), box.number("y"))
    low = number_under(drawn, corner) else panic("a swatch has a number")
    high = number_under(drawn, corner + vec2(box.number("width"), 0.0)) else F64.infinity()
    Swatch { color: box.get("fill"), low, high }
  })
}

fn number_under(drawn: Picture, corner: Vec2<F64>) -> F64? {
  label = try drawn.elements.first_where(
    it => it.name == "text" and it.spot().x == corner.x and 0.0 < it.spot().y - corner.y < 35.0
  )
  number(label.text)
}

data Band { color: Text, is_even_odd: Bool, curves: List<List<Vec2<F64>>> }

fn Band.covers(self, spot: Vec2<F64>) -> Bool {
  turns = winding(@curves, spot)
  if @is_even_odd { turns % 2 != 0 } else { turns != 0 }
}

// In the order that they're painted.
fn bands_in(drawn: Picture) -> List<Band> {
  drawn.elements
    .filter(it => it.name == "path" and it.has("clip-path", "url(#disc)"))
    .map(it => Band {
      color: it.get("fill"),
      is_even_odd: it.has("fill-rule", "evenodd"),
      curves: it.pieces(),
    })
}

test "the key gives the true density for the shade at any spot on the net" {
  set_time_limit(120s)
  var rng = random.new(1)
  steep = cluster(edit rng, pole(20, 88), 5.0, 25) + cluster(edit rng, pole(130, 40), 4.0, 15)
  poles = each(steep, ring(edit rng, 40), noise(edit rng, 40), [pole(250, 70)])
  degrees = each(5.0, 20.0, 45.0)
  drawn = picture_of(analyze(faults_of(poles), degrees, 5))
  swatches = key_in(drawn)
  bands = bands_in(drawn)

  [_clip, disc, _rim] = drawn.elements.filter(
    it => it.name == "circle" and it.spot() == drawn.center and it.number("r") == drawn.radius
  ) else panic("the shading ends at the rim")
  expect swatches.map(it => it.color) == [disc.get("fill")] + bands.map(it => it.color)
  expect swatches[0].low == 0.0
  for at in 1..swatches.size { expect swatches[at - 1].high == swatches[at].low }

  var probes = List<(Vec2<F64>, F64)>(), peak = 0.0
  for x in -40..=40 {
    for y in -40..=40 {
      if x * x + y * y > 40 * 40 { continue }
      spot = drawn.center + vec2(F64(x), F64(y)).scale(drawn.radius / 40.0)
      density = plain_density(poles, degrees, drawn.pole_at(spot))
      probes.push((spot, density))
      peak = max(peak, density)
    }
  }

  // Contours run straight between samples about 1.2° apart, and are rounded to a tenth of a pixel.
  slack = peak * ((1.2 / degrees).powi(2) + 0.002)
  for (spot, density) in probes {
    color = if bands.last_where(it => it.covers(spot)) is some(top) {
      top.color
    } else {
      disc.get("fill")
    }

    [shown] = swatches.filter(it => it.color == color) else panic("a shade has one meaning")
    expect shown.low - slack <= density <= shown.high + slack
  }

  // The darkest shade doesn't hide most of the range.
  expect swatches[swatches.size - 1].low > 0.55 * peak
}
