import vectors { vec2 }
import ./samples { Reading, evenly_spread, pole }

test "a pole is drawn opposite its dip, at the textbook distance" (reading: Reading) {
  distance = 2.0.sqrt() * (F64(reading.dip) / 2.0).to_radians().sin()
  bearing = F64(reading.dip_direction + 180).to_radians()
  expect (place(reading.pole()) - vec2(bearing.sin(), bearing.cos()).scale(distance)).length()
    < 1e-9
}

test "equal areas of the net hold equal numbers of evenly spread poles" {
  center = each(vec2(0.0, 0.0), vec2(0.4, 0.3), vec2(-0.56, 0.56), vec2(0.0, -0.8))
  inside = evenly_spread(20_000).count(it => (place(it) - center).length() < 0.2)
  expect 785 <= inside <= 815  // The circle covers 4% of the net.
}

test "a point on the net gives back its pole" (reading: Reading) {
  expect pole_at(place(reading.pole())).angle_to(reading.pole()) < 1e-6
}

test "just past the rim is just inside the opposite rim" {
  expect (place(pole_at(vec2(1.01, 0.0))) - vec2(-0.99, 0.0)).length() < 1e-3
}

test "a great circle lies in its plane, from rim to rim" (reading: Reading) {
  points = great_circle(reading.pole().plane()).points
  for point in points {
    expect point.length() < 1.0 + 1e-9
    expect pole_at(point).angle_to(reading.pole()).is_near(90.0, 1e-6)
  }

  expect points[0].length().is_near(1.0, 1e-9)
  expect (points[0] + points[points.size - 1]).length() < 1e-9
}

test "a horizontal plane is the whole rim" {
  points = outline(Plane { dip_direction: 33.0, dip: 0.1 }).flat_map(half => half.points)
  for bearing in 0..360 by 30 {
    expect points.any(point => (point - place(pole(bearing, 90))).length() < 1e-9)
  }
}

test "the grid crosses the axes every 10 degrees" {
  middles = grid().map(line => line.points[line.points.size / 2])
  expect middles.size == 34
  for direction in 0..360 by 90 {
    for dip in 0..90 by 10 {
      expect middles.any(middle => (middle - place(pole(direction, dip))).length() < 1e-9)
    }
  }
}

test "an arc stays on the net, and is as long as its angle" (from: Reading, to: Reading) {
  var length = 0.0
  for piece in arc(from.pole(), to.pole()) {
    for at in 1..piece.points.size {
      expect piece.points[at].length() < 1.0 + 1e-9
      expect (piece.points[at] - piece.points[at - 1]).length() < 0.05
      length += pole_at(piece.points[at]).angle_to(pole_at(piece.points[at - 1]))
    }
  }

  expect length.is_near(from.pole().angle_to(to.pole()), 1e-6)
}

test "an arc between opposite rims is in two pieces" {
  expect arc(pole(90, 60), pole(270, 60)).size == 2
  expect arc(pole(90, 30), pole(270, 30)).size == 1
}

test "a cone is in two pieces just when it crosses the rim" {
  for degrees in 1..=45 {
    expect cone(pole(7 * degrees, 90 - degrees), F64(degrees)).size == 1
    expect cone(pole(7 * degrees, 91 - degrees), F64(degrees)).size == 2
  }
}
