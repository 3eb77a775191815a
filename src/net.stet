// The lower-hemisphere, equal-area (Schmidt) net. It's a disc of radius 1, with x east and y north.
import math { pi }
import vectors { Vec2, Vec3, vec3 }
import ./sphere { Plane, Pole, whole_degrees }

pub data Curve { points: List<Vec2<F64>> }

// The straight distance between the curve's ends.
pub fn Curve.span(self) -> F64 { (@points[@points.size - 1] - @points[0]).length() }

pub fn place(pole: Pole) -> Vec2<F64> { project(pole.unit) }

fn project(unit: Vec3<F64>) -> Vec2<F64> { unit.xy().scale(1.0 / (1.0 + unit.z).sqrt()) }

// Undoes `place`. Past the rim it carries on into the upper hemisphere, which shows the poles that
// are just inside the opposite rim.
pub fn pole_at(point: Vec2<F64>) -> Pole {
  require point.length_squared() <= 2.0

  squared = point.length_squared()
  Pole.along(Vec3.of(point.scale((2.0 - squared).sqrt()), 1.0 - squared))
}

// Projects the unit vectors that `at` gives from 0 to 1, which must be in the lower hemisphere.
fn curve(at: fn(F64) -> Vec3<F64>) -> Curve {
  steps = 60
  Curve { points: List.filled_by(steps + 1, step => project(at(F64(step) / F64(steps)))) }
}

// The curve from rim to rim along which a plane cuts the hemisphere.
fn great_circle(plane: Plane) -> Curve {
  direction = plane.dip_direction.to_radians()
  dip = plane.dip.to_radians()
  strike = vec3(-direction.cos(), direction.sin(), 0.0)
  down_dip = vec3(direction.sin() * dip.cos(), direction.cos() * dip.cos(), dip.sin())
  curve(share => strike.scale((share * pi).cos()) + down_dip.scale((share * pi).sin()))
}

// A plane as it's drawn. One that's horizontal, to the nearest degree, runs all around the rim.
pub fn outline(plane: Plane) -> List<Curve> {
  if whole_degrees(plane.dip) > 0 { return [great_circle(plane)] }
  [0.0, 180.0].map(dip_direction => great_circle(Plane { dip_direction, dip: 0.0 }))
}

// The edge of a cone around a pole. Any of it that's past the rim is a second curve, on the
// opposite side.
pub fn cone(center: Pole, degrees: F64) -> List<Curve> {
  direction = center.plane().dip_direction.to_radians()
  angle = degrees.to_radians()
  middle = center.unit.scale(angle.cos())
  sideways = vec3(-direction.cos(), direction.sin(), 0.0).scale(angle.sin())
  downward = sideways.cross(center.unit)

  // The margin keeps a cone that only touches the rim in one piece.
  if middle.z >= downward.z - 1e-12 { return [circle_part(middle, downward, sideways, pi)] }

  to_rim = (-middle.z / downward.z).acos()
  [
    circle_part(middle, downward, sideways, to_rim),
    circle_part(middle.scale(-1.0), downward, sideways, pi - to_rim),
  ]
}

// The part of a circle that's within `reach` radians of its lowest point, `middle + downward`.
fn circle_part(middle: Vec3<F64>, downward: Vec3<F64>, sideways: Vec3<F64>, reach: F64) -> Curve {
  curve(share => {
    turn = (2.0 * share - 1.0) * reach
    middle + downward.scale(turn.cos()) + sideways.scale(turn.sin())
  })
}

// The directions that are some degrees away from north.
fn small_circle(degrees: F64) -> Curve {
  radius = degrees.to_radians().sin()
  north = degrees.to_radians().cos()
  curve(share => vec3(radius * (share * pi).cos(), north, radius * (share * pi).sin()))
}

// The great circles through north and south, and the small circles around them, 10° apart.
pub fn grid() -> List<Curve> {
  var curves = List<Curve>()
  for step in 10..180 by 10 {
    degrees = F64(step)
    dip_direction = if step <= 90 { 90.0 } else { 270.0 }
    curves.push(great_circle(Plane { dip_direction, dip: min(degrees, 180.0 - degrees) }))
    curves.push(small_circle(degrees))
  }

  curves
}

// The shortest way between two poles. If it leaves by the rim, a second curve comes back in on the
// opposite side.
pub fn arc(from: Pole, to: Pole) -> List<Curve> {
  if from.unit.dot(to.unit) >= 0.0 { return [arc_along(from.unit, to.unit)] }

  // This mix of the two has a depth of zero. It vanishes if both are on the rim already.
  crossing = (from.unit.scale(to.unit.z) - to.unit.scale(from.unit.z)).normalize() else from.unit
  [arc_along(from.unit, crossing), arc_along(crossing.scale(-1.0), to.unit)]
}

fn arc_along(from: Vec3<F64>, to: Vec3<F64>) -> Curve {
  curve(share => from.mix(to, share).normalize() else panic("the ends are at most 90° apart"))
}
