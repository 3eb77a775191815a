// Planes and their poles. In a vector, x is east, y is north and z is down. Angles are in degrees.
import vectors { Vec3, vec3 }

pub type Azimuth = F64 where 0.0 <= it <= 360.0  // clockwise from north
pub type Dip = F64 where 0.0 <= it <= 90.0       // down from the horizontal

// Clockwise from north, 22.5° apart.
pub const compass_points: List<Text> = [
  "N", "NNE", "NE", "ENE", "E", "ESE", "SE", "SSE", "S", "SSW", "SW", "WSW", "W", "WNW", "NW",
  "NNW",
]

// The bearing of a compass point, which may be written in either case.
pub fn bearing_of(point: Str) -> Azimuth? {
  22.5 * F64(try compass_points.find_where(it => it.equals_no_case_ascii(point)))
}

// An angle that's worked out has tiny errors, so it's rounded before it decides anything. Otherwise
// they would settle a tie, whether an angle that's exactly at a limit is within it, and which way
// an exact half is shown.
pub fn without_float_error(angle: F64) -> F64 { angle.round_to(8) }

// The number of the nearest step to an angle that's shown, where a half goes upward.
fn nearest_step(angle: F64, step: F64) -> Int {
  (without_float_error(angle) / step).round().to_int(0, 360) else panic("an angle is from 0 to 360")
}

pub fn whole_degrees(angle: F64) -> Int { nearest_step(angle, 1.0) }

// Halfway between two points, it's the clockwise one.
pub fn point_nearest(bearing: Azimuth) -> Str {
  compass_points[nearest_step(bearing, 22.5) % compass_points.size]
}

pub data Plane { dip_direction: Azimuth, dip: Dip }

// The line perpendicular to a plane. It's kept as a unit vector along its lower half.
pub type Pole { pub readonly unit: Vec3<F64> }
  claim @unit.z >= 0.0

// By the right-hand rule, a plane dips to the right of someone who faces along its strike.
pub fn Plane.from_strike(strike: Azimuth, dip: Dip) -> Plane {
  Plane { dip_direction: (strike + 90.0).floor_mod(360.0), dip }
}

// Of the two planes with this strike and dip, returns the one that dips toward `side`. A side
// that's less than 20° from either end of the strike chooses neither.
pub fn Plane.toward(side: Azimuth, strike: Azimuth, dip: Dip) -> Plane? {
  // Rounding makes both ends agree, since as floats, 190.3 - 90 isn't 10.3 + 90.
  Plane { dip_direction: (try across_strike(side, strike)).round_to(10), dip }
}

fn across_strike(side: Azimuth, strike: Azimuth) -> Azimuth? {
  // It's square to the strike, and never leads away from the side. The margins are for rounding.
  claim if result is some(direction) { (degrees_apart(direction, strike) - 90.0).abs() <= 1e-9 }
  claim if result is some(direction) { degrees_apart(direction, side) <= 70.0 + 1e-9 }

  // There's an answer when the side is 20° or more from both ends of the strike, and only then.
  claim if (degrees_apart(side, strike) - 90.0).abs() <= 70.0 - 1e-9 { result is not none }
  claim if (degrees_apart(side, strike) - 90.0).abs() >= 70.0 + 1e-9 { result is none }

  // Of the two directions that are square to the strike, one is from 90° to 270°.
  southern = if strike < 180.0 { strike + 90.0 } else { strike - 90.0 }
  northern = if southern < 180.0 { southern + 180.0 } else { southern - 180.0 }
  gap = (side - southern).abs()
  if 70.0 < gap < 110.0 or gap > 250.0 { return none }
  if gap < 90.0 { southern } else { northern }
}

// The shorter way around the compass.
spec fn degrees_apart(a: Azimuth, b: Azimuth) -> F64 { min((a - b).abs(), 360.0 - (a - b).abs()) }

// A pole leans away from the direction in which its plane dips.
pub fn Plane.pole(self) -> Pole {
  direction = @dip_direction.to_radians()
  dip = @dip.to_radians()
  Pole.along(vec3(-dip.sin() * direction.sin(), -dip.sin() * direction.cos(), dip.cos()))
}

// The same pole, to the last bit, however the plane was written down. `pole` keeps a vertical plane
// on the side that it was read from, and the two sides round differently, which could decide a tie.
pub fn Plane.standard_pole(self) -> Pole {
  if @dip == 0.0 { return Plane { dip_direction: 0.0, dip: 0.0 }.pole() }

  // As floats, 190.1 - 180 isn't 10.1 until it's rounded.
  period = if @dip == 90.0 { 180.0 } else { 360.0 }
  Plane { ..self, dip_direction: @dip_direction.floor_mod(period).round_to(10) }.pole()
}

// Returns the pole along a vector of any length but zero, whichever way that points.
pub fn Pole.along(vector: Vec3<F64>) -> Pole {
  unit = vector.normalize() else panic("a pole needs a direction")
  if unit.z >= 0.0 { return Pole { unit } }
  Pole { unit: vec3(-unit.x, -unit.y, -unit.z) }
}

// The same line by its other end, if both ends are on the rim.
pub fn Pole.on_other_rim(self) -> Pole? {
  if @unit.z < 1e-9 { Pole { unit: vec3(-@unit.x, -@unit.y, @unit.z) } } else { none }
}

pub fn Pole.plane(self) -> Plane {
  Plane {
    dip_direction: (-@unit.x).atan2(-@unit.y).to_degrees().floor_mod(360.0),
    dip: @unit.xy().length().atan2(@unit.z).to_degrees(),
  }
}

// The cosine of the acute angle between two poles: 1 if they're parallel, and 0 at right angles.
pub fn Pole.alignment(self, other: Pole) -> F64 { @unit.dot(other.unit).abs() }

// The acute angle between two poles, which is also the one between their planes.
pub fn Pole.angle_to(self, other: Pole) -> F64 {
  @unit.cross(other.unit).length().atan2(@alignment(other)).to_degrees()
}

// A sum of floats depends on its order, so poles are sorted before they're added up. Otherwise the
// order of the rows could decide a tie.
pub fn in_fixed_order(poles: [Pole]) -> List<Pole> {
  claim is_permutation(result, poles)
  claim result.sorted((a, b) => a.sort_key() < b.sort_key())

  poles.sorted_by(pole => pole.sort_key())
}

// Bits tell 0 from -0, so only identical poles tie.
fn Pole.sort_key(self) -> (u64, u64, u64) {
  (@unit.x.ordered_bits(), @unit.y.ordered_bits(), @unit.z.ordered_bits())
}

pub proof fn order_is_fixed(poles: [Pole], shuffled: [Pole]) {
  require is_permutation(poles, shuffled)

  claim identical(in_fixed_order(poles), in_fixed_order(shuffled))

  prove every a: Pole {
    every b: Pole {
      if a.sort_key() == b.sort_key() { identical(a, b) }
    }
  }
}
