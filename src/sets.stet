// The sets that the user names. Each is a cone around the pole of a plane.
import ./notation { dip_of, strike_of }
import ./sphere { Azimuth, Dip, Plane, Pole, bearing_of, without_float_error }

pub type Cone = Int where 1 <= it <= 45  // in degrees, from the pole to the edge

const default_cone = 20

pub data NamedSet { name: Text, pole: Pole, cone: Cone }

pub fn NamedSet.angle_to(self, pole: Pole) -> F64 { without_float_error(@pole.angle_to(pole)) }

pub fn NamedSet.holds(self, pole: Pole) -> Bool { @angle_to(pole) <= F64(@cone) }

pub table Problem   | message: Str {
  bad_form          | "a set is written NAME:STRIKE/DIP[SIDE][:CONE]"
  empty_name        | "the name can't be empty"
  repeated_name     | "another set has the same name"
  bad_strike        | notation.bad_strike
  bad_dip           | notation.bad_dip
  bad_side          | "the side has to be a compass point such as NW"
  side_along_strike | notation.side_along_strike
  bad_cone          | "the cone has to be a whole number of degrees from 1 to 45"
}

pub data BadSet { option: Text, problem: Problem }

// Reads the value of each `--set`.
pub fn parse(options: [Text]) -> List<NamedSet> {
  // No option is skipped, and a name stands for just one set.
  claim if succeeds { result.size == options.size }
  claim if succeeds {
    every later in 0..result.size {
      every earlier in 0..later { result[earlier].name != result[later].name }
    }
  }

  var sets = List<NamedSet>()
  for option in options {
    set = parse_set(option) catch problem { fail BadSet { option, problem } }
    if sets.any(other => other.name == set.name) { fail BadSet { option, problem: :repeated_name } }
    sets.push(set)
  }

  sets
}

fn parse_set(option: Str) -> NamedSet {
  parts = option.split(':').map(part => part.trim())
  if parts.size is not 2..=3 { fail Problem.bad_form }
  if parts[0].is_empty() { fail Problem.empty_name }
  NamedSet {
    name: parts[0],
    pole: parse_plane(parts[1]).standard_pole(),
    cone: if parts.size == 3 { parse_cone(parts[2]) } else { default_cone },
  }
}

fn parse_plane(text: Str) -> Plane {
  (before, some(after)) = text.cut('/') else fail Problem.bad_form

  // E means east, so no number has an exponent. Otherwise 75E-15 would be a horizontal plane.
  if before.bytes.any(byte => byte.is_letter()) { fail Problem.bad_strike }
  side_start = after.bytes.find_where(byte => byte.is_letter()) else after.size

  strike = strike_of(before) else fail Problem.bad_strike
  dip = dip_of(after[..side_start]) else fail Problem.bad_dip
  if side_start == after.size { return Plane.from_strike(strike, dip) }

  side = bearing_of(after[side_start..]) else fail Problem.bad_side
  Plane.toward(side, strike, dip) else fail Problem.side_along_strike
}

fn parse_cone(text: Str) -> Cone {
  degrees = text.trim_suffix("°").to_int() else fail Problem.bad_cone
  Cone.of(degrees) else fail Problem.bad_cone
}
