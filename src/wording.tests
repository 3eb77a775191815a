import ./average { Average }
import ./net
import ./samples { pole }
import ./sphere { compass_points }

// The model works in hundredths of a degree, so that it's exact.
type StrikeHundredths = Int where 0 <= it <= 36_000
type DipHundredths = Int where 0 <= it <= 9000
type Copies = Int where 1 <= it <= 40

fn expected_words(strike: StrikeHundredths, dip: DipHundredths) -> Text {
  (whole_strike, whole_dip) = ((strike + 50) / 100 % 360, (dip + 50) / 100)
  if whole_dip == 0 { return "horizontal" }
  if whole_dip == 90 {
    return "strike {(whole_strike % 180).zero_pad(3)}°, vertical"
  }

  side = compass_points[(strike + 9000 + 1125) / 2250 % 16]
  "strike {whole_strike.zero_pad(3)}°, dip {whole_dip}° {side}"
}

fn check_one_plane(strike: StrikeHundredths, dip: DipHundredths, copies: Copies) {
  plane = Plane.from_strike(F64(strike) / 100.0, F64(dip) / 100.0)
  average = Average.of(List.filled(copies, plane.standard_pole()))
  found = (average.pole else panic("one plane isn't diffuse")).plane()
  expect orientation(plane) == expected_words(strike, dip)
  expect orientation(found) == expected_words(strike, dip)
  expect degrees(average.spread) == "0°"

  // Just a plane that's called horizontal is drawn in two halves, all around the rim.
  expect net.outline(found).size == if dip < 50 { 2 } else { 1 }
}

test "faults of one plane show it as their average" (
  strike: StrikeHundredths,
  dip: DipHundredths,
  copies: Copies,
) {
  check_one_plane(strike, dip, copies)
}

// A strike ties at each half degree, and a compass point at some quarters.
test "at every tie, a fault and its average take a half upward and a side clockwise" {
  set_time_limit(120s)
  for strike in 0..=36_000 by 25 {
    for dip in 50..9000 by 100 { check_one_plane(strike, dip, 5) }
    for dip in [0, 49, 8949, 8999, 9000] { check_one_plane(strike, dip, 5) }
  }
}

test "an angle or a spread of an exact half goes upward" {
  for direction in 0..360 by 15 {
    for whole_part in 0..25 {
      half = F64(whole_part) + 0.5
      [low, high] = [45.0 - half, 45.0 + half].map(
        dip => Plane { dip_direction: F64(direction), dip }.pole()
      ) else panic("there are two")
      expect degrees(high.angle_to(pole(direction, 45))) == "{whole_part + 1}°"
      expect degrees(Average.of([low, high]).spread) == "{whole_part + 1}°"
    }
  }
}

test "rounding to eight places comes first, and to no fewer" {
  expect degrees(60.499999996) == "61°" and degrees(60.499999994) == "60°"
  expect orientation(Plane { dip_direction: 11.249999996, dip: 45.0 }).ends_with("° NNE")
  expect orientation(Plane { dip_direction: 11.249999994, dip: 45.0 }).ends_with("° N")
}
