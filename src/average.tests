import vectors { vec3 }
import ./samples { Reading, WholeAzimuth, pole }

fn is_centered_on(poles: [Pole], expected: Pole) -> Bool {
  Average.of(poles).pole is some(average) and average.angle_to(expected) < 1e-6
}

test "a lone fault is its own average" (reading: Reading) {
  expect is_centered_on([reading.pole()], reading.pole())
}

test "the average of two dips is halfway, and so is the spread" {
  poles = [pole(120, 50), pole(120, 70)]
  expect is_centered_on(poles, pole(120, 60))
  expect Average.of(poles).spread.is_near(10.0, 1e-9)
}

test "steep faults on opposite rims have a vertical average" {
  direction = each(0, 45, 90, 133)
  expect is_centered_on([pole(direction, 84), pole(direction + 180, 84)], pole(direction, 90))
}

test "directions on both sides of north average to north" {
  expect is_centered_on([pole(350, 90), pole(10, 90)], pole(0, 90))
}

test "the limit on spread is 25 degrees" {
  expect is_centered_on([pole(0, 24), pole(180, 24)], pole(0, 0))
  expect Average.of([pole(0, 26), pole(180, 26)]).pole is none
}

test "a ring of faults has no average, however steep" {
  dip = each(30, 55, 70, 90)
  expect Average.of(List.filled_by(36, step => pole(step * 10, dip))).pole is none
}

fn misfit(center: Pole, poles: [Pole]) -> F64 {
  var total = 0.0
  for pole in poles { total += pole.unit.cross(center.unit).length_squared() }
  total
}

test "no direction fits better than the best fit" (first: Reading, rest: List<Reading>) {
  poles = ([first] + rest).map(reading => reading.pole())
  least = misfit(best_fit(poles), poles)
  for direction in 0..360 by 10 {
    for dip in 0..=90 by 10 { expect least <= misfit(pole(direction, dip), poles) + 1e-9 }
  }
}

test "vertical faults whose strikes are 50 degrees apart have an average, wherever north is" {
  for direction in 0..180 {
    poles = [pole(direction, 90), pole(direction + 50, 90)]
    expect is_centered_on(poles, pole(direction + 25, 90))
  }
}

type Corners = Int where 2 <= it <= 40

// Poles that are evenly spaced around a center, and all this many degrees from it.
fn cone(center: Pole, degrees: F64, corners: Corners, turn: F64) -> List<Pole> {
  across = center.unit.cross(vec3(1.0, 2.0, 3.0)).normalize() else panic("no reading is along that")
  List.filled_by(corners, corner => {
    around = (turn + 360.0 * F64(corner) / F64(corners)).to_radians()
    outward = across.scale(around.cos()) + center.unit.cross(across).scale(around.sin())
    Pole.along(center.unit + outward.scale(degrees.to_radians().tan()))
  })
}

test "a spread of 25 degrees has an average and any more has none, however it's turned" (
  center: Reading,
  corners: Corners,
  turn: WholeAzimuth,
) {
  expect is_centered_on(cone(center.pole(), 25.0, corners, F64(turn)), center.pole())
  expect Average.of(cone(center.pole(), 25.000001, corners, F64(turn))).pole is none
}

// Errors that grew with the count would reach the eighth place, and turn a half downward, at some
// millions of faults. That's too many to test, so this allows half a million far less.
test "the average of a great many faults is as exact as that of a few" {
  set_time_limit(120s)
  plane = sphere.Plane { dip_direction: each(134.5, 222.5), dip: each(28.5, 44.5) }
  average = Average.of(List.filled(500_000, plane.standard_pole()))
  expect average.pole is some(found) and found.angle_to(plane.pole()) < 1e-11
}
