import ./samples { Reading, WholeAzimuth, pole }

test "a pole points down, and away from the dip" {
  expect (pole(0, 0).unit - vec3(0.0, 0.0, 1.0)).length() < 1e-12
  expect (pole(90, 30).unit - vec3(-0.5, 0.0, 0.75.sqrt())).length() < 1e-12
  expect (pole(180, 60).unit - vec3(0.0, 0.75.sqrt(), 0.5)).length() < 1e-12
}

test "strike follows the right-hand rule" {
  expect Plane.from_strike(0.0, 60.0) == Plane { dip_direction: 90.0, dip: 60.0 }
  expect Plane.from_strike(300.0, 60.0) == Plane { dip_direction: 30.0, dip: 60.0 }
}

test "a pole gives back its plane" (reading: Reading) {
  plane = reading.pole().plane()
  expect plane.dip.is_near(F64(reading.dip), 1e-9)
  expect plane.pole().angle_to(reading.pole()) < 1e-9
}

test "a direction and its opposite are the same pole" (reading: Reading, direction: WholeAzimuth) {
  expect Pole.along(reading.pole().unit.scale(-3.0)).angle_to(reading.pole()) < 1e-9
  expect pole(direction, 90).angle_to(pole(direction + 180, 90)) < 1e-9
}

test "the angle between planes is the acute one" {
  expect pole(90, 88).angle_to(pole(270, 88)).is_near(4.0, 1e-9)
  expect pole(90, 60).angle_to(pole(270, 60)).is_near(60.0, 1e-9)
  expect pole(90, 20).angle_to(pole(270, 20)).is_near(40.0, 1e-9)
  expect pole(0, 90).angle_to(pole(90, 35)).is_near(90.0, 1e-9)
}

test "a standard pole is on the same line as the pole" (dip_direction: Azimuth, dip: Dip) {
  plane = Plane { dip_direction, dip: each(dip, 0.0, 0.01, 89.99, 90.0) }
  expect plane.standard_pole().angle_to(plane.pole()) < 1e-9
}

test "a vertical plane has one standard pole, by either strike or either dip direction" {
  for hundredths in 0..36_000 {
    bearings = [0, 9000, 18_000, 27_000].map(turn => F64((hundredths + turn) % 36_000) / 100.0)
    [strike, right, back, left] = bearings else panic("there are four")
    expected = Plane.from_strike(strike, 90.0).standard_pole()
    expect Plane.from_strike(back, 90.0).standard_pole() == expected
    expect Plane { dip_direction: right, dip: 90.0 }.standard_pole() == expected
    expect Plane { dip_direction: left, dip: 90.0 }.standard_pole() == expected
  }
}
