import ./samples { Reading, evenly_spread, pole }

test "a pole counts as 1 at its center, and as nothing beyond the radius" {
  density = Density([pole(40, 50)], 20.0)
  expect density.count_at(pole(40, 50)).is_near(1.0, 1e-9)
  expect density.count_at(pole(40, 60)).is_near(0.5596, 1e-4)
  expect density.count_at(pole(40, 71)) == 0.0
}

test "a cluster is as dense at the rim as at the center" {
  center = Density([pole(0, 5), pole(180, 5)], 20.0).at(pole(0, 0))
  rim = Density([pole(70, 85), pole(250, 85)], 20.0)
  expect rim.at(pole(70, 90)).is_near(center, 1e-9)
  expect rim.at(pole(250, 90)).is_near(center, 1e-9)
}

test "evenly spread poles have a density of 1" {
  density = Density(evenly_spread(20_000), each(10.0, 20.0, 45.0))
  for dip in 0..=90 by 15 { expect density.at(pole(dip * 3, dip)).is_near(1.0, 0.02) }
}

test "the density averages 1 over the sphere" (first: Reading, rest: List<Reading>) {
  density = Density(([first] + rest).map(reading => reading.pole()), 30.0)
  var total = 0.0
  for point in evenly_spread(2000) { total += density.at(point) }
  expect (total / 2000.0).is_near(1.0, 0.02)
}

test "the order of the poles changes nothing at all" (point: Reading, rest: List<Reading>) {
  poles = ([point] + rest).map(reading => reading.pole())
  expect Density(poles, 45.0).at(point.pole()) == Density(poles.reversed(), 45.0).at(point.pole())
}

test "a count can't be shifted below zero" {
  expect shifted(100.0, 1.0).is_near(107.9, 0.01)
  expect shifted(1.0, -5.0) == 0.0
}
