import random
import ./picture { winding }
import ./samples { evenly_spread, noise, pole, ring }

fn encloses(curves: [Curve], point: Vec2<F64>) -> Bool {
  winding(curves.map(curve => curve.points), point) % 2 != 0
}

test "a contour encloses the places that are denser than its level, and no others" {
  var rng = random.new(each(0..3))
  density = Density(noise(edit rng, 30) + ring(edit rng, 30), 20.0)
  level = each(1.0, 2.5)
  curves = Samples.of(density).outline(level)
  for probe in evenly_spread(1500) {
    if density.at(probe).is_near(level, 0.05) { continue }
    expect encloses(curves, net.place(probe)) == (density.at(probe) > level)
  }
}

test "a vertical fault is outlined on both rims" {
  curves = Samples.of(Density([pole(90, 90)], 20.0)).outline(10.0)
  expect curves.size == 2
  expect encloses(curves, vec2(0.99, 0.0)) and encloses(curves, vec2(-0.99, 0.0))
}

test "nothing is outlined above the highest density" {
  samples = Samples.of(Density([pole(0, 0)], 20.0))
  expect samples.highest().is_near(49.745, 0.001)
  expect samples.outline(49.0).size == 1 and samples.outline(50.0).is_empty()
}
