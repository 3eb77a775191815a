import ./samples { pole, set }

test "a cone holds the poles on its edge and none beyond, in any direction" {
  cone = each(1, 20, 45)
  for direction in 0..360 {
    sets = [set("a", direction, 90, cone)]
    edge = [
      pole(direction, 90 - cone),
      pole(direction + 180, 90 - cone),
      pole(direction + cone, 90),
    ]
    expect edge.all(it => is_held(it, sets))

    beyond = sphere.Plane { dip_direction: F64(direction), dip: F64(90 - cone) - 1e-8 }
    expect not is_held(beyond.pole(), sets)
  }
}

test "a pole goes to the nearest set, of those whose cones hold it" {
  sets = [set("narrow", 90, 50, 3), set("wide", 90, 62, 20)]
  expect assign([pole(90, 52), pole(90, 54), pole(90, 30)], [none, none, none], sets)
    == [:named("narrow"), :named("wide"), none]
}

test "a pole that's halfway between the nearest sets is in neither, nor under its peak" {
  for direction in 0..360 {
    sets = [set("a", direction, 40, 20), set("b", direction, 60, 10), set("c", direction, 65, 20)]
    far = pole(direction + 90, 90)
    expect assign([pole(direction, 50), far, far], [7, 7, 7], sets)
      == [none, :found(7, 3), :found(7, 3)]
  }
}

test "a tie between farther sets doesn't matter" {
  sets = [set("a", 90, 40, 20), set("b", 90, 60, 20), set("c", 90, 55, 20)]
  expect assign([pole(90, 50)], [none], sets) == [:named("c")]
}

test "a peak that keeps only half of its poles loses the rest" {
  poles = [pole(90, 50), pole(90, 50), pole(90, 60), pole(90, 60)]
  expect assign(poles, [7, 7, 7, 7], [set("a", 90, 50, 5)])
    == [:named("a"), :named("a"), none, none]
}
