import ./samples { pole, set }
import ./sphere { Plane }

const first: Origin = :found(1, 1)
const second: Origin = :found(2, 1)
const third: Origin = :found(3, 1)

// Where a scattered pole goes, among the families that these poles make.
fn joins(stray: Pole, members: [(Origin, Pole)], reach: Reach, sets: [NamedSet] = []) -> Origin? {
  poles = [stray] + members.map(member => member.1)
  var origins: List<Origin?> = [none]
  for (origin, _) in members { origins.push(origin) }

  after = reassign(poles, origins, families.group(poles, origins, 1).families, sets, reach)
  expect after[1..] == origins[1..]
  after[0]
}

test "a family gathers up to the very edge of its reach, in any direction and across the rim" {
  reach = each(1, 25, 45)
  for direction in 0..360 {
    members = [(first, pole(direction, 90))]
    expect joins(pole(direction, 90 - reach), members, reach) == first
    expect joins(pole(direction + 180, 90 - reach), members, reach) == first
    expect joins(pole(direction + reach, 90), members, reach) == first

    beyond = Plane { dip_direction: F64(direction), dip: F64(90 - reach) - 1e-8 }
    expect joins(beyond.pole(), members, reach) is none
  }
}

test "the angle is to the exact average, and not to the one that's shown" {
  members = [(first, pole(100, 60)), (first, pole(100, 60)), (first, pole(100, 61))]
  expect joins(pole(100, 35), members, 25) is none
  expect joins(Plane { dip_direction: 100.0, dip: 85.3 }.pole(), members, 25) == first
}

test "a pole joins the nearest family, and neither of two that tie" {
  for direction in 0..360 {
    members = [(first, pole(direction, 30)), (second, pole(direction, 70))]
    expect joins(pole(direction, 49), members, 45) == first
    expect joins(pole(direction, 50), members, 45) is none
    expect joins(pole(direction, 51), members, 45) == second
  }
}

test "a tie doesn't pass to a farther family, or matter to a nearer one" {
  tied: List<(Origin, Pole)> = [(first, pole(90, 40)), (second, pole(90, 60))]
  expect joins(pole(90, 50), tied + [(third, pole(90, 65))], 45) is none
  expect joins(pole(90, 50), tied + [(third, pole(90, 55))], 45) == third
}

test "a diffuse family gathers nothing, even from its middle" {
  members = [(first, pole(0, 26)), (first, pole(180, 26)), (second, pole(90, 40))]
  expect joins(pole(0, 0), members, 39) is none
  expect joins(pole(0, 0), members, 40) == second
}

test "a named family gathers only inside its own cone, and doesn't tie outside it" {
  members = [(Origin.named("a"), pole(90, 40)), (first, pole(90, 70))]
  sets = [set("a", 90, 40, 10), set("b", 90, 20, 5)]
  expect joins(pole(90, 50), members, 25, sets) == :named("a")
  expect joins(pole(90, 50), members, 9, sets) is none
  expect joins(pole(90, 20), members, 25, sets) is none
  expect joins(pole(90, 51), members, 25, sets) == first
  expect joins(pole(90, 55), members, 25, sets) == first
}

test "a found family gathers nothing from a cone, even one with no family" {
  members = [(first, pole(90, 70))]
  expect joins(pole(90, 55), members, 25, [set("small", 90, 50, 5)]) is none
  expect joins(pole(90, 56), members, 25, [set("small", 90, 50, 5)]) == first
}
