import ./samples { pole }

// The origins that these peaks give when there are no sets.
fn found(peaks: [Int?]) -> List<Origin?> {
  origins.assign(List.filled(peaks.size, pole(0, 0)), peaks, [])
}

test "families come largest first, and a peak with too few faults leaves them scattered" {
  peaks: List<Int?> = [7, none, 3, 9, 3, 7, 3, none]
  grouping = group(List.filled(8, pole(0, 0)), found(peaks), 2)
  expect grouping.families.map(family => family.members) == [[2, 4, 6], [0, 5]]
  expect grouping.scattered == [1, 3, 7]
}

test "families of one size are in the order of their peaks" {
  grouping = group(List.filled(4, pole(0, 0)), found([9, 2, 9, 2]), 1)
  expect grouping.families.map(family => family.members) == [[1, 3], [0, 2]]
}

test "a family is averaged over its own members, and a diffuse one has no average" {
  poles = [pole(0, 40), pole(0, 90), pole(200, 10), pole(0, 50), pole(90, 90)]
  grouping = group(poles, found([1, 2, none, 1, 2]), 2)
  expect grouping.families[0].average.pole is some(average) and average.angle_to(pole(0, 45)) < 1e-6
  expect grouping.families[1].average.pole is none
}

test "at one size, names come first by code point, and then peaks by the size that they had" {
  in_order: List<Origin?> = [
    :named("Z"),
    :named("a"),
    :named("a b"),
    :named("é"),
    :named("\u{ff5e}"),
    :named("\u{1f30b}"),
    :found(8, 5),
    :found(9, 5),
    :found(2, 4),
  ]
  grouping = group(List.filled(9, pole(0, 0)), in_order.reversed(), 1)
  expect grouping.families.map(family => some(family.origin)) == in_order
}
