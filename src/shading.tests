import ./density { Density }
import ./samples { pole }

expect levels_up_to(1.2) == [1.0]
expect levels_up_to(3.2) == [1.0, 1.5, 2.0, 2.5, 3.0]
expect levels_up_to(13.0) == [1.0, 2.0, 4.0, 6.0, 8.0, 10.0, 12.0]

test "there's a shade for every level, up to the densest survey" {
  expect Density([pole(0, 0)], 5.0).at(pole(0, 0)) < 789.0
  for tenths in 10..=7890 {
    highest = F64(tenths) / 10.0
    levels = levels_up_to(highest)
    expect levels.size <= shades.size
    expect highest * 0.6 < levels[levels.size - 1] <= highest
  }
}

test "the key has the shades that the net has" {
  samples = Samples.of(Density([pole(0, 0)], 20.0))
  levels = levels_up_to(samples.highest())
  for at, shade in shades {
    expect draw(samples, levels).text().contains(shade) == (at < levels.size)
    expect key(center, levels).text().contains(shade) == (at < levels.size)
  }
}
