import random
import ./samples { cluster, evenly_spread, noise, pole, ring }

fn peaks_of(poles: [Pole], radius: F64 = 20.0) -> List<Int?> {
  assign(poles, Density(poles, radius))
}

fn peak_count(peaks: [Int?]) -> Int { Set.of(peaks.filter_map(peak => peak)).size }

// Whether nine in ten of these poles share one peak, and none of them has another.
fn hold_together(peaks: [Int?]) -> Bool {
  peak_count(peaks) == 1 and peaks.count(peak => peak is none) * 10 <= peaks.size
}

test "a cluster has one peak, at the center, on a corner of the mesh or across the rim" {
  var rng = random.new(each(0..3))
  center = each(pole(0, 0), pole(45, 55), pole(100, 90), pole(180, 87))
  expect hold_together(peaks_of(cluster(edit rng, center, 8.0, 60)))
}

test "two clusters 35 degrees apart have a peak each" {
  var rng = random.new(each(0..5))
  peaks =
    peaks_of(cluster(edit rng, pole(100, 50), 5.0, 50) + cluster(edit rng, pole(100, 85), 5.0, 50))
  expect peak_count(peaks) == 2 and hold_together(peaks[..50]) and hold_together(peaks[50..])
}

test "a smaller radius separates closer clusters" {
  var rng = random.new(1)
  poles = cluster(edit rng, pole(10, 60), 2.0, 50) + cluster(edit rng, pole(10, 75), 2.0, 50)
  expect peak_count(peaks_of(poles, 20.0)) == 1
  expect peak_count(peaks_of(poles, 8.0)) == 2
}

test "a large cluster doesn't hide a small one" {
  var rng = random.new(1)
  peaks =
    peaks_of(cluster(edit rng, pole(100, 80), 8.0, 600) + cluster(edit rng, pole(0, 40), 3.0, 6))
  expect peak_count(peaks) == 2 and hold_together(peaks[600..])
}

test "a lone pole beside a small cluster isn't drawn in" {
  peaks = peaks_of(List.filled(6, pole(100, 50)) + [pole(100, 72)])
  expect hold_together(peaks[..6]) and peaks[6] is none
}

test "a cluster in noise leaves out the noise that's far from it" {
  var rng = random.new(each(0..3))
  poles = cluster(edit rng, pole(300, 60), 6.0, 100) + noise(edit rng, 200)
  peaks = peaks_of(poles)
  expect peak_count(peaks) == 1 and hold_together(peaks[..100])
  for at, peak in peaks {
    expect peak is none or poles[at].angle_to(pole(300, 60)) < 35.0
  }
}

test "evenly spread poles have no peak, and random ones seldom do" {
  expect peak_count(peaks_of(evenly_spread(300))) == 0
  var rng = random.new(1), false_alarms = 0
  for _ in 0..30 { false_alarms += peak_count(peaks_of(noise(edit rng, 100))) }
  expect false_alarms <= 3
}

test "a ring isn't chopped up" {
  var rng = random.new(1)
  expect hold_together(peaks_of(ring(edit rng, 120)))
  expect hold_together(peaks_of(List.filled_by(180, step => pole(step, 90))))
}

test "ties don't depend on the order of the poles" {
  poles = List.filled(9, pole(90, 20)) + List.filled(9, pole(270, 20)) + [pole(0, 0), pole(0, 0)]
  expect peaks_of(poles.reversed()) == peaks_of(poles).reversed()
}
