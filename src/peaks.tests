import random
import ./samples { Reading, WholeRadius, cluster, evenly_spread, noise, pole, ring }

fn peaks_of(poles: [Pole], radius: F64 = 20.0) -> List<Int?> {
  assign(poles, Density(poles, radius))
}

fn peak_count(peaks: [Int?]) -> Int { Set.of(peaks.filter_map(peak => peak)).size }

// Whether nine in ten of these poles share one peak, and none of them has another.
fn hold_together(peaks: [Int?]) -> Bool {
  peak_count(peaks) == 1 and peaks.count(peak => peak is none) * 10 <= peaks.size
}

test "a cluster has one peak, at the center, on a corner of the mesh or across the rim" {
  var rng = random.new(each(0..3))
  center = each(pole(0, 0), pole(45, 55), pole(100, 90), pole(180, 87))
  expect hold_together(peaks_of(cluster(edit rng, center, 8.0, 60)))
}

test "two clusters 35 degrees apart have a peak each" {
  var rng = random.new(each(0..5))
  peaks =
    peaks_of(cluster(edit rng, pole(100, 50), 5.0, 50) + cluster(edit rng, pole(100, 85), 5.0, 50))
  expect peak_count(peaks) == 2 and hold_together(peaks[..50]) and hold_together(peaks[50..])
}

test "a smaller radius separates closer clusters" {
  var rng = random.new(1)
  poles = cluster(edit rng, pole(10, 60), 2.0, 50) + cluster(edit rng, pole(10, 75), 2.0, 50)
  expect peak_count(peaks_of(poles, 20.0)) == 1
  expect peak_count(peaks_of(poles, 8.0)) == 2
}

test "a large cluster doesn't hide a small one" {
  var rng = random.new(1)
  peaks =
    peaks_of(cluster(edit rng, pole(100, 80), 8.0, 600) + cluster(edit rng, pole(0, 40), 3.0, 6))
  expect peak_count(peaks) == 2 and hold_together(peaks[600..])
}

test "a lone pole beside a small cluster isn't drawn in" {
  peaks = peaks_of(List.filled(6, pole(100, 50)) + [pole(100, 72)])
  expect hold_together(peaks[..6]) and peaks[6] is none
}

test "a cluster in noise leaves out the noise that's far from it" {
  var rng = random.new(each(0..3))
  poles = cluster(edit rng, pole(300, 60), 6.0, 100) + noise(edit rng, 200)
  peaks = peaks_of(poles)
  expect peak_count(peaks) == 1 and hold_together(peaks[..100])
  for at, peak in peaks {
    expect peak is none or poles[at].angle_to(pole(300, 60)) < 35.0
  }
}

test "evenly spread poles have no peak, and random ones seldom do" {
  expect peak_count(peaks_of(evenly_spread(300))) == 0
  var rng = random.new(1), false_alarms = 0
  for _ in 0..30 { false_alarms += peak_count(peaks_of(noise(edit rng, 100))) }
  expect false_alarms <= 3
}

test "a ring isn't chopped up" {
  var rng = random.new(1)
  expect hold_together(peaks_of(ring(edit rng, 120)))
  expect hold_together(peaks_of(List.filled_by(180, step => pole(step, 90))))
}

test "ties don't depend on the order of the poles" {
  poles = List.filled(9, pole(90, 20)) + List.filled(9, pole(270, 20)) + [pole(0, 0), pole(0, 0)]
  expect peaks_of(poles.reversed()) == peaks_of(poles).reversed()
}

// The node that's reached by always stepping to the highest neighbor.
fn summit_above(landscape: Landscape, start: Int) -> Int {
  var node = start
  loop {
    around = landscape.mesh.neighbors[node] + [node]
    highest = around.max_by(it => (landscape.counts[it], it)) else panic("there's the node itself")
    if highest == node { return node }
    node = highest
  }
}

test "a pole on a peak's slope is that peak's down to its edge, and never another's" (
  center: Reading,
  radius: WholeRadius,
  seed: u64,
) {
  set_time_limit(120s)

  // A large cluster, with smaller ones near enough to touch it.
  var rng = random.new(seed)
  var poles = cluster(edit rng, center.pole(), F64(radius) / 2.0, 300) + noise(edit rng, 10)
  for near in cluster(edit rng, center.pole(), 2.0 * F64(radius), 5) {
    poles.extend(cluster(edit rng, near, F64(radius) / 6.0, rng.between(5, 40)))
  }

  territories = Territories(Density(poles, F64(radius)))
  landscape = territories.landscape
  peaks = landscape.peaks()
  for probe in poles + evenly_spread(500) {
    node = landscape.mesh.node_of(probe)
    summit = summit_above(landscape, node)
    if not peaks.has(summit) { continue }
    is_inside = landscape.counts[node] - 1.0 >= landscape.edge_of(summit)
    expect territories.peak_of(probe) == if is_inside { some(summit) } else { none }
  }
}

// The tests below hold the limits to the numbers in NOTES.md.

// The count that's some standard errors above another.
fn above(count: F64, errors: F64) -> F64 { (count.sqrt() + errors * 0.15.sqrt()).powi(2) }

// Level ground, but for a short path with these counts. Returns that path's nodes too.
fn ground_with(counts: [F64], background: F64) -> (Landscape, List<Int>) {
  mesh = Mesh()
  dips = [0, 1, 3, 4, 6, 7]  // These are at neighboring nodes.
  path = List.filled_by(counts.size, step => mesh.node_of(pole(90, dips[step])))
  var all = List.filled(mesh.poles.size, background)
  for step, node in path { all[node] = counts[step] }
  (Landscape { mesh, counts: all, background }, path)
}

fn peaks_on(counts: [F64], background: F64) -> Int {
  ground_with(counts, background).0.peaks().size
}

test "a peak is 3.5 standard errors above the background, which is under 3/4 of its height" {
  expect peaks_on([above(4.0, 3.49)], 4.0) == 0 and peaks_on([above(4.0, 3.51)], 4.0) == 1
  expect peaks_on([10_000.0], 7501.0) == 0 and peaks_on([10_000.0], 7499.0) == 1
}

test "a peak is 2.5 standard errors above a ridge, which is under 3/4 of its height" {
  expect peaks_on([above(9.0, 2.49), 9.0, 100.0], 0.0) == 1
  expect peaks_on([above(9.0, 2.51), 9.0, 100.0], 0.0) == 2
  expect peaks_on([10_000.0, 7501.0, 20_000.0], 0.0) == 1
  expect peaks_on([10_000.0, 7499.0, 20_000.0], 0.0) == 2
}

test "a flat top is one peak" { expect peaks_on([50.0, 50.0, 50.0], 0.0) == 1 }

// Whether a pole next to a peak of 100 belongs to it, if the other poles give it this count.
fn joins_peak(others: F64, background: F64) -> Bool {
  (landscape, _) = ground_with([100.0, others + 1.0], background)
  owners = landscape.patches(landscape.peaks())
  Territories { landscape, owners }.peak_of(pole(90, 1)) is not none
}

test "a family ends at a tenth of its peak, or 1.5 standard errors above the background" {
  expect joins_peak(10.01, 0.0) and not joins_peak(9.99, 0.0)
  expect joins_peak(above(16.0, 1.51), 16.0) and not joins_peak(above(16.0, 1.49), 16.0)
}

test "two patches meet at the valley, and not halfway" {
  counts = [100.0, 90.0, 80.0, 70.0, 30.0, 200.0]
  (landscape, path) = ground_with(counts, 0.0)
  owners = landscape.patches(landscape.peaks())
  expect path[..4].all(node => owners[node] == path[0]) and owners[path[5]] == path[5]
}

test "the background is the median count" {
  var rng = random.new(1)
  landscape = Landscape(Density(noise(edit rng, 100), 20.0))
  expect landscape.counts.count(it => it < landscape.background)
    == landscape.counts.count(it => it > landscape.background)
}

test "a fault by itself has no peak, at any radius" {
  expect peak_count(peaks_of([pole(0, 0)], each(5.0, 20.0, 45.0))) == 0
}
