import random
import ./analysis { analyze }
import ./faults { Fault }
import ./samples { Reading, cluster, faults_of, noise, pole }
import ./sphere { Plane, Pole }

fn plot_of(poles: [Pole]) -> Text { draw(analyze(faults_of(poles), 20.0, 5), "Test") }

test "a pole is drawn opposite its dip, with north up and east to the right" {
  svg = plot_of([pole(0, 0), pole(180, 90), pole(270, 60)])
  expect svg.contains("<circle cx='440' cy='500' r='4'><title>f0:")
  expect svg.contains("<circle cx='440' cy='140' r='4'><title>f1:")
  expect svg.contains("<circle cx='694.6' cy='500' r='4'><title>f2:")
}

test "every fault has one dot, which names its family" {
  var rng = random.new(1)
  poles = cluster(edit rng, pole(100, 88), 6.0, 40) + noise(edit rng, 15)
  analysis = analyze(faults_of(poles), 20.0, 5)
  lines = draw(analysis, "Test").lines().map(line => Text(line))
  for at in 0..poles.size {
    [dot] = lines.filter(line => line.contains("<title>f{at}:")) else panic("one dot for f{at}")
    expect dot.contains(if analysis.grouping.scattered.has(at) { "(scattered)" } else { "(F1)" })
  }
}

test "a name can't add markup" {
  fault = Fault { name: "</title><script>\u{1}", plane: Plane { dip_direction: 0.0, dip: 0.0 } }
  svg = draw(analyze([fault], 20.0, 5), "<script>")
  expect not svg.contains("<script") and not svg.contains("\u{1}")
}

// Repeated readings make the sharpest peaks, and often lie exactly on the rim or at the center.
test "any survey can be drawn" (first: Reading, rest: List<Reading>, is_fine: Bool) {
  set_time_limit(120s)
  poles = ([first] + rest).flat_map(reading => List.filled(3, reading.pole()))
  analysis = analyze(faults_of(poles), if is_fine { 5.0 } else { 45.0 }, 1)
  svg = draw(analysis, "Test")
  expect svg.count("</title></circle>") == poles.size
  expect svg.count("class='plane'") == analysis.averages().size
  expect not svg.contains("NaN")
}
