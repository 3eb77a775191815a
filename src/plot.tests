import random
import ./analysis { analyze }
import ./faults { Fault }
import ./picture { Picture }
import ./samples { Reading, Survey, cluster, crowded, faults_of, noise, pole, set, twelve_families }
import ./sphere { Plane, Pole }

// The plot as it's read back, for every test that looks at one.
pub fn picture_of(analysis: Analysis) -> Picture { Picture.of(draw(analysis, "Test")) }

fn plot_of(poles: [Pole]) -> Text { draw(analyze(faults_of(poles), 20.0, 5), "Test") }

test "a pole is drawn opposite its dip, with north up and east to the right" {
  svg = plot_of([pole(0, 0), pole(180, 90), pole(270, 60)])
  expect svg.contains("<circle cx='440' cy='500' r='4'><title>f0:")
  expect svg.contains("<circle cx='440' cy='140' r='4'><title>f1:")
  expect svg.contains("<circle cx='694.6' cy='500' r='4'><title>f2:")
}

test "every fault has one dot, which names its family" {
  var rng = random.new(1)
  poles = cluster(edit rng, pole(100, 88), 6.0, 40) + noise(edit rng, 15)
  analysis = analyze(faults_of(poles), 20.0, 5)
  lines = draw(analysis, "Test").lines().map(line => Text(line))
  for at in 0..poles.size {
    [dot] = lines.filter(line => line.contains("<title>f{at}:")) else panic("one dot for f{at}")
    expect dot.contains(if analysis.grouping.scattered.has(at) { "(scattered)" } else { "(F1)" })
  }
}

test "a name can't add markup" {
  fault = Fault { name: "</title><script>\u{1}", plane: Plane { dip_direction: 0.0, dip: 0.0 } }
  svg = draw(analyze([fault], 20.0, 5), "<script>")
  expect not svg.contains("<script") and not svg.contains("\u{1}")
}

test "a set's name can't add markup, with a family or without" {
  sets = [set("</text><script>&\u{1}\u{ffff}", 0, 0, 20)]
  svg = draw(analyze(faults_of([pole(0, 0)]), 20.0, each(1, 2), sets), "Test")
  expect svg.contains("&lt;script&gt;&amp;")
  expect not svg.contains("<script") and not svg.contains("\u{1}") and not svg.contains("\u{ffff}")
}

// Repeated readings make the sharpest peaks, and often lie exactly on the rim or at the center.
test "any survey can be drawn" (first: Reading, rest: List<Reading>, is_fine: Bool) {
  set_time_limit(120s)
  poles = ([first] + rest).flat_map(reading => List.filled(3, reading.pole()))
  analysis = analyze(faults_of(poles), if is_fine { 5.0 } else { 45.0 }, 1)
  svg = draw(analysis, "Test")
  expect svg.count("</title></circle>") == poles.size
  expect svg.count("class='plane'") == analysis.averages().size
  expect not svg.contains("NaN")
}

fn check_dots(analysis: Analysis) {
  drawn = picture_of(analysis)
  families = analysis.grouping.families
  colors = List.filled_by(families.size, at => drawn.color_of("F{at + 1}"))
  expect Set.of(colors).size == min(families.size, 8)

  for row, fault in analysis.faults {
    title = drawn.elements.find_where(
      it => it.name == "title" and it.text.starts_with("{fault.name}: ")
    ) else panic("every fault has a dot")
    dot = drawn.elements[title - 1]
    expect drawn.is_on_net(dot.spot())
      and drawn.pole_at(dot.spot()).angle_to(fault.plane.pole()) < 0.05

    (group, color) = match families.find_where(family => family.members.has(row)) {
      some(at) => ("F{at + 1}", colors[at])
      none => ("scattered", Text(paper))
    }

    expect dot.has("fill", color)
    expect drawn.elements[title].text == "{fault.name}: {orientation(fault.plane)} ({group})"
  }
}

test "a dot is at its fault's pole, in the color that the legend gives its family" {
  check_dots(analyze(crowded(), 10.0, 5))
  check_dots(analyze(faults_of(twelve_families()), 5.0, 5))
}

test "any survey's dots are in their places and colors" (survey: Survey) {
  set_time_limit(120s)
  check_dots(analyze(survey.faults(), F64(survey.radius), survey.min_size))
}

test "a gathered fault is drawn like any other member" {
  analysis = analyze(crowded(), 10.0, 5, gather: 45)
  expect analysis.gathered.size == 1
  check_dots(analysis)
  expect draw(analysis, "Test") == draw(Analysis { ..analysis, gathered: Set() }, "Test")
}

test "the compass runs clockwise from north at the top" {
  drawn = Picture.of(plot_of([pole(0, 0)]))
  for at, words in [
    "N", "030°", "060°", "E", "120°", "150°", "S", "210°", "240°", "W", "300°", "330°",
  ] {
    [label] = drawn.elements.filter(it => it.text == words) else panic("there's one {words}")
    expect (drawn.bearing(label.spot()) - F64(30 * at).to_radians()).cos() > 1.0.to_radians().cos()
  }
}

test "the grid is the meridians and parallels of a globe whose axis points north" {
  drawn = Picture.of(plot_of([pole(0, 0)]))
  [path] = drawn.elements.filter(it => it.has("id", "grid")) else panic("there's one grid")
  lines = path.pieces().map(piece => piece.map(spot => drawn.pole_at(spot).unit))
  expect lines.size == 34
  for line in lines { expect line[0].z < 1e-3 and line[line.size - 1].z < 1e-3 }

  // Ends on the rim could be read as either side.
  inner = lines.map(line => copy line[1..line.size - 1])
  for degrees in 10..180 by 10 {
    angle = F64(degrees).to_radians()
    expect inner.count(line => line.all(it => it.y.is_near(angle.cos(), 1e-3))) == 1
    expect inner.count(
      line => line.all(it => (it.x * angle.sin()).is_near(it.z * angle.cos(), 1e-3))
    ) == 1
  }
}
