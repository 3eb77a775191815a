import random
import vectors { vec2 }
import ./analysis { analyze }
import ./faults
import ./labels { place }
import ./picture { Element, Picture, Tag, point }
import ./plot { picture_of }
import ./samples { Survey, crowded, evenly_spread, faults_of, pole, ring }

fn overlay_of(poles: [Pole]) -> Overlay { draw(analyze(faults_of(poles), 20.0, 5)) }

fn five_of_each(poles: [Pole]) -> List<Pole> { poles.flat_map(it => List.filled(5, it)) }

test "a plane bulges toward its dip, and its pole is on the other side" {
  overlay = overlay_of(five_of_each([pole(90, 60)]))
  expect overlay.lines.text().contains("d='M440 140L")
    and overlay.lines.text().contains("L571.8 500L")
  expect overlay.marks.text().contains(diamond(vec2(185.4, 500.0), family_color(0)).text())
}

test "two planes are joined by their acute angle" {
  overlay = overlay_of(five_of_each([pole(90, 65), pole(270, 65)]))
  expect overlay.lines.text().count("class='plane'") == 2
  expect overlay.lines.text().count("dasharray") == 1
    and overlay.marks.text().contains(">F1–F2 50°<")
}

test "a diffuse family has no plane and no angle" {
  var rng = random.new(1)
  overlay = overlay_of(ring(edit rng, 120) + List.filled(20, pole(0, 10)))
  expect overlay.lines.text().count("<path") == 1
  expect overlay.marks.text().contains(">F2<") and not overlay.marks.text().contains(">F1<")
}

test "every plane is drawn, but only four are joined" {
  overlay =
    overlay_of(five_of_each([pole(0, 0), pole(0, 60), pole(72, 60), pole(144, 60), pole(216, 60)]))
  expect overlay.lines.text().count("class='plane'") == 5
  expect overlay.lines.text().count("dasharray") == 6
}

test "a vertical family's average pole is on the rim that has most of its dots" {
  direction = each(0, 30, 90, 135, 180, 210, 270, 315)
  overlay = overlay_of(five_of_each([pole(direction, 90)]) + [pole(direction + 180, 90)])
  spot = on_page(net.place(pole(direction, 90)))
  expect overlay.marks.text().contains(diamond(spot, family_color(0)).text())
}

// Points are rounded to a tenth of a pixel, which is at most this many degrees.
const rounding = 0.05

// A diamond's path starts at its top corner, 9 pixels above its middle.
fn middle_of(mark: Element) -> Vec2<F64> {
  point(mark.get("d").trim_prefix("M").cut('l').0) + vec2(0.0, 9.0)
}

fn diamonds_in(drawn: Picture) -> List<Element> {
  drawn.elements.filter(
    it => it.name == "path"
      and it.get("d").ends_with("l9 9l-9 9l-9 -9z")
      and drawn.is_on_net(middle_of(it))
  )
}

// The diamonds and the compass's words, which count as labels that never move.
fn fixed_marks(drawn: Picture) -> List<Tag> {
  size = vec2(22.0, 22.0)
  diamonds_in(drawn).map(it => Tag { words: "", spot: middle_of(it), size, fill: "", ink: "" })
    + drawn.compass()
}

fn is_on(points: [Vec2<F64>], spot: Vec2<F64>) -> Bool {
  points.any(it => (it - spot).length() < 0.3)
}

fn tags_on_net(drawn: Picture) -> List<Tag> { drawn.tags().filter(it => drawn.is_on_net(it.spot)) }

// The tags on the net, put back where they were before any moved. The picture can't show that, so
// the code is asked, but isn't trusted: `check_planes` and `check_arcs` hold these places to the
// lines that are drawn, and `check_moves` holds the drawn tags to these places.
fn tags_as_placed(analysis: Analysis, drawn: Picture) -> List<Tag> {
  spots = place(Draft.of(analysis).labels, backdrop_of(analysis))
  tags = tags_on_net(drawn)
  expect tags.size == spots.size
  List.filled_by(tags.size, at => Tag { ..tags[at], spot: spots[at] })
}

// A tag is drawn where it was placed, unless it had something to move off. Then it's nearby and off
// every other tag, and it's on a dot only if it had to leave a tag.
fn check_moves(analysis: Analysis, placed: [Tag], drawn: Picture) {
  tags = tags_on_net(drawn)
  fixed = fixed_marks(drawn)
  dots = drawn.dots()
  homes = homes_of(placed, analysis, drawn)
  for at, label in tags {
    if (label.spot - placed[at].spot).length() < 0.1 { continue }
    expect (label.spot - homes[at]).length() < 89.0
    expect (all_but(at, tags) + fixed).all(it => it.gap_to(label) > 0.0)

    // Borders meet at a gap of 0.8 pixels, and the picture is rounded to a tenth.
    if (all_but(at, placed) + fixed).any(it => it.gap_to(placed[at]) < 0.9) { continue }
    expect dots.any(dot => placed[at].touches(dot))
    expect not dots.any(dot => label.touches(dot))
  }
}

// The middle of each tag's reach: the average pole that it names, or else its own spot.
fn homes_of(tags: [Tag], analysis: Analysis, drawn: Picture) -> List<Vec2<F64>> {
  poles = diamonds_in(drawn).map(it => middle_of(it))
  names = analysis.averages().map(((family, _)) => "F{family + 1}")
  tags.map(it => {
    if it.fill == "white" and names.find(it.words) is some(named) { poles[named] } else { it.spot }
  })
}

fn all_but(at: Int, tags: [Tag]) -> List<Tag> { tags[..at] + tags[at + 1..] }

// Each average plane is drawn whole, and it and its pole have their family's color and name.
fn check_planes(analysis: Analysis, placed: [Tag], drawn: Picture) {
  averages = analysis.averages()
  planes = drawn.elements.filter(it => it.has("class", "plane"))
  diamonds = diamonds_in(drawn)
  tags = tags_on_net(drawn).filter(it => not it.words.ends_with("°"))
  expect planes.size == averages.size and diamonds.size == averages.size
  expect tags.size == 2 * averages.size

  for at, (family, average) in averages {
    name = "F{family + 1}"
    color = drawn.color_of(name)
    expect planes[at].has("stroke", color) and diamonds[at].has("stroke", color)
    expect drawn.pole_at(middle_of(diamonds[at])).angle_to(average) < rounding

    // A plane that's called horizontal is drawn as one.
    is_flat = average.angle_to(pole(0, 0)).round_to(8) < 0.5
    normal = if is_flat { pole(0, 0) } else { average }
    points = planes[at].pieces().flat_map(piece => piece)
    for spot in points {
      expect drawn.pole_at(spot).angle_to(normal).is_near(90.0, rounding)
    }

    expect degrees_along(planes[at], drawn).is_near(if is_flat { 360.0 } else { 180.0 }, 0.5)

    [on_plane] = placed.filter(it => it.words == name and it.fill == color) else panic("one tag")
    [by_pole] = tags.filter(it => it.words == name and it.ink == color) else panic("one tag")
    expect is_on(points, on_plane.spot)
    expect (by_pole.spot - middle_of(diamonds[at])).length() < 89.0
  }
}

fn degrees_along(path: Element, drawn: Picture) -> F64 {
  var total = 0.0
  for piece in path.pieces() {
    expect piece.all(spot => drawn.is_on_net(spot))
    for at in 1..piece.size {
      total += drawn.pole_at(piece[at - 1]).angle_to(drawn.pole_at(piece[at]))
    }
  }

  total
}

// Each pair of the first four poles is joined the short way, by an arc that's labeled with its
// angle.
fn check_arcs(analysis: Analysis, placed: [Tag], drawn: Picture) {
  averages = analysis.averages()
  ends = diamonds_in(drawn).map(it => middle_of(it))
  arcs = drawn.elements.filter(it => it.has("stroke-dasharray", "5 4") and it.has("fill", "none"))
  labels = drawn.tags().filter(it => it.words.ends_with("°"))
  joined = min(averages.size, 4)
  expect arcs.size == joined * (joined - 1) / 2 and labels.size == arcs.size

  for second in 0..joined {
    for first in 0..second {
      between =
        arcs.filter(it => is_on(ends_of(it), ends[first]) and is_on(ends_of(it), ends[second]))
      expect between.size == 1

      angle = averages[first].1.angle_to(averages[second].1)
      expect degrees_along(between[0], drawn).is_near(angle, 0.5)

      words = "F{averages[first].0 + 1}–F{averages[second].0 + 1} {angle.round_to(8).round()}°"
      points = between[0].pieces().flat_map(piece => piece)
      expect placed.any(it => it.words == words and is_on(points, it.spot))
    }
  }
}

fn ends_of(path: Element) -> List<Vec2<F64>> {
  points = path.pieces().flat_map(piece => piece)
  [points[0], points[points.size - 1]]
}

// Whether a tag could be within 88 pixels of `home`, inside the rim and off all the others. The
// plot looks every 4 pixels and leaves 2, so it has to find any place with 5 pixels to spare.
fn has_room(label: Tag, home: Vec2<F64>, others: [Tag], drawn: Picture) -> Bool {
  near = others.filter(it => (it.spot - home).length() < 200.0)
  end = vec2((label.size.x - label.size.y) / 2.0, 0.0)
  for y in -85..=85 by 5 {
    for x in -85..=85 by 5 {
      moved = Tag { ..label, spot: home + vec2(F64(x), F64(y)) }
      is_inside = [moved.spot - end, moved.spot + end].all(
        it => (it - drawn.center).length() + label.size.y / 2.0 + 3.0 < drawn.radius
      )
      if is_inside and x * x + y * y <= 85 * 85 and near.all(it => it.gap_to(moved) >= 5.0) {
        return true
      }
    }
  }

  false
}

// No label overlaps another, a diamond or the compass while it has room to move. Returns how many
// overlap for want of it.
fn check_labels(analysis: Analysis, drawn: Picture) -> Int {
  tags = tags_on_net(drawn)
  fixed = fixed_marks(drawn)
  homes = homes_of(tags, analysis, drawn)

  var stuck = 0
  for at, label in tags {
    others = all_but(at, tags) + fixed
    if others.all(it => it.gap_to(label) >= 0.0) { continue }
    expect not has_room(label, homes[at], others, drawn)
    stuck += 1
  }

  stuck
}

fn check_overlay(analysis: Analysis, all_have_room: Bool = false) {
  drawn = picture_of(analysis)
  placed = tags_as_placed(analysis, drawn)
  check_planes(analysis, placed, drawn)
  check_arcs(analysis, placed, drawn)
  check_moves(analysis, placed, drawn)
  stuck = check_labels(analysis, drawn)
  if all_have_room { expect stuck == 0 }
}

test "planes and arcs belong to the right families when a diffuse one comes first" {
  analysis = analyze(crowded(), 10.0, 5)
  expect analysis.averages().map(it => it.0) == [1, 2, 3, 4, 5]
  check_overlay(analysis)
}

test "arcs join poles that are on the rim, at the center or at right angles" {
  poles = each(
    [pole(0, 90), pole(90, 90), pole(0, 0), pole(225, 90)],
    [pole(200, 90), pole(70, 90), pole(20, 45), pole(200, 45)],
  )
  analysis = analyze(faults_of(five_of_each(poles)), 20.0, 5)
  expect analysis.angles.size == 6
  check_overlay(analysis)
}

test "any survey's planes and arcs are drawn where they are" (survey: Survey) {
  set_time_limit(120s)
  check_overlay(analyze(survey.faults(), F64(survey.radius), survey.min_size))
}

test "named families' planes and arcs are drawn where they are" (survey: Survey) {
  set_time_limit(120s)
  check_overlay(analyze(survey.faults(), F64(survey.radius), survey.min_size, survey.sets()))
}

const rift: [u8] = embed "../examples/rift.csv"

test "no label hides a pole in the rift example" {
  analysis = analyze(faults.parse(faults.decode(rift)), 20.0, 5)
  check_overlay(analysis)

  drawn = picture_of(analysis)
  dots = drawn.dots()
  expect dots.size == 156
  expect drawn.tags().filter(it => dots.any(dot => it.touches(dot))).is_empty()
}

fn survey_of(rows: Str) -> Analysis {
  analyze(
    faults.parse("strike,dip\n" + rows.words().map(row => "{row}\n".repeat(5)).join("")),
    20.0,
    5,
  )
}

test "an angle can be read where its arc runs along another" {
  (rows, words) = each(("0,60 0,10 180,30", "F1–F3 90°"), ("0,10 0,45 0,80", "F1–F3 70°"))
  tags = picture_of(survey_of(rows)).tags()
  [label] = tags.filter(it => it.words == words) else panic("there's one {words}")
  expect tags.filter(it => it != label and it.gap_to(label) < 0.0) == []
}

// Their arcs all run along one level line, which is the way that labels are longest.
test "no label covers another where four families strike near north" (seed: u16) {
  set_time_limit(120s)
  var rng = random.new(seed)
  poles = List.filled_by(4, _ => pole(rng.between(85, 96) + 180 * rng.below(2), rng.below(91)))
  analysis = analyze(faults_of(five_of_each(poles)), 10.0, 5)
  check_overlay(analysis, all_have_room: true)
}

test "no label covers another where there are dots everywhere" {
  poles = [pole(90, 10), pole(90, 45), pole(90, 80)].flat_map(it => List.filled(300, it))
  analysis = analyze(faults_of(poles + evenly_spread(2000)), 20.0, 5)
  expect analysis.angles.size == 3
  check_overlay(analysis, all_have_room: true)
}

test "no label covers another on a net that's full of planes, while there's room" {
  set_time_limit(120s)
  count = each(40, 120, 200)
  analysis = analyze(faults_of(five_of_each(evenly_spread(count))), 5.0, 5)
  expect analysis.averages().size >= count * 3 / 4
  check_overlay(analysis)
}

test "no label covers the compass, all around the rim" {
  for direction in 0..180 by 10 {
    analysis =
      analyze(faults_of(five_of_each([pole(direction, 90), pole(direction + 60, 90)])), 20.0, 5)
    check_overlay(analysis, all_have_room: true)
  }
}

test "no diamond covers an angle's label, where the arc is short and there are dots everywhere" {
  poles = [pole(90, 30), pole(90, 42)].flat_map(it => List.filled(300, it))
  analysis = analyze(faults_of(poles + evenly_spread(2000)), 7.0, 5)
  expect analysis.angles.size == 1
  check_overlay(analysis, all_have_room: true)
}
