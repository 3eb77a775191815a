// Finds room on the page for labels.
import vectors { Vec2, vec2 }
import ./compass
import ./marks { Outline, diamond_outline, tag_border, tag_outline }

// The distances, in pixels, beyond which more room doesn't help.
const room_from_labels = 32.0
const room_from_dots = 18.0

pub data Layout { dots: List<Vec2<F64>>, labels: List<Vec2<F64>> }

// Takes the first of the spots with the most room. Covering a label is worse than covering a dot.
pub fn Layout.place(edit self, spots: [Vec2<F64>]) -> Vec2<F64> {
  require spots.size > 0

  best = spots.min_by(
    spot => -3.0 * room(spot, @labels, room_from_labels) - room(spot, @dots, room_from_dots)
  ) else panic("there's a spot")
  @labels.push(best)
  best
}

fn room(spot: Vec2<F64>, others: [Vec2<F64>], enough: F64) -> F64 {
  var nearest_squared = enough * enough
  for other in others {
    // Labels are wider than they're tall.
    gap = vec2((other.x - spot.x) / 2.0, other.y - spot.y)
    nearest_squared = min(nearest_squared, gap.length_squared())
  }

  nearest_squared.sqrt()
}

// Some words in a box with round ends.
pub data Label {
  words: Text,
  fill: Text,
  color: Text,
  spot: Vec2<F64>,
  choices: List<Vec2<F64>>,      // the spots that it was first placed among
  avoids: List<Vec2<F64>> = [],  // points on the planes that it mustn't seem to name
  pole: Vec2<F64>? = none,       // the average pole that it names
}

// In pixels: how far a label may move, and the space that it leaves around itself if it does.
const reach = 88
const margin = 2.0

// Moves each label that covers a dot or another label to clear space nearby, if there is any. One
// that's still on a label may then cover dots instead. This comes after they have all been placed,
// so that a move doesn't change where the others go.
pub fn uncover(edit labels: [Label], dots: [Vec2<F64>], dot_radius: F64) {
  for at in 0..labels.size {
    outline = labels[at].outline()
    if not dots.any(dot => outline.gap_to(dot) < dot_radius) { continue }
    labels[at].spot = new_spot(at, labels, dots, dot_radius, may_cover_dots: false) else continue
  }

  // A move may make room for an earlier label. This ends, since no label moves onto another.
  for may_cover_dots in [false, true] {
    while separate(edit labels, dots, dot_radius, may_cover_dots) {}
  }
}

// Moves each label that overlaps another, a diamond or the compass, if it can. Returns whether any
// did.
fn separate(
  edit labels: [Label],
  dots: [Vec2<F64>],
  dot_radius: F64,
  may_cover_dots: Bool,
) -> Bool {
  var has_moved = false
  for at in 0..labels.size {
    outline = labels[at].outline()
    if outlines_around(at, labels).all(other => outline.gap_between(other) >= tag_border) {
      continue
    }

    labels[at].spot = new_spot(at, labels, dots, dot_radius, may_cover_dots) else continue
    has_moved = true
  }

  has_moved
}

// The best clear spot. If it may cover dots, then failing that the best one that's off the planes
// it avoids, and last any that's free.
fn new_spot(
  at: Int,
  labels: [Label],
  dots: [Vec2<F64>],
  dot_radius: F64,
  may_cover_dots: Bool,
) -> Vec2<F64>? {
  label = labels[at]
  home = label.home()
  near_planes = label.avoids.filter(point => home.gap_to(point) < F64(reach) + margin)
  free = free_places(at, labels)
  off_planes = free.filter(place => near_planes.all(point => place.gap_to(point) >= margin))

  if not off_planes.is_empty() {
    near_dots = dots.filter(dot => home.gap_to(dot) < F64(reach) + dot_radius + margin)
    for place in off_planes {
      if near_dots.all(dot => place.gap_to(dot) >= dot_radius + margin) { return place.middle }
    }
  }

  if not may_cover_dots { return none }
  (off_planes.first() else free.first())?.middle
}

// Where a label could be, inside the rim and off all that it mustn't overlap. Its own choices come
// first.
fn free_places(at: Int, labels: [Label]) -> List<Outline> {
  home = labels[at].home()
  others = outlines_around(at, labels).filter(it => home.gap_between(it) < F64(reach) + margin)
  spots = nearby(labels[at].choices, home.middle) + nearby(grid_around(home.middle), home.middle)
  spots
    .map(spot => Outline { ..home, middle: spot })
    .filter(
      place => place.is_inside_rim() and others.all(other => place.gap_between(other) >= margin)
    )
}

// What one label mustn't overlap: the other labels, the diamonds and the compass's words.
fn outlines_around(at: Int, labels: [Label]) -> List<Outline> {
  var outlines = labels.map(label => label.outline())
  _ = outlines.swap_remove(at)
  outlines + labels.filter_map(label => diamond_outline(try label.pole)) + compass.outlines()
}

// The spots that are within reach, nearest first.
fn nearby(spots: [Vec2<F64>], home: Vec2<F64>) -> List<Vec2<F64>> {
  spots
    .filter(spot => (spot - home).length() <= F64(reach))
    .sorted_by(spot => (spot - home).length())
}

fn grid_around(home: Vec2<F64>) -> List<Vec2<F64>> {
  var spots = List<Vec2<F64>>()
  for y in -reach..=reach by 4 {
    for x in -reach..=reach by 4 { spots.push(home + vec2(F64(x), F64(y))) }
  }

  spots
}

fn Label.outline(self) -> Outline { tag_outline(@spot, @words) }

// The label at the middle of its reach.
fn Label.home(self) -> Outline { Outline { ..@outline(), middle: @pole else @spot } }
