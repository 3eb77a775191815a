// Finds room on the net for labels, in two passes. Lengths are in pixels.
//
// 1. `place` spreads them out. Each takes the roomiest of its own choices, judged roughly, by how
//    far its middle is from other things. So it's by what it names, but it may cover something.
// 2. `uncover` looks at their exact outlines, and moves just those that do cover something.
//
// No label moves until all are placed, so that a move doesn't change where the others go. A *mark*
// here is a label, a diamond or one of the compass's words.
import math { tau }
import vectors { Vec2, vec2 }
import ./canvas { center, on_page, radius }
import ./compass
import ./marks { Outline, diamond_outline, tag_border, tag_outline }
import ./net { Curve }

// How far a label may be from the pole that it names, or else from where it was placed.
const reach = 88

// The space that a label leaves around itself if it moves.
const margin = 2.0

// In placing a label, more room than this doesn't help.
const enough_from_marks = 32.0
const enough_from_points = 18.0

pub data Label {
  words: Text,
  fill: Text,
  color: Text,
  choices: List<Vec2<F64>>,      // where it belongs, best first
  avoids: List<Vec2<F64>> = [],  // points on the planes that it mustn't seem to name
  pole: Vec2<F64>? = none,       // the average pole that it names, which has a diamond
}

// What's on the net under the labels.
pub data Backdrop { dots: List<Vec2<F64>>, dot_radius: F64, cone_edges: List<Vec2<F64>> }

// Returns a spot for the middle of each label.
pub fn arrange(labels: [Label], backdrop: Backdrop) -> List<Vec2<F64>> {
  uncover(labels, place(labels, backdrop), backdrop)
}

// The choices for a curve's label, from the middle of the curve outward.
pub fn spots_along(curve: Curve) -> List<Vec2<F64>> {
  middle = curve.points.size / 2
  order = List.filled_by(curve.points.size, at => at).sorted_by(at => (at - middle).abs())
  order.map(at => on_page(curve.points[at]))
}

// The choices for a pole's label, nearest first. They're inside the rim, and so off the compass.
pub fn spots_around(pole: Vec2<F64>) -> List<Vec2<F64>> {
  var spots = List<Vec2<F64>>()
  for distance in 40..=reach by 16 {
    for step in 0..16 {
      turn = tau * F64(step) / 16.0
      spots.push(pole + vec2(turn.cos(), turn.sin()).scale(F64(distance)))
    }
  }

  spots.filter(spot => (spot - center).length() < radius - 20.0)
}

// The first pass. Each label in turn takes the first of its choices that has the most room.
pub fn place(labels: [Label], backdrop: Backdrop) -> List<Vec2<F64>> {
  var marks = labels.filter_map(label => label.pole)  // The diamonds are there from the start.
  var placed = List<Vec2<F64>>()
  for label in labels {
    best = label.choices.min_by(spot => -roominess(spot, label, marks, backdrop))
      else panic("every label has a choice")
    marks.push(best)
    placed.push(best)
  }

  placed
}

fn roominess(spot: Vec2<F64>, label: Label, marks: [Vec2<F64>], backdrop: Backdrop) -> F64 {
  // A label could hide the whole of a narrow cone, so it avoids their edges as it does dots.
  var from_points = min(
    room(spot, backdrop.dots, enough_from_points),
    room(spot, backdrop.cone_edges, enough_from_points),
  )

  // A pole's label isn't on a line of its own, so it would seem to name any that it landed on.
  if label.pole is not none {
    from_points = min(from_points, room(spot, label.avoids, enough_from_points))
  }

  // It's worse to cover a diamond or another label.
  3.0 * room(spot, marks, enough_from_marks) + from_points
}

// How far a spot is from the nearest of some points, or `enough` if that's less.
fn room(spot: Vec2<F64>, points: [Vec2<F64>], enough: F64) -> F64 {
  var nearest_squared = enough * enough
  for point in points {
    // Labels are wider than they're tall.
    gap = vec2((point.x - spot.x) / 2.0, point.y - spot.y)
    nearest_squared = min(nearest_squared, gap.length_squared())
  }

  nearest_squared.sqrt()
}

// The second pass. Returns the labels' spots after any moves.
fn uncover(labels: [Label], placed: [Vec2<F64>], backdrop: Backdrop) -> List<Vec2<F64>> {
  var layout = Layout {
    labels,
    backdrop,
    outlines: List.filled_by(labels.size, at => tag_outline(placed[at], labels[at].words)),
    fixed: labels.filter_map(label => diamond_outline(try label.pole)) + compass.outlines(),
  }

  // A label leaves a dot only for clear space. One that overlaps a mark settles for less, but not
  // until all that have clear space have moved.
  layout.move_off_dots()
  layout.separate(exits => exits.clear)
  layout.separate(exits => exits.clear else exits.over_dots else exits.over_planes)
  layout.outlines.map(outline => outline.middle)
}

data Layout {
  labels: [Label],
  backdrop: read Backdrop,
  outlines: List<Outline>,  // where each label is now
  fixed: List<Outline>,     // the diamonds and the compass's words, which never move
}

// A label's best place of each kind. All are within its reach, inside the rim and off every mark.
data Exits {
  clear: Outline?,        // off the dots, and the planes that it avoids
  over_dots: Outline?,    // off those planes, but perhaps on dots
  over_planes: Outline?,  // perhaps on both
}

fn Layout.move_off_dots(edit self) {
  for at in 0..@outlines.size {
    if @covers_dot(at) and @exits(at).clear is some(exit) { @outlines[at] = exit }
  }
}

// Moves each label that overlaps a mark to the exit that `choose` gives it, if any.
fn Layout.separate(edit self, choose: fn(Exits) -> Outline?) {
  // A move may make room for an earlier label. This ends, since no label moves onto another.
  loop {
    var has_moved = false
    for at in 0..@outlines.size {
      if @overlaps_mark(at) and choose(@exits(at)) is some(exit) {
        @outlines[at] = exit
        has_moved = true
      }
    }

    if not has_moved { return }
  }
}

fn Layout.covers_dot(self, at: Int) -> Bool {
  outline = @outlines[at]
  @backdrop.dots.any(dot => outline.gap_to(dot) < @backdrop.dot_radius)
}

fn Layout.overlaps_mark(self, at: Int) -> Bool {
  @other_marks(at).any(other => @outlines[at].gap_between(other) < tag_border)
}

// All that one label mustn't overlap.
fn Layout.other_marks(self, at: Int) -> List<Outline> {
  @outlines[..at] + @outlines[at + 1..] + @fixed
}

fn Layout.exits(self, at: Int) -> Exits {
  home = @home(at)
  near_planes = @labels[at].avoids.filter(point => home.gap_to(point) < F64(reach) + margin)
  free = @free_places(at)
  off_planes = free.filter(it => near_planes.all(point => it.gap_to(point) >= margin))
  Exits {
    clear: @backdrop.first_off_dots(off_planes, home),
    over_dots: off_planes.first(),
    over_planes: free.first(),
  }
}

// A label as it would be at the middle of its reach.
fn Layout.home(self, at: Int) -> Outline {
  Outline { ..@outlines[at], middle: @labels[at].pole else @outlines[at].middle }
}

// Where a label could be, inside the rim and off the other marks. Its own choices come first.
fn Layout.free_places(self, at: Int) -> List<Outline> {
  home = @home(at)
  others = @other_marks(at).filter(other => home.gap_between(other) < F64(reach) + margin)
  spots = nearby(@labels[at].choices, home.middle) + nearby(grid_around(home.middle), home.middle)
  spots
    .map(spot => Outline { ..home, middle: spot })
    .filter(it => it.is_inside_rim() and others.all(other => it.gap_between(other) >= margin))
}

// The places have to be within reach of `home`.
fn Backdrop.first_off_dots(self, places: [Outline], home: Outline) -> Outline? {
  if places.is_empty() { return none }  // This saves looking through all the dots.
  near_dots = @dots.filter(dot => home.gap_to(dot) < F64(reach) + @dot_radius + margin)
  places.first_where(it => near_dots.all(dot => it.gap_to(dot) >= @dot_radius + margin))
}

// The spots that are within reach, nearest first.
fn nearby(spots: [Vec2<F64>], home: Vec2<F64>) -> List<Vec2<F64>> {
  spots
    .filter(spot => (spot - home).length() <= F64(reach))
    .sorted_by(spot => (spot - home).length())
}

fn grid_around(home: Vec2<F64>) -> List<Vec2<F64>> {
  var spots = List<Vec2<F64>>()
  for y in -reach..=reach by 4 {
    for x in -reach..=reach by 4 { spots.push(home + vec2(F64(x), F64(y))) }
  }

  spots
}
