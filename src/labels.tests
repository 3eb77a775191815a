import ./samples { Reading }

// It's 26 pixels wide and 19 high.
fn small_label(choices: [Vec2<F64>]) -> Label {
  Label { words: "F1", fill: "white", color: "black", choices }
}

fn with_dots(dots: [Vec2<F64>]) -> Backdrop { Backdrop { dots, dot_radius: 4.0, cone_edges: [] } }

test "there's a spot for a label wherever a pole is" (reading: Reading) {
  expect not spots_around(on_page(net.place(reading.pole()))).is_empty()
}

test "labels take the first free spot, then one on a dot, before they cover each other" {
  spots = [vec2(0.0, 0.0), vec2(100.0, 0.0), vec2(200.0, 0.0)]
  expect place(List.filled(3, small_label(spots)), with_dots([spots[0]]))
    == [spots[1], spots[2], spots[0]]
}

// A small label, as the first pass left it.
data Placed {
  spot: Vec2<F64>,
  choices: List<Vec2<F64>> = [],
  avoids: List<Vec2<F64>> = [],
  pole: Vec2<F64>? = none,
}

fn label_at(spot: Vec2<F64>) -> Placed { Placed { spot } }

// Where all the labels end up, from the center of the net.
fn separated(placed: [Placed], dots: [Vec2<F64>]) -> List<Vec2<F64>> {
  labels = placed.map(it => Label { ..small_label(it.choices), avoids: it.avoids, pole: it.pole })
  uncover(labels, placed.map(it => it.spot), with_dots(dots)).map(spot => spot - center)
}

// Where the first label ends up.
fn uncovered(placed: [Placed], dots: [Vec2<F64>]) -> Vec2<F64> { separated(placed, dots)[0] }

test "a label by itself moves only if it covers part of a dot, and no farther than it needs to" {
  expect uncovered([label_at(center)], [center + vec2(17.1, 0.0)]) == vec2(0.0, 0.0)
  expect uncovered([label_at(center)], [center + vec2(16.9, 0.0)]) == vec2(-4.0, 0.0)
  expect uncovered([label_at(center)], [center]) == vec2(0.0, -16.0)
}

test "a label stays on its own line, if there's room nearby" {
  far = center + vec2(100.0, 0.0)
  near = center + vec2(40.0, 0.0)
  expect uncovered([Placed { ..label_at(center), choices: [far, near] }], [center]) == near - center
  expect uncovered([Placed { ..label_at(center), choices: [far] }], [center]) == vec2(0.0, -16.0)
}

test "a label doesn't move onto another, onto an average pole or a plane, or over the rim" {
  above = center + vec2(0.0, -24.0)
  below = vec2(0.0, 16.0)
  expect uncovered([label_at(center), label_at(above)], [center]) == below
  expect uncovered([Placed { ..label_at(center), pole: center }], [center]) == vec2(0.0, -24.0)
  expect uncovered([Placed { ..label_at(center), avoids: [above] }], [center]) == below

  north = vec2(0.0, -radius)
  expect uncovered([label_at(center + north)], [center + north]) == north + below
}

test "with no clear space nearby, a label stays" {
  expect uncovered([label_at(center)], grid_around(center)) == vec2(0.0, 0.0)
}

const unmoved = vec2(0.0, 0.0)

test "of two labels that overlap, even by their borders, one moves" {
  apart = vec2(26.875, 0.0)
  touching = vec2(26.75, 0.0)
  expect separated([label_at(center), label_at(center + apart)], []) == [unmoved, apart]
  expect separated([label_at(center), label_at(center + touching)], [])
    == [vec2(-4.0, 0.0), touching]
}

test "with no clear space, a label covers dots instead of a label, and another plane last" {
  dots = grid_around(center)
  own = vec2(40.0, 0.0)
  first = Placed { ..label_at(center), choices: [center + own] }
  expect separated([first, label_at(center)], dots) == [own, unmoved]
  expect separated([Placed { ..first, avoids: [center + own] }, label_at(center)], dots)
    == [vec2(0.0, -24.0), unmoved]
  expect separated([Placed { ..first, avoids: dots }, label_at(center)], dots) == [own, unmoved]
}

test "of two labels, the one that has clear space moves" {
  hemmed_in = Placed { ..label_at(center), avoids: grid_around(center) }
  expect separated([hemmed_in, label_at(center)], []) == [unmoved, vec2(0.0, -24.0)]
}

// They fill all the room within reach of the center, and don't overlap.
fn packed_labels() -> List<Placed> {
  List.filled_by(81, at => label_at(center + vec2(F64(at % 9 - 4) * 27.0, F64(at / 9 - 4) * 22.0)))
}

test "with no room at all, labels stay on each other" {
  labels = packed_labels() + [label_at(center)]
  expect separated(labels, []) == labels.map(label => label.spot - center)
}

type Offset = Int where -100 <= it <= 100

test "a label that covers nothing stays, and one that moves ends near, and off the others" (
  spots: List<(Offset, Offset)>,
  dot_spots: List<(Offset, Offset)>,
) {
  placed = spots.map(((x, y)) => label_at(center + vec2(F64(x), F64(y))))
  dots = dot_spots.map(((x, y)) => center + vec2(F64(x), F64(y)))
  before = placed.map(it => tag_outline(it.spot, "F1"))
  after = separated(placed, dots).map(offset => tag_outline(center + offset, "F1"))
  for at, was in before {
    if after[at] == was { continue }
    expect dots.any(dot => was.gap_to(dot) < 4.0)
      or (before[..at] + before[at + 1..]).any(it => was.gap_between(it) < 0.8)
    expect (after[at].middle - was.middle).length() <= 88.0
    expect (after[..at] + after[at + 1..]).all(it => after[at].gap_between(it) >= 2.0)
  }
}
