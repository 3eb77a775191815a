test "labels take the first free spot, then one on a dot, before they cover each other" {
  spots = [vec2(0.0, 0.0), vec2(100.0, 0.0), vec2(200.0, 0.0)]
  var layout = Layout { dots: [spots[0]], labels: [] }
  expect layout.place(spots) == spots[1]
  expect layout.place(spots) == spots[2]
  expect layout.place(spots) == spots[0]
}

// It's 26 pixels wide and 19 high.
fn label_at(spot: Vec2<F64>) -> Label {
  Label { words: "F1", fill: "white", color: "black", spot, choices: [] }
}

// Where the first label ends up, from the center of the net.
fn uncovered(take labels: List<Label>, dots: [Vec2<F64>]) -> Vec2<F64> {
  uncover(edit labels, dots, 4.0)
  labels[0].spot - center
}

test "a label moves only if it covers part of a dot, and no farther than it needs to" {
  expect uncovered([label_at(center)], [center + vec2(17.1, 0.0)]) == vec2(0.0, 0.0)
  expect uncovered([label_at(center)], [center + vec2(16.9, 0.0)]) == vec2(-4.0, 0.0)
  expect uncovered([label_at(center)], [center]) == vec2(0.0, -16.0)
}

test "a label stays on its own line, if there's room nearby" {
  far = center + vec2(100.0, 0.0)
  near = center + vec2(40.0, 0.0)
  expect uncovered([Label { ..label_at(center), choices: [far, near] }], [center]) == near - center
  expect uncovered([Label { ..label_at(center), choices: [far] }], [center]) == vec2(0.0, -16.0)
}

test "a label doesn't move onto another, onto an average pole or a plane, or over the rim" {
  above = center + vec2(0.0, -24.0)
  below = vec2(0.0, 16.0)
  expect uncovered([label_at(center), label_at(above)], [center]) == below
  expect uncovered([Label { ..label_at(center), pole: center }], [center]) == vec2(0.0, -24.0)
  expect uncovered([Label { ..label_at(center), avoids: [above] }], [center]) == below

  north = vec2(0.0, -radius)
  expect uncovered([label_at(center + north)], [center + north]) == north + below
}

test "with no clear space nearby, a label stays" {
  expect uncovered([label_at(center)], grid_around(center)) == vec2(0.0, 0.0)
}
