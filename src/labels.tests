test "labels take the first free spot, then one on a dot, before they cover each other" {
  spots = [vec2(0.0, 0.0), vec2(100.0, 0.0), vec2(200.0, 0.0)]
  var layout = Layout { dots: [spots[0]], labels: [] }
  expect layout.place(spots) == spots[1]
  expect layout.place(spots) == spots[2]
  expect layout.place(spots) == spots[0]
}
