import ./samples { pole }

test "the mesh has no edge: every node has close neighbors, which lead back to it" {
  mesh = Mesh()
  expect mesh.poles.size == 12 * half_side * half_side + 1
  for node, neighbors in mesh.neighbors {
    expect neighbors.size >= 6
    for neighbor in neighbors {
      expect 0.5 < mesh.poles[node].angle_to(mesh.poles[neighbor]) < 2.5
      expect mesh.neighbors[neighbor].has(node)
    }
  }
}

test "every compass reading is close to its node" {
  mesh = Mesh()
  for direction in 0..360 {
    for dip in 0..=90 {
      expect mesh.poles[mesh.node_of(pole(direction, dip))].angle_to(pole(direction, dip)) < 1.2
    }
  }
}

test "a vertical fault has the same node from either side" {
  mesh = Mesh()
  for direction in 0..180 {
    expect mesh.node_of(pole(direction, 90)) == mesh.node_of(pole(direction + 180, 90))
  }
}
