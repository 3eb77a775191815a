// A mesh over all the directions that a pole can have, with no rim.
//
// Its nodes are the whole-number points on a cube's surface, blown out onto the sphere. Opposite
// points are one node, so a walk that reaches the rim carries on from the other side.
import math { pi }
import vectors { vec3 }
import ./sphere { Pole }

const half_side = 32  // This puts the nodes about 1.4° apart.
const step_angle = pi / 4.0 / F64(half_side)

type Coordinate = Int where -half_side <= it <= half_side
data Point { x: Coordinate, y: Coordinate, z: Coordinate }

fn Point.opposite(self) -> Point { Point { x: -@x, y: -@y, z: -@z } }

// Picks the one of a point and its opposite that stands for both.
fn Point.folded(self) -> Point {
  claim result == self or result == @opposite()

  if (@z, @y, @x) >= (0, 0, 0) { self } else { @opposite() }
}

// Opposite points are the same node, even on the rim itself.
claim every point: Point { point.folded() == point.opposite().folded() }

// A step stays on one face, or it could skip the nodes along an edge of the cube.
fn Point.adjacent(self) -> List<Point> {
  surface_within(self, 1).filter(near => near != self and @shares_face_with(near))
}

fn Point.shares_face_with(self, other: Point) -> Bool {
  [@x + other.x, @y + other.y, @z + other.z].any(sum => sum.abs() == 2 * half_side)
}

fn Point.pole(self) -> Pole {
  Pole.along(vec3(F64(@x), F64(@y), F64(@z)).map(steps => (steps * step_angle).tan()))
}

// A node is known by its position in `poles` and `neighbors`.
pub type Mesh {
  pub readonly poles: List<Pole>,
  pub readonly neighbors: List<List<Int>>,
  nodes: Map<Point, Int>,
}

pub fn Mesh.new() -> Mesh {
  var nodes = Map<Point, Int>()
  for point in surface_within(Point { x: 0, y: 0, z: 0 }, half_side) {
    if point == point.folded() { nodes[point] = nodes.size }
  }

  points = nodes.keys()
  neighbors = points.map(point => point.adjacent().map(near => node_at(nodes, near)))
  Mesh { poles: points.map(point => point.pole()), neighbors, nodes }
}

// Returns the node whose cell a pole is in.
pub fn Mesh.node_of(self, pole: Pole) -> Int {
  on_cube = pole.unit.scale(1.0 / pole.unit.max_abs_component())
  node_at(@nodes, Point { x: steps_to(on_cube.x), y: steps_to(on_cube.y), z: steps_to(on_cube.z) })
}

fn steps_to(tangent: F64) -> Coordinate {
  (tangent.atan() / step_angle).round().to_int(-half_side, half_side) else panic("it's on the cube")
}

fn node_at(nodes: Map<Point, Int>, point: Point) -> Int {
  nodes.get(point.folded()) else panic("every point on the surface is a node")
}

// The points on the cube's surface that are within `reach` of `center` along each axis.
fn surface_within(center: Point, reach: Int) -> List<Point> {
  var points = List<Point>()
  for x in center.x - reach..=center.x + reach {
    for y in center.y - reach..=center.y + reach {
      for z in center.z - reach..=center.z + reach {
        if max(x.abs(), max(y.abs(), z.abs())) == half_side { points.push(Point { x, y, z }) }
      }
    }
  }

  points
}
