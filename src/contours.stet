// Outlines the parts of the net where the density reaches a level, by marching squares.
import parallel
import vectors { Vec2, vec2 }
import ./density { Density }
import ./net { Curve }

// The samples are on a square grid that overhangs the net, so that contours are right up to the
// rim. Those furthest out are zero, which closes every contour. The plot clips the overhang.
const side = 201
const grid_reach = 1.05
const sampled_reach = 1.03

pub type Samples { values: List<F64> }

pub fn Samples.of(density: Density) -> Samples {
  values = parallel.filled_by(side * side, sample => {
    point = position(sample)
    if point.length() <= sampled_reach { density.at(net.pole_at(point)) } else { 0.0 }
  })

  Samples { values }
}

fn position(sample: Int) -> Vec2<F64> {
  vec2(F64(sample % side), F64(sample / side))
    .map(step => (2.0 * step / F64(side - 1) - 1.0) * grid_reach)
}

pub fn Samples.highest(self) -> F64 {
  @values.max_by(value => value) else panic("the grid isn't empty")
}

// Two neighboring samples that a contour runs between.
data Crossing { inside: Int, outside: Int }

// Returns closed curves. A point reaches the level if it's inside an odd number of them.
pub fn Samples.outline(self, level: F64) -> List<Curve> {
  require level > 0.0

  var links = @links(level), curves = List<Curve>()
  for start in links.keys() {
    var points = List<Vec2<F64>>(), crossing = start
    while links.swap_remove(crossing) is some(next) {
      points.push(@point_on(crossing, level))
      crossing = next
    }

    if not points.is_empty() { curves.push(Curve { points: points + [points[0]] }) }
  }

  curves
}

// Maps each crossing by which a contour enters a square to the one by which it leaves.
fn Samples.links(self, level: F64) -> Map<Crossing, Crossing> {
  var links = Map<Crossing, Crossing>()
  for row in 0..side - 1 {
    for column in 0..side - 1 {
      first = row * side + column
      corners = [first, first + 1, first + side + 1, first + side]
      for corner in 0..4 {
        entry = Crossing { inside: corners[corner], outside: corners[(corner + 1) % 4] }
        if @values[entry.inside] < level or @values[entry.outside] >= level { continue }

        // It leaves at the other end of this run of inside corners.
        var last = corner
        while @values[corners[(last + 3) % 4]] >= level { last = (last + 3) % 4 }
        links[entry] = Crossing { inside: corners[last], outside: corners[(last + 3) % 4] }
      }
    }
  }

  links
}

fn Samples.point_on(self, crossing: Crossing, level: F64) -> Vec2<F64> {
  high = @values[crossing.inside]
  low = @values[crossing.outside]
  position(crossing.inside).mix(position(crossing.outside), (high - level) / (high - low))
}
