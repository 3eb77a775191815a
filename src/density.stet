// How tightly poles cluster, measured on the sphere.
//
// The *count* at a point adds up the poles in a circle around it. A pole at the center counts as 1,
// and its weight fades to 0 at the edge (Vollmer's inverse-area-squared smoothing, 1995).
import ./sphere { Pole, in_fixed_order, order_is_fixed }

// The counting circle's radius, in degrees. A smaller one would fall between the nodes of the mesh
// on which families are found, and a larger one would blur planes at right angles together.
pub type Radius = F64 where 5.0 <= it <= 45.0

pub type Density {
  poles: List<Pole>,
  pub readonly radius: Radius,
  area: F64,  // the share of the hemisphere that the counting circle covers
}

pub fn Density.new(poles: [Pole], radius: Radius) -> Density {
  require poles.size > 0

  Density { poles: in_fixed_order(poles), radius, area: 1.0 - radius.to_radians().cos() }
}

pub proof fn density_ignores_order(poles: [Pole], shuffled: [Pole], radius: Radius) {
  require poles.size > 0, is_permutation(poles, shuffled)

  claim identical(Density(poles, radius), Density(shuffled, radius))

  order_is_fixed(poles, shuffled)
}

pub fn Density.count_at(self, point: Pole) -> F64 {
  edge = 1.0 - @area
  var total = 0.0
  for pole in @poles {
    depth = max(pole.alignment(point) - edge, 0.0)
    total += depth * depth
  }

  total / (@area * @area)
}

// The density as a multiple of what the same number of poles would give if they were evenly spread.
pub fn Density.at(self, point: Pole) -> F64 {
  // The average weight inside the circle is a third.
  @count_at(point) / (F64(@poles.size) * @area / 3.0)
}

// Over random samples, a count's variance is 3/5 of the count. So the standard error of its square
// root is this constant, whatever the count.
const root_error = 0.6.sqrt() / 2.0

// Moves a count up or down by a number of standard errors.
pub fn shifted(count: F64, errors: F64) -> F64 {
  max(count.sqrt() + errors * root_error, 0.0).powi(2)
}
