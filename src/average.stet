// The average direction of some poles.
import vectors { Vec3 }
import ./sphere { Pole, in_fixed_order, order_is_fixed, without_float_error }

pub const max_spread = 25.0  // in degrees

// `spread` is the root mean square of the poles' angles to the line that fits them best.
pub type Average { pub readonly spread: F64, pub readonly pole: Pole? }
  // Poles have an average direction exactly when they aren't too diffuse.
  claim (@pole is not none) == (@spread <= 25.0)

pub fn Average.of(poles: [Pole]) -> Average {
  require poles.size > 0

  // The spread that's judged is the one around the direction that's given.
  claim if result.pole is some(pole) {
    identical(result.spread, spread_around(pole, in_fixed_order(poles)))
  }

  sorted = in_fixed_order(poles)
  best = best_fit(sorted)
  spread = spread_around(best, sorted)
  Average { spread, pole: if spread <= max_spread { best } else { none } }
}

pub proof fn average_ignores_order(poles: [Pole], shuffled: [Pole]) {
  require poles.size > 0, is_permutation(poles, shuffled)

  claim if Average.of(poles) returns before and Average.of(shuffled) returns after {
    identical(before, after)
  }

  order_is_fixed(poles, shuffled)
}

fn spread_around(center: Pole, poles: [Pole]) -> F64 {
  var total = 0.0
  for pole in poles { total += pole.angle_to(center).powi(2) }
  without_float_error((total / F64(poles.size)).sqrt())
}

// A symmetric 3 by 3 matrix, by its rows.
data Tensor { x: Vec3<F64>, y: Vec3<F64>, z: Vec3<F64> }

// Returns the main eigenvector of the orientation tensor. Adding up the vectors themselves would
// let poles on opposite rims cancel, but the tensor is the same for a vector and its opposite.
fn best_fit(poles: [Pole]) -> Pole {
  // It's added up in batches, since the errors of one long sum would reach the eighth place.
  var tensor = Tensor.zero()
  for batch in poles.chunks(4096) {
    var sum = Tensor.zero()
    for pole in batch { sum.add(Tensor.of(pole.unit)) }
    tensor.add(sum)
  }

  // In a high power of the tensor, every row lies along the main eigenvector. Unlike iterating on
  // one vector, this has no first guess that could be at right angles to the answer.
  for _ in 0..40 { tensor = tensor.squared() }
  rows = [tensor.x, tensor.y, tensor.z]
  Pole.along(rows.max_by(row => row.length()) else panic("there are three rows"))
}

fn Tensor.zero() -> Tensor { Tensor { x: Vec3.zero(), y: Vec3.zero(), z: Vec3.zero() } }

fn Tensor.of(unit: Vec3<F64>) -> Tensor {
  Tensor { x: unit.scale(unit.x), y: unit.scale(unit.y), z: unit.scale(unit.z) }
}

fn Tensor.add(edit self, other: Tensor) {
  @x += other.x
  @y += other.y
  @z += other.z
}

// The result is divided by the square of the trace, so that it can't overflow or vanish.
fn Tensor.squared(self) -> Tensor {
  scale = 1.0 / (@x.x + @y.y + @z.z).powi(2)
  Tensor { x: @times(@x).scale(scale), y: @times(@y).scale(scale), z: @times(@z).scale(scale) }
}

fn Tensor.times(self, vector: Vec3<F64>) -> Vec3<F64> {
  Vec3 { x: @x.dot(vector), y: @y.dot(vector), z: @z.dot(vector) }
}
