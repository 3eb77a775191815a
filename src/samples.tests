// Made-up faults, for the other tests.
import random
import vectors { vec3 }
import ./faults { Fault }
import ./sphere { Plane, Pole }

// Generated floats are mostly extreme, so tests draw whole degrees, as a field compass reads.
pub type WholeAzimuth = Int where 0 <= it <= 360
pub type WholeDip = Int where 0 <= it <= 90
pub data Reading { dip_direction: WholeAzimuth, dip: WholeDip }

pub fn Reading.pole(self) -> Pole { pole(@dip_direction, @dip) }

pub fn pole(dip_direction: Int, dip: Int) -> Pole {
  Plane { dip_direction: F64(dip_direction.floor_mod(360)), dip: F64(dip) }.pole()
}

// A spiral that gives each pole an equal share of the hemisphere.
pub fn evenly_spread(count: Size) -> List<Pole> {
  List.filled_by(count, step => {
    down = (F64(step) + 0.5) / F64(count)
    Plane {
      dip_direction: (F64(step) * 137.507764).floor_mod(360.0),
      dip: down.acos().to_degrees(),
    }.pole()
  })
}

// Poles that stray from the center by `deviation` degrees along each axis, as a standard deviation.
pub fn cluster(edit rng: random.Rng, center: Pole, deviation: F64, count: Size) -> List<Pole> {
  List.filled_by(count, _ => {
    Pole.along(
      center.unit + vec3(rng.normal(), rng.normal(), rng.normal()).scale(deviation.to_radians())
    )
  })
}

// Poles that are equally likely to have any direction.
pub fn noise(edit rng: random.Rng, count: Size) -> List<Pole> {
  List.filled_by(count, _ => Pole.along(vec3(rng.normal(), rng.normal(), rng.normal())))
}

// Steep faults with any strike, as around a caldera.
pub fn ring(edit rng: random.Rng, count: Size) -> List<Pole> {
  List.filled_by(count, _ => pole(rng.below(360), rng.between(72, 90)))
}

// The faults are named f0, f1 and so on.
pub fn faults_of(poles: [Pole]) -> List<Fault> {
  List.filled_by(poles.size, at => Fault { name: "f{at}", plane: poles[at].plane() })
}
