// Made-up faults, for the other tests.
import ./sphere { Plane, Pole }

// Generated floats are mostly extreme, so tests draw whole degrees, as a field compass reads.
pub type WholeAzimuth = Int where 0 <= it <= 360
pub type WholeDip = Int where 0 <= it <= 90
pub data Reading { dip_direction: WholeAzimuth, dip: WholeDip }

pub fn Reading.pole(self) -> Pole { pole(@dip_direction, @dip) }

pub fn pole(dip_direction: Int, dip: Int) -> Pole {
  Plane { dip_direction: F64(dip_direction.floor_mod(360)), dip: F64(dip) }.pole()
}
