// Made-up faults, for the other tests.
import random
import vectors { vec3 }
import ./faults { Fault }
import ./sets { Cone, NamedSet }
import ./sphere { Plane, Pole }

// Generated floats are mostly extreme, so tests draw whole degrees, as a field compass reads.
pub type WholeAzimuth = Int where 0 <= it <= 360
pub type WholeDip = Int where 0 <= it <= 90
pub data Reading { dip_direction: WholeAzimuth, dip: WholeDip }

pub fn Reading.pole(self) -> Pole { pole(@dip_direction, @dip) }

pub fn pole(dip_direction: Int, dip: Int) -> Pole {
  Plane { dip_direction: F64(dip_direction.floor_mod(360)), dip: F64(dip) }.pole()
}

pub fn set(name: Str, dip_direction: Int, dip: Int, cone: Cone) -> NamedSet {
  plane = Plane { dip_direction: F64(dip_direction.floor_mod(360)), dip: F64(dip) }
  NamedSet { name, pole: plane.standard_pole(), cone }
}

// A spiral that gives each pole an equal share of the hemisphere.
pub fn evenly_spread(count: Size) -> List<Pole> {
  List.filled_by(count, step => {
    down = (F64(step) + 0.5) / F64(count)
    Plane {
      dip_direction: (F64(step) * 137.507764).floor_mod(360.0),
      dip: down.acos().to_degrees(),
    }.pole()
  })
}

// Poles that stray from the center by `deviation` degrees along each axis, as a standard deviation.
pub fn cluster(edit rng: random.Rng, center: Pole, deviation: F64, count: Size) -> List<Pole> {
  List.filled_by(count, _ => {
    Pole.along(
      center.unit + vec3(rng.normal(), rng.normal(), rng.normal()).scale(deviation.to_radians())
    )
  })
}

// Poles that are equally likely to have any direction.
pub fn noise(edit rng: random.Rng, count: Size) -> List<Pole> {
  List.filled_by(count, _ => Pole.along(vec3(rng.normal(), rng.normal(), rng.normal())))
}

// Steep faults with any strike, as around a caldera.
pub fn ring(edit rng: random.Rng, count: Size) -> List<Pole> {
  List.filled_by(count, _ => pole(rng.below(360), rng.between(72, 90)))
}

// The faults are named f0, f1 and so on.
pub fn named(planes: [Plane]) -> List<Fault> {
  List.filled_by(planes.size, at => Fault { name: "f{at}", plane: planes[at] })
}

pub fn faults_of(poles: [Pole]) -> List<Fault> { named(poles.map(it => it.plane())) }

// Faults with one dip, in evenly spaced directions. Their symmetry makes ties, which random
// clusters never do.
pub data Fan { first: Reading, is_vertical: Bool, step: FanStep, counts: FanCounts }
pub type FanStep = Int where 1 <= it <= 60
pub type FanCount = Int where 1 <= it <= 9
pub type FanCounts = List<FanCount> where 1 <= it.size <= 8

fn Fan.planes(self) -> List<Plane> {
  dip = if @is_vertical { 90.0 } else { F64(@first.dip) }
  var planes = List<Plane>()
  for at, count in @counts {
    dip_direction = F64((@first.dip_direction + at * @step) % 360)
    planes.grow_by(count, Plane { dip_direction, dip })
  }

  planes
}

pub type WholeRadius = Int where 5 <= it <= 45
pub type SmallMinSize = Int where 1 <= it <= 12
pub type Clusters = List<Reading> where it.size <= 5

// A run with any options, on two fans, some random clusters and a few strays.
pub data Survey {
  fans: [Fan; 2],
  clusters: Clusters,
  seed: u16,
  radius: WholeRadius,
  min_size: SmallMinSize,
}

pub fn Survey.faults(self) -> List<Fault> {
  var rng = random.new(@seed)
  var poles = noise(edit rng, 2 * @clusters.size)
  for center in @clusters {
    poles.extend(cluster(edit rng, center.pole(), F64(@radius) / 4.0, 15))
  }

  named(@fans.flat_map(fan => fan.planes()) + poles.map(it => it.plane()))
}

// Up to five sets, each a few whole degrees from a fault. Those near a fan overlap, tie, and have
// faults on their edges.
pub fn Survey.sets(self) -> List<NamedSet> {
  var rng = random.new(@seed)
  faults = @faults()
  ["m", "Z", "é", "a", "b"].first_items(rng.between(1, 6)).map(name => {
    near = faults[rng.below(faults.size)].plane
    direction = near.dip_direction.to_int() else panic("it's an angle")
    dip = near.dip.to_int() else panic("it's an angle")
    set(name, direction + 2 * rng.below(3) - 2, dip, [1, 2, 5, 10, 20, 45][rng.below(6)])
  })
}

// A diffuse family, and then five with planes. So no family's position among those with a plane is
// its position among them all, and some of their arcs cross the rim. It needs a radius of 10°.
pub fn crowded() -> List<Fault> {
  var poles = List.filled_by(180, step => pole(step, 90))
  for at, center in [pole(10, 62), pole(185, 55), pole(95, 40), pole(280, 8), pole(300, 50)] {
    poles.grow_by(20 - at, center)
  }

  faults_of(poles + [pole(240, 45)])
}

// Five poles each, for more families than there are colors or rows of angles. They need a radius of
// 5°.
pub fn twelve_families() -> List<Pole> { List.filled_by(60, at => pole(at / 5 * 30, 50)) }
