// Gives the near misses to their families, once those are settled.
import ./families { Family }
import ./origins { Origin }
import ./sets { NamedSet }
import ./sphere { Pole }

pub type Reach = Int where 1 <= it <= 45  // in degrees, from a family's average plane

// Returns each pole's origin after gathering. `settled` has the families that `origins` made.
pub fn reassign(
  poles: [Pole],
  origins: [Origin?],
  settled: [Family],
  sets: [NamedSet],
  reach: Reach,
) -> List<Origin?> {
  require origins.size == poles.size

  List.filled_by(poles.size, at => {
    is_member = settled.any(family => origins[at] == family.origin)
    if is_member { origins[at] } else { nearest_family(poles[at], settled, sets, reach) }
  })
}

// The origin of the nearest family that this pole can join, unless several tie.
fn nearest_family(pole: Pole, settled: [Family], sets: [NamedSet], reach: Reach) -> Origin? {
  choices =
    settled.filter_map(family => (family.origin, try angle_to_join(pole, family, sets, reach)))
  (nearest, least) = try choices.min_by(((_, angle)) => angle)
  is_tied = choices.any(((origin, angle)) => origin != nearest and angle == least)
  if is_tied { none } else { nearest }
}

// A pole's angle to a family's average plane, if it can join that family.
fn angle_to_join(pole: Pole, family: Family, sets: [NamedSet], reach: Reach) -> F64? {
  average = try family.average.pole

  // It's rounded, or the floats' errors would decide a tie, and whether the very edge is in reach.
  angle = average.angle_to(pole).round_to(8)
  if angle <= F64(reach) and family.origin.admits(pole, sets) { angle } else { none }
}
