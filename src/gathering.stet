// Gives the near misses to their families, once those are settled.
part proofs/gathering

import ./families { Family, MinSize, under }
import ./origins { Origin, respects_cones }
import ./sets { NamedSet }
import ./sphere { Pole, without_float_error }

pub type Reach = Int where 1 <= it <= 45  // in degrees, from a family's average plane

// Returns each pole's origin after gathering. `settled` has the families that `origins` made.
pub fn reassign(
  poles: [Pole],
  origins: [Origin?],
  settled: [Family],
  sets: [NamedSet],
  reach: Reach,
) -> List<Origin?> {
  require origins.size == poles.size

  claim follows_rules(result, poles, origins, Round { settled, sets, reach })

  // No pole is gathered across the edge of a cone.
  claim every row, pole in poles {
    if result[row] is some(origin) and origins[row] != origin { respects_cones(origin, pole, sets) }
  }

  List.filled_by(poles.size, row => {
    is_member = settled.any(family => origins[row] == family.origin)
    if is_member { origins[row] } else { nearest_family(poles[row], settled, sets, reach) }
  })
}

// The origin of the nearest family that this pole can join, unless several tie.
fn nearest_family(pole: Pole, settled: [Family], sets: [NamedSet], reach: Reach) -> Origin? {
  claim every origin: Origin {
    (result == origin) == is_nearest(origin, pole, Round { settled, sets, reach })
  }

  choices =
    settled.filter_map(family => (family.origin, try angle_to_join(pole, family, sets, reach)))
  (nearest, least) = try choices.min_by(((_, angle)) => angle)
  is_tied = choices.any(((origin, angle)) => origin != nearest and angle == least)
  if is_tied { none } else { nearest }
}

// A pole's angle to a family's average plane, if it can join that family.
fn angle_to_join(pole: Pole, family: Family, sets: [NamedSet], reach: Reach) -> F64? {
  average = try family.average.pole
  angle = without_float_error(average.angle_to(pole))
  if angle <= F64(reach) and family.origin.admits(pole, sets) { angle } else { none }
}

// What every pole is judged against.
pub spec data Round { settled: List<Family>, sets: List<NamedSet>, reach: Reach }

pub spec fn follows_rules(
  reassigned: [Origin?],
  poles: [Pole],
  origins: [Origin?],
  round: Round,
) -> Bool {
  reassigned.size == poles.size
    and origins.size == poles.size
    and every row, pole in poles { is_choice(reassigned[row], pole, origins[row], round) }
}

// A family's member stays in it, and any other pole goes to the nearest family that it can join.
spec fn is_choice(given: Origin?, pole: Pole, had: Origin?, round: Round) -> Bool {
  if has_family(had, round.settled) { return given == had }
  every origin: Origin { (given == origin) == is_nearest(origin, pole, round) }
}

spec fn has_family(origin: Origin?, all: [Family]) -> Bool {
  any family in all { origin == family.origin }
}

// Whether a pole can join this origin's family, and any other that it can join is farther away.
spec fn is_nearest(origin: Origin, pole: Pole, round: Round) -> Bool {
  any family in round.settled {
    family.origin == origin and can_join(pole, family, round) and every other in round.settled {
      if other.origin != origin and can_join(pole, other, round) { is_nearer(pole, family, other) }
    }
  }
}

spec fn can_join(pole: Pole, family: Family, round: Round) -> Bool {
  is_near(pole, family, round.reach) and respects_cones(family.origin, pole, round.sets)
}

spec fn is_near(pole: Pole, family: Family, reach: Reach) -> Bool {
  family.average.pole is some(average) and average.angle_to(pole).round_to(8) <= F64(reach)
}

spec fn is_nearer(pole: Pole, family: Family, other: Family) -> Bool {
  family.average.pole is some(near)
    and other.average.pole is some(far)
    and near.angle_to(pole).round_to(8) < far.angle_to(pole).round_to(8)
}
