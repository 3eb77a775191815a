// All that's worked out from a survey. The plot and the report only show it.
part proofs/analysis

import ./average { Average }
import ./density { Density, Radius, density_ignores_order }
import ./families { Family, Grouping, MinSize, has_own_average, is_largest_first, times_listed }
import ./faults { Fault }
import ./gathering { Reach, adds_only_near, keeps_families }
import ./origins { Origin, respects_cones }
import ./peaks
import ./sets { NamedSet }
import ./sphere { Pole }

// The angle between two families' average planes. A family is known by its position.
pub data Angle { first: Int, second: Int, degrees: F64 }

// A named set with too few faults for a family.
pub data SmallSet { name: Text, size: Int }

pub data Analysis {
  faults: List<Fault>,  // a fault's position here is called its row
  sets: List<NamedSet>,
  density: Density,
  grouping: Grouping,
  gathered: Set<Int>,  // the rows that are in a family only because they were gathered
  angles: List<Angle>,
  small_sets: List<SmallSet>,
}

pub fn analyze(
  faults: [Fault],
  radius: Radius,
  min_size: MinSize,
  sets: [NamedSet] = [],
  gather: Reach? = none,
) -> Analysis {
  require faults.size > 0

  // Every fault is in one family or is scattered, and nothing else is listed.
  claim identical(result.faults[..], faults)
  claim every row: Int {
    times_listed(result.grouping, row) == Int(0 <= row < faults.size)
  }

  claim every family in result.grouping.families { family.members.size >= min_size }
  claim is_largest_first(result.grouping.families)

  // A named family has only faults that its cone holds, and a found one has none that any cone
  // does.
  claim identical(result.sets[..], sets)
  claim every family in result.grouping.families {
    every row, pole in poles_of(faults) {
      if family.members.has(row) { respects_cones(family.origin, pole, sets) }
    }
  }

  // A family's average plane and spread come from its own faults, and the density from all of them.
  claim every family in result.grouping.families { has_own_average(family, poles_of(faults)) }
  claim identical(result.density, Density(poles_of(faults), radius))

  // No angle is given to a diffuse family. Every other pair has one, which is between their planes.
  claim every angle in result.angles { joins_averages(angle, result.grouping.families) }
  claim has_each_pair_once(result.angles, result.grouping.families)

  // This is what `analysis_ignores_order` and `gathering_only_adds` build on.
  claim is_analysis(result, radius, min_size, gather)

  poles = poles_of(faults)
  density = Density(poles, radius)
  assigned = origins.assign(poles, peaks.assign(poles, density), sets)
  var grouping = families.group(poles, assigned, min_size), gathered = Set<Int>()
  if gather is some(reach) {
    reassigned = gathering.reassign(poles, assigned, grouping.families, sets, reach)
    gathered = Set.of(grouping.scattered.filter(row => reassigned[row] is not none))
    grouping = families.group(poles, reassigned, min_size)
  }

  Analysis {
    faults,
    sets,
    density,
    grouping,
    gathered,
    angles: angles_between(grouping.families),
    small_sets: too_small(sets, assigned, min_size),
  }
}

fn too_small(sets: [NamedSet], assigned: [Origin?], min_size: MinSize) -> List<SmallSet> {
  var small = List<SmallSet>()
  for set in sets {
    size = assigned.count(origin => origin is some(:named(name)) and name == set.name)
    if size < min_size { small.push(SmallSet { name: set.name, size }) }
  }

  small.sorted_by(set => set.name)
}

// The order of the rows and of the sets changes no family's number, members, plane or spread.
pub proof fn analysis_ignores_order(
  faults: [Fault],
  shuffled: [Fault],
  sets: [NamedSet],
  reordered: [NamedSet],
  radius: Radius,
  min_size: MinSize,
  gather: Reach?,
) {
  require faults.size > 0, is_permutation(faults, shuffled), is_permutation(sets, reordered)

  claim if analyze(faults, radius, min_size, sets, gather) returns before
      and analyze(shuffled, radius, min_size, reordered, gather) returns after {
    have_same_families(before, after)
  }

  if analyze(faults, radius, min_size, sets, gather) returns before
      and analyze(shuffled, radius, min_size, reordered, gather) returns after {
    same_families(before, after, radius, min_size, gather)
  }
}

spec fn have_same_families(before: Analysis, after: Analysis) -> Bool {
  others = after.grouping.families
  before.grouping.families.size == others.size and every at, family in before.grouping.families {
    family.origin == others[at].origin
      and identical(family.average, others[at].average)
      and every row, fault in before.faults {
        every new_row, moved in after.faults {
          if identical(fault, moved) { family.members.has(row) == others[at].members.has(new_row) }
        }
      }
  }
}

// Compared with a run that doesn't gather, no family is made or removed or loses a fault, and each
// new member is within reach of the plane that its family had.
pub proof fn gathering_only_adds(
  faults: [Fault],
  radius: Radius,
  min_size: MinSize,
  sets: [NamedSet],
  reach: Reach,
) {
  require faults.size > 0

  claim if analyze(faults, radius, min_size, sets) returns before
      and analyze(faults, radius, min_size, sets, reach) returns after {
    keeps_families(before.grouping.families, after.grouping.families)
      and adds_only_near(before.grouping.families, after.grouping.families, poles_of(faults), reach)
  }

  if analyze(faults, radius, min_size, sets) returns before
      and analyze(faults, radius, min_size, sets, reach) returns after {
    grown_families(before, after, radius, min_size, reach)
  }
}

fn poles_of(faults: [Fault]) -> List<Pole> {
  claim result.size == faults.size
  claim every fault in faults { fault.plane.standard_pole() returns _ }
  claim every row, fault in faults { identical(result[row], fault.plane.standard_pole()) }

  faults.map(fault => fault.plane.standard_pole())
}

spec fn joins_averages(angle: Angle, all: [Family]) -> Bool {
  0 <= angle.first < angle.second < all.size
    and all[angle.first].average.pole is some(from)
    and all[angle.second].average.pole is some(to)
    and identical(angle.degrees, from.angle_to(to))
}

spec fn times_joined(angles: [Angle], first: Int, second: Int) -> Int {
  angles.count(angle => angle.first == first and angle.second == second)
}

spec fn is_averaged_pair(all: [Family], first: Int, second: Int) -> Bool {
  0 <= first < second < all.size
    and all[first].average.pole is not none
    and all[second].average.pole is not none
}

spec fn has_each_pair_once(angles: [Angle], all: [Family]) -> Bool {
  every a: Int {
    every b: Int {
      times_joined(angles, a, b) == Int(is_averaged_pair(all, a, b))
    }
  }
}

fn angles_between(all: [Family]) -> List<Angle> {
  claim every angle in result { joins_averages(angle, all) }
  claim has_each_pair_once(result, all)

  var angles = List<Angle>()
  for first in 0..all.size {
    from = all[first].average.pole else continue
    for second in first + 1..all.size {
      invariant every a: Int {
        every b: Int {
          times_joined(angles, a, b)
            == Int(is_averaged_pair(all, a, b) and (a < first or a == first and b < second))
        }
      }

      to = all[second].average.pole else continue
      angles.push(Angle { first, second, degrees: from.angle_to(to) })
    }
  }

  angles
}

// The families that have an average plane, each by its position and with that plane's pole.
pub fn Analysis.averages(self) -> List<(Int, Pole)> {
  spec all = @grouping.families
  claim every found in result {
    0 <= found.0 < all.size and identical(all[found.0].average.pole, some(found.1))
  }

  claim every at in 1..result.size { result[at - 1].0 < result[at].0 }
  claim result.size == all.count(family => family.average.pole is not none)

  var found = List<(Int, Pole)>()
  for position, family in @grouping.families {
    if family.average.pole is some(pole) { found.push((position, pole)) }
  }

  found
}
