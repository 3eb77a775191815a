// Sorts poles into families. A pole is known by its position in the list that was given.
part proofs/families

import ./average { Average, average_ignores_order }
import ./sphere { Pole }

pub data Family { peak: Int, members: List<Int>, average: Average }
pub data Grouping { families: List<Family>, scattered: List<Int> }

pub type MinSize = Int where it >= 1

pub spec fn times_listed(grouping: Grouping, pole: Int) -> Int {
  grouping.families.sum(family => family.members.count_of(pole)) + grouping.scattered.count_of(pole)
}

// Whether a family's average plane and spread are those of its own members' poles.
pub spec fn has_own_average(family: Family, poles: [Pole]) -> Bool {
  if not every member in family.members { 0 <= member < poles.size } { return false }
  own = family.members.map(member => poles[member])
  own.size > 0 and Average.of(own) returns _ and identical(family.average, Average.of(own))
}

// Peaks break ties of size, so that the order of the poles never does.
pub spec fn is_largest_first(families: [Family]) -> Bool {
  every later in 0..families.size {
    every earlier in 0..later { families[earlier].rank() < families[later].rank() }
  }
}

spec fn Family.rank(self) -> (Int, Int) { (-@members.size, @peak) }

// The poles that are in a peak's patch, in order.
pub spec fn under(peak: Int, peaks: [Int?]) -> [Int] {
  claim every pole: Int {
    result.has(pole) == (0 <= pole < peaks.size and peaks[pole] == peak)
  }

  if peaks.is_empty() { return [] }
  last = peaks.size - 1
  if peaks[last] == peak { under(peak, peaks[..last]) + [last] } else { under(peak, peaks[..last]) }
}

// Makes a family, largest first, of each set of at least `min_size` poles that share a peak.
pub fn group(poles: [Pole], peaks: [Int?], min_size: MinSize) -> Grouping {
  require peaks.size == poles.size

  // Each pole is in one family or is scattered, and nothing else is listed.
  claim every pole: Int {
    times_listed(result, pole) == if 0 <= pole < poles.size { 1 } else { 0 }
  }

  claim every family in result.families { family.members.size >= min_size }
  claim every family in result.families { has_own_average(family, poles) }

  claim is_largest_first(result.families)

  // A family is all the poles under its peak, and every peak with enough poles has a family.
  claim every family in result.families { family.members == under(family.peak, peaks) }
  claim every peak: Int {
    if under(peak, peaks).size >= min_size {
      any family in result.families { family.peak == peak }
    }
  }

  (by_peak, strays) = split_by_peak(peaks)
  var families = List<Family>(), scattered = strays
  for at, set in by_peak {
    invariant every pole: Int {
      families.sum(family => family.members.count_of(pole))
          + scattered.count_of(pole)
          + by_peak[at..].sum(rest => rest.members.count_of(pole))
        == if 0 <= pole < poles.size { 1 } else { 0 }
    }

    invariant every k, family in families {
      family.peak == by_peak[k].peak and family.members == by_peak[k].members
    }

    if set.members.size >= min_size {
      prove families.size == at by { prove by_peak[families.size].members.size >= min_size }
      average = Average.of(set.members.map(member => poles[member]))
      families.push(Family { peak: set.peak, members: set.members, average })
    } else {
      scattered.extend(set.members)
    }
  }

  scattered.sort()
  Grouping { families, scattered }
}

data PeakMembers { peak: Int, members: List<Int> }

fn PeakMembers.rank(self) -> (Int, Int) { (-@members.size, @peak) }

// Returns the poles under each peak, largest set first, and those that are under none.
fn split_by_peak(peaks: [Int?]) -> (List<PeakMembers>, List<Int>) {
  claim every pole: Int {
    result.0.sum(set => set.members.count_of(pole)) + result.1.count_of(pole)
      == if 0 <= pole < peaks.size { 1 } else { 0 }
  }

  claim are_sets_of(result.0, peaks)
  claim every later in 0..result.0.size {
    every earlier in 0..later { result.0[earlier].rank() < result.0[later].rank() }
  }

  var by_peak = List<PeakMembers>(), scattered = List<Int>()
  for pole, peak in peaks {
    invariant every other: Int {
      by_peak.sum(set => set.members.count_of(other)) + scattered.count_of(other)
        == if 0 <= other < pole { 1 } else { 0 }
    }

    // Each peak so far has one set, with all of its poles so far.
    invariant are_sets_of(by_peak, peaks[..pole])

    if peak is some(number) { add_member(edit by_peak, number, pole) } else { scattered.push(pole) }
  }

  by_peak.sort_by(set => set.rank())
  (by_peak, scattered)
}

// Whether there's exactly one set for each peak, which has all of its poles.
spec fn are_sets_of(sets: [PeakMembers], peaks: [Int?]) -> Bool {
  (every set in sets { set.members == under(set.peak, peaks) })
    and (every a in 0..sets.size {
      every b in 0..a { sets[a].peak != sets[b].peak }
    })
    and every peak: Int {
      under(peak, peaks).is_empty() or any set in sets { set.peak == peak }
    }
}

fn add_member(edit sets: List<PeakMembers>, peak: Int, pole: Int) {
  match sets.find_where(set => set.peak == peak) {
    some(at) => sets[at].members.push(pole)
    none => sets.push(PeakMembers { peak, members: [pole] })
  }
}
