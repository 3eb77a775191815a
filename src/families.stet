// Sorts poles into families. A pole is known by its position in the list that was given.
import ./average { Average }
import ./sphere { Pole }

pub data Family { members: List<Int>, average: Average }
pub data Grouping { families: List<Family>, scattered: List<Int> }

pub type MinSize = Int where it >= 1

pub spec fn times_listed(grouping: Grouping, pole: Int) -> Int {
  grouping.families.sum(family => family.members.count_of(pole)) + grouping.scattered.count_of(pole)
}

pub spec fn is_largest_first(families: [Family]) -> Bool {
  every at in 1..families.size { families[at - 1].members.size >= families[at].members.size }
}

// Makes a family, largest first, of each set of at least `min_size` poles that share a peak.
pub fn group(poles: [Pole], peaks: [Int?], min_size: MinSize) -> Grouping {
  require peaks.size == poles.size

  // Each pole is in one family or is scattered, and nothing else is listed.
  claim every pole: Int {
    times_listed(result, pole) == if 0 <= pole < poles.size { 1 } else { 0 }
  }

  claim every family in result.families { family.members.size >= min_size }
  claim every family in result.families {
    every member in family.members { 0 <= member < poles.size }
  }

  claim every family in result.families {
    identical(family.average, Average.of(family.members.map(member => poles[member])))
  }

  claim is_largest_first(result.families)

  var by_peak = List<PeakMembers>(), scattered = List<Int>()
  for pole, peak in peaks {
    invariant every other: Int {
      by_peak.sum(set => set.members.count_of(other)) + scattered.count_of(other)
        == if 0 <= other < pole { 1 } else { 0 }
    }

    if peak is some(number) { add_member(edit by_peak, number, pole) } else { scattered.push(pole) }
  }

  // Peaks break ties of size, so that the order of the poles never does.
  by_peak.sort_by(set => (-set.members.size, set.peak))

  var families = List<Family>()
  for at, set in by_peak {
    invariant every pole: Int {
      families.sum(family => family.members.count_of(pole))
          + scattered.count_of(pole)
          + by_peak[at..].sum(rest => rest.members.count_of(pole))
        == if 0 <= pole < poles.size { 1 } else { 0 }
    }

    if set.members.size >= min_size {
      average = Average.of(set.members.map(member => poles[member]))
      families.push(Family { members: set.members, average })
    } else {
      scattered.extend(set.members)
    }
  }

  scattered.sort()
  Grouping { families, scattered }
}

data PeakMembers { peak: Int, members: List<Int> }

fn add_member(edit sets: List<PeakMembers>, peak: Int, pole: Int) {
  match sets.find_where(set => set.peak == peak) {
    some(at) => sets[at].members.push(pole)
    none => sets.push(PeakMembers { peak, members: [pole] })
  }
}
