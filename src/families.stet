// Sorts faults into families. A fault is known by its *row*: its position in the survey, from 0,
// and so in the lists of poles and origins.
part proofs/families

import ./average { Average, average_ignores_order }
import ./origins { Origin }
import ./sphere { Pole }

// `members` and `scattered` hold rows.
pub data Family { origin: Origin, members: List<Int>, average: Average }
pub data Grouping { families: List<Family>, scattered: List<Int> }

pub type MinSize = Int where it >= 1

pub spec fn times_listed(grouping: Grouping, row: Int) -> Int {
  grouping.families.sum(family => family.members.count_of(row)) + grouping.scattered.count_of(row)
}

// Whether a family's average plane and spread are those of its own members' poles.
pub spec fn has_own_average(family: Family, poles: [Pole]) -> Bool {
  if not every member in family.members { 0 <= member < poles.size } { return false }
  own = family.members.map(member => poles[member])
  own.size > 0 and Average.of(own) returns _ and identical(family.average, Average.of(own))
}

// Origins break ties of size, so that the order of the poles never does.
pub spec fn is_largest_first(families: [Family]) -> Bool {
  every later in 0..families.size {
    every earlier in 0..later { families[earlier].rank().is_above(families[later].rank()) }
  }
}

// All that decides a family's number.
spec data Rank { size: Int, origin: Origin }

spec fn Family.rank(self) -> Rank { Rank { size: @members.size, origin: @origin } }

spec fn Rank.is_above(self, other: Rank) -> Bool {
  @size > other.size or @size == other.size and @origin.comes_before(other.origin)
}

// The rows that have this origin, in order.
pub spec fn under(origin: Origin, origins: [Origin?]) -> [Int] {
  claim every row: Int {
    result.has(row) == (0 <= row < origins.size and origins[row] == origin)
  }

  claim every row in result { 0 <= row < origins.size }

  if origins.is_empty() { return [] }
  last = origins.size - 1
  if origins[last] == origin {
    under(origin, origins[..last]) + [last]
  } else {
    under(origin, origins[..last])
  }
}

// Makes a family, largest first, for each origin that has at least `min_size` rows.
pub fn group(poles: [Pole], origins: [Origin?], min_size: MinSize) -> Grouping {
  require origins.size == poles.size

  // Each row is in one family or is scattered, and nothing else is listed.
  claim every row: Int {
    times_listed(result, row) == if 0 <= row < poles.size { 1 } else { 0 }
  }

  claim every family in result.families { family.members.size >= min_size }
  claim every family in result.families { has_own_average(family, poles) }

  claim is_largest_first(result.families)

  // A family is all the rows under its origin, and every origin with enough rows has a family.
  claim every family in result.families { family.members == under(family.origin, origins) }
  claim every origin: Origin {
    if under(origin, origins).size >= min_size {
      any family in result.families { family.origin == origin }
    }
  }

  (candidates, strays) = split_by_origin(origins)
  var families = List<Family>(), scattered = strays
  for at, candidate in candidates {
    invariant every row: Int {
      families.sum(family => family.members.count_of(row))
          + scattered.count_of(row)
          + candidates[at..].sum(rest => rest.members.count_of(row))
        == if 0 <= row < poles.size { 1 } else { 0 }
    }

    invariant every k, family in families {
      family.origin == candidates[k].origin and family.members == candidates[k].members
    }

    invariant every k in families.size..at { candidates[k].members.size < min_size }

    if candidate.members.size >= min_size {
      prove families.size == at by { prove candidates[families.size].members.size >= min_size }
      average = Average.of(candidate.members.map(member => poles[member]))
      families.push(Family { origin: candidate.origin, members: candidate.members, average })
    } else {
      scattered.extend(candidate.members)
    }
  }

  scattered.sort()
  Grouping { families, scattered }
}

// The rows under one origin, which are a family if there are enough of them.
data Candidate { origin: Origin, members: List<Int> }

fn Candidate.comes_before(self, other: Candidate) -> Bool {
  if @members.size == other.members.size { return @origin.comes_before(other.origin) }
  @members.size > other.members.size
}

// Returns each origin's candidate, largest first, and the rows that have no origin.
fn split_by_origin(origins: [Origin?]) -> (List<Candidate>, List<Int>) {
  claim every row: Int {
    result.0.sum(candidate => candidate.members.count_of(row)) + result.1.count_of(row)
      == if 0 <= row < origins.size { 1 } else { 0 }
  }

  claim are_candidates_of(result.0, origins)
  claim every later in 0..result.0.size {
    every earlier in 0..later { result.0[earlier].comes_before(result.0[later]) }
  }

  var candidates = List<Candidate>(), scattered = List<Int>()
  for row, origin in origins {
    invariant every other: Int {
      candidates.sum(candidate => candidate.members.count_of(other)) + scattered.count_of(other)
        == if 0 <= other < row { 1 } else { 0 }
    }

    // Each origin so far has one candidate, with all of its rows so far.
    invariant are_candidates_of(candidates, origins[..row])

    if origin is some(known) {
      add_member(edit candidates, known, row)
    } else {
      scattered.push(row)
    }
  }

  candidates.sort_with((a, b) => a.comes_before(b))
  (candidates, scattered)
}

// Whether there's exactly one candidate for each origin, which has all of its rows.
spec fn are_candidates_of(candidates: [Candidate], origins: [Origin?]) -> Bool {
  (every candidate in candidates { candidate.members == under(candidate.origin, origins) })
    and (every a in 0..candidates.size {
      every b in 0..a { candidates[a].origin != candidates[b].origin }
    })
    and every origin: Origin {
      under(origin, origins).is_empty()
        or any candidate in candidates { candidate.origin == origin }
    }
}

fn add_member(edit candidates: List<Candidate>, origin: Origin, row: Int) {
  match candidates.find_where(candidate => candidate.origin == origin) {
    some(at) => candidates[at].members.push(row)
    none => candidates.push(Candidate { origin, members: [row] })
  }
}
