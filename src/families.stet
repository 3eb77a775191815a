// Sorts poles into families. A pole is known by its position in the list that was given.
part proofs/families

import ./average { Average, average_ignores_order }
import ./origins { Origin, Rank }
import ./sphere { Pole }

pub data Family { origin: Origin, members: List<Int>, average: Average }
pub data Grouping { families: List<Family>, scattered: List<Int> }

pub type MinSize = Int where it >= 1

pub spec fn times_listed(grouping: Grouping, pole: Int) -> Int {
  grouping.families.sum(family => family.members.count_of(pole)) + grouping.scattered.count_of(pole)
}

// Whether a family's average plane and spread are those of its own members' poles.
pub spec fn has_own_average(family: Family, poles: [Pole]) -> Bool {
  if not every member in family.members { 0 <= member < poles.size } { return false }
  own = family.members.map(member => poles[member])
  own.size > 0 and Average.of(own) returns _ and identical(family.average, Average.of(own))
}

// Origins break ties of size, so that the order of the poles never does.
pub spec fn is_largest_first(families: [Family]) -> Bool {
  every later in 0..families.size {
    every earlier in 0..later { families[earlier].rank() < families[later].rank() }
  }
}

spec fn Family.rank(self) -> (Int, Rank) { (-@members.size, @origin.rank()) }

// The poles that have this origin, in order.
pub spec fn under(origin: Origin, origins: [Origin?]) -> [Int] {
  claim every pole: Int {
    result.has(pole) == (0 <= pole < origins.size and origins[pole] == origin)
  }

  claim every pole in result { 0 <= pole < origins.size }

  if origins.is_empty() { return [] }
  last = origins.size - 1
  if origins[last] == origin {
    under(origin, origins[..last]) + [last]
  } else {
    under(origin, origins[..last])
  }
}

// Makes a family, largest first, of each set of at least `min_size` poles that share an origin.
pub fn group(poles: [Pole], origins: [Origin?], min_size: MinSize) -> Grouping {
  require origins.size == poles.size

  // Each pole is in one family or is scattered, and nothing else is listed.
  claim every pole: Int {
    times_listed(result, pole) == if 0 <= pole < poles.size { 1 } else { 0 }
  }

  claim every family in result.families { family.members.size >= min_size }
  claim every family in result.families { has_own_average(family, poles) }

  claim is_largest_first(result.families)

  // A family is all the poles under its origin, and every origin with enough poles has a family.
  claim every family in result.families { family.members == under(family.origin, origins) }
  claim every origin: Origin {
    if under(origin, origins).size >= min_size {
      any family in result.families { family.origin == origin }
    }
  }

  (by_origin, strays) = split_by_origin(origins)
  var families = List<Family>(), scattered = strays
  for at, set in by_origin {
    invariant every pole: Int {
      families.sum(family => family.members.count_of(pole))
          + scattered.count_of(pole)
          + by_origin[at..].sum(rest => rest.members.count_of(pole))
        == if 0 <= pole < poles.size { 1 } else { 0 }
    }

    invariant every k, family in families {
      family.origin == by_origin[k].origin and family.members == by_origin[k].members
    }

    invariant every k in families.size..at { by_origin[k].members.size < min_size }

    if set.members.size >= min_size {
      prove families.size == at by { prove by_origin[families.size].members.size >= min_size }
      average = Average.of(set.members.map(member => poles[member]))
      families.push(Family { origin: set.origin, members: set.members, average })
    } else {
      scattered.extend(set.members)
    }
  }

  scattered.sort()
  Grouping { families, scattered }
}

data OriginMembers { origin: Origin, members: List<Int> }

fn OriginMembers.rank(self) -> (Int, Rank) { (-@members.size, @origin.rank()) }

// Returns the poles under each origin, largest set first, and those that are under none.
fn split_by_origin(origins: [Origin?]) -> (List<OriginMembers>, List<Int>) {
  claim every pole: Int {
    result.0.sum(set => set.members.count_of(pole)) + result.1.count_of(pole)
      == if 0 <= pole < origins.size { 1 } else { 0 }
  }

  claim are_sets_of(result.0, origins)
  claim every later in 0..result.0.size {
    every earlier in 0..later { result.0[earlier].rank() < result.0[later].rank() }
  }

  var by_origin = List<OriginMembers>(), scattered = List<Int>()
  for pole, origin in origins {
    invariant every other: Int {
      by_origin.sum(set => set.members.count_of(other)) + scattered.count_of(other)
        == if 0 <= other < pole { 1 } else { 0 }
    }

    // Each origin so far has one set, with all of its poles so far.
    invariant are_sets_of(by_origin, origins[..pole])

    if origin is some(known) {
      add_member(edit by_origin, known, pole)
    } else {
      scattered.push(pole)
    }
  }

  by_origin.sort_by(set => set.rank())
  (by_origin, scattered)
}

// Whether there's exactly one set for each origin, which has all of its poles.
spec fn are_sets_of(sets: [OriginMembers], origins: [Origin?]) -> Bool {
  (every set in sets { set.members == under(set.origin, origins) })
    and (every a in 0..sets.size {
      every b in 0..a { sets[a].origin != sets[b].origin }
    })
    and every origin: Origin {
      under(origin, origins).is_empty() or any set in sets { set.origin == origin }
    }
}

fn add_member(edit sets: List<OriginMembers>, origin: Origin, pole: Int) {
  match sets.find_where(set => set.origin == origin) {
    some(at) => sets[at].members.push(pole)
    none => sets.push(OriginMembers { origin, members: [pole] })
  }
}
