// Why the order of the poles changes no family.
part of families

// An origin has every copy of a pole, or none.
proof fn copies_under(
  origin: Origin,
  poles: [Pole],
  origins: [Origin?],
  origin_of: fn(Pole) -> Origin?,
) {
  require origins.size == poles.size, every row, pole in poles { origins[row] == origin_of(pole) }

  claim every member in under(origin, origins) { 0 <= member < poles.size }
  claim every pole: Pole {
    under(origin, origins).map(member => poles[member]).count_of(pole)
      == if origin_of(pole) == origin { poles.count_of(pole) } else { 0 }
  }

  if not poles.is_empty() {
    last = poles.size - 1
    copies_under(origin, poles[..last], origins[..last], origin_of)
    prove identical(poles, poles[..last] + [poles[last]])
  }
}

proof fn same_poles_under(
  origin: Origin,
  poles: [Pole],
  shuffled: [Pole],
  origins: [Origin?],
  shuffled_origins: [Origin?],
  origin_of: fn(Pole) -> Origin?,
) {
  require is_permutation(poles, shuffled)
  require origins.size == poles.size, every row, pole in poles { origins[row] == origin_of(pole) }
  require shuffled_origins.size == shuffled.size,
    every row, pole in shuffled { shuffled_origins[row] == origin_of(pole) }

  claim under(origin, origins).size == under(origin, shuffled_origins).size
  claim is_permutation(
    under(origin, origins).map(member => poles[member]),
    under(origin, shuffled_origins).map(member => shuffled[member]),
  )

  copies_under(origin, poles, origins, origin_of)
  copies_under(origin, shuffled, shuffled_origins, origin_of)
  permutation_size(
    under(origin, origins).map(member => poles[member]),
    under(origin, shuffled_origins).map(member => shuffled[member]),
  )
}

// If a pole's origin depends only on its direction, shuffling the poles gives the same families.
pub proof fn grouping_ignores_order(
  poles: [Pole],
  shuffled: [Pole],
  origins: [Origin?],
  shuffled_origins: [Origin?],
  origin_of: fn(Pole) -> Origin?,
  min_size: MinSize,
  before: Grouping,
  after: Grouping,
) {
  require is_permutation(poles, shuffled)
  require origins.size == poles.size, every row, pole in poles { origins[row] == origin_of(pole) }
  require shuffled_origins.size == shuffled.size,
    every row, pole in shuffled { shuffled_origins[row] == origin_of(pole) }
  require group(poles, origins, min_size) returns _,
    identical(group(poles, origins, min_size), before)
  require group(shuffled, shuffled_origins, min_size) returns _,
    identical(group(shuffled, shuffled_origins, min_size), after)

  claim before.families.size == after.families.size
  claim every at, family in before.families { family.origin == after.families[at].origin }
  claim every at, family in before.families {
    identical(family.average, after.families[at].average)
  }

  // Each origin has the same poles.
  prove every origin: Origin {
    under(origin, origins).size == under(origin, shuffled_origins).size
      and is_permutation(
        under(origin, origins).map(member => poles[member]),
        under(origin, shuffled_origins).map(member => shuffled[member]),
      )
  } by {
    same_poles_under(origin, poles, shuffled, origins, shuffled_origins, origin_of)
  }

  // So the same origins have families, and they're ranked alike.
  prove every family in before.families {
    any other in after.families { other.rank() == family.rank() }
  }

  // And the shuffle adds no family.
  prove every family in after.families {
    any other in before.families { other.rank() == family.rank() }
  }

  same_ranks(before.families, after.families)

  prove every at, family in before.families {
    identical(family.average, after.families[at].average)
  } by {
    average_ignores_order(
      family.members.map(member => poles[member]),
      after.families[at].members.map(member => shuffled[member]),
    )
  }
}

proof fn same_ranks(first: [Family], second: [Family]) {
  require is_largest_first(first), is_largest_first(second)
  require every family in first {
    any other in second { other.rank() == family.rank() }
  }

  require every family in second {
    any other in first { other.rank() == family.rank() }
  }

  claim first.size == second.size
  claim every at, family in first { family.origin == second[at].origin }

  ranks = first.map(family => family.rank())
  others = second.map(family => family.rank())

  same_members_sorted(ranks, others, (a, b) => a.is_above(b))
}
