// Why gathering only adds near poles to the families, and why no order changes it.
part of gathering

// Whether both lists have the same families, and each still has all of its members.
pub spec fn keeps_families(before: [Family], after: [Family]) -> Bool {
  (every family in before {
    any grown in after {
      grown.origin == family.origin and every member in family.members { grown.members.has(member) }
    }
  })
    and every grown in after {
      any family in before { family.origin == grown.origin }
    }
}

// Whether each new member is within reach of the average plane that its family had before.
pub spec fn adds_only_near(before: [Family], after: [Family], poles: [Pole], reach: Reach) -> Bool {
  every grown in after {
    every row, pole in poles {
      if grown.members.has(row) {
        any family in before {
          family.origin == grown.origin
            and (family.members.has(row) or is_near(pole, family, reach))
        }
      }
    }
  }
}

// What `families.group` claims of its families' members.
spec fn are_families_of(all: [Family], origins: [Origin?], min_size: MinSize) -> Bool {
  (every family in all {
    family.members == under(family.origin, origins) and family.members.size >= min_size
  })
    and every origin: Origin {
      if under(origin, origins).size >= min_size { has_family(origin, all) }
    }
}

pub proof fn regrouping_only_adds(
  poles: [Pole],
  origins: [Origin?],
  reassigned: [Origin?],
  sets: [NamedSet],
  reach: Reach,
  min_size: MinSize,
  before: [Family],
  after: [Family],
) {
  require are_families_of(before, origins, min_size), are_families_of(after, reassigned, min_size)
  require follows_rules(reassigned, poles, origins, Round { settled: before, sets, reach })

  claim keeps_families(before, after)
  claim adds_only_near(before, after, poles, reach)

  prove every family in before { under(family.origin, reassigned).size >= min_size } by {
    no_fewer_under(family.origin, origins, reassigned)
  }

  prove every grown in after {
    any family in before { family.origin == grown.origin }
  } by {
    if not any family in before { family.origin == grown.origin } {
      no_fewer_under(grown.origin, reassigned, origins)
    }
  }
}

proof fn no_fewer_under(origin: Origin, first: [Origin?], second: [Origin?]) {
  require first.size == second.size
  require every row, given in first {
    if given == origin { second[row] == origin }
  }

  claim under(origin, first).size <= under(origin, second).size

  if not first.is_empty() {
    no_fewer_under(origin, first[..first.size - 1], second[..first.size - 1])
  }
}

// Where a pole goes depends on the families' origins and planes, and not on their members' rows.
pub proof fn choice_ignores_order(
  before: Origin?,
  after: Origin?,
  pole: Pole,
  had: Origin?,
  first: Round,
  second: Round,
) {
  require is_permutation(first.sets, second.sets), first.reach == second.reach
  require first.settled.size == second.settled.size,
    every at, family in first.settled {
      family.origin == second.settled[at].origin
        and identical(family.average, second.settled[at].average)
    }

  require is_choice(before, pole, had, first), is_choice(after, pole, had, second)

  claim before == after

  permutation_has_same_items(first.sets, second.sets)
  prove every at, family in first.settled {
    can_join(pole, family, first) == can_join(pole, second.settled[at], second)
  }

  prove has_family(had, first.settled) == has_family(had, second.settled)
  if before is some(origin) {
    prove is_nearest(origin, pole, first) == is_nearest(origin, pole, second)
  }

  if after is some(origin) {
    prove is_nearest(origin, pole, first) == is_nearest(origin, pole, second)
  }
}
