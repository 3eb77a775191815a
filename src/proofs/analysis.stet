// Why the order of the rows and of the sets changes no family, and why gathering only adds to them.
part of analysis

// Whether the density and the families came from these faults, by the steps that the lemmas cover.
spec fn is_analysis(analysis: Analysis, radius: Radius, min_size: MinSize, gather: Reach?) -> Bool {
  if analysis.faults.is_empty() or not (poles_of(analysis.faults) returns _) { return false }
  poles = poles_of(analysis.faults)
  Density(poles, radius) returns _
    and identical(analysis.density, Density(poles, radius))
    and peaks.assign(poles, analysis.density) returns _
    and is_grouped(analysis, poles, peaks.assign(poles, analysis.density), min_size, gather)
}

spec fn is_grouped(
  analysis: Analysis,
  poles: [Pole],
  found: [Int?],
  min_size: MinSize,
  gather: Reach?,
) -> Bool {
  if found.size != poles.size { return false }
  if not (origins.assign(poles, found, analysis.sets) returns _) { return false }
  assigned = origins.assign(poles, found, analysis.sets)
  reach = gather else return is_grouping(analysis.grouping, poles, assigned, min_size)
  if not (families.group(poles, assigned, min_size) returns _) { return false }
  settled = families.group(poles, assigned, min_size).families
  gathering.reassign(poles, assigned, settled, analysis.sets, reach) returns _
    and is_grouping(
      analysis.grouping,
      poles,
      gathering.reassign(poles, assigned, settled, analysis.sets, reach),
      min_size,
    )
}

spec fn is_grouping(
  grouping: Grouping,
  poles: [Pole],
  assigned: [Origin?],
  min_size: MinSize,
) -> Bool {
  assigned.size == poles.size
    and families.group(poles, assigned, min_size) returns _
    and identical(grouping, families.group(poles, assigned, min_size))
}

proof fn grown_families(
  before: Analysis,
  after: Analysis,
  radius: Radius,
  min_size: MinSize,
  reach: Reach,
) {
  require identical(before.faults, after.faults), identical(before.sets, after.sets)
  require is_analysis(before, radius, min_size, none), is_analysis(after, radius, min_size, reach)
  claim keeps_families(before.grouping.families, after.grouping.families)
  claim adds_only_near(
    before.grouping.families,
    after.grouping.families,
    poles_of(before.faults),
    reach,
  )

  poles = poles_of(before.faults)
  assigned = origins.assign(poles, peaks.assign(poles, before.density), before.sets)
  settled = before.grouping.families
  reassigned = gathering.reassign(poles, assigned, settled, before.sets, reach)
  gathering.regrouping_only_adds(
    poles, assigned, reassigned, before.sets, reach, min_size, settled, after.grouping.families,
  )
}

proof fn same_families(
  before: Analysis,
  after: Analysis,
  radius: Radius,
  min_size: MinSize,
  gather: Reach?,
) {
  require is_permutation(before.faults, after.faults), is_permutation(before.sets, after.sets)
  require is_analysis(before, radius, min_size, gather),
    is_analysis(after, radius, min_size, gather)
  claim have_same_families(before, after)

  poles = poles_of(before.faults)
  shuffled = poles_of(after.faults)
  moved_together(before.faults, after.faults, poles, shuffled)

  // The density is the same, so each pole is under the same peak.
  density_ignores_order(poles, shuffled, radius)
  density = Density(poles, radius)
  found = peaks.assign(poles, density)
  found_again = peaks.assign(shuffled, density)

  // So each pole has the same origin, in any row of either list.
  first = origins.Inputs { poles, peaks: found, sets: before.sets }
  second = origins.Inputs { poles: shuffled, peaks: found_again, sets: after.sets }
  assigned = origins.assign(poles, found, before.sets)
  moved = origins.assign(shuffled, found_again, after.sets)

  // Copies of a pole share an origin, which is why `value_for` can look at just the first.
  origins.origins_ignore_order(
    first,
    first,
    pole => value_for(pole, poles, found),
    assigned,
    assigned,
  )
  origins.origins_ignore_order(
    first,
    second,
    pole => value_for(pole, poles, found),
    assigned,
    moved,
  )

  settled = families.group(poles, assigned, min_size)
  settled_again = families.group(shuffled, moved, min_size)
  families.grouping_ignores_order(
    poles,
    shuffled,
    assigned,
    moved,
    pole => value_for(pole, poles, assigned),
    min_size,
    settled,
    settled_again,
  )

  // The families have the same planes, so they gather the same poles.
  if gather is some(reach) {
    reassigned = gathering.reassign(poles, assigned, settled.families, before.sets, reach)
    moved_again = gathering.reassign(shuffled, moved, settled_again.families, after.sets, reach)
    round = gathering.Round { settled: settled.families, sets: before.sets, reach }
    round_again = gathering.Round { settled: settled_again.families, sets: after.sets, reach }
    prove every row, pole in poles {
      every new_row, other in shuffled {
        if identical(pole, other) { reassigned[row] == moved_again[new_row] }
      }
    } by {
      gathering.choice_ignores_order(
        reassigned[row],
        moved_again[new_row],
        pole,
        assigned[row],
        round,
        round_again,
      )
    }

    families.grouping_ignores_order(
      poles,
      shuffled,
      reassigned,
      moved_again,
      pole => value_for(pole, poles, reassigned),
      min_size,
      before.grouping,
      after.grouping,
    )
  }
}

// The peak or the origin in the first row that has this pole.
spec fn value_for<T: Exact>(pole: Pole, poles: [Pole], values: [T?]) -> T? {
  row = poles.find_where(other => identical(other, pole)) else return none
  if row < values.size { values[row] } else { none }
}

// If each fault keeps its pole, shuffling the faults only shuffles the poles.
proof fn moved_together(faults: [Fault], moved: [Fault], poles: [Pole], shuffled: [Pole]) {
  require is_permutation(faults, moved)
  require 0 < faults.size, faults.size == poles.size, moved.size == shuffled.size
  require every row, fault in faults {
    every new_row, other in moved {
      if identical(fault, other) { identical(poles[row], shuffled[new_row]) }
    }
  }

  claim is_permutation(poles, shuffled)

  prove every row, fault in moved { identical(poles[row_of(fault, faults)], shuffled[row]) }

  prove identical(poles, faults.map(fault => poles[row_of(fault, faults)]))

  // Both lists of poles come from one function of the fault.
  permutation_map(faults, moved, fault => poles[row_of(fault, faults)])
}

spec fn row_of(fault: Fault, faults: [Fault]) -> Int {
  faults.find_where(other => identical(other, fault)) else 0
}
