// Why the order of the rows and of the sets changes no family.
part of analysis

// Whether the density and the families came from these faults, by the steps that the lemmas cover.
spec fn is_analysis(analysis: Analysis, radius: Radius, min_size: MinSize) -> Bool {
  if analysis.faults.is_empty() or not (poles_of(analysis.faults) returns _) { return false }
  poles = poles_of(analysis.faults)
  Density(poles, radius) returns _
    and identical(analysis.density, Density(poles, radius))
    and peaks.assign(poles, analysis.density) returns _
    and is_grouped(analysis, poles, peaks.assign(poles, analysis.density), min_size)
}

spec fn is_grouped(analysis: Analysis, poles: [Pole], found: [Int?], min_size: MinSize) -> Bool {
  if found.size != poles.size { return false }
  if not (origins.assign(poles, found, analysis.sets) returns _) { return false }
  assigned = origins.assign(poles, found, analysis.sets)
  families.group(poles, assigned, min_size) returns _
    and identical(analysis.grouping, families.group(poles, assigned, min_size))
}

proof fn same_families(before: Analysis, after: Analysis, radius: Radius, min_size: MinSize) {
  require is_permutation(before.faults, after.faults), is_permutation(before.sets, after.sets)
  require is_analysis(before, radius, min_size), is_analysis(after, radius, min_size)
  claim have_same_families(before, after)

  poles = poles_of(before.faults)
  shuffled = poles_of(after.faults)
  moved_together(before.faults, after.faults, poles, shuffled)

  // The density is the same, so each pole is under the same peak.
  density_ignores_order(poles, shuffled, radius)
  density = Density(poles, radius)
  found = peaks.assign(poles, density)
  found_again = peaks.assign(shuffled, density)

  // So each pole has the same origin, in any row of either list.
  first = origins.Inputs { poles, peaks: found, sets: before.sets }
  second = origins.Inputs { poles: shuffled, peaks: found_again, sets: after.sets }
  assigned = origins.assign(poles, found, before.sets)
  moved = origins.assign(shuffled, found_again, after.sets)
  origins.origins_ignore_order(
    first,
    first,
    pole => value_for(pole, poles, found),
    assigned,
    assigned,
  )
  origins.origins_ignore_order(
    first,
    second,
    pole => value_for(pole, poles, found),
    assigned,
    moved,
  )

  families.grouping_ignores_order(
    poles,
    shuffled,
    assigned,
    moved,
    pole => value_for(pole, poles, assigned),
    min_size,
    before.grouping,
    after.grouping,
  )
}

// The peak or the origin in the first row that has this pole.
spec fn value_for<T: Exact>(pole: Pole, poles: [Pole], values: [T?]) -> T? {
  row = poles.find_where(other => identical(other, pole)) else return none
  if row < values.size { values[row] } else { none }
}

// If each fault keeps its pole, shuffling the faults only shuffles the poles.
proof fn moved_together(faults: [Fault], moved: [Fault], poles: [Pole], shuffled: [Pole]) {
  require is_permutation(faults, moved)
  require 0 < faults.size, faults.size == poles.size, moved.size == shuffled.size
  require every row, fault in faults {
    every new_row, other in moved {
      if identical(fault, other) { identical(poles[row], shuffled[new_row]) }
    }
  }

  claim is_permutation(poles, shuffled)

  prove every row, fault in moved { identical(poles[row_of(fault, faults)], shuffled[row]) }

  prove identical(poles, faults.map(fault => poles[row_of(fault, faults)]))

  // Both lists of poles come from one function of the fault.
  permutation_map(faults, moved, fault => poles[row_of(fault, faults)])
}

spec fn row_of(fault: Fault, faults: [Fault]) -> Int {
  faults.find_where(other => identical(other, fault)) else 0
}
