// Why the order of the poles changes no family.
part of families

// A peak has every copy of a pole, or none.
proof fn copies_under(peak: Int, poles: [Pole], peaks: [Int?], peak_of: fn(Pole) -> Int?) {
  require peaks.size == poles.size, every at, pole in poles { peaks[at] == peak_of(pole) }

  claim every member in under(peak, peaks) { 0 <= member < poles.size }
  claim every pole: Pole {
    under(peak, peaks).map(member => poles[member]).count_of(pole)
      == if peak_of(pole) == peak { poles.count_of(pole) } else { 0 }
  }

  if not poles.is_empty() {
    last = poles.size - 1
    earlier = under(peak, peaks[..last]).map(member => poles[..last][member])
    copies_under(peak, poles[..last], peaks[..last], peak_of)
    prove identical(poles, poles[..last] + [poles[last]])
    if peaks[last] == peak {
      prove under(peak, peaks) == under(peak, peaks[..last]) + [last]
      prove identical(under(peak, peaks).map(member => poles[member]), earlier + [poles[last]])
    } else {
      prove under(peak, peaks) == under(peak, peaks[..last])
      prove identical(under(peak, peaks).map(member => poles[member]), earlier)
    }
  }
}

// If a pole's peak depends only on its direction, shuffling the poles gives the same families.
pub proof fn grouping_ignores_order(
  poles: [Pole],
  shuffled: [Pole],
  peaks: [Int?],
  shuffled_peaks: [Int?],
  peak_of: fn(Pole) -> Int?,
  min_size: MinSize,
  before: Grouping,
  after: Grouping,
) {
  require is_permutation(poles, shuffled)
  require peaks.size == poles.size, every at, pole in poles { peaks[at] == peak_of(pole) }
  require shuffled_peaks.size == shuffled.size,
    every at, pole in shuffled { shuffled_peaks[at] == peak_of(pole) }
  require group(poles, peaks, min_size) returns _, identical(group(poles, peaks, min_size), before)
  require group(shuffled, shuffled_peaks, min_size) returns _,
    identical(group(shuffled, shuffled_peaks, min_size), after)

  claim before.families.size == after.families.size
  claim every at, family in before.families { family.peak == after.families[at].peak }
  claim every at, family in before.families {
    identical(family.average, after.families[at].average)
  }

  // Each peak has the same poles.
  prove every peak: Int {
    under(peak, peaks).size == under(peak, shuffled_peaks).size
      and is_permutation(
        under(peak, peaks).map(member => poles[member]),
        under(peak, shuffled_peaks).map(member => shuffled[member]),
      )
  } by {
    copies_under(peak, poles, peaks, peak_of)
    copies_under(peak, shuffled, shuffled_peaks, peak_of)
    permutation_size(
      under(peak, peaks).map(member => poles[member]),
      under(peak, shuffled_peaks).map(member => shuffled[member]),
    )
  }

  // So the same peaks have families, and they're ranked alike.
  prove every family in before.families {
    any other in after.families { other.rank() == family.rank() }
  }

  prove every family in after.families {
    any other in before.families { other.rank() == family.rank() }
  }

  same_ranks(before.families, after.families)

  prove every at, family in before.families {
    identical(family.average, after.families[at].average)
  } by {
    average_ignores_order(
      family.members.map(member => poles[member]),
      after.families[at].members.map(member => shuffled[member]),
    )
  }
}

proof fn same_ranks(first: [Family], second: [Family]) {
  require is_largest_first(first), is_largest_first(second)
  require every family in first {
    any other in second { other.rank() == family.rank() }
  }

  require every family in second {
    any other in first { other.rank() == family.rank() }
  }

  claim first.size == second.size
  claim every at, family in first { family.peak == second[at].peak }

  ranks = first.map(family => family.rank())
  others = second.map(family => family.rank())

  same_members_sorted(ranks, others, (a, b) => a < b)
}
