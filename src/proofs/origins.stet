// Why the order of the poles and of the sets changes no pole's origin.
part of origins

// If a pole's peak depends only on its direction, then so does its origin, in any order.
pub proof fn origins_ignore_order(
  first: Inputs,
  second: Inputs,
  peak_of: fn(Pole) -> Int?,
  before: [Origin?],
  after: [Origin?],
) {
  require is_permutation(first.poles, second.poles), is_permutation(first.sets, second.sets)
  require has_peaks(first, peak_of), has_peaks(second, peak_of)
  require follows_rules(before, first), follows_rules(after, second)

  claim every row, pole in first.poles {
    every new_row, moved in second.poles {
      if identical(pole, moved) { before[row] == after[new_row] }
    }
  } by {
    same_origin(before[row], after[new_row], pole, first, second, peak_of)
  }
}

spec fn has_peaks(inputs: Inputs, peak_of: fn(Pole) -> Int?) -> Bool {
  inputs.peaks.size == inputs.poles.size
    and every row, pole in inputs.poles { inputs.peaks[row] == peak_of(pole) }
}

proof fn same_origin(
  before: Origin?,
  after: Origin?,
  pole: Pole,
  first: Inputs,
  second: Inputs,
  peak_of: fn(Pole) -> Int?,
) {
  require is_permutation(first.poles, second.poles), is_permutation(first.sets, second.sets)
  require has_peaks(first, peak_of), has_peaks(second, peak_of)

  claim if is_origin_of(before, pole, peak_of(pole), first)
      and is_origin_of(after, pole, peak_of(pole), second) {
    before == after
  }

  if before is some(origin) { same_rules(origin, pole, first, second, peak_of) }
  if after is some(origin) { same_rules(origin, pole, first, second, peak_of) }
}

proof fn same_rules(
  origin: Origin,
  pole: Pole,
  first: Inputs,
  second: Inputs,
  peak_of: fn(Pole) -> Int?,
) {
  require is_permutation(first.poles, second.poles), is_permutation(first.sets, second.sets)
  require has_peaks(first, peak_of), has_peaks(second, peak_of)

  claim belongs_to(origin, pole, peak_of(pole), first)
    == belongs_to(origin, pole, peak_of(pole), second)

  permutation_has_same_items(first.sets, second.sets)
  prove every other: Pole { is_free(other, first.sets) == is_free(other, second.sets) }
  if origin is :found(peak, _) {
    counted_by_pole(peak, first.poles, first.peaks, first.sets, peak_of)
    counted_by_pole(peak, second.poles, second.peaks, second.sets, peak_of)
    prove first.peaks.count(other => other == peak) == second.peaks.count(other => other == peak)
    count_same(
      first.poles,
      other => peak_of(other) == peak and is_free(other, first.sets),
      other => peak_of(other) == peak and is_free(other, second.sets),
    )
    prove kept_by(peak, first.poles, first.peaks, first.sets)
      == kept_by(peak, second.poles, second.peaks, second.sets)
  }
}

// A patch's two counts don't depend on where its poles are in the list.
proof fn counted_by_pole(
  peak: Int,
  poles: [Pole],
  peaks: [Int?],
  sets: [NamedSet],
  peak_of: fn(Pole) -> Int?,
) {
  require peaks.size == poles.size, every row, pole in poles { peaks[row] == peak_of(pole) }

  claim peaks.count(other => other == peak) == poles.count(pole => peak_of(pole) == peak)
  claim kept_by(peak, poles, peaks, sets)
    == poles.count(pole => peak_of(pole) == peak and is_free(pole, sets))

  if not poles.is_empty() {
    last = poles.size - 1
    counted_by_pole(peak, poles[..last], peaks[..last], sets, peak_of)
  }
}
