// Decides which family each pole would join: a set that the user named, or a peak that was found.
part proofs/origins

import ./sets { NamedSet }
import ./sphere { Pole }

// `patch_size` counts all the poles in the peak's patch, before the cones take any.
pub type Origin = named(Text) | found(peak: Int, patch_size: Size)

// Of families that are as large as each other, the named ones come first, by name. The found ones
// keep the order that they'd have with no sets and no gathering.
pub fn Origin.comes_before(self, other: Origin) -> Bool {
  match (self, other) {
    (:named(name), :named(other_name)) => name < other_name
    (:named(_), :found(_, _)) => true
    (:found(_, _), :named(_)) => false
    (:found(peak, size), :found(other_peak, other_size)) => if size == other_size {
      peak < other_peak
    } else {
      size > other_size
    }
  }
}

// A named family can have only poles that its cone holds, and a found one none that any cone does.
pub fn Origin.admits(self, pole: Pole, sets: [NamedSet]) -> Bool {
  claim result == respects_cones(self, pole, sets)

  match self {
    :named(name) => sets.any(set => set.name == name and set.holds(pole))
    :found(_, _) => not is_held(pole, sets)
  }
}

pub spec fn respects_cones(origin: Origin, pole: Pole, sets: [NamedSet]) -> Bool {
  match origin {
    :named(name) => any set in sets { set.name == name and is_in_cone(pole, set) }
    :found(_, _) => every set in sets { not is_in_cone(pole, set) }
  }
}

spec fn is_in_cone(pole: Pole, set: NamedSet) -> Bool {
  set.pole.angle_to(pole).round_to(8) <= F64(set.cone)
}

// `peaks` has the peak whose patch each pole is in. A pole with no origin is scattered.
pub fn assign(poles: [Pole], peaks: [Int?], sets: [NamedSet]) -> List<Origin?> {
  require peaks.size == poles.size

  claim follows_rules(result, Inputs { poles, peaks, sets })

  patches = count_patches(poles, peaks, sets)
  List.filled_by(poles.size, row => origin_of(poles[row], peaks[row], sets, patches))
}

// `kept` counts the poles that no cone holds.
data Patch { size: Size = 0, kept: Size = 0 }

spec fn are_counts(
  patches: Map<Int, Patch>,
  poles: [Pole],
  peaks: [Int?],
  sets: [NamedSet],
) -> Bool {
  every peak: Int {
    (patches.get(peak)?.size else 0) == peaks.count(other => other == peak)
      and (patches.get(peak)?.kept else 0) == kept_by(peak, poles, peaks, sets)
  }
}

fn count_patches(poles: [Pole], peaks: [Int?], sets: [NamedSet]) -> Map<Int, Patch> {
  require peaks.size == poles.size

  claim are_counts(result, poles, peaks, sets)

  var patches = Map<Int, Patch>()
  for row, pole in poles {
    invariant are_counts(patches, poles[..row], peaks[..row], sets)

    peak = peaks[row] else continue
    edit patch = patches.get_or_insert(peak, Patch {})
    patch.size += 1
    if not is_held(pole, sets) { patch.kept += 1 }
  }

  patches
}

fn origin_of(pole: Pole, peak: Int?, sets: [NamedSet], patches: Map<Int, Patch>) -> Origin? {
  if is_held(pole, sets) { return :named(try nearest_holder(pole, sets)) }

  // The fringe that's left around the cones is no family.
  number = try peak
  patch = patches.get(number) else panic("every patch was counted")
  if 2 * patch.kept > patch.size { :found(number, patch.size) } else { none }
}

fn is_held(pole: Pole, sets: [NamedSet]) -> Bool { sets.any(set => set.holds(pole)) }

// The name of the nearest set whose cone holds this pole, unless several tie.
fn nearest_holder(pole: Pole, sets: [NamedSet]) -> Text? {
  claim every name: Text { (result == name) == is_nearest(name, pole, sets) }

  holders = sets.filter(set => set.holds(pole))
  nearest = try holders.min_by(set => set.angle_to(pole))
  is_tied =
    holders.any(set => set.name != nearest.name and set.angle_to(pole) == nearest.angle_to(pole))
  if is_tied { none } else { nearest.name }
}

// Whether this set's cone holds a pole, and every other set that holds it is farther away.
spec fn is_nearest(name: Text, pole: Pole, sets: [NamedSet]) -> Bool {
  any set in sets {
    set.name == name and set.holds(pole) and every other in sets {
      if other.name != name and other.holds(pole) { set.angle_to(pole) < other.angle_to(pole) }
    }
  }
}

spec fn is_free(pole: Pole, sets: [NamedSet]) -> Bool {
  every set in sets { not set.holds(pole) }
}

// How many of the poles in a peak's patch are in no cone.
spec fn kept_by(peak: Int, poles: [Pole], peaks: [Int?], sets: [NamedSet]) -> Int {
  if poles.is_empty() or peaks.size != poles.size { return 0 }
  last = poles.size - 1
  kept_by(peak, poles[..last], peaks[..last], sets)
    + Int(peaks[last] == peak and is_free(poles[last], sets))
}

pub spec data Inputs { poles: List<Pole>, peaks: List<Int?>, sets: List<NamedSet> }

// The rules for one pole of a survey, which is in the patch of `peak`.
spec fn belongs_to(origin: Origin, pole: Pole, peak: Int?, inputs: Inputs) -> Bool {
  match origin {
    :named(name) => is_nearest(name, pole, inputs.sets)
    :found(number, size) => peak == number
      and is_free(pole, inputs.sets)
      and size == inputs.peaks.count(other => other == number)
      and 2 * kept_by(number, inputs.poles, inputs.peaks, inputs.sets) > size
  }
}

// Whether this is the one origin that the rules give a pole, or none if they give none.
spec fn is_origin_of(given: Origin?, pole: Pole, peak: Int?, inputs: Inputs) -> Bool {
  every origin: Origin { (given == origin) == belongs_to(origin, pole, peak, inputs) }
}

pub spec fn follows_rules(assigned: [Origin?], inputs: Inputs) -> Bool {
  assigned.size == inputs.poles.size
    and inputs.peaks.size == inputs.poles.size
    and every row, pole in inputs.poles {
      is_origin_of(assigned[row], pole, inputs.peaks[row], inputs)
    }
}
