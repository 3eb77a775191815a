// Decides which family each pole would join: a set that the user named, or a peak that was found.
import ./sets { NamedSet }
import ./sphere { Pole }

// `patch_size` counts all the poles in the peak's patch, before the cones take any.
pub type Origin = named(Text) | found(peak: Int, patch_size: Size)

pub type Rank = (Int, Text, Int, Int)

// Of families that are as large as each other, the named ones come first, by name. The found ones
// keep the order that they'd have with no sets.
pub fn Origin.rank(self) -> Rank {
  match self {
    :named(name) => (0, name, 0, 0)
    :found(peak, patch_size) => (1, "", -patch_size, peak)
  }
}

// `peaks` has the peak whose patch each pole is in. A pole with no origin is scattered.
pub fn assign(poles: [Pole], peaks: [Int?], sets: [NamedSet]) -> List<Origin?> {
  require peaks.size == poles.size

  patches = count_patches(poles, peaks, sets)
  List.filled_by(poles.size, at => origin_of(poles[at], peaks[at], sets, patches))
}

// `kept` counts the poles that no cone holds.
pub type Patch { size: Size = 0, kept: Size = 0 }

pub fn count_patches(poles: [Pole], peaks: [Int?], sets: [NamedSet]) -> Map<Int, Patch> {
  require peaks.size == poles.size

  var patches = Map<Int, Patch>()
  for at, pole in poles {
    peak = peaks[at] else continue
    edit patch = patches.get_or_insert(peak, Patch {})
    patch.size += 1
    if not is_held(pole, sets) { patch.kept += 1 }
  }

  patches
}

pub fn origin_of(pole: Pole, peak: Int?, sets: [NamedSet], patches: Map<Int, Patch>) -> Origin? {
  if is_held(pole, sets) { return :named(try nearest_holder(pole, sets)) }

  // The fringe that's left around the cones is no family.
  number = try peak
  patch = patches.get(number) else panic("every patch was counted")
  if 2 * patch.kept > patch.size { :found(number, patch.size) } else { none }
}

fn is_held(pole: Pole, sets: [NamedSet]) -> Bool { sets.any(set => set.holds(pole)) }

// The name of the nearest set whose cone holds this pole, unless several tie.
fn nearest_holder(pole: Pole, sets: [NamedSet]) -> Text? {
  holders = sets.filter(set => set.holds(pole))
  nearest = try holders.min_by(set => set.angle_to(pole))
  is_tied =
    holders.any(set => set.name != nearest.name and set.angle_to(pole) == nearest.angle_to(pole))
  if is_tied { none } else { nearest.name }
}
