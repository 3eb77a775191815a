import random
import vectors { vec3 }
import ./samples {
  SmallMinSize, Survey, WholeAzimuth, WholeRadius, cluster, faults_of, named, noise, pole, ring,
}
import ./sphere { Plane }

fn analysis_of(poles: [Pole]) -> Analysis { analyze(faults_of(poles), 20.0, 5) }

// Steep faults that dip both ways, a pair of border faults' families, and some strays.
fn rift(seed: Int) -> List<Pole> {
  var rng = random.new(seed)
  steep = cluster(edit rng, pole(10, 89), 6.0, 80)
  east = cluster(edit rng, pole(130, 60), 6.0, 55)
  west = cluster(edit rng, pole(310, 45), 6.0, 30)
  steep + east + west + noise(edit rng, 10)
}

fn has_average_near(family: Family, expected: Pole) -> Bool {
  family.average.pole is some(average) and average.angle_to(expected) < 4.0
}

test "planted families are found, with their planes and the angles between them" {
  analysis = analysis_of(rift(each(0..5)))
  [steep, east, west] = analysis.grouping.families else panic("three were planted")
  expect has_average_near(steep, pole(10, 89))
  expect has_average_near(east, pole(130, 60))
  expect has_average_near(west, pole(310, 45))

  expect analysis.angles.map(angle => (angle.first, angle.second)) == [(0, 1), (0, 2), (1, 2)]
  for at, planted in [64.9, 68.5, 75.0] { expect analysis.angles[at].degrees.is_near(planted, 4.0) }
}

test "turning the whole survey on its side moves hardly any fault to another family" {
  poles = rift(1)
  turned = poles.map(
    it => Pole.along(
      vec3(it.unit.z, 0.6 * it.unit.x - 0.8 * it.unit.y, 0.8 * it.unit.x + 0.6 * it.unit.y)
    )
  )
  before = analysis_of(poles).grouping.families
  after = analysis_of(turned).grouping.families
  expect after.size == before.size
  for at, family in before {
    kept = family.members.count(member => after[at].members.has(member))
    expect kept >= max(family.members.size, after[at].members.size) - 1
  }
}

test "a small family beside a large one doesn't take the large one's outskirts" {
  var rng = random.new(each(0..3))
  poles = cluster(edit rng, pole(100, 70), 10.0, 300) + cluster(edit rng, pole(100, 20), 3.0, 15)
  [_, small] = analysis_of(poles).grouping.families else panic("two were planted")
  expect has_average_near(small, pole(100, 20))
  expect small.members.all(member => poles[member].angle_to(pole(100, 20)) < 25.0)
}

test "vertical faults are one family, whichever side they were read from" {
  grouping = analysis_of(List.filled(3, pole(90, 90)) + List.filled(3, pole(270, 90))).grouping
  expect grouping.families.map(family => family.members) == [[0, 1, 2, 3, 4, 5]]
  expect has_average_near(grouping.families[0], pole(90, 90))
}

test "steep faults on opposite rims are one vertical family, at any radius" (
  direction: WholeAzimuth,
  radius: WholeRadius,
  extra: SmallMinSize,
) {
  set_time_limit(120s)
  half = 2 + extra
  dip = 90 - radius / 5
  faults = faults_of(
    List.filled(half, pole(direction, dip)) + List.filled(half, pole(direction + 180, dip))
  )

  // Neither rim has enough faults by itself.
  [family] = analyze(faults, F64(radius), 2 * half).grouping.families else panic("one was planted")
  expect family.average.pole is some(average) and average.angle_to(pole(direction, 90)) < 1e-6
  expect family.average.spread.is_near(F64(90 - dip), 1e-6)
  expect analyze(faults, F64(radius), 2 * half + 1).grouping.families.is_empty()
}

test "a ring is a family with no average plane and no angles" {
  var rng = random.new(1)
  analysis = analysis_of(ring(edit rng, 120) + cluster(edit rng, pole(0, 10), 4.0, 20))
  expect analysis.grouping.families.map(family => family.average.pole is none) == [true, false]
  expect analysis.angles.is_empty()
}

test "a lone fault is scattered" {
  expect analysis_of([pole(10, 60)]).grouping == Grouping { families: [], scattered: [0] }
}

// An analysis with its faults known by name, and not by row. No number is rounded.
data Findings {
  families: List<(Origin, List<Text>, Average)>,
  scattered: List<Text>,
  gathered: List<Text>,
  angles: List<Angle>,
  small_sets: List<SmallSet>,
}

fn findings(
  faults: [Fault],
  radius: Int,
  min_size: MinSize,
  sets: [NamedSet] = [],
  gather: Reach? = none,
) -> Findings {
  analysis = analyze(faults, F64(radius), min_size, sets, gather)
  Findings {
    families: analysis.grouping.families.map(
      it => (it.origin, sorted_names(it.members, faults), it.average)
    ),
    scattered: sorted_names(analysis.grouping.scattered, faults),
    gathered: sorted_names(analysis.gathered.keys(), faults),
    angles: analysis.angles,
    small_sets: analysis.small_sets,
  }
}

fn sorted_names(members: [Int], faults: [Fault]) -> List<Text> {
  members.map(member => faults[member].name).sorted()
}

test "shuffling the rows of a rift changes nothing" {
  var rng = random.new(each(0..3))
  faults = faults_of(rift(2))
  var shuffled = copy faults
  rng.shuffle(edit shuffled)
  expect findings(shuffled, 20, 5) == findings(faults, 20, 5)
}

// The same plane, as someone else could have written it down.
fn reread(plane: Plane) -> Plane {
  if plane.dip == 90.0 or plane.dip == 0.0 {
    return Plane { ..plane, dip_direction: (plane.dip_direction + 180.0).floor_mod(360.0) }
  }

  if plane.dip_direction == 0.0 { Plane { ..plane, dip_direction: 360.0 } } else { plane }
}

// Shuffles the rows and reorders the sets, with all, half or none of the faults reread.
fn check_rewritten(survey: Survey, sets: [NamedSet], gather: Reach?) {
  expected = findings(survey.faults(), survey.radius, survey.min_size, sets, gather)
  var rng = random.new(survey.seed), reordered = sets.reversed()
  for share in [1.0, 0.5, 0.0] {
    var faults = survey.faults()
    for edit fault in faults {
      if rng.chance(share) { fault.plane = reread(fault.plane) }
    }

    rng.shuffle(edit faults)
    expect findings(faults, survey.radius, survey.min_size, reordered, gather) == expected
    rng.shuffle(edit reordered)
  }
}

test "no order of rows and no vertical fault's side changes the families" (survey: Survey) {
  set_time_limit(120s)
  check_rewritten(survey, [], none)
}

test "no order and no vertical fault's side changes what the sets get" (survey: Survey) {
  set_time_limit(120s)
  check_rewritten(survey, survey.sets(), none)
}

test "no order and no vertical fault's side changes what's gathered" (
  survey: Survey,
  has_sets: Bool,
  reach: Reach,
) {
  set_time_limit(120s)
  check_rewritten(survey, if has_sets { survey.sets() } else { List<NamedSet>() }, reach)
}

fn copies(count: Size, dip_direction: F64, dip: F64) -> List<Plane> {
  List.filled(count, Plane { dip_direction, dip })
}

test "the order of the rows doesn't tip a spread of 25°, or an average that's halfway" {
  faults = named(
    each(
      copies(5, 287.2, 90.0) + copies(5, 337.2, 90.0),
      copies(3, 75.0, 25.0) + copies(3, 76.0, 25.0),
    )
  )
  expect findings(faults, 45, 5).families.size == 1
  expect findings(faults.reversed(), 45, 5) == findings(faults, 45, 5)
}

test "the side doesn't tip a spread of 25°, or an average that's halfway" {
  planes = each(
    copies(4, 20.0, 90.0) + copies(24, 70.0, 90.0) + copies(4, 120.0, 90.0),
    copies(3, 187.0, 90.0) + copies(3, 188.0, 90.0),
    copies(3, 114.4, 90.0) + copies(3, 119.4, 90.0),
  )
  expect findings(named(planes), 45, 5).families.size == 1
  expect findings(named(planes.map(it => reread(it))), 45, 5) == findings(named(planes), 45, 5)
}

// A plain model of the rules for sets, which starts from the families that are found without them.
// A found family's name is empty.
data Model { families: List<(Text, List<Int>)> = [], small_sets: List<SmallSet> = [] }

fn Model.of(plain: Analysis, sets: [NamedSet], min_size: MinSize) -> Model {
  rows = List.filled_by(plain.faults.size, row => row)
  nearest = plain.faults.map(fault => nearest_names(fault, sets))

  var model = Model {}
  for name in sets.map(set => set.name).sorted() {
    members = rows.filter(row => nearest[row] == [name])
    if members.size >= min_size {
      model.families.push((name, members))
    } else {
      model.small_sets.push(SmallSet { name, size: members.size })
    }
  }

  for family in plain.grouping.families {
    kept = family.members.filter(row => nearest[row].is_empty())
    if kept.size > family.members.size - kept.size and kept.size >= min_size {
      model.families.push(("", kept))
    }
  }

  model.families.sort_by(family => -family.1.size)
  model
}

fn nearest_names(fault: Fault, sets: [NamedSet]) -> List<Text> {
  var names = List<Text>(), least = 90.0
  for set in sets {
    angle = fault.plane.standard_pole().angle_to(set.pole).round_to(8)
    if angle > F64(set.cone) or angle > least { continue }
    if angle < least { names.clear() }
    names.push(set.name)
    least = angle
  }

  names
}

test "sets change the families just as a plain model says" (survey: Survey) {
  set_time_limit(120s)
  faults = survey.faults()
  plain = analyze(faults, F64(survey.radius), survey.min_size)
  analysis = analyze(faults, F64(survey.radius), survey.min_size, survey.sets())
  model = Model.of(plain, survey.sets(), survey.min_size)

  expect analysis.density == plain.density
  expect analysis.small_sets == model.small_sets
  expect analysis.grouping.families.size == model.families.size
  for at, (name, members) in model.families {
    family = analysis.grouping.families[at]
    expect if name == "" { family.origin is :found(_, _) } else { family.origin == :named(name) }
    expect family.members == members
    expect family.average == Average.of(members.map(row => faults[row].plane.standard_pole()))
  }
}

// A plain model of gathering, which starts from the run without it. Returns the position of the
// family that a scattered fault joins.
fn family_to_join(row: Int, plain: Analysis, reach: Reach) -> Int? {
  stray = plain.faults[row].plane.standard_pole()
  holders = plain.sets.filter(set => stray.angle_to(set.pole).round_to(8) <= F64(set.cone))
  var nearest = List<Int>(), least = F64(reach)
  for (at, average) in plain.averages() {
    may_join = match plain.grouping.families[at].origin {
      :named(name) => holders.any(set => set.name == name)
      :found(_, _) => holders.is_empty()
    }

    angle = stray.angle_to(average).round_to(8)
    if not may_join or angle > least { continue }
    if angle < least { nearest.clear() }
    nearest.push(at)
    least = angle
  }

  if nearest is [only] { only } else { none }
}

fn check_gathering(survey: Survey, sets: [NamedSet], reach: Reach) {
  faults = survey.faults()
  plain = analyze(faults, F64(survey.radius), survey.min_size, sets)
  analysis = analyze(faults, F64(survey.radius), survey.min_size, sets, reach)

  strays = plain.grouping.scattered
  var expected = copy plain.grouping.families
  for at, edit family in expected {
    family.members.extend(strays.filter(row => family_to_join(row, plain, reach) == at))
    family.members.sort()
    family.average = Average.of(family.members.map(row => faults[row].plane.standard_pole()))
  }

  // Names come first at equal sizes, and then found families as they are with neither option.
  searched = analyze(faults, F64(survey.radius), survey.min_size).grouping.families
  tie_order = sets.map(set => set.name).sorted().map(name => Origin.named(name))
    + searched.map(family => family.origin)
  expected.sort_by(it => (-it.members.size, tie_order.find(it.origin) else panic("it's listed")))

  scattered = strays.filter(row => family_to_join(row, plain, reach) is none)
  expect analysis == Analysis {
    ..plain,
    grouping: Grouping { families: expected, scattered },
    gathered: Set.of(strays).difference(Set.of(scattered)),
    angles: angles_between(expected),
  }
}

test "gathering changes just what a plain model says" (survey: Survey, reach: Reach) {
  set_time_limit(120s)
  check_gathering(survey, [], reach)
}

test "with sets, gathering changes just what a plain model says" (survey: Survey, reach: Reach) {
  set_time_limit(120s)
  check_gathering(survey, survey.sets(), reach)
}
