// Finds the peaks of the density, and the poles that belong to each.
import parallel
import ./density { Density, shifted }
import ./mesh { Mesh }
import ./sphere { Pole }

// A peak has to stand some standard errors above the background, and above any ridge that joins it
// to a higher peak. Chance has fewer places to make a valley than a peak, so that bar is lower. In
// a large survey even a ripple passes both, so they must also be below a share of its height.
const background_errors = 3.5
const ridge_errors = 2.5
const max_valley_share = 0.75

// A peak's patch ends where the count falls to a share of its height, or nears the background.
const edge_share = 0.1
const edge_errors = 1.5

// The count at each node of the mesh. The background is their median, which follows the scattered
// faults alone, so that a large family doesn't hide a small one.
type Landscape { mesh: Mesh, counts: List<F64>, background: F64 }

// Returns a peak's number for each pole that's in one's patch.
pub fn assign(poles: [Pole], density: Density) -> List<Int?> {
  claim result.size == poles.size

  // A pole's peak depends on its direction, and not on its place in the list.
  claim Territories(density) returns _
  claim every row, pole in poles { result[row] == Territories(density).peak_of(pole) }

  territories = Territories(density)
  poles.map(pole => territories.peak_of(pole))
}

// A landscape, and the peak that owns each of its nodes.
pub type Territories { landscape: Landscape, owners: List<Int?> }

pub fn Territories.new(density: Density) -> Territories {
  landscape = Landscape(density)
  owners = landscape.patches(landscape.peaks())
  Territories { landscape, owners }
}

pub fn Territories.peak_of(self, pole: Pole) -> Int? {
  node = @landscape.mesh.node_of(pole)
  peak = try @owners[node]

  // A pole adds about 1 to its own count, which is no evidence that it has company.
  if @landscape.counts[node] - 1.0 >= @landscape.edge_of(peak) { peak } else { none }
}

fn Landscape.new(density: Density) -> Landscape {
  mesh = Mesh()
  counts = parallel.map(mesh.poles, point => density.count_at(point))
  background = counts.sorted_by(count => count)[counts.size / 2]
  Landscape { mesh, counts, background }
}

// Ties are broken, so that a peak with a flat top is found exactly once.
fn Landscape.is_higher(self, node: Int, other: Int) -> Bool {
  (@counts[node], node) > (@counts[other], other)
}

fn Landscape.peaks(self) -> List<Int> {
  var peaks = List<Int>()
  for node in 0..@counts.size {
    if @stands_out(node) { peaks.push(node) }
  }

  peaks
}

// Whether there's a deep enough valley on every path from this node to a higher one.
fn Landscape.stands_out(self, peak: Int) -> Bool {
  height = @counts[peak]
  valley = min(shifted(height, -ridge_errors), height * max_valley_share)
  if @background >= min(valley, shifted(height, -background_errors)) { return false }

  var seen = Set.of([peak]), waiting: List<Int> = [peak]
  while waiting.pop() is some(node) {
    for neighbor in @mesh.neighbors[node] {
      if @is_higher(neighbor, peak) { return false }
      if @counts[neighbor] > valley and not seen.has(neighbor) {
        seen.add(neighbor)
        waiting.push(neighbor)
      }
    }
  }

  true
}

fn Landscape.edge_of(self, peak: Int) -> F64 {
  max(@counts[peak] * edge_share, shifted(@background, edge_errors))
}

// Returns the peak that owns each node. The valleys are found first, without regard to edges. A low
// peak has a low edge, so its patch would otherwise spread over the foot of a higher one.
fn Landscape.patches(self, peaks: [Int]) -> List<Int?> {
  slopes = @grow(peaks, (_, _) => true)
  @grow(peaks, (peak, node) => slopes[node] == peak and @counts[node] >= @edge_of(peak))
}

// Grows a region around each peak. They all grow at once, from the highest ground down, so that two
// of them meet along the valley between their peaks.
fn Landscape.grow(self, peaks: [Int], may_take: fn(Int, Int) -> Bool) -> List<Int?> {
  var owners = List<Int?>.filled(@counts.size, none)
  for peak in peaks { owners[peak] = peak }

  var frontier = Heap.of(copy peaks, (a, b) => @is_higher(a, b))
  while frontier.pop((a, b) => @is_higher(a, b)) is some(node) {
    peak = owners[node] else panic("a node is owned before it joins the frontier")
    for neighbor in @mesh.neighbors[node] {
      if owners[neighbor] is none and may_take(peak, neighbor) {
        owners[neighbor] = peak
        frontier.push(neighbor, (a, b) => @is_higher(a, b))
      }
    }
  }

  owners
}
