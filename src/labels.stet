// Finds room on the page for labels.
import vectors { Vec2, vec2 }

// The distances, in pixels, beyond which more room doesn't help.
const room_from_labels = 32.0
const room_from_dots = 18.0

pub data Layout { dots: List<Vec2<F64>>, labels: List<Vec2<F64>> }

// Takes the first of the spots with the most room. Covering a label is worse than covering a dot.
pub fn Layout.place(edit self, spots: [Vec2<F64>]) -> Vec2<F64> {
  require spots.size > 0

  best = spots.min_by(
    spot => -3.0 * room(spot, @labels, room_from_labels) - room(spot, @dots, room_from_dots)
  ) else panic("there's a spot")
  @labels.push(best)
  best
}

fn room(spot: Vec2<F64>, others: [Vec2<F64>], enough: F64) -> F64 {
  var nearest_squared = enough * enough
  for other in others {
    // Labels are wider than they're tall.
    gap = vec2((other.x - spot.x) / 2.0, other.y - spot.y)
    nearest_squared = min(nearest_squared, gap.length_squared())
  }

  nearest_squared.sqrt()
}
