// The words and numbers that the plot and the report share.
import ./families { Grouping }
import ./sphere { Plane, point_nearest, whole_degrees }

pub fn family_name(position: Int) -> Text { "F{position + 1}" }

pub fn degrees(angle: F64) -> Text { "{whole_degrees(angle)}°" }

pub fn summary(fault_count: Int, grouping: Grouping) -> Text {
  families = grouping.families.size.with_noun("family", "families")
  "{fault_count.with_noun("fault")}: {families}, {grouping.scattered.size.with_commas()} scattered"
}

// Gives the strike by the right-hand rule, and the side that the plane dips to.
pub fn orientation(plane: Plane) -> Text {
  dip = whole_degrees(plane.dip)
  strike = (whole_degrees(plane.dip_direction) - 90).floor_mod(360)
  if dip == 0 { return "horizontal" }
  if dip == 90 { return "strike {(strike % 180).zero_pad(3)}°, vertical" }

  side = point_nearest(plane.dip_direction)
  "strike {strike.zero_pad(3)}°, dip {dip}° {side}"
}

expect orientation(Plane { dip_direction: 102.4, dip: 59.6 }) == "strike 012°, dip 60° ESE"
expect orientation(Plane { dip_direction: 89.7, dip: 5.0 }) == "strike 000°, dip 5° E"
expect orientation(Plane { dip_direction: 360.0, dip: 45.0 }) == "strike 270°, dip 45° N"
expect orientation(Plane { dip_direction: 100.0, dip: 89.8 }) == "strike 010°, vertical"
expect orientation(Plane { dip_direction: 280.0, dip: 90.0 }) == "strike 010°, vertical"
expect orientation(Plane { dip_direction: 77.0, dip: 0.2 }) == "horizontal"

test "the side is the nearest of the sixteen points of the compass" {
  for at, side in "N NNE NE ENE E ESE SE SSE S SSW SW WSW W WNW NW NNW".words().list() {
    for offset in [-11.2, 11.2] {
      dip_direction = (22.5 * F64(at) + offset).floor_mod(360.0)
      expect orientation(Plane { dip_direction, dip: 45.0 }).ends_with("° {side}")
    }
  }
}
