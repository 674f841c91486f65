// Whether stations stand so nearly in one line that they can't tell which side a quake is on.
import ./network { Point }

// How far a station may be from the line, as a share of the line's length.
const line_share = 0.05

// Distances that are equal as they were typed may be worked out to differ by this much.
const rounding_km = 1e-9

fn map_distance(a: Point, b: Point) -> F64 { (a - b).xy().length() }

// This is true if the two ends are at one spot.
fn is_near_line(place: Point, one_end: Point, other_end: Point) -> Bool {
  length = map_distance(one_end, other_end)
  area = (other_end - one_end).cross(place - one_end).z.abs()
  area <= length * (line_share * length + rounding_km)
}

// Returns true if all are near the line on the map through the two that are farthest apart. If
// several pairs tie, any of them will do, so the order doesn't matter.
pub fn are_in_line(places: [Point]) -> Bool {
  var longest = 0.0
  for one in places {
    for other in places { longest = max(longest, map_distance(one, other)) }
  }

  places.any(one => places.any(other => {
    map_distance(one, other) >= longest - rounding_km
      and places.all(place => is_near_line(place, one, other))
  }))
}
