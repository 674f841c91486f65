// How high the ground is, going by the stations and any spot heights. If the air were searched too,
// a shallow quake's mirror image there would fit the arrivals about as well as the quake does.
import ./network { Point }

// The ground is as high as the nearest of `surface` on the map. Any of `listed` that's nearer still
// counts only if it's higher, so an offline or buried station never takes ground from a quake.
data Relief { surface: List<Point>, listed: List<Point> }

fn Relief.depth_at(self, point: Point) -> F64 {
  var nearest = F64.infinity()
  for mark in @surface { nearest = min(nearest, squared_map_distance(mark, point)) }

  var depth = F64.infinity()
  for mark in @listed {
    if squared_map_distance(mark, point) <= nearest { depth = min(depth, mark.z) }
  }

  depth
}

fn squared_map_distance(a: Point, b: Point) -> F64 { (a - b).xy().length_squared() }

// A volcano's slopes aren't steeper than 45°, so a station is taken to be in a borehole if it's
// farther below another, or a spot height, than it's away on the map.
fn unburied(stations: [Point], listed: [Point]) -> List<Point> {
  stations.filter(station => {
    listed.all(other => station.z - other.z <= (station - other).xy().length())
  })
}

// It's the higher of two reliefs, so a spot height never takes ground from a quake either.
pub type Ground {
  bare: Relief,     // By the stations alone.
  mapped: Relief?,  // By the spot heights too, if there are any.
}

// `stations` has all of them, and `online` just those that are online.
pub fn Ground.new(online: [Point], stations: [Point], spots: [Point]) -> Ground {
  bare = Relief { surface: unburied(online, stations), listed: stations }
  if spots.is_empty() { return Ground { bare, mapped: none } }
  mapped = Relief { surface: unburied(bare.surface, spots) + spots, listed: stations + spots }
  Ground { bare, mapped }
}

// Returns the depth of the surface at a point's place on the map.
pub fn Ground.depth_at(self, point: Point) -> F64 {
  mapped = @mapped else return @bare.depth_at(point)
  min(@bare.depth_at(point), mapped.depth_at(point))
}
