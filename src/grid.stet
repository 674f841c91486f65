// The box of ground that's searched, and the coarse grid of trial origins that fills it.
import ./ground { Ground }
import ./network { Point, Station }

pub type Spacing = F64 where 0.01 <= it <= 1000.0, "has to be from 0.01 to 1000 km"
pub type Extent = F64 where 0.0 <= it <= 1000.0, "has to be from 0 to 1000 km"

// A node on the side of a box may be worked out to be this far outside it.
const rounding_steps = 1e-6

// A node's number along each axis: east, north and down. It's negative above the highest station.
pub type Node = [Int; 3]

// The nodes from `first` to `last` on each axis, including both.
pub data Block { first: Node, last: Node }

pub type Grid {
  low: Point,  // Where node 0 is on each axis.
  high: Point,
  top: F64,  // The depth of the highest station or spot height.
  step: Point,
  pub readonly whole: Block,
  margin: Extent,
  max_depth: Extent,
  spacing: Spacing,
  pub readonly spots: List<Point>,      // The terrain's spot heights.
  pub readonly landmarks: List<Point>,  // The positions of the stations that are online.
  ground: Ground,
}

// Returns a grid that reaches `margin` past the stations on each side, and from the highest station
// or spot height down to `max_depth`, or none if that depth isn't below every station. Its nodes
// are at most `spacing` apart.
pub fn Grid.around(
  stations: [Station],
  margin: Extent,
  max_depth: Extent,
  spacing: Spacing,
  spots: [Point] = [],
) -> Grid? {
  require stations.size > 0

  var least = stations[0].position, most = stations[0].position
  for station in stations {
    least = least.min(station.position)
    most = most.max(station.position)
  }

  if max_depth <= most.z { return none }
  var top = least.z
  for spot in spots { top = min(top, spot.z) }

  // Terrain adds layers of nodes above the stations' own, and moves none. But if the stations' box
  // is very thin, there would be no end of such layers, so they're all laid from the top.
  if max_depth - least.z < spacing / 10.0 { least.z = top }
  low = Point { x: least.x - margin, y: least.y - margin, z: least.z }
  high = Point { x: most.x + margin, y: most.y + margin, z: max_depth }
  size = high - low
  last = [step_count(size.x, spacing), step_count(size.y, spacing), step_count(size.z, spacing)]
  step = size.over(as_point(last))
  landmarks = stations.map(station => station.position)
  Grid {
    low,
    high,
    top,
    step,
    whole: Block { first: [0, 0, as_int(((top - low.z) / step.z).ceil())], last },
    margin,
    max_depth,
    spacing,
    spots,
    landmarks,
    ground: Ground(landmarks, landmarks, spots),
  }
}

// Returns the grid that would have been laid if only these of its stations were listed.
pub fn Grid.for_only(self, stations: [Station]) -> Grid {
  require stations.size > 0

  Grid.around(stations, @margin, @max_depth, @spacing, @spots)
    else panic("it's below all of its stations")
}

// Returns the same box and nodes, under ground that the offline stations can only raise.
pub fn Grid.with_offline(self, online: [Station], offline: [Station]) -> Grid {
  require online.size > 0

  landmarks = online.map(station => station.position)
  listed = landmarks + offline.map(station => station.position)
  Grid { ..self, landmarks, ground: Ground(landmarks, listed, @spots) }
}

// Returns the same box and ground, with each step between nodes cut into this many parts.
pub fn Grid.subdivided(self, parts: Int) -> Grid {
  require parts >= 1

  var whole = @whole
  for axis in 0..3 {
    whole.first[axis] *= parts
    whole.last[axis] *= parts
  }

  Grid { ..self, step: @step.scale(1.0 / F64(parts)), whole }
}

fn step_count(length: F64, spacing: Spacing) -> Int { max(as_int((length / spacing).ceil()), 1) }

fn as_point(node: Node) -> Point { Point { x: F64(node[0]), y: F64(node[1]), z: F64(node[2]) } }

fn as_node(steps: Point) -> Node { [as_int(steps.x), as_int(steps.y), as_int(steps.z)] }

fn as_int(steps: F64) -> Int { steps.to_int() else panic("the box is finite") }

// Returns the farthest that a place in the box can be from its nearest node.
pub fn Grid.cell_radius(self) -> F64 { @step.length() / 2.0 }

pub fn Grid.center(self, block: Block) -> Point {
  @low + (as_point(block.first) + as_point(block.last)).times(@step).scale(0.5)
}

// Returns how far a block reaches from its center on each axis, which is 0 for a single node.
pub fn Grid.half_size(self, block: Block) -> Point {
  (as_point(block.last) - as_point(block.first)).times(@step).scale(0.5)
}

fn Grid.ground_at(self, point: Point) -> F64 { @ground.depth_at(point) }

pub fn Grid.is_underground(self, point: Point) -> Bool { point.z >= @ground_at(point) }

// Returns a depth that's clear of all the terrain.
pub fn Grid.below_stations(self) -> F64 {
  lowest = @landmarks.map(landmark => landmark.z).max() else panic("a grid has stations")
  min(lowest + @step.z, @high.z)
}

// Returns the box's corner that's opposite `high`.
fn Grid.top_corner(self) -> Point { Point { ..@low, z: @top } }

// Returns the point if it's underground and in the box, or else moves it to the edge.
pub fn Grid.confine(self, point: Point) -> Point {
  boxed = point.max(@top_corner()).min(@high)
  Point { ..boxed, z: max(boxed.z, @ground_at(boxed)) }
}

// Returns true if the point is underground and in the box.
pub fn Grid.contains(self, point: Point) -> Bool { @confine(point) == point }

// Returns the block of nodes that are within the sides of a smaller grid's box, and well under its
// terrain. If there are none, its `first` is past its `last`.
pub fn Grid.deep_inside(self, inner: Grid) -> Block {
  corner = Point { ..inner.low, z: inner.below_stations() }
  first = @steps_to(corner).map(steps => (steps - rounding_steps).ceil())
  last = @steps_to(inner.high).map(steps => (steps + rounding_steps).floor())
  Block { first: as_node(first), last: as_node(last) }
}

// A box may have no width, and then all of its nodes are at 0 on that axis.
fn Grid.steps_to(self, point: Point) -> Point {
  (point - @low).over(@step).map(steps => if steps.is_nan() { 0.0 } else { steps })
}

// A quake that's located at the edge may really be beyond it.
pub fn Grid.is_at_edge(self, point: Point) -> Bool {
  is_inside = @low.x < point.x < @high.x
    and @low.y < point.y < @high.y
    and @ground_at(point) < point.z < @high.z
  not is_inside
}

// Returns the distance from a point to the farthest corner of the box.
pub fn Grid.farthest_from(self, point: Point) -> F64 {
  (point - @top_corner()).abs().max((point - @high).abs()).length()
}

// Returns the width plus the height of the ground that's searched around just these two stations.
pub fn Grid.extent_around(self, one: Point, other: Point) -> F64 {
  (one - other).xy().length() + 2.0 * @margin + @max_depth - min(one.z, other.z)
}

pub fn Block.contains(self, other: Block) -> Bool {
  every axis in 0..3 {
    @first[axis] <= other.first[axis] and other.last[axis] <= @last[axis]
  }
}

// Cuts a block across its longest axis, or returns none if it's a single node.
pub fn Block.halves(self) -> (Block, Block)? {
  var axis = 0
  for other in 1..3 {
    if @last[other] - @first[other] > @last[axis] - @first[axis] { axis = other }
  }

  if @first[axis] == @last[axis] { return none }
  var lower = self, upper = self
  lower.last[axis] = (@first[axis] + @last[axis]).floor_div(2)
  upper.first[axis] = lower.last[axis] + 1
  (lower, upper)
}
