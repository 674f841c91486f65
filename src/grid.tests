import random

fn sample_grid(max_depth: Extent) -> Grid? {
  stations = [
    Station { name: "A", position: Point { x: 0.0, y: 5.0, z: 1.0 } },
    Station { name: "B", position: Point { x: 3.0, y: 1.0, z: 2.0 } },
  ]
  Grid.around(stations, 1.0, max_depth, 2.0)
}

fn nodes_in(block: Block) -> List<Node> {
  (lower, upper) = block.halves() else return [block.first]
  nodes_in(lower) + nodes_in(upper)
}

test "the grid covers the stations and the margin, in steps of at most the spacing" {
  grid = sample_grid(5.0) else panic("that's below the stations")
  expect grid.whole.last == [3, 3, 2]
  expect grid.center(Block { first: [0, 0, 0], last: [0, 0, 0] })
    == Point { x: -1.0, y: 0.0, z: 1.0 }
  expect grid.center(Block { first: [3, 3, 2], last: [3, 3, 2] })
    == Point { x: 4.0, y: 6.0, z: 5.0 }
  expect grid.farthest_from(Point { x: 2.0, y: 6.0, z: 7.0 }) == 9.0
}

test "a subdivided grid has the same corners, and shorter steps" {
  grid = sample_grid(5.0) else panic("that's below the stations")
  fine = grid.subdivided(4)
  expect fine.whole.last == [12, 12, 8] and fine.cell_radius() == grid.cell_radius() / 4.0
  expect fine.center(fine.whole) == grid.center(grid.whole)
  expect fine.half_size(fine.whole) == grid.half_size(grid.whole)
}

test "a point outside the box is moved to its edge" {
  grid = sample_grid(5.0) else panic("that's below the stations")
  inside = Point { x: 1.0, y: 1.0, z: 3.0 }
  expect grid.confine(inside) == inside and not grid.is_at_edge(inside)

  moved = grid.confine(Point { x: 1.0, y: 1.0, z: 30.0 })
  expect moved == Point { x: 1.0, y: 1.0, z: 5.0 } and grid.is_at_edge(moved)
}

test "each side of the box is an edge" {
  grid = sample_grid(5.0) else panic("that's below the stations")
  (x, y) = each((-1.0, 3.0), (4.0, 3.0), (1.0, 0.0), (1.0, 6.0))
  expect grid.is_at_edge(Point { x, y, z: 3.0 })
}

test "the ground is as high as the nearest station" {
  grid = sample_grid(5.0) else panic("that's below the stations")
  expect grid.is_underground(Point { x: 0.0, y: 4.0, z: 1.5 })

  in_the_air = Point { x: 3.0, y: 2.0, z: 1.5 }
  expect not grid.is_underground(in_the_air)
  expect grid.confine(in_the_air).z == 2.0 and grid.is_at_edge(grid.confine(in_the_air))
}

fn station_at(x: F64, y: F64, z: F64) -> Station {
  Station { name: "", position: Point { x, y, z } }
}

test "an offline station raises the ground where it's nearest, and never lowers it" {
  online = [station_at(0.0, 0.0, -1.0), station_at(9.0, 0.0, 0.0)]
  offline = [station_at(4.0, 0.0, -2.0), station_at(3.0, 0.0, 2.0), station_at(8.0, 0.0, 2.0)]
  grid =
    Grid.around(online[..] + offline[..], 1.0, 5.0, 1.0) else panic("that's below the stations")
  wide = grid.with_offline(online, offline)
  expect [1.0, 3.0, 6.0, 8.0].map(x => wide.ground_at(Point { x, y: 0.0, z: 0.0 }))
    == [-1.0, -2.0, -2.0, 0.0]
}

test "the nodes that are deep inside a smaller grid" {
  stations = [station_at(0.0, 0.0, -1.0), station_at(2.5, 0.0, 0.0), station_at(-3.0, 0.0, -2.0)]
  grid = Grid.around(stations, 0.0, 5.0, 1.0) else panic("that's below the stations")
  expect grid.whole.last == [6, 1, 7]
  expect grid.deep_inside(grid.for_only(stations[..2]))
    == Block { first: [4, 0, 3], last: [6, 0, 7] }
}

expect sample_grid(2.0) is none

test "halving a block again and again reaches each of its nodes once" {
  last = [each(0..4), each(0..4), each(0..4)]
  nodes = nodes_in(Block { first: [0, 0, 0], last })
  expect nodes.size == (last[0] + 1) * (last[1] + 1) * (last[2] + 1)
  expect Set.of(nodes).size == nodes.size
  expect every node in nodes {
    every axis in 0..3 { 0 <= node[axis] <= last[axis] }
  }
}

test "the extent around two stations is their distance, both margins and the height" {
  grid = sample_grid(5.0) else panic("that's below the stations")
  expect grid.extent_around(grid.landmarks[0], grid.landmarks[1]) == 5.0 + 2.0 + 4.0
}

test "a station is buried only if it's steeper than 45° below another" {
  (depth, ground) = each((1.0, 1.0), (1.01, 0.0))
  stations = [station_at(0.0, 0.0, 0.0), station_at(1.0, 0.0, depth)]
  grid = Grid.around(stations, 1.0, 5.0, 1.0) else panic("that's below the stations")
  expect grid.ground_at(Point { x: 1.0, y: 0.0, z: 0.0 }) == ground
}

// Returns places on a lattice, so that there are ties, and some are buried under others.
fn scatter(edit rng: random.Rng, count: Size, width: Int, height: Int) -> List<Point> {
  var places = List<Point>()
  for _ in 0..count {
    (x, y) = (rng.below(2 * width) - width, rng.below(2 * width) - width)
    places.push(Point { x: F64(x), y: F64(y), z: 0.7 * F64(rng.below(2 * height) - height) })
  }

  places
}

// The stations after the first `online` are offline.
fn grid_with(places: [Point], online: Size, spots: [Point]) -> Grid {
  stations = places.map(position => Station { name: "", position })
  grid = Grid.around(stations, 1.0, 4.0, 2.0, spots) else panic("that's below the stations")
  if online == places.size { return grid.for_only(stations) }
  grid.with_offline(stations[..online], stations[online..])
}

test "terrain takes away no ground and no node, and doesn't widen the search" (seed: u32) {
  var rng = random.new(seed)
  count = 1 + rng.below(6)
  places = scatter(edit rng, count, 4, 4)
  online = 1 + rng.below(count)
  bare = grid_with(places, online, [])
  mapped = grid_with(places, online, scatter(edit rng, 8, 8, 9))
  expect mapped.low.xy() == bare.low.xy() and mapped.high == bare.high

  nodes = nodes_in(mapped.whole).map(node => mapped.center(Block { first: node, last: node }))
  for node in nodes_in(bare.whole) {
    expect nodes.has(bare.center(Block { first: node, last: node }))
  }

  for place in scatter(edit rng, 50, 5, 9) { expect mapped.contains(bare.confine(place)) }
}

test "the ground is searched up to a spot height, wherever that's nearest" (seed: u32) {
  var rng = random.new(seed)
  count = 1 + rng.below(6)
  places = scatter(edit rng, count, 4, 4)
  spots = scatter(edit rng, 4, 6, 9)
  online = 1 + rng.below(count)
  grid = grid_with(places, online, spots)
  rivals = spots + places[..online].filter(place => {
    not (places + spots).any(over => place.z - over.z > (place - over).xy().length())
  })

  for trial in scatter(edit rng, 50, 5, 9) {
    place = grid.confine(trial)
    for spot in spots {
      km = (spot - place).xy().length()
      if spot.z > 4.0 or rivals.any(rival => (rival - place).xy().length() < km) { continue }
      expect grid.contains(Point { ..place, z: spot.z })
      expect grid.center(Block { first: grid.whole.first, last: grid.whole.first }).z < spot.z + 2.0
    }
  }
}

test "a spot height raises the ground only where it's nearest, and only to its own height" {
  // The second station is buried under the spot height.
  places = [Point { x: 0.0, y: 0.0, z: -3.0 }, Point { x: 8.0, y: 0.0, z: 1.0 }]
  grid =
    grid_with(places + [Point { x: 14.0, y: 0.0, z: 0.0 }], 3, [Point { x: 9.0, y: 0.0, z: -1.0 }])
  expect [4.2, 5.0, 8.0, 11.0, 12.0].map(x => grid.ground_at(Point { x, y: 0.0, z: 0.0 }))
    == [-3.0, -1.0, -1.0, -1.0, 0.0]
}

test "terrain over a very thin box doesn't make the layers thin too" {
  spots = [Point { x: 0.0, y: 0.0, z: -2.5 }]
  grid = Grid.around([station_at(0.0, 0.0, 0.0)], 1.0, 1e-300, 1.0, spots)
    else panic("that's below the station")
  expect grid.whole == Block { first: [0, 0, 0], last: [2, 2, 3] } and grid.contains(spots[0])
}
