fn sample_grid(max_depth: Extent) -> Grid? {
  stations = [
    Station { name: "A", position: Point { x: 0.0, y: 5.0, z: 1.0 } },
    Station { name: "B", position: Point { x: 3.0, y: 1.0, z: 2.0 } },
  ]
  Grid.around(stations, 1.0, max_depth, 2.0)
}

fn nodes_in(block: Block) -> List<Node> {
  (lower, upper) = block.halves() else return [block.first]
  nodes_in(lower) + nodes_in(upper)
}

test "the grid covers the stations and the margin, in steps of at most the spacing" {
  grid = sample_grid(5.0) else panic("that's below the stations")
  expect grid.whole.last == [3, 3, 2]
  expect grid.center(Block { first: [0, 0, 0], last: [0, 0, 0] })
    == Point { x: -1.0, y: 0.0, z: 1.0 }
  expect grid.center(Block { first: [3, 3, 2], last: [3, 3, 2] })
    == Point { x: 4.0, y: 6.0, z: 5.0 }
  expect grid.farthest_from(Point { x: 2.0, y: 6.0, z: 7.0 }) == 9.0
}

test "a point outside the box is moved to its edge" {
  grid = sample_grid(5.0) else panic("that's below the stations")
  inside = Point { x: 1.0, y: 1.0, z: 3.0 }
  expect grid.confine(inside) == inside and not grid.is_at_edge(inside)

  moved = grid.confine(Point { x: 1.0, y: 1.0, z: 30.0 })
  expect moved == Point { x: 1.0, y: 1.0, z: 5.0 } and grid.is_at_edge(moved)
}

test "each side of the box is an edge" {
  grid = sample_grid(5.0) else panic("that's below the stations")
  (x, y) = each((-1.0, 3.0), (4.0, 3.0), (1.0, 0.0), (1.0, 6.0))
  expect grid.is_at_edge(Point { x, y, z: 3.0 })
}

test "the ground is as high as the nearest station" {
  grid = sample_grid(5.0) else panic("that's below the stations")
  expect grid.is_underground(Point { x: 0.0, y: 4.0, z: 1.5 })

  in_the_air = Point { x: 3.0, y: 2.0, z: 1.5 }
  expect not grid.is_underground(in_the_air)
  expect grid.confine(in_the_air).z == 2.0 and grid.is_at_edge(grid.confine(in_the_air))
}

fn station_at(x: F64, y: F64, z: F64) -> Station {
  Station { name: "", position: Point { x, y, z } }
}

test "an offline station raises the ground where it's nearest, and never lowers it" {
  online = [station_at(0.0, 0.0, -1.0), station_at(9.0, 0.0, 0.0)]
  offline = [station_at(4.0, 0.0, -2.0), station_at(3.0, 0.0, 2.0), station_at(8.0, 0.0, 2.0)]
  grid =
    Grid.around(online[..] + offline[..], 1.0, 5.0, 1.0) else panic("that's below the stations")
  wide = grid.with_offline(online, offline)
  expect [1.0, 3.0, 6.0, 8.0].map(x => wide.ground_at(Point { x, y: 0.0, z: 0.0 }))
    == [-1.0, -2.0, -2.0, 0.0]
}

test "the nodes that are deep inside a smaller grid" {
  stations = [station_at(0.0, 0.0, -1.0), station_at(2.5, 0.0, 0.0), station_at(-3.0, 0.0, -2.0)]
  grid = Grid.around(stations, 0.0, 5.0, 1.0) else panic("that's below the stations")
  expect grid.whole.last == [6, 1, 7]
  expect grid.deep_inside(grid.for_only(stations[..2]))
    == Block { first: [4, 0, 3], last: [6, 0, 7] }
}

expect sample_grid(2.0) is none

test "halving a block again and again reaches each of its nodes once" {
  last = [each(0..4), each(0..4), each(0..4)]
  nodes = nodes_in(Block { first: [0, 0, 0], last })
  expect nodes.size == (last[0] + 1) * (last[1] + 1) * (last[2] + 1)
  expect Set.of(nodes).size == nodes.size
  expect every node in nodes {
    every axis in 0..3 { 0 <= node[axis] <= last[axis] }
  }
}

test "the extent around two stations is their distance, both margins and the height" {
  grid = sample_grid(5.0) else panic("that's below the stations")
  expect grid.extent_around(grid.landmarks[0], grid.landmarks[1]) == 5.0 + 2.0 + 4.0
}

test "a station is buried only if it's steeper than 45° below another" {
  (depth, ground) = each((1.0, 1.0), (1.01, 0.0))
  stations = [station_at(0.0, 0.0, 0.0), station_at(1.0, 0.0, depth)]
  grid = Grid.around(stations, 1.0, 5.0, 1.0) else panic("that's below the stations")
  expect grid.ground_at(Point { x: 1.0, y: 0.0, z: 0.0 }) == ground
}
