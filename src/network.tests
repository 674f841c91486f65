test "waves take the straight path from a quake up to a station" {
  summit = Station { name: "TOP", position: Point { x: 3.0, y: 4.0, z: -2.0 } }
  network = Network { stations: [summit], fast_speed: 4.0, slow_speed: 2.0 }

  // This is 13 km from the station.
  start = Moment.from_seconds(100)
  origin = Origin { position: Point { x: 0.0, y: 0.0, z: 10.0 }, time: start }

  expect network.due(origin, 0, :fast) == start + 3.25s
  expect network.due(origin, 0, :slow) == start + 6.5s
  expect network.residual(origin, Arrival { time: start + 3.5s, station: 0, wave: :fast }) == 250ms
  expect network.residual(origin, Arrival { time: start + 6s, station: 0, wave: :slow }) == -500ms
}
