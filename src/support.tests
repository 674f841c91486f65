import ./volcano { origin_at, take_offline }

// A quake under the summit, so the stations are in order of distance from it.
fn under_summit() -> Origin { origin_at(100.0, 0.0, 0.0, 3.0) }

fn support_with(heard: [Size], offline: [Size]) -> Int? {
  var network = volcano.survey().network
  for station in offline { take_offline(edit network.stations[station]) }

  support(network, 150ms, under_summit(), Set.of(heard), 8000)
}

test points_for {
  0ms, 200ms    => 1000
  100ms, 200ms  => 750
  -100ms, 200ms => 750
  200ms, 200ms  => 0
}

test "stations beyond the farthest that heard a quake don't count against it" {
  expect support_with([0, 1, 2, 3], []) == 8000
}

test "a silent station that's as far as the farthest that heard it doesn't count against it" {
  var network = volcano.survey().network
  network.stations[7].position = network.stations[3].position
  expect support(network, 150ms, under_summit(), Set.of([0, 1, 2, 3]), 8000) == 8000
}

test "nearer stations that were silent count against it, and too many refuse it" {
  expect support_with([0, 2, 3, 4], []) == 7000
  expect support_with([0, 3, 4, 5], []) == 6000
  expect support_with([3, 4, 5, 6], []) is none
}

test "stations that were offline don't count against it" {
  expect support_with([3, 4, 5, 6], [0]) == 6000
  expect support_with([3, 4, 5, 6], [0, 1, 2]) == 8000
}
