import ./volcano { origin_at, take_offline }

// A quake under the summit, so the stations are in order of distance from it.
fn under_summit() -> Origin { origin_at(100.0, 0.0, 0.0, 3.0) }

fn support_with(heard: [Size], offline: [Size]) -> Int? {
  var network = volcano.survey().network
  for station in offline { take_offline(edit network.stations[station]) }

  support(network, 150ms, under_summit(), Set.of(heard), 8000)
}

test points_for {
  0ms, 200ms    => 1000
  100ms, 200ms  => 750
  -100ms, 200ms => 750
  200ms, 200ms  => 0
}

test "stations beyond the farthest that heard a quake don't count against it" {
  expect support_with([0, 1, 2, 3], []) == 8000
}

test "a silent station that's as far as the farthest that heard it doesn't count against it" {
  var network = volcano.survey().network
  network.stations[7].position = network.stations[3].position
  expect support(network, 150ms, under_summit(), Set.of([0, 1, 2, 3]), 8000) == 8000
}

test "nearer stations that were silent count against it, and too many refuse it" {
  expect support_with([0, 2, 3, 4], []) == 7000
  expect support_with([0, 3, 4, 5], []) == 6000
  expect support_with([3, 4, 5, 6], []) is none
}

test "stations that were offline don't count against it" {
  expect support_with([3, 4, 5, 6], [0]) == 6000
  expect support_with([3, 4, 5, 6], [0, 1, 2]) == 8000
}

// The summit is 5 km away, so its waves are due at 101 s and 101.786 s.
fn is_summit_excused(from: Duration?, to: Duration?) -> Bool {
  var network = volcano.survey().network
  take_offline(edit network.stations[0], from, to)
  not counts_against(network, 150ms, under_summit(), Set.of([1, 2, 3, 4]), 0)
}

test is_summit_excused {
  none, 100.849s => false
  none, 100.85s  => true
  101s, 101s     => true
  101.2s, 101.6s => false
  101.935s, none => true
  101.936s, none => false
}

// The summit is required, and is silent during this outage.
fn did_summit_miss(from: Duration?, to: Duration?) -> Bool {
  var network = volcano.survey().network
  take_offline(edit network.stations[0], from, to)
  is_missed_by_any(network, 150ms, under_summit(), Set.of([1, 2, 3, 4]), [0])
}

test did_summit_miss {
  none, none     => false
  none, 100.849s => true
  none, 100.85s  => false
  101s, 101s     => false
  101.2s, 101.6s => true
  101.935s, none => false
  101.936s, none => true
}
