import ./network { Outage }
import ./volcano { origin_at }

// A quake under the summit, so the stations are in order of distance from it.
fn under_summit() -> Origin { origin_at(100.0, 0.0, 0.0, 3.0) }

fn support_with(heard: [Size], offline: [Size]) -> Int? {
  var network = volcano.survey().network
  for station in offline {
    network.stations[station].outages.push(Outage { from: none, to: none })
  }

  support(network, 150ms, under_summit(), Set.of(heard), 8000)
}

test points_for {
  0ms, 200ms    => 1000
  100ms, 200ms  => 750
  -100ms, 200ms => 750
  200ms, 200ms  => 0
}

test "stations beyond the farthest that heard a quake don't count against it" {
  expect support_with([0, 1, 2, 3], []) == 8000
}

test "a silent station that's as far as the farthest that heard it doesn't count against it" {
  var network = volcano.survey().network
  network.stations[7].position = network.stations[3].position
  expect support(network, 150ms, under_summit(), Set.of([0, 1, 2, 3]), 8000) == 8000
}

test "nearer stations that were silent count against it, and too many refuse it" {
  expect support_with([0, 2, 3, 4], []) == 7000
  expect support_with([0, 3, 4, 5], []) == 6000
  expect support_with([3, 4, 5, 6], []) is none
}

test "stations that were offline don't count against it" {
  expect support_with([3, 4, 5, 6], [0]) == 6000
  expect support_with([3, 4, 5, 6], [0, 1, 2]) == 8000
}

// The summit is 5 km away, so its waves are due at 101 s and 101.786 s.
fn is_summit_excused(from_ms: Int?, to_ms: Int?) -> Bool {
  var network = volcano.survey().network
  from = from_ms.map(ms => Moment.from_ms(ms))
  to = to_ms.map(ms => Moment.from_ms(ms))
  network.stations[0].outages.push(Outage { from, to })
  not counts_against(network, 150ms, under_summit(), Set.of([1, 2, 3, 4]), 0)
}

test is_summit_excused {
  none, 100_849    => false
  none, 100_850    => true
  101_000, 101_000 => true
  101_200, 101_600 => false
  101_935, none    => true
  101_936, none    => false
}

// The summit is required, and is silent during this outage.
fn did_summit_miss(from_ms: Int?, to_ms: Int?) -> Bool {
  var network = volcano.survey().network
  from = from_ms.map(ms => Moment.from_ms(ms))
  to = to_ms.map(ms => Moment.from_ms(ms))
  network.stations[0].outages.push(Outage { from, to })
  is_missed_by_any(network, 150ms, under_summit(), Set.of([1, 2, 3, 4]), [0])
}

test did_summit_miss {
  none, none       => false
  none, 100_849    => true
  none, 100_850    => false
  101_000, 101_000 => false
  101_200, 101_600 => true
  101_935, none    => false
  101_936, none    => true
}
