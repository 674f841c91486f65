import ./volcano { take_offline }

// Returns the milliseconds of the repeat triggers, among P arrivals at a station that's offline
// from 100 to 110 ms.
fn repeats_among(times: [Int], dead_time: DeadTime) -> List<Int> {
  var network = volcano.survey().network
  take_offline(edit network.stations[0], from: 100ms, to: 110ms)
  arrivals = times.map(ms => Arrival { time: Moment.from_ms(ms), station: 0, wave: :fast })
  mark_repeat_triggers(network, arrivals, dead_time)
    .filter(arrival => arrival.is_repeat_trigger)
    .map(arrival => arrival.time.ms())
}

test repeats_among {
  [], 20ms                  => []
  [0, 20], 20ms             => [20]
  [0, 21], 20ms             => []
  [0, 1], 0s                => []
  [0, 15, 30, 45, 60], 20ms => [15, 45]
  [105, 115], 20ms          => []
  [95, 105, 115], 20ms      => [115]
}

test "another wave or another station isn't a repeat trigger" {
  arrivals = [
    Arrival { time: Moment.epoch(), station: 0, wave: :fast },
    Arrival { time: Moment.epoch(), station: 0, wave: :slow },
    Arrival { time: Moment.epoch(), station: 1, wave: :fast },
  ]
  expect mark_repeat_triggers(volcano.survey().network, arrivals, 60s) == arrivals
}
