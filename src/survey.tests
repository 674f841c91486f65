import random
import ./network { Station }
import ./volcano {
  at_second, by_time, noise, point, random_origin, shake, take_offline, with_dead_station,
}

test "a station with no arrivals can't change how many a quake needs, online or not" (seed: u32) {
  var rng = random.new(seed)
  usual = volcano.survey()
  ledger = Ledger(by_time(noise(edit rng, 20 + rng.below(100), 30.0 * rng.float())), 4)
  position = point(20.0 * rng.normal(), 20.0 * rng.normal(), 8.0 * rng.float() - 4.0)
  var with_another = with_dead_station(usual, position)
  if rng.chance(0.5) { with_another.network.stations[8].outages = [] }

  id = rng.below(ledger.arrivals.size)
  expect with_another.neighbors(ledger, id).needed == usual.neighbors(ledger, id).needed
}

test "stations that were offline for a quake don't raise its bar, however they chatter" (
  seed: u32,
) {
  var rng = random.new(seed), survey = volcano.survey()
  origin = random_origin(edit rng, 10.0)
  real = shake(survey.network, origin)[1..7]
  for edit station in survey.network.stations[4..] {
    take_offline(edit station, from: 10s, to: 16s)
  }

  chatter = noise(edit rng, rng.below(400), 25.0).filter(arrival => arrival.station >= 4)
  ledger = Ledger(by_time(chatter + real), 4)
  picks: List<Size> =
    real.map(arrival => ledger.arrivals.find(arrival) else panic("it was put there"))
  id = picks[rng.below(6)]
  expect survey.is_enough(ledger.arrivals[id], survey.neighbors(ledger, id), Quake {
    origin,
    picks,
  })
}

test "a station that's buried under another takes no ground from the search" (seed: u32) {
  var rng = random.new(seed)
  usual = volcano.survey()
  above = rng.below(8)
  depth = 0.01 + 4.0 * rng.float()
  aside = depth * (rng.choice([0.0, 0.7]) else panic("there are two"))
  position = usual.network.stations[above].position
    + point(aside * (2.0 * rng.float() - 1.0), aside * (2.0 * rng.float() - 1.0), depth)

  // It's anywhere in the list, and the station above it may be offline.
  var network = copy usual.network
  if rng.chance(0.5) { take_offline(edit network.stations[above]) }

  network.stations.insert(rng.below(9), Station { name: "BORE", position })
  grid = Grid.around(network.stations, 2.0, 10.0, 1.0) else panic("that's below the stations")
  survey = Survey { ..usual, network, grid }
  searched = (survey.wide_at(at_second(0.0)) else survey.narrow_at(at_second(0.0))).grid
  for _ in 0..20 {
    near = position + point(rng.normal(), rng.normal(), -depth * rng.float())
    if usual.grid.contains(near) { expect searched.contains(near) }
  }
}

test "a channel's gap is to its nearest arrival, however many it has" (seed: u32) {
  var rng = random.new(seed)
  offsets = List.filled_by(1 + rng.below(2 * few_onsets), _ => rng.normal()).sorted_by(at => at)
  onsets = offsets.map(offset => Onset { id: 0, offset })
  channel = Channel { station: 0, wave: :fast, position: Point.zero(), slowness: 0.2, onsets }
  due = 2.0 * rng.normal()
  expect channel.gap(due) == offsets.map(offset => (offset - due).abs()).min()
}
