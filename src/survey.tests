import random
import ./network { Outage }
import ./volcano { at_second, by_time, noise, point, random_origin, shake, with_dead_station }

test "a station with no arrivals can't change how many a quake needs, online or not" (seed: u32) {
  var rng = random.new(seed)
  usual = volcano.survey()
  ledger = Ledger(by_time(noise(edit rng, 20 + rng.below(100), 30.0 * rng.float())), 4)
  position = point(20.0 * rng.normal(), 20.0 * rng.normal(), 8.0 * rng.float() - 4.0)
  var with_another = with_dead_station(usual, position)
  if rng.chance(0.5) { with_another.network.stations[8].outages = [] }

  id = rng.below(ledger.arrivals.size)
  expect with_another.neighbors(ledger, id).needed == usual.neighbors(ledger, id).needed
}

test "stations that were offline for a quake don't raise its bar, however they chatter" (
  seed: u32,
) {
  var rng = random.new(seed), survey = volcano.survey()
  origin = random_origin(edit rng, 10.0)
  real = shake(survey.network, origin)[1..7]
  for edit station in survey.network.stations[4..] {
    station.outages.push(Outage { from: at_second(10.0), to: at_second(16.0) })
  }

  chatter = noise(edit rng, rng.below(400), 25.0).filter(arrival => arrival.station >= 4)
  ledger = Ledger(by_time(chatter + real), 4)
  picks: List<Size> =
    real.map(arrival => ledger.arrivals.find(arrival) else panic("it was put there"))
  id = picks[rng.below(6)]
  expect survey.is_enough(ledger.arrivals[id], survey.neighbors(ledger, id), Quake {
    origin,
    picks,
  })
}
