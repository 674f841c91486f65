import random
import ./volcano { by_time, noise, point, with_dead_station }

test "a station with no arrivals can't change how many a quake needs, online or not" (seed: u32) {
  var rng = random.new(seed)
  usual = volcano.survey()
  ledger = Ledger(by_time(noise(edit rng, 20 + rng.below(100), 30.0 * rng.float())), 4)
  position = point(20.0 * rng.normal(), 20.0 * rng.normal(), 8.0 * rng.float() - 4.0)
  var with_another = with_dead_station(usual, position)
  if rng.chance(0.5) { with_another.network.stations[8].outages = [] }

  id = rng.below(ledger.arrivals.size)
  expect with_another.neighbors(ledger, id).needed == usual.neighbors(ledger, id).needed
}
