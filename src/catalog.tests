import random
import ./associate { associate }
import ./drift { fit_drift }
import ./network { Origin }
import ./volcano { at_second, by_time, point, shake }

test "a swarm's drift is right or is doubted, wherever it leaves the box" (seed: u32) {
  var rng = random.new(seed)
  survey = volcano.survey()

  // The swarm goes 2 km straight toward a side or the bottom, and ends up to 1 km from it.
  (face, outward) = rng.choice([
    (point(7.0, 0.0, 5.0), point(1.0, 0.0, 0.0)),
    (point(-8.0, 0.0, 5.0), point(-1.0, 0.0, 0.0)),
    (point(0.0, 5.0, 5.0), point(0.0, 1.0, 0.0)),
    (point(0.0, -9.0, 5.0), point(0.0, -1.0, 0.0)),
    (point(0.0, 0.0, 10.0), point(0.0, 0.0, 1.0)),
  ]) else panic("there are five")
  beyond = 2.0 * rng.float() - 1.0
  origins = List.filled_by(3, i => Origin {
    position: face + outward.scale(beyond + F64(i) - 2.0),
    time: at_second(60.0 * F64(i)),
  })

  ledger = associate(survey, by_time(origins.flat_map(origin => shake(survey.network, origin))), 4)
  text = catalog(survey, ledger, Linking { distance_km: 2.0, gap: 1h, min_quakes: 3 }, 10)
  drift = fit_drift(ledger.quakes.map(quake => quake.origin)) else panic("they're a minute apart")
  is_doubted = text.contains("\n  caution ")
  expect is_doubted or (drift.end - drift.start - outward.scale(2.0)).length() < 0.05
  if beyond < -0.05 { expect not is_doubted }
}
