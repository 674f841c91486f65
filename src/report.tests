import random
import ./associate { associate }
import ./volcano { at_second, by_time, origin_at, point, shake }

test compass_point {
  0   => "N"
  22  => "N"
  23  => "NE"
  180 => "S"
  337 => "NW"
  338 => "N"
}

test "a swarm that rises in one place" {
  origins = List.filled_by(3, i => origin_at(3600.0 * F64(i), -0.001, 2.0, 6.0 - 1.5 * F64(i)))
  expect drift_summary(origins, "") == """
    3 quakes in 2:00:00
      from      east 0.00, north 2.00, depth 6.00 km
      to        east 0.00, north 2.00, depth 3.00 km
      position  no clear drift (0.00 ± 0.00 km)
      depth     3.00 ± 0.00 km upward, at 1.500 km/h

    """
}

test "a swarm that sinks to the west" {
  origins = List.filled_by(3, i => origin_at(900.0 * F64(i), -F64(i), 0.0, 1.0 + 0.25 * F64(i)))
  expect drift_summary(origins, "").lines()[3..5] == [
    "  position  2.00 ± 0.00 km to the W (270°), at 4.000 km/h",
    "  depth     0.50 ± 0.00 km downward, at 1.000 km/h",
  ]
}

expect drift_summary(List.filled(3, origin_at(0.0, 0.0, 0.0, 1.0)), "")
  == "3 quakes at one moment, so it has no drift\n"

test "a swarm's drift is right or is doubted, wherever it leaves the box" (seed: u32) {
  var rng = random.new(seed)
  survey = volcano.survey()

  // The swarm goes 2 km straight toward a side or the bottom, and ends up to 1 km from it.
  (face, outward) = rng.choice([
    (point(7.0, 0.0, 5.0), point(1.0, 0.0, 0.0)),
    (point(-8.0, 0.0, 5.0), point(-1.0, 0.0, 0.0)),
    (point(0.0, 5.0, 5.0), point(0.0, 1.0, 0.0)),
    (point(0.0, -9.0, 5.0), point(0.0, -1.0, 0.0)),
    (point(0.0, 0.0, 10.0), point(0.0, 0.0, 1.0)),
  ]) else panic("there are five")
  beyond = 2.0 * rng.float() - 1.0
  origins = List.filled_by(3, i => Origin {
    position: face + outward.scale(beyond + F64(i) - 2.0),
    time: at_second(60.0 * F64(i)),
  })

  ledger = associate(survey, by_time(origins.flat_map(origin => shake(survey.network, origin))), 4)
  text = catalog(survey, ledger, Linking { distance_km: 2.0, gap: 1h, min_quakes: 3 }, 10)
  drift = fit_drift(ledger.quakes.map(quake => quake.origin)) else panic("they're a minute apart")
  is_doubted = text.contains("\n  caution ")
  expect is_doubted or (drift.end - drift.start - outward.scale(2.0)).length() < 0.05
  if beyond < -0.05 { expect not is_doubted }
}
