import random
import ./volcano { origin_at, point }

fn drift_of(origins: [Origin]) -> Drift { fit_drift(origins) else panic("they're at one moment") }

test "quakes on a line give its ends, however they're spaced" {
  drift = drift_of([
    origin_at(0.0, 0.0, 0.0, 9.0),
    origin_at(25.0, 0.75, 1.0, 8.0),
    origin_at(100.0, 3.0, 4.0, 5.0),
  ])
  expect (drift.start - point(0.0, 0.0, 9.0)).length() < 1e-9
  expect drift.horizontal().km.is_near(5.0, 1e-9) and drift.horizontal().is_clear()
  expect drift.vertical().km.is_near(4.0, 1e-9) and drift.is_rising()
  expect drift.span == 100s
}

test "scattered quakes give the textbook's slope and margin" {
  // The slope is 0.8 km/s, with a standard error of the square root of 0.18.
  depths = [1.0, 3.0, 2.0, 4.0]
  shift = drift_of(List.filled_by(4, i => origin_at(F64(i), 0.0, 0.0, depths[i]))).vertical()
  expect shift.km.is_near(3.0 * 0.8, 1e-9)
  expect shift.margin.is_near(3.0 * 9.92 * F64(0.18).sqrt(), 1e-9)
  expect not shift.is_clear()
}

test "a swarm that stays put is seldom said to move" {
  var rng = random.new(1), moved = 0
  size = each(3, 5, 12, 60)
  for _ in 0..500 {
    var origins = List<Origin>()
    for i in 0..size {
      origins.push(origin_at(F64(i), rng.normal(), rng.normal(), rng.normal()))
    }

    drift = drift_of(origins)
    moved += Int(drift.horizontal().is_clear() or drift.vertical().is_clear())
  }

  expect moved <= 10
}

expect fit_drift(List.filled(3, origin_at(5.0, 1.0, 1.0, 1.0))) is none

fn bearing_toward(east: F64, north: F64) -> Int {
  Drift {
    start: Point.zero(),
    end: point(east, north, 0.0),
    margin: Point.zero(),
    span: 1s,
  }.bearing()
}

test bearing_toward {
  0.0, 1.0    => 0
  1.0, 0.0    => 90
  0.0, -1.0   => 180
  -1.0, 1.0   => 315
  -0.001, 1.0 => 0
}
