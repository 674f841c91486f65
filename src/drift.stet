// How a swarm moved: the straight line that best fits its quakes' positions over time.
import ./network { Origin, Point }

// `start` and `end` are on the line, at the times of the first and last quakes. `margin` says how
// much of the movement on each axis the quakes' scatter could explain, at 99% confidence.
pub data Drift { start: Point, end: Point, margin: Point, span: Duration }

// Student's t for 99% confidence. A range has the value of its lower end, which errs toward doubt.
table t_factor(degrees_of_freedom: Int) -> F64 {
  1       => 63.66
  2       => 9.92
  3       => 5.84
  4       => 4.6
  5       => 4.03
  6..=7   => 3.71
  8..=11  => 3.36
  12..=19 => 3.05
  20..=49 => 2.85
  else    => 2.68
}

fn mean(points: [Point]) -> Point {
  var total = Point.zero()
  for point in points { total += point }
  total.scale(1.0 / F64(points.size))
}

// The origins have to be in order of time. Returns none if they're all at one moment.
pub fn fit_drift(origins: [Origin]) -> Drift? {
  require origins.size >= 3

  span = origins[origins.size - 1].time - origins[0].time
  if span == 0s { return none }

  // Time runs from 0 to 1 over the swarm, so the line's slope is the whole movement.
  times =
    origins.map(origin => (origin.time - origins[0].time).float_seconds() / span.float_seconds())
  mean_time = times.sum() / F64(times.size)
  spread = times.sum(time => (time - mean_time).powi(2))
  center = mean(origins.map(origin => origin.position))

  var movement = Point.zero()
  for i, origin in origins {
    movement += (origin.position - center).scale((times[i] - mean_time) / spread)
  }

  start = center - movement.scale(mean_time)
  var squares = Point.zero()
  for i, origin in origins {
    miss = origin.position - (start + movement.scale(times[i]))
    squares += miss.times(miss)
  }

  freedom = origins.size - 2
  margin = squares.map(sum => t_factor(freedom) * (sum / F64(freedom) / spread).sqrt())
  Drift { start, end: start + movement, margin, span }
}

// A movement along the map or in depth.
pub data Shift { km: F64, margin: F64 }

// A shift that's smaller than this would be printed as 0.00 km.
const least_shift_km = 0.005

pub fn Shift.is_clear(self) -> Bool { @km > max(@margin, least_shift_km) }

pub fn Drift.horizontal(self) -> Shift {
  Shift { km: (@end - @start).xy().length(), margin: @margin.xy().length() }
}

pub fn Drift.vertical(self) -> Shift { Shift { km: (@end.z - @start.z).abs(), margin: @margin.z } }

pub fn Drift.is_rising(self) -> Bool { @end.z < @start.z }

// Returns the direction of the movement, in whole degrees clockwise from north.
pub fn Drift.bearing(self) -> Int {
  claim 0 <= result < 360

  degrees = (@end.x - @start.x).atan2(@end.y - @start.y).to_degrees().round().to_int()
    else panic("positions are finite")
  degrees.floor_mod(360)
}
