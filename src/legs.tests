import random
import ./drift { fit_drift }
import ./network { distance }
import ./volcano { origin_at, point }

fn legs_of(swarm: [Origin], min_leg: LegSize) -> List<List<Origin>> {
  members: List<Size> = List.filled_by(swarm.size, i => i)
  divide(swarm, members, min_leg).map(leg => leg.map(member => swarm[member]))
}

fn leg_sizes(swarm: [Origin], min_leg: LegSize) -> List<Int> {
  legs_of(swarm, min_leg).map(leg => leg.size)
}

// Five quakes go east by steps of this size, and five come back.
fn out_and_back(step_km: F64) -> List<Origin> {
  List.filled_by(10, i => origin_at(600.0 * F64(i), step_km * F64(min(i, 9 - i)), 0.0, 6.0))
}

test "a turn makes a leg only if that saves more than the least price" {
  // One line misses by 20 times the square of the step.
  expect leg_sizes(out_and_back(0.447), 5) == [10]
  expect leg_sizes(out_and_back(0.448), 5) == [5, 5]
}

test "the price grows with the distance from each quake to the next" {
  expect leg_price(out_and_back(3.0)).is_near(2.0 * F64(10).ln() * 8.0, 1e-9)
}

test "a swarm that's too small for two legs is one" {
  expect leg_sizes(out_and_back(1.0), each(6, 11, Int.max_value())) == [10]
}

test "quakes at one moment are a leg only if they're the whole swarm" {
  burst = List.filled(6, origin_at(0.0, 0.0, 0.0, 9.0))
  expect leg_sizes(burst, 3) == [6]

  later = List.filled_by(30, i => origin_at(F64(i + 1), 0.0, 0.0, 5.0))
  expect leg_sizes(burst + later, 3) == [7, 29]
}

test "a brief leg is found years into a swarm, and far from the middle of the map" {
  calm = List.filled_by(20, i => origin_at(1e7 * F64(i), 39_000.0, 39_000.0, 9.0))
  dash = List.filled_by(20, i => {
    origin_at(2e8 + 0.001 * F64(i), 39_000.0, 39_000.0, 8.5 - 0.5 * F64(min(i, 19 - i)))
  })

  expect leg_sizes(calm + dash, 5) == [20, 10, 10]
}

test "scatter alone seldom makes legs" {
  var rng = random.new(1), divided = 0
  (size, scatter) = (each(20, 100), each(0.1, 0.4, 3.0))
  for _ in 0..100 {
    var swarm = List<Origin>()
    for i in 0..size {
      at = point(rng.normal(), rng.normal(), rng.normal()).scale(scatter)
      swarm.push(origin_at(F64(i), at.x, at.y, at.z - 0.05 * F64(i)))
    }

    divided += Int(leg_sizes(swarm, 10).size > 1)
  }

  expect divided <= 1
}

// Returns what these legs of a swarm cost, or none if one of them isn't allowed.
fn plain_cost(swarm: [Origin], legs: [List<Origin>], min_leg: Int) -> F64? {
  steps = List.filled_by(swarm.size - 1, i => distance(swarm[i].position, swarm[i + 1].position))
  price = max(2.0 * F64(swarm.size).ln() * steps.sum(km => km * km) / F64(steps.size), 4.0)
  var total = price * F64(legs.size)
  for leg in legs {
    if legs.size > 1 and leg.size < min_leg { return none }
    drift = try fit_drift(leg)
    for origin in leg {
      share = (origin.time - leg[0].time).float_seconds() / drift.span.float_seconds()
      total += distance(origin.position, drift.start.mix(drift.end, share)).powi(2)
    }
  }

  total
}

// Returns every way to cut these quakes into runs of three or more.
fn every_division(quakes: [Origin]) -> List<List<List<Origin>>> {
  var divisions: List<List<List<Origin>>> = [[copy quakes]]
  for cut in 3..quakes.size - 2 {
    for before in every_division(quakes[..cut]) { divisions.push(before + [copy quakes[cut..]]) }
  }

  divisions
}

// Returns a scattered swarm that changes course now and then. Some of its quakes share a moment.
fn wandering_swarm(edit rng: random.Rng) -> List<Origin> {
  var swarm = List<Origin>(), second = 0.0, center = Point.zero(), step = Point.zero()
  (scatter, tie_chance) = (0.5 * rng.float(), rng.float())
  for _ in 0..3 + rng.below(18) {
    if rng.chance(0.3) { step = point(rng.normal(), rng.normal(), rng.normal()) }
    if not rng.chance(tie_chance) { second += 600.0 * rng.float() }
    center += step
    at = center + point(rng.normal(), rng.normal(), rng.normal()).scale(scatter)
    swarm.push(origin_at(second, at.x, at.y, at.z))
  }

  swarm
}

test "no division costs less than the one that's taken" (seed: u32) {
  var rng = random.new(seed)
  swarm = wandering_swarm(edit rng)
  min_leg = 3 + rng.below(3)
  legs = legs_of(swarm, min_leg)
  expect legs.flat_map(leg => leg) == swarm

  costs = every_division(swarm).filter_map(other => plain_cost(swarm, other, min_leg))
  if costs.is_empty() {
    expect legs.size == 1
  } else {
    expect plain_cost(swarm, legs, min_leg) is some(cost)
      and costs.all(other => cost <= other + 1e-9)
  }
}
