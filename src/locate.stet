// Moves a trial origin off the coarse grid, to where it best fits the arrivals.
import ./ledger { Ledger, Quake }
import ./network { Origin, Point, distance, seconds, is_usable }
import ./survey { Channel, Neighbors, Survey, are_usable, is_on_time }

// The window narrows by this much in each step, so that another quake's arrivals drop out
// gradually.
const narrowing = 0.75
const final_steps = 4

// This keeps a step short in a direction that the stations can't resolve. It's a share of what one
// slow arrival says about the direction of its own station.
const damping = 0.002

// `start` is the origin time, in seconds after the seed's arrival.
data Estimate { position: Point, start: F64 }

// What one arrival says about an estimate. `gradient` is how its travel time changes with position.
data Equation { weight: F64, residual: F64, gradient: Point }

fn Estimate.due(self, channel: Channel) -> F64 {
  @start + distance(@position, channel.position) * channel.slowness
}

// Returns how late the channel's nearest arrival is, in seconds.
fn Estimate.residual(self, channel: Channel) -> F64 {
  due = @due(channel)
  channel.nearest(due).offset - due
}

// Returns an equation for each channel that has an arrival within the window.
fn Estimate.equations(self, neighbors: Neighbors, window: F64) -> List<Equation> {
  var equations = List<Equation>()
  for channel in neighbors.channels {
    residual = @residual(channel)
    if residual.abs() >= window { continue }
    gradient = (@position - channel.position).normalize_or_zero().scale(channel.slowness)
    equations.push(Equation { weight: 1.0 - (residual / window).powi(2), residual, gradient })
  }

  equations
}

// Takes one step of weighted least squares (Geiger's method), staying inside the grid's box.
fn Estimate.improve(edit self, survey: Survey, equations: [Equation]) {
  var total = 0.0, mean_residual = 0.0, mean_gradient = Point.zero()
  for equation in equations {
    total += equation.weight
    mean_residual += equation.weight * equation.residual
    mean_gradient += equation.gradient.scale(equation.weight)
  }

  if total <= 0.0 { return }
  mean_residual /= total
  mean_gradient = mean_gradient.scale(1.0 / total)

  // Subtracting the means takes the origin time out, which leaves three equations for the position.
  diagonal = damping * survey.network.slowness(:slow).powi(2)
  var east = Point { x: diagonal, y: 0.0, z: 0.0 }
  var north = Point { x: 0.0, y: diagonal, z: 0.0 }
  var down = Point { x: 0.0, y: 0.0, z: diagonal }
  var pull = Point.zero()
  for equation in equations {
    slope = equation.gradient - mean_gradient
    east += slope.scale(equation.weight * slope.x)
    north += slope.scale(equation.weight * slope.y)
    down += slope.scale(equation.weight * slope.z)
    pull += slope.scale(equation.weight * (equation.residual - mean_residual))
  }

  position = survey.grid.confine(@position + solve(east, north, down, pull))
  @start += mean_residual - mean_gradient.dot(position - @position)
  @position = position
}

// Solves the system whose columns are a, b and c, by Cramer's rule. Damping keeps it solvable.
fn solve(a: Point, b: Point, c: Point, target: Point) -> Point {
  volumes = Point {
    x: target.dot(b.cross(c)),
    y: target.dot(c.cross(a)),
    z: target.dot(a.cross(b)),
  }

  volumes.scale(1.0 / a.dot(b.cross(c)))
}

// The last window is wider than the tolerance, so that all that's tolerated still has weight.
fn last_window(survey: Survey) -> F64 { 1.5 * survey.tolerance.float_seconds() }

fn settle(survey: Survey, neighbors: Neighbors, from: Point) -> Estimate {
  seed_slowness = survey.network.slowness(neighbors.seed_wave)
  var estimate = Estimate {
    position: from,
    start: -distance(from, neighbors.seed_position) * seed_slowness,
  }

  var window = survey.coarse_window(neighbors.seed_wave, :slow)
  while window > last_window(survey) {
    estimate.improve(survey, estimate.equations(neighbors, window))
    window *= narrowing
  }

  for _ in 0..final_steps {
    estimate.improve(survey, estimate.equations(neighbors, last_window(survey)))
  }

  estimate
}

// Level with the stations, travel times hardly change with depth, and an estimate can stick there.
// So a shallow node gets a second try from below.
fn settle_unstuck(survey: Survey, neighbors: Neighbors, node: Point) -> Estimate {
  direct = settle(survey, neighbors, node)
  depth = survey.grid.below_stations()
  if node.z >= depth { return direct }

  from_below = settle(survey, neighbors, Point { ..node, z: depth })
  if direct.fit(survey, neighbors) > from_below.fit(survey, neighbors) {
    direct
  } else {
    from_below
  }
}

// Terrain can put ground on both sides of the stations' level. A quake's mirror image on the other
// side then fits too nearly for the coarse grid to tell them apart, so both are tried.
fn best_estimate(survey: Survey, neighbors: Neighbors, node: Point) -> Estimate {
  first = settle_unstuck(survey, neighbors, node)
  if survey.grid.spots.is_empty() { return first }

  // Only the channels that fit count, since an offline station can bring others within reach.
  fitting =
    neighbors.channels.filter(channel => first.residual(channel).abs() < last_window(survey))
  if fitting.is_empty() { return first }
  level = fitting.sum(channel => channel.position.z) / F64(fitting.size)
  image = survey.grid.confine(Point { ..first.position, z: 2.0 * level - first.position.z })
  mirrored = settle(survey, neighbors, image)
  if mirrored.fit(survey, neighbors) > first.fit(survey, neighbors) { mirrored } else { first }
}

fn Estimate.fit(self, survey: Survey, neighbors: Neighbors) -> F64 {
  @equations(neighbors, last_window(survey)).sum(equation => equation.weight)
}

// Returns the quake that's found by starting at a node. From each channel, it has the arrival
// that's nearest to when its wave is due, if that's within the tolerance.
pub fn locate(survey: Survey, ledger: Ledger, neighbors: Neighbors, node: Point) -> Quake {
  claim every id in result.picks {
    id < ledger.arrivals.size and is_on_time(survey, result.origin, ledger.arrivals[id])
  }

  claim if are_usable(survey.network, ledger.arrivals, neighbors.channels) {
    every id in result.picks { is_usable(survey.network, ledger.arrivals[id]) }
  }

  estimate = best_estimate(survey, neighbors, node)
  time = neighbors.seed_time + seconds(estimate.start)
  origin = Origin { position: estimate.position, time }
  nearest = neighbors.channels.map(channel => channel.nearest(estimate.due(channel)).id)
  picks = nearest.filter(id => {
    survey.network.residual(origin, ledger.arrivals[id]).abs() <= survey.tolerance
  })

  Quake { origin, picks: picks.sorted(), is_at_edge: survey.grid.is_at_edge(origin.position) }
}
