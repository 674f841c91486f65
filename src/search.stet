// Finds the underground node of the grid that best explains a seed and its neighbors.
//
// At each node, the seed fixes the origin time, and that says when every other wave is due. The
// search skips any block of nodes that can't beat the best so far, so it gives as good an answer as
// trying every node would.
import ./grid { Block }
import ./network { Point, distance }
import ./survey { Channel, Neighbors, Survey }

pub data Trial { position: Point, score: F64 }

// A wave's travel time from a block's center. From `step` away, but still in the block, it's
// `seconds + gradient.dot(step)`, plus something from 0 to `bend`.
data Travel { seconds: F64, gradient: Point, bend: F64 }

fn travel(center: Point, radius: F64, station: Point, slowness: F64) -> Travel {
  path = center - station
  length = path.length()
  if length <= radius / 2.0 {
    // This close to the station the gradient says little, so allow for any path.
    return Travel { seconds: 0.0, gradient: Point.zero(), bend: (length + radius) * slowness }
  }

  per_km = slowness / length
  Travel {
    seconds: length * slowness,
    gradient: path.scale(per_km),
    bend: per_km * radius * radius / 2.0,
  }
}

// Returns a score that no node in the block exceeds, which for a single node is its own. An arrival
// scores 1 if it's on time, falling to 0 at the edge of its window. Too few arrivals score nothing.
fn score_bound(survey: Survey, neighbors: Neighbors, block: Block) -> F64 {
  center = survey.grid.center(block)
  half_size = survey.grid.half_size(block)
  radius = half_size.length()
  seed =
    travel(center, radius, neighbors.seed_position, survey.network.slowness(neighbors.seed_wave))
  fast_window = survey.coarse_window(neighbors.seed_wave, :fast)
  slow_window = survey.coarse_window(neighbors.seed_wave, :slow)

  var score = 0.0, matched = 0
  for channel in neighbors.channels {
    // Anywhere in the block, this wave follows the seed by `due`, give or take `slack`.
    wave = travel(center, radius, channel.position, channel.slowness)
    due = wave.seconds - seed.seconds + (wave.bend - seed.bend) / 2.0
    slack = (wave.gradient - seed.gradient).abs().dot(half_size) + (wave.bend + seed.bend) / 2.0

    miss = max(channel.gap(due) - slack, 0.0)
    window = if channel.wave is :fast { fast_window } else { slow_window }
    if miss < window {
      score += 1.0 - (miss / window).powi(2)
      matched += 1
    }
  }

  if matched < neighbors.needed { 0.0 } else { score }
}

// The nodes to try are those that score more than `least`, and aren't in `skipped`.
pub data Scope { least: F64 = 0.0, skipped: Block? = none }

fn improve(
  survey: Survey,
  neighbors: Neighbors,
  scope: Scope,
  block: Block,
  bound: F64,
  edit best: Trial?,
) {
  if bound <= (best?.score else scope.least) { return }
  if scope.skipped is some(skipped) and skipped.contains(block) { return }
  (lower, upper) = block.halves() else {
    position = survey.grid.center(block)
    if survey.grid.is_underground(position) { best = Trial { position, score: bound } }
    return
  }

  // The likelier half goes first, since a good score there lets more of the other be skipped.
  lower_bound = score_bound(survey, neighbors, lower)
  upper_bound = score_bound(survey, neighbors, upper)
  if lower_bound >= upper_bound {
    improve(survey, neighbors, scope, lower, lower_bound, edit best)
    improve(survey, neighbors, scope, upper, upper_bound, edit best)
  } else {
    improve(survey, neighbors, scope, upper, upper_bound, edit best)
    improve(survey, neighbors, scope, lower, lower_bound, edit best)
  }
}

// Returns a channel without the arrivals that are too early or late to score at any node.
fn trimmed(survey: Survey, neighbors: Neighbors, channel: Channel) -> Channel? {
  // At the seed's own station, this wave follows the seed by something from 0 to `lag`.
  lag = survey.grid.farthest_from(neighbors.seed_position)
    * (channel.slowness - survey.network.slowness(neighbors.seed_wave))
  leeway = distance(neighbors.seed_position, channel.position) * channel.slowness
    + survey.coarse_window(neighbors.seed_wave, channel.wave)
  onsets = channel.onsets.filter(onset => {
    min(lag, 0.0) - leeway <= onset.offset <= max(lag, 0.0) + leeway
  })

  if onsets.is_empty() { none } else { Channel { ..channel, onsets } }
}

// Returns none if no node in the scope matches enough arrivals.
pub fn best_node(survey: Survey, neighbors: Neighbors, scope: Scope = Scope {}) -> Trial? {
  channels = neighbors.channels.filter_map(channel => trimmed(survey, neighbors, channel))
  nearby = Neighbors { ..neighbors, channels }
  var best: Trial? = none
  whole = survey.grid.whole
  improve(survey, nearby, scope, whole, score_bound(survey, nearby, whole), edit best)
  best
}
