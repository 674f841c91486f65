// Finds the underground node of the grid that best explains a seed and its neighbors.
//
// At each node, the seed fixes the origin time, and that says when every other wave is due. The
// search skips any block of nodes that can't beat the best so far, so it gives as good an answer as
// trying every node would.
import ./grid { Block }
import ./network { Point, distance }
import ./survey { Neighbors, Survey }

pub data Trial { position: Point, score: F64 }

// Returns a score that no node in the block exceeds, which for a single node is its own. An arrival
// scores 1 if it's on time, falling to 0 at the edge of its window. Too few arrivals score nothing.
fn score_bound(survey: Survey, neighbors: Neighbors, block: Block) -> F64 {
  center = survey.grid.center(block)
  radius = survey.grid.radius(block)
  seed_slowness = survey.network.slowness(neighbors.seed_wave)
  start = -distance(center, neighbors.seed_position) * seed_slowness
  fast_window = survey.coarse_window(neighbors.seed_wave, :fast)
  slow_window = survey.coarse_window(neighbors.seed_wave, :slow)

  var score = 0.0, matched = 0
  for channel in neighbors.channels {
    due = start + distance(center, channel.position) * channel.slowness

    // Moving by `radius` changes neither wave's path by more than that.
    slack = radius * (seed_slowness + channel.slowness)
    miss = max((channel.nearest(due).offset - due).abs() - slack, 0.0)
    window = if channel.wave is :fast { fast_window } else { slow_window }
    if miss < window {
      score += 1.0 - (miss / window).powi(2)
      matched += 1
    }
  }

  if matched < survey.min_arrivals { 0.0 } else { score }
}

fn improve(survey: Survey, neighbors: Neighbors, block: Block, bound: F64, edit best: Trial?) {
  if bound <= (best?.score else 0.0) { return }
  (lower, upper) = block.halves() else {
    position = survey.grid.center(block)
    if survey.grid.is_underground(position) { best = Trial { position, score: bound } }
    return
  }

  // The likelier half goes first, since a good score there lets more of the other be skipped.
  lower_bound = score_bound(survey, neighbors, lower)
  upper_bound = score_bound(survey, neighbors, upper)
  if lower_bound >= upper_bound {
    improve(survey, neighbors, lower, lower_bound, edit best)
    improve(survey, neighbors, upper, upper_bound, edit best)
  } else {
    improve(survey, neighbors, upper, upper_bound, edit best)
    improve(survey, neighbors, lower, lower_bound, edit best)
  }
}

// Returns none if no node matches enough arrivals.
pub fn best_node(survey: Survey, neighbors: Neighbors) -> Trial? {
  var best: Trial? = none
  whole = survey.grid.whole
  improve(survey, neighbors, whole, score_bound(survey, neighbors, whole), edit best)
  best
}
