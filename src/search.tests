import random
import ./ledger { Ledger }
import ./network { Arrival, Wave }
import ./volcano { by_time, noise, origin_at, point, random_origin, shake, travel_seconds }

// Scores a position in the plain way, against every arrival however far off it is.
fn plain_score(
  survey: Survey,
  arrivals: [Arrival],
  seed: Arrival,
  needed: Int,
  position: Point,
) -> F64 {
  start = -travel_seconds(survey.network, position, seed.station, seed.wave)
  var best = Map<(Size, Wave), F64>()
  for arrival in arrivals {
    due = start + travel_seconds(survey.network, position, arrival.station, arrival.wave)
    miss = (arrival.time - seed.time).float_seconds() - due
    share = miss / survey.coarse_window(seed.wave, arrival.wave)
    if share.abs() >= 1.0 { continue }
    edit score = best.get_or_insert((arrival.station, arrival.wave), 0.0)
    score = max(score, 1.0 - share * share)
  }

  if best.size < needed { 0.0 } else { best.values().sum() }
}

fn best_of_every_node(survey: Survey, arrivals: [Arrival], seed: Arrival, needed: Int) -> F64 {
  Block { first, last } = survey.grid.whole
  var best = 0.0
  for x in first[0]..=last[0] {
    for y in first[1]..=last[1] {
      for z in first[2]..=last[2] {
        position = survey.grid.center(Block { first: [x, y, z], last: [x, y, z] })
        if not survey.grid.is_underground(position) { continue }
        best = max(best, plain_score(survey, arrivals, seed, needed, position))
      }
    }
  }

  best
}

test "skipping blocks finds as good a node as trying every one" (seed: u32, quake_count: u8) {
  var rng = random.new(seed)
  spots = List.filled(rng.below(2), point(-1.5, 0.0, -7.0))
  survey = volcano.survey(2.0, spots)
  var arrivals = noise(edit rng, 1 + rng.below(30), 20.0)
  for _ in 0..quake_count % 3 {
    second = 10.0 * rng.float()
    arrivals += shake(survey.network, random_origin(edit rng, second))
  }

  ledger = Ledger(by_time(arrivals), 4)
  id = rng.below(arrivals.size)
  neighbors = survey.neighbors(ledger, id)
  expected = best_of_every_node(survey, arrivals, ledger.arrivals[id], neighbors.needed)
  match best_node(survey, neighbors) {
    some(trial) => {
      expect trial.score.is_near(expected, 1e-9)
      expect plain_score(survey, arrivals, ledger.arrivals[id], neighbors.needed, trial.position)
        .is_near(expected, 1e-9)
    }
    none => expect expected == 0.0
  }
}

test "any of a quake's arrivals leads to the node that it's on" {
  survey = volcano.survey()
  origin = origin_at(0.0, 1.0, -2.0, 4.0)
  ledger = Ledger(by_time(shake(survey.network, origin)), 4)
  trial = best_node(survey, survey.neighbors(ledger, each(0..16))) else panic("nothing was found")
  expect trial.position == origin.position
}

test "trimming keeps every arrival of a quake, wherever it is in the box" (seed: u32) {
  var rng = random.new(seed)
  survey = volcano.survey()
  at = survey.grid.confine(point(15.0 * rng.normal(), 15.0 * rng.normal(), 15.0 * rng.normal()))
  ledger = Ledger(by_time(shake(survey.network, origin_at(0.0, at.x, at.y, at.z))), 4)
  neighbors = survey.neighbors(ledger, rng.below(16))
  expect neighbors.channels.size == 16
  expect neighbors.channels.all(channel => trimmed(survey, neighbors, channel) == channel)
}
