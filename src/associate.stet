// Assigns arrivals to quakes, the best supported first.
import parallel
import ./ledger { ArrivalId, Ledger, Quake, stations_of }
import ./locate { locate }
import ./network { Arrival }
import ./search { best_node }
import ./support { points_for, support }
import ./survey { Survey }

data Candidate { seed: ArrivalId, quake: Quake, support: Int }

fn is_better(one: Candidate, other: Candidate) -> Bool {
  (-one.support, one.seed) < (-other.support, other.seed)
}

// Returns the quake that a seed leads to among the free arrivals, if it's good enough to accept.
fn propose(survey: Survey, ledger: Ledger, seed: ArrivalId) -> Candidate? {
  if survey.network.is_glitch(ledger.arrivals[seed]) { return none }
  neighbors = survey.neighbors(ledger, seed)
  trial = try best_node(survey, neighbors)
  quake = locate(survey, ledger, neighbors, trial.position)
  heard = stations_of(ledger.arrivals, quake.picks)
  if quake.picks.size < neighbors.needed or heard.size < ledger.min_stations { return none }

  points = quake.picks.sum(id => {
    points_for(survey.network.residual(quake.origin, ledger.arrivals[id]), survey.tolerance)
  })

  total = try support(survey.network, survey.tolerance, quake.origin, heard, points)
  Candidate { seed, quake, support: total }
}

// Proposes a quake from each seed, and accepts them in order of support.
fn run_round(survey: Survey, edit ledger: Ledger, seeds: [ArrivalId]) {
  proposals = parallel.map(seeds, seed => propose(survey, ledger, seed))
  var queue = Heap.of(proposals.filter_map(proposal => proposal), is_better)
  while queue.pop(is_better) is some(candidate) {
    if candidate.quake.picks.all(id => ledger.is_free(id)) {
      ledger.accept(candidate.quake) catch reason { panic("a candidate breaks a rule: {reason}") }
    } else if ledger.is_free(candidate.seed)
        and propose(survey, ledger, candidate.seed) is some(next) {
      // A better quake took some of its arrivals, so it competes again without them.
      queue.push(next, is_better)
    }
  }
}

pub fn associate(survey: Survey, take arrivals: List<Arrival>, min_stations: Int) -> Ledger {
  require min_stations >= 1, arrivals.map(arrival => arrival.time).is_sorted()

  // A seed that led nowhere may lead to a quake once the arrivals that misled it are gone, so the
  // leftovers are tried again until they give nothing new.
  var ledger = Ledger(arrivals, min_stations)
  loop {
    found = ledger.quakes.size
    run_round(survey, edit ledger, ledger.leftovers())
    if ledger.quakes.size == found { return ledger }
  }
}
