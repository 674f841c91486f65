// Assigns arrivals to quakes, the best supported first.
import parallel
import ./ledger { ArrivalId, Ledger, Quake, stations_of }
import ./locate { locate }
import ./network { Arrival, is_usable }
import ./search { Scope, Trial, best_node }
import ./support { is_in_earshot, points_for, support }
import ./survey { Neighbors, Survey, are_usable, is_on_time }

// A node on the wide grid is only refined if it has this share of the narrow grid's best score.
// It's under 1 because two grids' nodes miss a quake by different amounts.
const rival_share = 0.9

data Candidate { seed: ArrivalId, quake: Quake, support: Int }

// The rules for a quake that the ledger doesn't know of. It has enough arrivals, each came when its
// wave was due, and none is a repeat trigger or came from a station that was offline.
pub spec fn is_sound(survey: Survey, arrivals: [Arrival], quake: Quake) -> Bool {
  quake.picks.size >= survey.min_arrivals and every id in quake.picks {
    id < arrivals.size
      and is_on_time(survey, quake.origin, arrivals[id])
      and is_usable(survey.network, arrivals[id])
  }
}

fn is_better(one: Candidate, other: Candidate) -> Bool {
  (-one.support, one.seed) < (-other.support, other.seed)
}

// Returns the quake that a seed leads to among the free arrivals, if it's good enough to accept.
//
// The search is first made as if the offline stations weren't listed, so that their positions can't
// cost a quake. Their absence mustn't either, so a better quake on the ground that they add wins.
fn propose(survey: Survey, ledger: Ledger, seed: ArrivalId) -> Candidate? {
  claim if result is some(candidate) { is_sound(survey, ledger.arrivals, candidate.quake) }

  arrival = ledger.arrivals[seed]
  if not survey.network.can_use(arrival) { return none }
  neighbors = survey.neighbors(ledger, seed)
  narrow = survey.narrow_at(arrival.time)
  trial = best_node(narrow, neighbors)
  inside = candidate_from(narrow, ledger, seed, neighbors, trial)

  wide = survey.wide_at(arrival.time) else return inside
  scope = Scope {
    least: rival_share * (trial?.score else 0.0),
    skipped: wide.grid.deep_inside(narrow.grid),
  }

  rival = candidate_from(wide, ledger, seed, neighbors, best_node(wide, neighbors, scope))
    else return inside
  if narrow.grid.contains(rival.quake.origin.position) { return inside }
  if inside is some(first) and first.support >= rival.support { inside } else { rival }
}

// Returns the quake that's found by starting at a node, if it's good enough to accept.
fn candidate_from(
  survey: Survey,
  ledger: Ledger,
  seed: ArrivalId,
  neighbors: Neighbors,
  node: Trial?,
) -> Candidate? {
  claim if result is some(candidate)
      and are_usable(survey.network, ledger.arrivals, neighbors.channels) {
    is_sound(survey, ledger.arrivals, candidate.quake)
  }

  trial = try node
  var nearby = neighbors
  loop {
    quake = locate(survey, ledger, nearby, trial.position)
    heard = stations_of(ledger.arrivals, quake.picks)
    if heard.size < ledger.min_stations { return none }
    if not survey.is_enough(ledger.arrivals[seed], neighbors, quake) { return none }

    points = quake.picks.sum(id => {
      points_for(survey.network.residual(quake.origin, ledger.arrivals[id]), survey.tolerance)
    })

    if support(survey.network, survey.tolerance, quake.origin, heard, points) is some(total) {
      return Candidate { seed, quake, support: total }
    }

    // Too many stations were silent, but perhaps only because a far one had a stray arrival. So
    // it's tried again as a smaller quake, which faded before it got there.
    nearby.channels.retain(
      channel => is_in_earshot(survey.network, quake.origin, heard, channel.station)
    )
  }
}

// Proposes a quake from each seed, and accepts them in order of support.
fn run_round(survey: Survey, edit ledger: Ledger, seeds: [ArrivalId]) {
  proved require every quake in ledger.quakes { is_sound(survey, ledger.arrivals, quake) }
  claim ledger.arrivals == old ledger.arrivals and ledger.min_stations == old ledger.min_stations
  claim every quake in ledger.quakes { is_sound(survey, ledger.arrivals, quake) }

  proposals = parallel.map(seeds, seed => propose(survey, ledger, seed))
  var queue = Heap.of(proposals.filter_map(proposal => proposal), is_better)
  while queue.pop(is_better) is some(candidate) {
    invariant every waiting in queue.items() { is_sound(survey, ledger.arrivals, waiting.quake) }

    if candidate.quake.picks.all(id => ledger.is_free(id)) {
      ledger.accept(candidate.quake) catch reason { panic("a candidate breaks a rule: {reason}") }
    } else if ledger.is_free(candidate.seed)
        and propose(survey, ledger, candidate.seed) is some(next) {
      // A better quake took some of its arrivals, so it competes again without them.
      queue.push(next, is_better)
    }
  }
}

pub fn associate(survey: Survey, take arrivals: List<Arrival>, min_stations: Int) -> Ledger {
  require min_stations >= 1, arrivals.map(arrival => arrival.time).is_sorted()
  claim result.arrivals == old arrivals and result.min_stations == min_stations
  claim result.quakes.map(quake => quake.origin.time).is_sorted()
  claim every quake in result.quakes { is_sound(survey, result.arrivals, quake) }

  // A seed that led nowhere may lead to a quake once the arrivals that misled it are gone, so the
  // leftovers are tried again until they give nothing new.
  var ledger = Ledger(arrivals, min_stations)
  loop {
    found = ledger.quakes.size
    run_round(survey, edit ledger, ledger.leftovers())
    if ledger.quakes.size == found { return ledger.in_order_of_time() }
  }
}
