// Assigns arrivals to quakes, the best supported first.
import parallel
import ./ledger { ArrivalId, Ledger, Quake, stations_of }
import ./locate { locate }
import ./network { Arrival, is_usable }
import ./search { Scope, Trial, best_node }
import ./support { arrival_points, is_in_earshot, points_for, support }
import ./survey { Neighbors, Survey, are_usable, is_on_time }

// A node on the wide grid is only refined if it has this share of the narrow grid's best score.
// It's under 1 because two grids' nodes miss a quake by different amounts.
const rival_share = 0.9

// A closer look is on a grid with this many steps for each of the usual one's.
const fine_steps = 8

// More arrivals than this pin a quake down, so that a closer look would only trade near ties.
const small_quake = 14

data Candidate { seed: ArrivalId, quake: Quake, support: Int }

// The rules for a quake that the ledger doesn't know of. It has enough arrivals, each came when its
// wave was due, and none is a repeat trigger or came from a station that was offline.
pub spec fn is_sound(survey: Survey, arrivals: [Arrival], quake: Quake) -> Bool {
  quake.picks.size >= survey.min_arrivals and every id in quake.picks {
    id < arrivals.size
      and is_on_time(survey, quake.origin, arrivals[id])
      and is_usable(survey.network, arrivals[id])
  }
}

fn is_better(one: Candidate, other: Candidate) -> Bool {
  (-one.support, one.seed) < (-other.support, other.seed)
}

// Returns the quake that a seed leads to among the free arrivals, if it's good enough to accept.
//
// The search is first made as if the offline stations weren't listed, so that their positions can't
// cost a quake. Their absence mustn't either, so a better quake on the ground that they add wins.
fn propose(survey: Survey, ledger: Ledger, seed: ArrivalId) -> Candidate? {
  claim if result is some(candidate) { is_sound(survey, ledger.arrivals, candidate.quake) }

  arrival = ledger.arrivals[seed]
  if not survey.network.can_use(arrival) { return none }
  neighbors = survey.neighbors(ledger, seed)
  narrow = survey.narrow_at(arrival.time)
  trial = best_node(narrow, neighbors)
  inside = best_candidate(narrow, ledger, seed, neighbors, trial)

  wide = survey.wide_at(arrival.time) else return inside
  scope = Scope {
    least: rival_share * (trial?.score else 0.0),
    skipped: wide.grid.deep_inside(narrow.grid),
  }

  rival = candidate_from(wide, ledger, seed, neighbors, best_node(wide, neighbors, scope))
    else return inside
  if narrow.grid.contains(rival.quake.origin.position) { return inside }
  if inside is some(first) and first.support >= rival.support { inside } else { rival }
}

// The coarse grid's windows are wide, so its best node may be one that mixes two quakes, or takes
// in a stray. A closer look, on a fine grid, may then find a quake that's better supported.
fn best_candidate(
  survey: Survey,
  ledger: Ledger,
  seed: ArrivalId,
  neighbors: Neighbors,
  node: Trial?,
) -> Candidate? {
  claim if result is some(candidate)
      and are_usable(survey.network, ledger.arrivals, neighbors.channels) {
    is_sound(survey, ledger.arrivals, candidate.quake)
  }

  trial = try node
  coarse = candidate_from(survey, ledger, seed, neighbors, trial)
  quake = coarse?.quake else locate(survey, ledger, neighbors, trial.position)
  if not is_worth_closer_look(ledger.arrivals, seed, quake.picks) { return coarse }

  fine = Survey { ..survey, grid: survey.grid.subdivided(fine_steps) }
  scope = Scope { least: F64(coarse?.support else 0) / F64(arrival_points) }
  closer = candidate_from(fine, ledger, seed, neighbors, best_node(fine, neighbors, scope))
    else return coarse
  first = coarse else return closer
  if closer.support > first.support and closer.quake.picks != first.quake.picks {
    closer
  } else {
    first
  }
}

// A closer look from every seed would double the time. So it's only taken if the coarse grid
// led to a small quake, from its first two arrivals, and from any that it passed over for another
// of the same wave at that station.
fn is_worth_closer_look(arrivals: [Arrival], seed: ArrivalId, picks: [ArrivalId]) -> Bool {
  if picks.size > small_quake { return false }
  if picks.find(seed) is some(place) { return place < 2 }
  picks.any(id => {
    arrivals[id].station == arrivals[seed].station and arrivals[id].wave == arrivals[seed].wave
  })
}

// Returns the quake that's found by starting at a node, if it's good enough to accept.
fn candidate_from(
  survey: Survey,
  ledger: Ledger,
  seed: ArrivalId,
  neighbors: Neighbors,
  node: Trial?,
) -> Candidate? {
  claim if result is some(candidate)
      and are_usable(survey.network, ledger.arrivals, neighbors.channels) {
    is_sound(survey, ledger.arrivals, candidate.quake)
  }

  trial = try node
  var nearby = neighbors
  loop {
    quake = locate(survey, ledger, nearby, trial.position)
    heard = stations_of(ledger.arrivals, quake.picks)
    if heard.size < ledger.min_stations { return none }
    if not survey.is_enough(ledger.arrivals[seed], neighbors, quake) { return none }

    points = quake.picks.sum(id => {
      points_for(survey.network.residual(quake.origin, ledger.arrivals[id]), survey.tolerance)
    })

    if support(survey.network, survey.tolerance, quake.origin, heard, points) is some(total) {
      return Candidate { seed, quake, support: total }
    }

    // Too many stations were silent, but perhaps only because a far one had a stray arrival. So
    // it's tried again as a smaller quake, which faded before it got there.
    nearby.channels.retain(
      channel => is_in_earshot(survey.network, quake.origin, heard, channel.station)
    )
  }
}

// Proposes a quake from each seed, and accepts them in order of support.
fn run_round(survey: Survey, edit ledger: Ledger, seeds: [ArrivalId]) {
  proved require every quake in ledger.quakes { is_sound(survey, ledger.arrivals, quake) }
  claim ledger.arrivals == old ledger.arrivals and ledger.min_stations == old ledger.min_stations
  claim every quake in ledger.quakes { is_sound(survey, ledger.arrivals, quake) }

  proposals = parallel.map(seeds, seed => propose(survey, ledger, seed))
  var queue = Heap.of(proposals.filter_map(proposal => proposal), is_better)
  while queue.pop(is_better) is some(candidate) {
    invariant every waiting in queue.items() { is_sound(survey, ledger.arrivals, waiting.quake) }

    if candidate.quake.picks.all(id => ledger.is_free(id)) {
      ledger.accept(candidate.quake) catch reason { panic("a candidate breaks a rule: {reason}") }
    } else if ledger.is_free(candidate.seed)
        and propose(survey, ledger, candidate.seed) is some(next) {
      // A better quake took some of its arrivals, so it competes again without them.
      queue.push(next, is_better)
    }
  }
}

pub fn associate(survey: Survey, take arrivals: List<Arrival>, min_stations: Int) -> Ledger {
  require min_stations >= 1, arrivals.map(arrival => arrival.time).is_sorted()
  claim result.arrivals == old arrivals and result.min_stations == min_stations
  claim result.quakes.map(quake => quake.origin.time).is_sorted()
  claim every quake in result.quakes { is_sound(survey, result.arrivals, quake) }

  // A seed that led nowhere may lead to a quake once the arrivals that misled it are gone, so the
  // leftovers are tried again until they give nothing new.
  var ledger = Ledger(arrivals, min_stations)
  loop {
    found = ledger.quakes.size
    run_round(survey, edit ledger, ledger.leftovers())
    if ledger.quakes.size == found { return ledger.in_order_of_time() }
  }
}
