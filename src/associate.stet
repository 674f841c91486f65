// Assigns arrivals to quakes, the best supported first.
//
// Each free arrival is a seed, from which up to three grids are searched:
// - The narrow grid is laid as if the offline stations weren't listed, so that their positions
//   can't cost a quake.
// - The fine grid has the narrow one's ground in smaller steps, for a closer look at a small quake.
// - The wide grid adds the ground around the offline stations, so that their absence can't cost a
//   quake either.
import parallel
import ./grid { Grid }
import ./ledger { ArrivalId, Ledger, Quake, stations_of }
import ./locate { locate }
import ./network { Arrival, is_usable }
import ./search { Scope, best_node }
import ./support { arrival_points, is_in_earshot, points_for, support }
import ./survey { Neighbors, Survey, are_usable, is_on_time }

// A node on the wide grid is only refined if it has this share of the narrow grid's best score.
// It's under 1 because two grids' nodes miss a quake by different amounts.
const rival_share = 0.9

// A closer look is on a grid with this many steps for each of the narrow one's.
const fine_steps = 8

// More arrivals than this pin a quake down, so that a closer look would only trade near ties.
const small_quake = 14

data Candidate { seed: ArrivalId, quake: Quake, support: Int }

// What the best node of one grid led to. If there was no such node, the fields have their defaults.
data Finding {
  node_score: F64 = 0.0,
  candidate: Candidate? = none,  // It's none if the quake wasn't good enough to accept.
  // The candidate's, or else those of the quake that was first located.
  picks: List<ArrivalId> = [],
}

// The rules for a quake that the ledger doesn't know of. It has enough arrivals, each came when its
// wave was due, and none is a repeat trigger or came from a station that was offline.
pub spec fn is_sound(survey: Survey, arrivals: [Arrival], quake: Quake) -> Bool {
  quake.picks.size >= survey.min_arrivals and every id in quake.picks {
    id < arrivals.size
      and is_on_time(survey, quake.origin, arrivals[id])
      and is_usable(survey.network, arrivals[id])
  }
}

fn is_better(one: Candidate, other: Candidate) -> Bool {
  (-one.support, one.seed) < (-other.support, other.seed)
}

// Between two candidates from one seed, the rival only wins if it's better supported.
fn winner(take first: Candidate?, take rival: Candidate?) -> Candidate? {
  held = first else return rival
  if rival is some(other) and other.support > held.support { rival } else { first }
}

// Returns the quake that a seed leads to among the free arrivals, if it's good enough to accept.
fn best_of_all_grids(survey: Survey, ledger: Ledger, seed: ArrivalId) -> Candidate? {
  claim if result is some(candidate) { is_sound(survey, ledger.arrivals, candidate.quake) }

  arrival = ledger.arrivals[seed]
  if not survey.network.can_use(arrival) { return none }
  neighbors = survey.neighbors(ledger, seed)
  narrow = survey.narrow_at(arrival.time)
  coarse = search_given_grid(narrow, ledger, seed, neighbors, Scope {})
  closer = rival_on_fine_grid(narrow, ledger, seed, neighbors, coarse)
  outside = rival_on_wide_grid(survey, narrow.grid, ledger, seed, neighbors, coarse)
  winner(winner(coarse.candidate, closer), outside)
}

// The narrow grid's windows are loose, so its best node may be one that mixes two quakes, or takes
// in a stray. Returns a candidate with other arrivals, if a closer look finds one.
fn rival_on_fine_grid(
  narrow: Survey,
  ledger: Ledger,
  seed: ArrivalId,
  neighbors: Neighbors,
  coarse: Finding,
) -> Candidate? {
  claim if result is some(candidate)
      and are_usable(narrow.network, ledger.arrivals, neighbors.channels) {
    is_sound(narrow, ledger.arrivals, candidate.quake)
  }

  if not is_worth_closer_look(ledger.arrivals, seed, coarse.picks) { return none }
  fine = Survey { ..narrow, grid: narrow.grid.subdivided(fine_steps) }

  // An arrival adds to a node's score and to a quake's support by the same curve, which is 1 or
  // `arrival_points` at its top. A node's window is wider than the tolerance, and silent stations
  // cost it nothing. So a fine node that's next to a quake tends to score at least that quake's
  // support over `arrival_points`, and one that scores under this isn't likely to lead to a winner.
  // That's an estimate and not a bound, since the node is a little way from the quake.
  scope = Scope { least: F64(coarse.candidate?.support else 0) / F64(arrival_points) }
  rival = try search_given_grid(fine, ledger, seed, neighbors, scope).candidate
  if coarse.candidate is some(first) and first.quake.picks == rival.quake.picks { return none }
  rival
}

// Returns a candidate on the ground that only the offline stations add, if there is one.
//
// This grid gets no closer look, to save time. It's searched from every seed during an outage, but
// few quakes are on the ground that it adds, and a closer look makes such a run 10 to 20% slower.
// The price is that a stray moves a small quake more easily there, as README.md's limits say.
fn rival_on_wide_grid(
  survey: Survey,
  narrow: Grid,
  ledger: Ledger,
  seed: ArrivalId,
  neighbors: Neighbors,
  coarse: Finding,
) -> Candidate? {
  claim if result is some(candidate)
      and are_usable(survey.network, ledger.arrivals, neighbors.channels) {
    is_sound(survey, ledger.arrivals, candidate.quake)
  }

  wide = try survey.wide_at(neighbors.seed_time)
  scope = Scope { least: rival_share * coarse.node_score, skipped: wide.grid.deep_inside(narrow) }
  rival = try search_given_grid(wide, ledger, seed, neighbors, scope).candidate
  if narrow.contains(rival.quake.origin.position) { return none }
  rival
}

// A closer look from every seed would double the time. So it's only taken if the narrow grid
// led to a small quake, from its first two arrivals, and from any that it passed over for another
// of the same wave at that station.
fn is_worth_closer_look(arrivals: [Arrival], seed: ArrivalId, picks: [ArrivalId]) -> Bool {
  if picks.size > small_quake { return false }
  if picks.find(seed) is some(place) { return place < 2 }
  picks.any(id => {
    arrivals[id].station == arrivals[seed].station and arrivals[id].wave == arrivals[seed].wave
  })
}

// Finds the best node of the survey's grid, and locates and weighs a quake from there.
fn search_given_grid(
  survey: Survey,
  ledger: Ledger,
  seed: ArrivalId,
  neighbors: Neighbors,
  scope: Scope,
) -> Finding {
  claim if result.candidate is some(candidate)
      and are_usable(survey.network, ledger.arrivals, neighbors.channels) {
    is_sound(survey, ledger.arrivals, candidate.quake)
  }

  node = best_node(survey, neighbors, scope) else return Finding {}
  var nearby = neighbors, quake = locate(survey, ledger, neighbors, node.position)
  refused = Finding { node_score: node.score, picks: quake.picks }
  loop {
    invariant if are_usable(survey.network, ledger.arrivals, neighbors.channels) {
      are_usable(survey.network, ledger.arrivals, nearby.channels)
        and every id in quake.picks { is_usable(survey.network, ledger.arrivals[id]) }
    }

    heard = stations_of(ledger.arrivals, quake.picks)
    if heard.size < ledger.min_stations { return refused }
    if not survey.is_enough(ledger.arrivals[seed], neighbors, quake) { return refused }

    points = quake.picks.sum(id => {
      points_for(survey.network.residual(quake.origin, ledger.arrivals[id]), survey.tolerance)
    })

    if support(survey.network, survey.tolerance, quake.origin, heard, points) is some(total) {
      candidate = Candidate { seed, quake, support: total }
      return Finding { node_score: node.score, candidate, picks: quake.picks }
    }

    // Too many stations were silent, but perhaps only because a far one had a stray arrival. So
    // it's tried again as a smaller quake, which faded before it got there.
    nearby.channels.retain(
      channel => is_in_earshot(survey.network, quake.origin, heard, channel.station)
    )
    quake = locate(survey, ledger, nearby, node.position)
  }
}

// Proposes a quake from each seed, and accepts them in order of support.
fn run_round(survey: Survey, edit ledger: Ledger, seeds: [ArrivalId]) {
  proved require every quake in ledger.quakes { is_sound(survey, ledger.arrivals, quake) }
  claim ledger.arrivals == old ledger.arrivals and ledger.min_stations == old ledger.min_stations
  claim every quake in ledger.quakes { is_sound(survey, ledger.arrivals, quake) }

  proposals = parallel.map(seeds, seed => best_of_all_grids(survey, ledger, seed))
  var queue = Heap.of(proposals.filter_map(proposal => proposal), is_better)
  while queue.pop(is_better) is some(candidate) {
    invariant every waiting in queue.items() { is_sound(survey, ledger.arrivals, waiting.quake) }

    if candidate.quake.picks.all(id => ledger.is_free(id)) {
      ledger.accept(candidate.quake) catch reason { panic("a candidate breaks a rule: {reason}") }
    } else if ledger.is_free(candidate.seed)
        and best_of_all_grids(survey, ledger, candidate.seed) is some(next) {
      // A better quake took some of its arrivals, so it competes again without them.
      queue.push(next, is_better)
    }
  }
}

pub fn associate(survey: Survey, take arrivals: List<Arrival>, min_stations: Int) -> Ledger {
  require min_stations >= 1, arrivals.map(arrival => arrival.time).is_sorted()
  claim result.arrivals == old arrivals and result.min_stations == min_stations
  claim result.quakes.map(quake => quake.origin.time).is_sorted()
  claim every quake in result.quakes { is_sound(survey, result.arrivals, quake) }

  // A seed that led nowhere may lead to a quake once the arrivals that misled it are gone, so the
  // leftovers are tried again until they give nothing new.
  var ledger = Ledger(arrivals, min_stations)
  loop {
    found = ledger.quakes.size
    run_round(survey, edit ledger, ledger.leftovers())
    if ledger.quakes.size == found { return ledger.in_order_of_time() }
  }
}
