// Groups quakes into swarms. Two quakes are linked if they're close in both place and time, and a
// swarm is a chain of links, so it can travel far and last long.
import graph
import ./ledger { Ledger }
import ./legs { LegSize, Legs, divide }
import ./network { Origin, distance }

pub data Linking { distance_km: F64, gap: Duration, min_quakes: Int }

// A quake is named by its position in the list of origins.
pub data Grouping { swarms: List<List<Size>>, isolated: List<Size> }

// How many times a quake is listed, whether in a swarm or not.
pub spec fn Grouping.count_of(self, quake: Int) -> Int {
  @swarms.sum(swarm => swarm.count(member => member == quake))
    + @isolated.count(member => member == quake)
}

// Returns a label for each quake, which is the same for those that a chain joins.
fn chain_labels(origins: [Origin], linking: Linking) -> List<Size> {
  claim result.size == origins.size

  var chains = graph.UnionFind.new()
  for later, origin in origins {
    for earlier in reverse 0..later {
      if origin.time - origins[earlier].time > linking.gap { break }
      if distance(origin.position, origins[earlier].position) <= linking.distance_km {
        _ = chains.union(earlier, later)
      }
    }
  }

  chains.labels(origins.size)
}

pub spec fn is_ascending_below(members: [Size], limit: Int) -> Bool {
  (every member in members { member < limit })
    and every i in 1..members.size { members[i - 1] < members[i] }
}

// Swarms come in the order that they began, and every list is in order of time.
pub fn group(origins: [Origin], linking: Linking) -> Grouping {
  require origins.map(origin => origin.time).is_sorted()
  claim every quake in 0..origins.size { result.count_of(quake) == 1 }
  claim every swarm in result.swarms { swarm.size >= linking.min_quakes }
  claim every swarm in result.swarms { is_ascending_below(swarm, origins.size) }

  var chains = Map<Size, List<Size>>()
  for quake, label in chain_labels(origins, linking) {
    invariant every other in 0..origins.size {
      chains.values().sum(chain => chain.count(member => member == other)) == Int(other < quake)
    }

    invariant every _, chain in chains { is_ascending_below(chain, quake) }

    chains.get_or_insert(label, []).push(quake)
  }

  var grouping = Grouping { swarms: [], isolated: [] }
  lists = chains.values()
  for done, chain in lists {
    invariant every quake in 0..origins.size {
      grouping.count_of(quake) == lists[..done].sum(list => list.count(member => member == quake))
    }

    if chain.size >= linking.min_quakes {
      grouping.swarms.push(chain)
    } else {
      grouping.isolated.extend(chain)
    }
  }

  grouping.isolated.sort()
  grouping
}

pub fn all_origins(ledger: Ledger) -> List<Origin> { ledger.quakes.map(quake => quake.origin) }

// A grouping of the ledger's quakes, in which each swarm is divided into legs.
pub data DividedGrouping { swarms: List<Legs>, isolated: List<Size> }

// The catalog and `--quakes` both get their swarms and legs from here, so they agree.
pub fn group_and_divide(ledger: Ledger, linking: Linking, min_leg: LegSize) -> DividedGrouping {
  // Legs don't change which quakes are in which swarm.
  spec undivided = group(all_origins(ledger), linking)
  claim result.isolated == undivided.isolated and result.swarms.size == undivided.swarms.size
  claim every number, legs in result.swarms {
    legs.flat_map(leg => leg) == undivided.swarms[number]
  }

  origins = all_origins(ledger)
  grouping = group(origins, linking)
  DividedGrouping {
    swarms: grouping.swarms.map(members => divide(origins, members, min_leg)),
    isolated: grouping.isolated,
  }
}
