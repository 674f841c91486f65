// Groups quakes into swarms. Two quakes are linked if they're close in both place and time, and a
// swarm is a chain of links, so it can travel far and last long.
import graph
import ./network { Origin, distance }

pub data Linking { distance_km: F64, gap: Duration, min_quakes: Int }

// A quake is named by its position in the list of origins.
pub data Grouping { swarms: List<List<Size>>, isolated: List<Size> }

// Returns a label for each quake, which is the same for those that a chain joins.
fn chain_labels(origins: [Origin], linking: Linking) -> List<Size> {
  var chains = graph.UnionFind.new()
  for later, origin in origins {
    for earlier in reverse 0..later {
      if origin.time - origins[earlier].time > linking.gap { break }
      if distance(origin.position, origins[earlier].position) <= linking.distance_km {
        _ = chains.union(earlier, later)
      }
    }
  }

  chains.labels(origins.size)
}

// Swarms come in the order that they began, and every list is in order of time.
pub fn group(origins: [Origin], linking: Linking) -> Grouping {
  require origins.map(origin => origin.time).is_sorted()

  var chains = Map<Size, List<Size>>()
  for quake, label in chain_labels(origins, linking) { chains.get_or_insert(label, []).push(quake) }

  var grouping = Grouping { swarms: [], isolated: [] }
  for _, chain in chains {
    if chain.size >= linking.min_quakes {
      grouping.swarms.push(chain)
    } else {
      grouping.isolated.extend(chain)
    }
  }

  grouping.isolated.sort()
  grouping
}
