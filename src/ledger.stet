// The accepted quakes. The search may propose anything, but only `Ledger.accept` can add a quake.
import ./network { Arrival, Origin }

// A position in the ledger's list of arrivals.
pub type ArrivalId = Size

pub data Quake {
  origin: Origin,
  picks: List<ArrivalId>,
  is_at_edge: Bool = false,  // It's at the edge of the grid that it was found on.
}

pub type Refusal = arrival_taken | repeated_wave | too_few_stations

pub type Ledger {
  pub readonly arrivals: List<Arrival>,
  pub readonly min_stations: Int,
  pub readonly quakes: List<Quake>,
  // For each arrival, the position in `quakes` of the quake that has it.
  pub readonly owners: List<Size?>,
}
  // `owners` and the quakes agree, so an arrival is free exactly when no quake has it.
  claim @owners.size == @arrivals.size
  claim every number, quake in @quakes {
    every id in quake.picks { id < @owners.size and @owners[id] == number }
  }
  claim every id, owner in @owners {
    if owner is some(number) { number < @quakes.size and @quakes[number].picks.has(id) }
  }

  // No arrival is used for two quakes.
  claim every i, one in @quakes {
    every j, other in @quakes {
      i == j or every id in one.picks { not other.picks.has(id) }
    }
  }

  // No quake has two arrivals of one wave from one station.
  claim every quake in @quakes {
    every i, one in quake.picks {
      every j, other in quake.picks {
        if @arrivals[one].station == @arrivals[other].station
            and @arrivals[one].wave == @arrivals[other].wave {
          i == j
        }
      }
    }
  }

  // No quake has too few stations.
  claim every quake in @quakes { stations_of(@arrivals, quake.picks).size >= @min_stations }

fn has_each_wave_once(arrivals: [Arrival], picks: [ArrivalId]) -> Bool {
  require every id in picks { id < arrivals.size }

  every i in 0..picks.size {
    every j in 0..i {
      arrivals[picks[i]].station != arrivals[picks[j]].station
        or arrivals[picks[i]].wave != arrivals[picks[j]].wave
    }
  }
}

// Returns the stations that gave these arrivals.
pub fn stations_of(arrivals: [Arrival], picks: [ArrivalId]) -> Set<Size> {
  require every id in picks { id < arrivals.size }
  claim every station in result {
    any id in picks { arrivals[id].station == station }
  }

  claim every id in picks { result.has(arrivals[id].station) }

  Set.of(picks.map(id => arrivals[id].station))
}

pub fn Ledger.new(take arrivals: List<Arrival>, min_stations: Int) -> Ledger {
  claim result.arrivals == old arrivals and result.min_stations == min_stations
  claim result.quakes.is_empty()

  owners: List<Size?> = List.filled(arrivals.size, none)
  Ledger { arrivals, min_stations, quakes: [], owners }
}

pub fn Ledger.is_free(self, id: ArrivalId) -> Bool {
  require id < @arrivals.size
  claim result == every quake in @quakes { not quake.picks.has(id) }

  @owners[id] is none
}

// Returns the arrivals that no quake has, in order.
pub fn Ledger.leftovers(self) -> List<ArrivalId> {
  claim every id in 0..@arrivals.size {
    result.has(id) == every quake in @quakes { not quake.picks.has(id) }
  }

  var free = List<ArrivalId>()
  for id in 0..@arrivals.size {
    if @is_free(id) { free.push(id) }
  }

  free
}

// Returns why a quake with these arrivals can't be accepted, or none if it can.
pub fn Ledger.refusal(self, picks: [ArrivalId]) -> Refusal? {
  require every id in picks { id < @arrivals.size }

  if not picks.all(id => @is_free(id)) { return :arrival_taken }
  if not has_each_wave_once(@arrivals, picks) { return :repeated_wave }
  if stations_of(@arrivals, picks).size < @min_stations { return :too_few_stations }
  none
}

pub fn Ledger.accept(edit self, take quake: Quake) {
  require every id in quake.picks { id < @arrivals.size }

  // A quake that breaks no rule is always accepted, and nothing else changes.
  claim succeeds
    == ((every earlier in old @quakes {
      every id in (old quake).picks { not earlier.picks.has(id) }
    })
      and has_each_wave_once(@arrivals, (old quake).picks)
      and stations_of(@arrivals, (old quake).picks).size >= @min_stations)
  claim if succeeds { identical(@quakes, old @quakes + [old quake]) }
  claim if fails { identical(self, old self) }
  claim @arrivals == old @arrivals and @min_stations == old @min_stations

  if @refusal(quake.picks) is some(reason) { fail reason }
  for id in quake.picks { @owners[id] = @quakes.size }
  @quakes.push(quake)
}

// Returns a ledger of the same arrivals with just these of its quakes, in this order.
pub fn Ledger.with_only(self, quakes: [Quake]) -> Ledger {
  claim result.arrivals == @arrivals and result.min_stations == @min_stations
  claim identical(result.quakes, quakes)

  var kept = Ledger(@arrivals, @min_stations)
  for quake in quakes {
    kept.accept(quake) catch reason { panic("it was accepted before: {reason}") }
  }

  kept
}

// Returns the same ledger, with its quakes in order of their origin times.
pub fn Ledger.in_order_of_time(self) -> Ledger {
  claim result.arrivals == @arrivals and result.min_stations == @min_stations
  claim is_permutation(result.quakes, @quakes)
  claim result.quakes.map(quake => quake.origin.time).is_sorted()

  @with_only(@quakes.sorted_by(quake => quake.origin.time))
}
