// What the search is given besides the arrivals, and the view that it takes of those.
import ./chance { Probability, arrivals_to_stand_out, pattern_count, stray_chance }
import ./grid { Grid }
import ./ledger { ArrivalId, Ledger, Quake }
import ./network { Arrival, Network, Origin, Point, Wave, seconds, is_usable }

pub type Tolerance = Duration where 1ms <= it <= 60s, "has to be from 1ms to 60s"

// It's much quicker to look at each of this many arrivals than to bisect them.
const few_onsets = 6

pub data Survey {
  network: Network,
  grid: Grid,
  tolerance: Tolerance,  // How early or late an arrival may be for its quake.
  min_arrivals: Int,
  max_chance: Probability,  // How likely it may be that unrelated arrivals would fit as well.
}

// The arrival came within the tolerance of when a quake's wave was due.
pub spec fn is_on_time(survey: Survey, origin: Origin, arrival: Arrival) -> Bool {
  arrival.station < survey.network.stations.size
    and (arrival.time - survey.network.due(origin, arrival.station, arrival.wave)).abs()
      <= survey.tolerance
}

// Returns the survey with the grid that it would have if the stations that are offline at this
// moment weren't listed. Some station has to be online.
pub fn Survey.narrow_at(self, moment: Moment) -> Survey {
  online = @network.stations.filter(station => station.is_online_at(moment))
  Survey { ..self, grid: @grid.for_only(online) }
}

// Returns the survey with a grid that also has the ground around the stations that are offline at
// this moment, or none if there aren't any. Some station has to be online.
pub fn Survey.wide_at(self, moment: Moment) -> Survey? {
  offline = @network.stations.filter(station => not station.is_online_at(moment))
  if offline.is_empty() { return none }
  online = @network.stations.filter(station => station.is_online_at(moment))
  Survey { ..self, grid: @grid.with_offline(online, offline) }
}

// Returns the seconds by which an arrival may miss a trial origin on the grid. That's more than the
// tolerance, because a quake lies between the nodes, which shifts both this wave and the seed's.
pub fn Survey.coarse_window(self, seed_wave: Wave, wave: Wave) -> F64 {
  slowness = @network.slowness(seed_wave) + @network.slowness(wave)
  @tolerance.float_seconds() + @grid.cell_radius() * slowness
}

// No two arrivals that are farther apart than this can be from one quake.
pub fn Survey.reach(self) -> Duration {
  farthest = @grid.landmarks.map(landmark => @grid.farthest_from(landmark)).max()
    else panic("a grid has stations")
  seconds(farthest * @network.slowness(:slow) + 2.0 * @coarse_window(:slow, :slow))
}

// Returns how long before and after a seed a station's stray rate is averaged. It doesn't depend
// on any third station, so it can't matter which of those are listed or online.
fn Survey.stray_rate_span(self, seed: Arrival, station: Point) -> Duration {
  seed_station = @network.stations[seed.station].position
  seconds(@grid.extent_around(seed_station, station) * @network.slowness(:slow)) + @tolerance
}

// An arrival, with its time in seconds after the seed's.
pub data Onset { id: ArrivalId, offset: F64 }

// The free arrivals of one wave at one station, in order of time.
pub data Channel { station: Size, wave: Wave, position: Point, slowness: F64, onsets: List<Onset> }
  where onsets.size > 0

pub fn Channel.nearest(self, offset: F64) -> Onset {
  claim any onset in @onsets { onset.id == result.id }

  after = @onsets.partition_point(onset => onset.offset < offset)
  if after == 0 { return @onsets[0] }
  earlier = @onsets[after - 1]
  later = @onsets.get(after) else return earlier
  if offset - earlier.offset <= later.offset - offset { earlier } else { later }
}

// Returns how many seconds the nearest arrival is from this offset.
pub fn Channel.gap(self, offset: F64) -> F64 {
  if @onsets.size > few_onsets { return (@nearest(offset).offset - offset).abs() }

  var least = F64.infinity()
  for onset in @onsets {
    gap = (onset.offset - offset).abs()
    least = if gap < least { gap } else { least }
  }

  least
}

pub spec fn are_usable(network: Network, arrivals: [Arrival], channels: [Channel]) -> Bool {
  every channel in channels {
    every onset in channel.onsets {
      onset.id < arrivals.size and is_usable(network, arrivals[onset.id])
    }
  }
}

// The seed is the arrival that a search starts from, and its neighbors are the free, usable
// arrivals that could be from the same quake. They include the seed itself.
pub data Neighbors {
  seed_time: Moment,
  seed_wave: Wave,
  seed_position: Point,
  channels: List<Channel>,
  needed: Int,  // No quake can do with fewer of them, though `is_enough` may ask for more.
}

// The ledger's arrivals have to be in order of time, and the seed has to be usable.
pub fn Survey.neighbors(self, ledger: Ledger, seed_id: ArrivalId) -> Neighbors {
  require seed_id < ledger.arrivals.size, ledger.is_free(seed_id)
  claim are_usable(@network, ledger.arrivals, result.channels)
  claim result.needed >= @min_arrivals

  seed = ledger.arrivals[seed_id]
  var reach = @reach()
  for station in @network.stations { reach = max(reach, @stray_rate_span(seed, station.position)) }
  first = ledger.arrivals.partition_point(arrival => arrival.time < seed.time - reach)
  end = ledger.arrivals.partition_point(arrival => arrival.time <= seed.time + reach)

  var by_channel = Map<(Size, Wave), List<Onset>>()
  for id in first..end {
    invariant every _, onsets in by_channel {
      every onset in onsets {
        onset.id < ledger.arrivals.size and is_usable(@network, ledger.arrivals[onset.id])
      }
    }

    arrival = ledger.arrivals[id]
    if not ledger.is_free(id) or not @network.can_use(arrival) { continue }
    onset = Onset { id, offset: (arrival.time - seed.time).float_seconds() }
    by_channel.get_or_insert((arrival.station, arrival.wave), []).push(onset)
  }

  var channels = by_channel.map(((station, wave), onsets) => Channel {
    station,
    wave,
    position: @network.stations[station].position,
    slowness: @network.slowness(wave),
    onsets,
  })

  // An offline station can lengthen the reach, which mustn't change the order of any sum.
  channels.sort_by_int(channel => 2 * channel.station + Int(channel.wave))

  // Until there's a quake, it isn't known which outages will excuse a channel, so all of them do.
  needed = @arrivals_needed(seed, channels, channel => {
    span = @stray_rate_span(seed, channel.position)
    @network.stations[channel.station].has_outage_in(seed.time - span, seed.time + span)
  })

  Neighbors {
    seed_time: seed.time,
    seed_wave: seed.wave,
    seed_position: @network.stations[seed.station].position,
    needed,
    channels,
  }
}

// Returns true if a quake has too many arrivals for its seed's neighbors to have given by chance.
pub fn Survey.is_enough(self, seed: Arrival, neighbors: Neighbors, quake: Quake) -> Bool {
  claim if result { quake.picks.size >= @min_arrivals }

  // A channel is excused if it gave the quake nothing, and was offline when it might have.
  quake.picks.size >= @arrivals_needed(seed, neighbors.channels, channel => {
    due = @network.due(quake.origin, channel.station, channel.wave)
    @network.stations[channel.station].has_outage_in(due - @tolerance, due + @tolerance)
      and not channel.onsets.any(onset => quake.picks.has(onset.id))
  })
}

// Returns the fewest arrivals that make a quake, which is more where the stray rate is high.
// Excusing a channel never raises it.
fn Survey.arrivals_needed(
  self,
  seed: Arrival,
  channels: [Channel],
  is_excused: fn(Channel) -> Bool,
) -> Int {
  claim result >= @min_arrivals

  var strays = List<F64>(), total_km = 0.0
  for channel in channels {
    if channel.station == seed.station and channel.wave == seed.wave { continue }

    span = @stray_rate_span(seed, channel.position)
    count = channel.onsets.count(onset => onset.offset.abs() <= span.float_seconds())
    if count == 0 { continue }

    // An excused channel still counts toward the mean distance, as 0 km, so that can't rise.
    if is_excused(channel) {
      strays.push(0.0)
      continue
    }

    // The question is whether all of them could be strays, so the quake's own counts too.
    strays.push(stray_chance(count, span * 2, @tolerance))
    total_km += @network.distance_to(seed.station, channel.position)
  }

  mean_km = total_km / F64(strays.size + 1)  // The seed's own channel is 0 km away.
  patterns = pattern_count(seconds(mean_km * @network.slowness(:slow)), @tolerance)
  max(@min_arrivals, arrivals_to_stand_out(strays, patterns, @max_chance))
}
