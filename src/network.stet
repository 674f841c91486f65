// The stations, what they record, and how long waves take to reach them.
import vectors { Vec3 }

// Kilometers east (x), north (y) and below sea level (z).
pub type Point = Vec3<F64>

pub table Wave | letter: Str {
  fast         | "P"
  slow         | "S"
}

// A time when a station wasn't recording, including both ends. A missing end is open.
pub data Outage { from: Moment?, to: Moment? }

pub data Station { name: Text, position: Point, outages: List<Outage> = [] }

pub spec fn is_offline_at(station: Station, moment: Moment) -> Bool {
  any outage in station.outages {
    (if outage.from is some(from) { from <= moment })
      and (if outage.to is some(to) { moment <= to })
  }
}

// Returns true if the station was offline at any moment from `start` to `end`.
pub fn Station.has_outage_in(self, start: Moment, end: Moment) -> Bool {
  @outages.any(outage => (outage.from else end) <= end and start <= (outage.to else start))
}

pub fn Station.is_online_at(self, moment: Moment) -> Bool { not @has_outage_in(moment, moment) }

// In kilometers per second.
pub type Speed = F64 where 0.01 <= it <= 20.0, "has to be from 0.01 to 20 km/s"

// The ground is taken to be uniform, so each wave travels in a straight line at one speed.
pub data Network { stations: List<Station>, fast_speed: Speed, slow_speed: Speed }

// `station` is a position in the network's list. Repeat triggers are marked once all have been
// read.
pub data Arrival { time: Moment, station: Size, wave: Wave, is_repeat_trigger: Bool = false }

// Where and when a quake began.
pub data Origin { position: Point, time: Moment }

pub fn distance(a: Point, b: Point) -> F64 { (a - b).length() }

pub fn seconds(count: F64) -> Duration {
  Duration.from_float_seconds(count) else panic("positions and speeds are finite")
}

// The arrival's station was online when it came.
pub spec fn was_recorded(network: Network, arrival: Arrival) -> Bool {
  arrival.station < network.stations.size
    and not is_offline_at(network.stations[arrival.station], arrival.time)
}

// An arrival from a station that was offline is a glitch, and is never used.
pub fn Network.is_glitch(self, arrival: Arrival) -> Bool {
  claim result == not was_recorded(self, arrival)

  not @stations[arrival.station].is_online_at(arrival.time)
}

pub spec fn is_usable(network: Network, arrival: Arrival) -> Bool {
  was_recorded(network, arrival) and not arrival.is_repeat_trigger
}

// Only these arrivals take part in the search, the stray rate and the crowded minutes.
pub fn Network.can_use(self, arrival: Arrival) -> Bool {
  claim result == is_usable(self, arrival)

  not @is_glitch(arrival) and not arrival.is_repeat_trigger
}

// Returns the seconds that a wave takes to go one kilometer.
pub fn Network.slowness(self, wave: Wave) -> F64 {
  match wave {
    :fast => 1.0 / @fast_speed
    :slow => 1.0 / @slow_speed
  }
}

pub fn Network.distance_to(self, station: Size, from: Point) -> F64 {
  distance(from, @stations[station].position)
}

// Returns when a quake's wave should reach a station.
pub fn Network.due(self, origin: Origin, station: Size, wave: Wave) -> Moment {
  origin.time + seconds(@distance_to(station, origin.position) * @slowness(wave))
}

// Returns true if a station was offline at any moment when either of a quake's waves might have
// come, which excuses its silence.
pub fn Network.was_offline_when_due(
  self,
  origin: Origin,
  station: Size,
  tolerance: Duration,
) -> Bool {
  Wave.all.any(wave => {
    due = @due(origin, station, wave)
    @stations[station].has_outage_in(due - tolerance, due + tolerance)
  })
}

// Returns how late an arrival is for a quake, which is negative if it's early.
pub fn Network.residual(self, origin: Origin, arrival: Arrival) -> Duration {
  arrival.time - @due(origin, arrival.station, arrival.wave)
}
