// A made-up volcano for the other tests. It works out travel times without the program's help.
import random
import ./grid { Grid, Spacing }
import ./network { Arrival, Network, Origin, Outage, Point, Station, Wave }
import ./survey { Survey }

pub fn point(x: F64, y: F64, z: F64) -> Point { Point { x, y, z } }

pub fn at_second(second: F64) -> Moment {
  Moment.epoch() + (Duration.from_float_seconds(second) else panic("tests use finite times"))
}

pub fn origin_at(second: F64, x: F64, y: F64, z: F64) -> Origin {
  Origin { position: point(x, y, z), time: at_second(second) }
}

// Station 0 is on the summit, and seven more stand around it, each farther out than the last.
pub fn survey(spacing: Spacing = 1.0, spots: [Point] = []) -> Survey {
  positions = [
    point(0.0, 0.0, -2.0),
    point(2.0, 1.0, -1.5),
    point(-1.0, 3.0, -1.2),
    point(-3.0, -2.0, -1.0),
    point(2.0, -4.0, -0.8),
    point(5.0, 3.0, -0.4),
    point(-6.0, 2.0, -0.3),
    point(-1.0, -7.0, -0.1),
  ]
  stations = List.filled_by(positions.size, i => Station { name: "S{i}", position: positions[i] })
  grid = Grid.around(stations, 2.0, 10.0, spacing, spots) else panic("that's below the stations")
  network = Network { stations, fast_speed: 5.0, slow_speed: 2.8 }
  Survey { network, grid, tolerance: 150ms, min_arrivals: 6, max_chance: 0.001 }
}

// Gives a station an outage. Its ends are times since second 0, and one that's left out is open.
pub fn take_offline(edit station: Station, from: Duration? = none, to: Duration? = none) {
  station.outages.push(Outage {
    from: from.map(since => Moment.epoch() + since),
    to: to.map(since => Moment.epoch() + since),
  })
}

// Adds a station that's always offline, and lays the grid again, as the command would.
pub fn with_dead_station(usual: Survey, position: Point) -> Survey {
  var network = copy usual.network, dead = Station { name: "DEAD", position }
  take_offline(edit dead)
  network.stations.push(dead)
  grid = Grid.around(network.stations, 2.0, 10.0, 1.0, usual.grid.spots)
    else panic("that's below the stations")
  Survey { ..usual, network, grid }
}

pub fn travel_seconds(network: Network, from: Point, station: Size, wave: Wave) -> F64 {
  to = network.stations[station].position
  speed = if wave is :fast { network.fast_speed } else { network.slow_speed }
  (to.x - from.x).hypot(to.y - from.y).hypot(to.z - from.z) / speed
}

// Returns both waves at every station, exactly on time.
pub fn shake(network: Network, origin: Origin) -> List<Arrival> {
  var arrivals = List<Arrival>()
  for station in 0..network.stations.size {
    for wave in Wave.all {
      travel = at_second(travel_seconds(network, origin.position, station, wave)) - Moment.epoch()
      arrivals.push(Arrival { time: origin.time + travel, station, wave })
    }
  }

  arrivals
}

// Returns a place within 3 km of the summit on each axis, and from 1 to 8 km deep.
pub fn random_origin(edit rng: random.Rng, second: F64) -> Origin {
  origin_at(second, 6.0 * rng.float() - 3.0, 6.0 * rng.float() - 3.0, 1.0 + 7.0 * rng.float())
}

// Returns false detections, scattered over the first `span` seconds.
pub fn noise(edit rng: random.Rng, count: Size, span: F64) -> List<Arrival> {
  var arrivals = List<Arrival>()
  for _ in 0..count {
    wave = Wave.all[rng.below(2)]
    arrivals.push(Arrival { time: at_second(span * rng.float()), station: rng.below(8), wave })
  }

  arrivals
}

// Returns a few quakes in 10 seconds, with some arrivals lost or late, among false ones.
pub fn jumble(edit rng: random.Rng, network: Network) -> List<Arrival> {
  var arrivals = noise(edit rng, rng.below(20), 15.0)
  for _ in 0..rng.below(4) {
    second = 10.0 * rng.float()
    for arrival in shake(network, random_origin(edit rng, second)) {
      if rng.chance(0.7) {
        arrivals.push(Arrival { ..arrival, time: arrival.time + 1ms * rng.below(200) })
      }
    }
  }

  arrivals
}

pub fn by_time(arrivals: [Arrival]) -> List<Arrival> { arrivals.sorted_by(arrival => arrival.time) }
