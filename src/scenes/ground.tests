// The ground that's searched: summits, boreholes and --terrain.
import random
import server/scenarios { CommandResult }
import ../network { distance }
import ../volcano { point }
import ./scene { Scene, position_in, refusal, rows }
import ./sites { cross, example, one_quake }

with scenarios

test "a working borehole station doesn't push down a quake that's above it" {
  // It's 2.6 km under PEAK, and its name comes before or after that one.
  var scene = example()
  scene.stations.push("{each("BORE", "WELL")},{each("0,0", "0.05,0.05")},-0.5")
  scene.arrivals += scene.waves(0s, point(0.1, 0.1, -1.2))
  expect scene.run().stdout.ends_with("  0.10      0.10     -1.20        11        22  0.000\n")
}

test "a swarm that rises under a summit with no station is printed as rising" {
  expected = """
    5 quakes from 60 arrivals, with 0 left over

    Swarm 1: 5 quakes in 1:00:00
      from      east 0.00, north 0.00, depth -2.00 km
      to        east 0.00, north 0.00, depth -2.80 km
      position  no clear drift (0.00 ± 0.00 km)
      depth     0.80 ± 0.00 km upward, at 0.800 km/h

    quake  origin time               east km  north km  depth km  stations  arrivals  rms s
        1  2027-03-01T00:00:10.000Z     0.00      0.00     -2.00         6        12  0.000
        2  2027-03-01T00:15:10.000Z     0.00      0.00     -2.20         6        12  0.000
        3  2027-03-01T00:30:10.000Z     0.00      0.00     -2.40         6        12  0.000
        4  2027-03-01T00:45:10.000Z     0.00      0.00     -2.60         6        12  0.000
        5  2027-03-01T01:00:10.000Z     0.00      0.00     -2.80         6        12  0.000

    """

  // The stations stand around a summit that's 3 km high.
  var scene = Scene {
    stations: ["A,3,0,0.8", "B,0,4,0.7", "C,-3,-1,0.9", "D,1,-5,0.6", "E,6,5,0.3", "F,-7,3,0.3"],
    terrain: [["0,0,3"]],
  }

  scene.add_swarm(List.filled_by(5, i => point(0.0, 0.0, -2.0 - 0.2 * F64(i))))
  expect scene.run() == CommandResult { stdout: expected }
}

test "a lone borehole station under a spot height doesn't push a quake down" {
  expected = """
    1 quake from 12 arrivals, with 0 left over

    In no swarm: 1 quake
    quake  origin time               east km  north km  depth km  stations  arrivals  rms s
        1  2027-03-01T00:00:10.000Z     0.50      0.00     -1.00         6        12  0.000

    """
  var scene = Scene {
    stations: ["A,4,0,1.5", "B,0,4,1.4", "C,-4,-1,1.6", "D,1,-5,1.2", "E,6,5,0.2", "HOLE,0,0,-0.5"],
    terrain: [["-0.3,0,2"]],
  }

  scene.arrivals += scene.waves(0s, point(0.5, 0.0, -1.0))
  expect scene.run() == CommandResult { stdout: expected }

  scene.terrain.push(["9,9,0"])
  expect scene.run().stdout == expected

  scene.terrain = [["-0.3,0,2", "1,1,1850"]]
  expect scene.run() == refusal("terrain1: elevation_km: has to be from -12 to 9 km, on line 3")
}

test "spot heights aren't silent, and --max-depth needn't be below them" {
  spots = each("", "1,0,0\n0,1,0\n1,1,2", "0,0,-12")
  with_terrain = Scene { ..one_quake(), terrain: [rows(spots)] }
  expect with_terrain.run("--max-depth 11.8") == one_quake().run("--max-depth 11.8")
}

test "--max-depth has to be below a station that's always offline too" {
  var scene = cross()
  scene.arrivals += scene.waves(0s, point(0.0, 0.0, 8.0))
  scene.stations.push("HOLE,1,1,-3")
  scene.outages = [["HOLE,,"]]
  expect scene.run("--max-depth 3") == refusal("--max-depth has to be below every station")
}

// A volcano whose summit is 4 km high, at the middle of the map.
fn cone_height(x: F64, y: F64) -> F64 { max(4.0 - 0.6 * x.hypot(y), 0.0) }

test "a quake is put where it is, above or below the stations on a cone" (seed: u32) {
  // The stations stand around the foot, no more than 1 km up.
  var rng = random.new(seed), scene = Scene { stations: [], terrain: [[]] }
  for i in 0..7 {
    (angle, km) = (0.9 * (F64(i) + 0.5 * rng.float()), 5.0 + F64(i % 2) * 2.0 + 0.5 * rng.float())
    (x, y) = (km * angle.cos(), km * angle.sin())
    scene.stations.push("S{i},{x},{y},{cone_height(x, y) * rng.float()}")
  }

  // The terrain is only the summit, or a spot height every kilometer.
  last = rng.choice([0, 8]) else panic("there are two")
  for x in -last..=last {
    for y in -last..=last {
      scene.terrain[0].push("{x},{y},{cone_height(F64(x), F64(y))}")
    }
  }

  height =
    rng.choice([2.0 + 1.2 * rng.float(), -1.0 - 3.0 * rng.float()]) else panic("there are two")
  real = point(1.6 * rng.float() - 0.8, 1.6 * rng.float() - 0.8, -height)
  scene.arrivals += scene.waves(0s, real)
  expect distance(position_in(scene.last_row()), real) < 0.1
}
