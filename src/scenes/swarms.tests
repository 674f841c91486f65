// Which quakes make a swarm, and the options that decide it.
import server/scenarios { CommandResult }
import ../volcano { point }
import ./scene { delayed, rows }
import ./sites { one_quake, quakes_at }

with scenarios

// Returns the arrivals of `one_quake` again, this much later.
fn again(delay: Duration) -> List<Text> { one_quake().arrivals.map(row => delayed(row, delay)) }

test "the options that shape a swarm" {
  var scene = one_quake()
  scene.arrivals += again(10m) + again(65m)
  expect scene.run().stdout.contains("\nSwarm 1: 3 quakes in 1:05:00\n")
  expect scene.run("--swarm-gap 50m").stdout.contains("\nIn no swarm: 3 quakes\n")
  expect scene.run("--min-swarm 4").stdout.contains("\nIn no swarm: 3 quakes\n")
}

test "--swarm-distance decides how far apart a swarm's quakes can be" {
  // This one is right under the first, and 1 km deeper.
  deeper = """
    MID,P,2027-01-08T12:20:02.6Z
    EAST,P,2027-01-08T12:20:02.786Z
    NORTH,P,2027-01-08T12:20:03.162Z
    WEST,P,2027-01-08T12:20:03.162Z
    SOUTH,P,2027-01-08T12:20:04.123Z
    MID,S,2027-01-08T12:20:05.2Z
    EAST,S,2027-01-08T12:20:05.571Z
    """
  var scene = one_quake()
  scene.arrivals += again(10m) + rows(deeper)
  expect scene.run("--swarm-distance 1.1").stdout.contains("\nSwarm 1: 3 quakes in ")
  expect scene.run("--swarm-distance 0.9").stdout.contains("\nIn no swarm: 3 quakes\n")
}

test "a quake that's too far or too late, and a chain that's too short, are in no swarm" {
  expected = """
    8 quakes from 112 arrivals, with 0 left over

    Swarm 1: 4 quakes in 0:30:00
      from      east 0.00, north 0.00, depth 5.00 km
      to        east -0.90, north -1.20, depth 6.50 km
      position  1.50 ± 0.00 km to the SW (217°), at 3.000 km/h
      depth     1.50 ± 0.00 km downward, at 3.000 km/h

    quake  origin time               east km  north km  depth km  stations  arrivals  rms s
        1  2027-03-01T00:00:10.000Z     0.00      0.00      5.00         7        14  0.000
        2  2027-03-01T00:10:10.002Z    -0.30     -0.40      5.50         7        14  0.000
        3  2027-03-01T00:20:10.004Z    -0.60     -0.80      6.00         7        14  0.000
        4  2027-03-01T00:30:10.006Z    -0.90     -1.20      6.50         7        14  0.000

    In no swarm: 4 quakes
    quake  origin time               east km  north km  depth km  stations  arrivals  rms s
        5  2027-03-01T00:35:10.008Z    -0.90     -1.20      8.00         7        14  0.000
        6  2027-03-01T00:50:10.010Z    -0.90     -1.20      6.50         7        14  0.000
        7  2027-03-01T00:55:10.012Z    -0.90     -1.20      6.50         7        14  0.000
        8  2027-03-01T01:00:10.014Z    -0.90     -1.20      6.50         7        14  0.000

    """
  sinking =
    List.filled_by(4, i => (10 * i, point(-0.3 * F64(i), -0.4 * F64(i), 5.0 + 0.5 * F64(i))))
  too_far = (35, point(-0.9, -1.2, 8.0))
  too_late = [50, 55, 60].map(minute => (minute, point(-0.9, -1.2, 6.5)))
  scene = quakes_at(sinking + [too_far] + too_late)
  expect scene.run("--swarm-distance 1 --swarm-gap 15m --min-swarm 4")
    == CommandResult { stdout: expected }
}
