// Which quakes make a swarm, and the options that decide it.
import server/scenarios
import ./scene { delayed, rows }
import ./sites { one_quake }

with scenarios

// Returns the arrivals of `one_quake` again, this much later.
fn again(delay: Duration) -> List<Text> { one_quake().arrivals.map(row => delayed(row, delay)) }

test "the options that shape a swarm" {
  var scene = one_quake()
  scene.arrivals += again(10m) + again(65m)
  expect scene.run().stdout.contains("\nSwarm 1: 3 quakes in 1:05:00\n")
  expect scene.run("--swarm-gap 50m").stdout.contains("\nIn no swarm: 3 quakes\n")
  expect scene.run("--min-swarm 4").stdout.contains("\nIn no swarm: 3 quakes\n")
}

test "--swarm-distance decides how far apart a swarm's quakes can be" {
  // This one is right under the first, and 1 km deeper.
  deeper = """
    MID,P,2027-01-08T12:20:02.6Z
    EAST,P,2027-01-08T12:20:02.786Z
    NORTH,P,2027-01-08T12:20:03.162Z
    WEST,P,2027-01-08T12:20:03.162Z
    SOUTH,P,2027-01-08T12:20:04.123Z
    MID,S,2027-01-08T12:20:05.2Z
    EAST,S,2027-01-08T12:20:05.571Z
    """
  var scene = one_quake()
  scene.arrivals += again(10m) + rows(deeper)
  expect scene.run("--swarm-distance 1.1").stdout.contains("\nSwarm 1: 3 quakes in ")
  expect scene.run("--swarm-distance 0.9").stdout.contains("\nIn no swarm: 3 quakes\n")
}
