// Removing the quakes that a station missed, by --require.
import random
import server/scenarios { CommandResult }
import ../volcano { point }
import ./scene { Scene, delayed, refusal }
import ./sites { cross, example }

with scenarios

// C misses the second of these four quakes, and G the last.
fn patchy_swarm() -> Scene {
  var scene = cross()
  scene.arrivals += scene.waves(0s, point(0.0, 0.0, 8.0))
  scene.arrivals += scene.waves(20m + 2ms, point(0.0, 0.0, 7.0), lost: "C")
  scene.arrivals += scene.waves(40m + 4ms, point(0.0, 0.0, 6.0))
  scene.arrivals += scene.waves(60m + 6ms, point(0.0, 0.0, 5.0), lost: "G")
  scene
}

test "--require removes the quake that its station missed" {
  without = """
    4 quakes from 52 arrivals, with 0 left over

    Swarm 1: 4 quakes in 1:00:00
      from      east 0.00, north 0.00, depth 8.00 km
      to        east 0.00, north 0.00, depth 5.00 km
      position  no clear drift (0.00 ± 0.00 km)
      depth     3.00 ± 0.00 km upward, at 3.000 km/h

    quake  origin time               east km  north km  depth km  stations  arrivals  rms s
        1  2027-03-01T00:00:10.000Z     0.00      0.00      8.00         7        14  0.000
        2  2027-03-01T00:20:10.002Z     0.00      0.00      7.00         6        12  0.000
        3  2027-03-01T00:40:10.004Z     0.00      0.00      6.00         7        14  0.000
        4  2027-03-01T01:00:10.006Z     0.00      0.00      5.00         6        12  0.000

    """
  expected = """
    3 quakes from 52 arrivals, with 12 left over

    Swarm 1: 3 quakes in 1:00:00
      from      east 0.00, north 0.00, depth 8.00 km
      to        east 0.00, north 0.00, depth 5.00 km
      position  no clear drift (0.00 ± 0.00 km)
      depth     3.00 ± 0.00 km upward, at 3.000 km/h

    quake  origin time               east km  north km  depth km  stations  arrivals  rms s
        1  2027-03-01T00:00:10.000Z     0.00      0.00      8.00         7        14  0.000
        2  2027-03-01T00:40:10.004Z     0.00      0.00      6.00         7        14  0.000
        3  2027-03-01T01:00:10.006Z     0.00      0.00      5.00         6        12  0.000

    """
  scene = patchy_swarm()
  expect scene.run() == CommandResult { stdout: without }
  expect scene.run("--require C") == CommandResult { stdout: expected }

  assignments = scene.run("--require C --assignments").stdout
  removed = assignments.lines().filter(row => row.contains("T00:20:"))
  expect removed.size == 12 and removed.all(row => row.ends_with("Z,,"))
}

test "every --require counts, and naming a station twice is as once" {
  expected = """
    quake,time,east_km,north_km,depth_km,stations,arrivals,rms_s,at_edge,in_line,swarm,leg
    1,2027-03-01T00:00:10.000Z,0.00,0.00,8.00,7,14,0.000,0,0,,
    2,2027-03-01T00:40:10.004Z,0.00,0.00,6.00,7,14,0.000,0,0,,

    """
  options = each("--require G --require C --require C", "--require C --require G")
  expect patchy_swarm().run("{options} --quakes") == CommandResult { stdout: expected }
}

test "--require is in the help, and refuses a name that isn't a station's" {
  var scene = cross()
  expect scene.run_exactly("--help").stdout.contains("\n  --require STATION ")

  scene.arrivals += scene.waves(0s, point(0.0, 0.0, 8.0))
  name = each("SUMMIT", "c", "C,G")
  expect scene.run("--require C --require {name}")
    == refusal("--require: \"{name}\" isn't in the list of stations")
}

test "a required station's P or S is enough, and a stray isn't" {
  expected = """
    2 quakes from 39 arrivals, with 13 left over

    In no swarm: 2 quakes
    quake  origin time               east km  north km  depth km  stations  arrivals  rms s
        1  2027-03-01T00:00:10.000Z     0.00      0.00      8.00         7        13  0.000
        2  2027-03-01T00:10:10.002Z     3.00      1.00      5.00         7        13  0.000

    """
  var scene = cross()
  scene.arrivals += scene.waves(0s, point(0.0, 0.0, 8.0), lost: "C,S")
  scene.arrivals += scene.waves(10m + 2ms, point(3.0, 1.0, 5.0), lost: "C,P")
  scene.arrivals += scene.waves(20m + 4ms, point(-3.0, 2.0, 6.0), lost: "C")
  scene.arrivals.push("C,P,2027-03-01T00:23:20.000200Z")
  expect scene.run("--require C") == CommandResult { stdout: expected }
}

test "a required station's arrivals for an overlapping quake aren't enough" {
  expected = """
    1 quake from 26 arrivals, with 12 left over

    In no swarm: 1 quake
    quake  origin time               east km  north km  depth km  stations  arrivals  rms s
        1  2027-03-01T00:00:11.502Z     3.00     -1.00      4.00         7        14  0.000

    """
  var scene = cross()
  scene.arrivals += scene.waves(0s, point(-3.0, 2.0, 6.0), lost: "C")
  scene.arrivals += scene.waves(1502ms, point(3.0, -1.0, 4.0))
  expect scene.run("--require C") == CommandResult { stdout: expected }
}

test "a required station counts once toward --min-stations" {
  var scene = cross()
  scene.arrivals += scene.waves(0s, point(0.0, 0.0, 8.0), lost: "A E")
  expect scene.headline("--require C --min-stations 5")
    == "1 quake from 10 arrivals, with 0 left over"
  expect scene.run("--require C --min-stations 6")
    == CommandResult { stdout: "0 quakes from 10 arrivals, with 10 left over\n" }
}

test "a required station is excused only during its outage" {
  var scene = patchy_swarm()
  scene.outages = [["C,2027-03-01T00:15:00Z,2027-03-01T00:25:00Z"]]
  expect scene.run("--require C") == scene.run()

  // G's outage is over before the quake that it missed, and doesn't excuse C.
  scene.outages = [["G,2027-03-01T00:15:00Z,2027-03-01T00:25:00Z"]]
  expect scene.headline("--require C --require G")
    == "2 quakes from 52 arrivals, with 24 left over (2 from offline stations)"
}

test "a quake during a required station's outage is kept, with no mark" {
  expected = """
    1 quake from 36 arrivals, with 18 left over

    In no swarm: 1 quake
    quake  origin time               east km  north km  depth km  stations  arrivals  rms s
        1  2027-03-01T00:00:10.000Z     0.00      0.00      5.00         9        18  0.000

    """
  var scene = example()
  for after in [0s, 10m] {
    scene.arrivals += scene.waves(after, point(0.0, 0.0, 5.0), lost: "PEAK")
  }

  scene.outages = [["PEAK,2027-03-01T00:00:00Z,2027-03-01T00:01:00Z"]]
  expect scene.run("--require PEAK") == CommandResult { stdout: expected }
}

test "a quake that --require removes doesn't mix with one that overlaps it" {
  expected = """
    1 quake from 26 arrivals, with 18 left over

    In no swarm: 1 quake
    quake  origin time               east km  north km  depth km  stations  arrivals  rms s
        1  2027-03-01T00:00:11.000Z     0.00      0.00      5.00         4         8  0.000

    """
  var scene = example()
  scene.arrivals += scene.waves(0s, point(0.0, 0.0, 5.0), lost: "PEAK")
  scene.arrivals += scene.waves(1s, point(0.0, 0.0, 5.0), heard_by: "PEAK RIM LAVA HUT")
  expect scene.run("--require PEAK") == CommandResult { stdout: expected }
}

test "a quake that --require removes isn't moved to fit a stray at that station" {
  var scene = example()
  scene.arrivals.push("PEAK,P,2027-03-01T00:00:10.720200Z")
  scene.arrivals += scene.waves(0s, point(0.0, 0.0, 5.0), lost: "PEAK")
  expect scene.run("--require PEAK")
    == CommandResult { stdout: "0 quakes from 19 arrivals, with 19 left over\n" }
}

test "a quake that --require removes doesn't hide one that its station heard" {
  var scene = example()
  scene.arrivals += scene.waves(0s, point(-0.7, -0.4, 5.5), heard_by: "PEAK RIM LAVA HUT")
  scene.arrivals += scene.waves(500ms, point(0.4, -0.3, 4.9), lost: "PEAK")
  expect scene.run("--require PEAK").stdout.ends_with(
    "1  2027-03-01T00:00:10.000Z    -0.70     -0.40      5.50         4         8  0.000\n"
  )
}

// Returns a few quakes that come close together, and that each station may miss. Some arrivals are
// early or late enough to be strays.
fn patchy_burst(edit rng: random.Rng) -> Scene {
  var scene = example()
  for _ in 0..2 + rng.below(3) {
    position = point(0.5 * rng.normal(), 0.5 * rng.normal(), 5.0 + 0.5 * rng.normal())
    names = scene.station_names().filter(_ => rng.chance(0.7)).join(" ")
    exact = scene.waves(1ms * rng.below(3000), position, heard_by: names)
    for row in exact {
      most_ms = if rng.chance(0.1) { 1000 } else { 30 }
      scene.arrivals.push(delayed(row, 1ms * (rng.below(2 * most_ms) - most_ms)))
    }
  }

  scene
}

// A quake as it's printed, but for its number, swarm and leg.
data Listed { cells: List<Text>, picks: List<Text> }

fn listed_quakes(scene: Scene, options: Str) -> List<Listed> {
  assignments =
    scene.run("{options} --assignments").stdout.lines().map(row => row.split(',').list())
  scene.run("{options} --quakes").stdout.lines()[1..].map(row => {
    cells = row.split(',').list()
    Listed {
      cells: cells[1..10].map(cell => "{cell}"),
      picks: assignments
        .filter(pick => pick[3] == cells[0])
        .map(pick => "{pick[0]},{pick[1]},{pick[2]},{pick[4]}"),
    }
  })
}

test "--require leaves exactly the quakes that its stations heard without it" (seed: u32) {
  var rng = random.new(seed)
  required = ["PEAK", rng.choice(["PEAK", "RIM", "CAPE"]) else panic("there are three")]
  scene = patchy_burst(edit rng)
  heard = listed_quakes(scene, "").filter(quake => {
    required.all(name => quake.picks.any(pick => pick.starts_with("{name},")))
  })

  expect listed_quakes(scene, "--require {required.join(" --require ")}") == heard
}
