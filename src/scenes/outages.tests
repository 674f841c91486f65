// Stations that were offline, and --outages.
import random
import server/scenarios { CommandResult }
import ../volcano { point }
import ./scene { Scene }
import ./sites { example, one_quake, plain }

with scenarios

// A quake 12 km under the middle, which X, Y and Z don't hear though they're near it.
fn three_silent() -> Scene {
  var scene = plain()
  scene.arrivals += scene.waves(0s, point(0.0, 0.0, 12.0))
  scene.stations += ["X,1,1,0", "Y,-2,1,0", "Z,1,-2,0"]
  scene
}

// Returns the rows of outages that last for that quake's minute.
fn outages_of(names: [Str]) -> List<Text> {
  names.map(name => "{name},2027-03-01T00:00:00Z,2027-03-01T00:01:00Z")
}

test "outages excuse the stations that missed a quake" {
  var scene = one_quake()
  scene.stations += ["A,1,0,0", "B,0,1,0", "C,1,1,0"]
  expect scene.headline().starts_with("0 quakes ")

  scene.outages = [["A,2027-01-08T11:00:00Z,2027-01-08T13:00:00Z"]]
  expect scene.headline().starts_with("1 quake ")
}

test "a dead station's position doesn't move a shallow quake" {
  var scene = Scene { ..example(), outages: [[]] }
  scene.arrivals += scene.waves(0s, point(0.5, 0.5, -1.2))
  expected = scene.run()
  expect expected.stdout.ends_with("  0.50      0.50     -1.20        10        20  0.000\n")

  scene.stations.push("DEAD,{each("0.5,0.5,0", "33,0,0", "0,0,3")}")
  scene.outages = [["DEAD,,"]]
  expect scene.run() == expected
}

test "arrivals from an offline station are counted in the first line" {
  scene = Scene { ..one_quake(), outages: [["MID,2027-01-08T12:00:07Z,"]] }
  expect scene.headline() == "1 quake from 9 arrivals, with 1 left over (1 from offline stations)"
}

test "a second --outages adds to the first" {
  expected = """
    1 quake from 10 arrivals, with 2 left over (2 from offline stations)

    In no swarm: 1 quake
    quake  origin time               east km  north km  depth km  stations  arrivals  rms s
        1  2027-03-01T00:00:10.000Z     0.00      0.00     12.00         4         8  0.000

    """
  scene = Scene { ..three_silent(), outages: [outages_of(["X", "Y", "Z"]), outages_of(["SOUTH"])] }
  expect scene.run() == CommandResult { stdout: expected }
}

test "it makes no difference which file an outage is in" (seed: u32) {
  var rng = random.new(seed), scene = three_silent()
  offline = outages_of(["X", "Y", "Z", "SOUTH", "EAST"].filter(_ => rng.chance(0.7)))
  expected = Scene { ..scene, outages: [offline] }.run()

  // A file may have no rows, or repeat another's.
  homes = offline.map(_ => rng.below(3))
  scene.outages = [[], [], []]
  for file in 0..3 {
    for i, row in offline {
      if homes[i] == file or rng.chance(0.1) { scene.outages[file].push(row) }
    }
  }

  expect expected.exit_code == 0 and scene.run() == expected
}
