// Repeat triggers, and --dead-time.
import random
import server/scenarios { CommandResult }
import ../volcano { point }
import ./scene { Scene, delayed, rows }
import ./sites { plain }

with scenarios

// A quake that's 12 km under the middle.
fn deep_quake() -> Scene {
  Scene { ..plain(), arrivals: plain().waves(0s, point(0.0, 0.0, 12.0)) }
}

const deep_quake_table = """
  In no swarm: 1 quake
  quake  origin time               east km  north km  depth km  stations  arrivals  rms s
      1  2027-03-01T00:00:10.000Z     0.00      0.00     12.00         5        10  0.000

  """

test "a detector that triggers twice gives one quake" {
  var scene = deep_quake()
  scene.arrivals += scene.arrivals.map(row => delayed(row, 10ms))
  expect scene.run() == CommandResult {
    stdout: "1 quake from 20 arrivals, with 10 left over (10 repeat triggers)\n\n{deep_quake_table}",
  }

  listed = scene.run("--assignments").stdout.lines()
  expect listed.size == 21
  expect listed[1..3]
    == ["MID,P,2027-03-01T00:00:12.400200Z,1,0.000", "MID,P,2027-03-01T00:00:12.410200Z,,"]

  expect scene.run("--dead-time 0s") == CommandResult {
    stdout: "2 quakes from 20 arrivals, with 0 left over\n\n"
      + deep_quake_table.replace("1 quake", "2 quakes")
      + "    2  2027-03-01T00:00:10.010Z     0.00      0.00     12.00         5        10  0.000\n",
  }
}

test "triggers that repeat within 20 ms change nothing but the first line" (seed: u32) {
  var rng = random.new(seed), scene = plain()
  scene.add_swarm(List.filled_by(3, i => point(0.3 * F64(i), 0.2, 5.0)))
  expected = scene.run().stdout
  expect expected.starts_with("3 quakes ")

  // Any arrival may be followed by many more, which would also raise its station's stray rate.
  var repeats = List<Text>()
  most = 1 + rng.below(20)
  for row in scene.arrivals {
    for _ in 0..rng.below(most + 1) { repeats.push(delayed(row, 1ms * (1 + rng.below(20)))) }
  }

  scene.arrivals = repeats + scene.arrivals
  expect scene.run().stdout.lines()[1..] == expected.lines()[1..]
}

test "the dead time runs from the latest usable arrival" {
  // The first is during an outage, and 10 ms before one of the quake's.
  others = """
    SOUTH,P,2027-03-01T00:00:13.990Z
    MID,P,2027-03-01T00:01:40.000Z
    MID,S,2027-03-01T00:01:40.010Z
    MID,P,2027-03-01T00:01:40.020Z
    MID,P,2027-03-01T00:01:40.040Z
    MID,P,2027-03-01T00:01:40.061Z
    """
  var scene = deep_quake()
  scene.arrivals += rows(others)
  scene.outages = [["SOUTH,2027-03-01T00:00:13.9Z,2027-03-01T00:00:13.995Z"]]
  first_line =
    "1 quake from 16 arrivals, with 6 left over (1 from offline stations, 1 repeat trigger)"
  expect scene.run() == CommandResult { stdout: "{first_line}\n\n{deep_quake_table}" }
}
