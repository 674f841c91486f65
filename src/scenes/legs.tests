// Dividing a swarm into legs, and --min-leg.
import server/scenarios { CommandResult }
import ../network { Point }
import ../volcano { point }
import ./scene { Scene }
import ./sites { quakes_at }

with scenarios

// This swarm sits at 8 km for nine hours, and then rises at 5 km/h.
fn takeoff() -> List<(Int, Point)> {
  List.filled_by(12, i => (50 * i, point(0.0, 0.0, 8.0)))
    + List.filled_by(10, i => (570 + 6 * i, point(0.0, 0.0, 7.5 - 0.5 * F64(i))))
}

// Five quakes go east and five come back, ten minutes apart. They may zigzag north and south.
pub fn out_and_back(minute: Int, step_km: F64, zigzag_km: F64 = 0.0) -> List<(Int, Point)> {
  List.filled_by(10, i => {
    (minute + 10 * i, point(step_km * F64(min(i, 9 - i)), zigzag_km * F64(1 - i % 2 * 2), 6.0))
  })
}

// Returns the catalog without its first line, its tables or its blank lines.
fn descriptions(scene: Scene, options: Str = "") -> Text {
  output = scene.run(options).stdout
  output.split_text("\n\n")
    .filter(part => part.starts_with("Swarm") or part.starts_with("  Leg"))
    .join("\n")
}

test "a swarm that takes off is printed with two legs" {
  expected = """
    22 quakes from 308 arrivals, with 0 left over

    Swarm 1: 22 quakes in 10:24:00, with 2 legs
      from      east 0.00, north 0.00, depth 9.06 km
      to        east 0.00, north 0.00, depth 5.64 km
      position  no clear drift (0.00 ± 0.00 km)
      depth     3.42 ± 2.41 km upward, at 0.329 km/h

      Leg 1: 12 quakes in 9:10:00, starting 2027-03-01T00:00:10.000Z
        from      east 0.00, north 0.00, depth 8.00 km
        to        east 0.00, north 0.00, depth 8.00 km
        position  no clear drift (0.00 ± 0.00 km)
        depth     no clear drift (0.00 ± 0.00 km)

      Leg 2: 10 quakes in 0:54:00, starting 2027-03-01T09:30:10.024Z
        from      east 0.00, north 0.00, depth 7.50 km
        to        east 0.00, north 0.00, depth 3.00 km
        position  no clear drift (0.00 ± 0.00 km)
        depth     4.50 ± 0.00 km upward, at 5.000 km/h

    quake  origin time               east km  north km  depth km  stations  arrivals  rms s
        1  2027-03-01T00:00:10.000Z     0.00      0.00      8.00         7        14  0.000
        2  2027-03-01T00:50:10.002Z     0.00      0.00      8.00         7        14  0.000
        3  2027-03-01T01:40:10.004Z     0.00      0.00      8.00         7        14  0.000
        4  2027-03-01T02:30:10.006Z     0.00      0.00      8.00         7        14  0.000
        5  2027-03-01T03:20:10.008Z     0.00      0.00      8.00         7        14  0.000
        6  2027-03-01T04:10:10.010Z     0.00      0.00      8.00         7        14  0.000
        7  2027-03-01T05:00:10.012Z     0.00      0.00      8.00         7        14  0.000
        8  2027-03-01T05:50:10.014Z     0.00      0.00      8.00         7        14  0.000
        9  2027-03-01T06:40:10.016Z     0.00      0.00      8.00         7        14  0.000
       10  2027-03-01T07:30:10.018Z     0.00      0.00      8.00         7        14  0.000
       11  2027-03-01T08:20:10.020Z     0.00      0.00      8.00         7        14  0.000
       12  2027-03-01T09:10:10.022Z     0.00      0.00      8.00         7        14  0.000
       13  2027-03-01T09:30:10.024Z     0.00      0.00      7.50         7        14  0.000
       14  2027-03-01T09:36:10.026Z     0.00      0.00      7.00         7        14  0.000
       15  2027-03-01T09:42:10.028Z     0.00      0.00      6.50         7        14  0.000
       16  2027-03-01T09:48:10.030Z     0.00      0.00      6.00         7        14  0.000
       17  2027-03-01T09:54:10.032Z     0.00      0.00      5.50         7        14  0.000
       18  2027-03-01T10:00:10.034Z     0.00      0.00      5.00         7        14  0.000
       19  2027-03-01T10:06:10.036Z     0.00      0.00      4.50         7        14  0.000
       20  2027-03-01T10:12:10.038Z     0.00      0.00      4.00         7        14  0.000
       21  2027-03-01T10:18:10.040Z     0.00      0.00      3.50         7        14  0.000
       22  2027-03-01T10:24:10.042Z     0.00      0.00      3.00         7        14  0.000

    """
  scene = quakes_at(takeoff())
  expect scene.run() == CommandResult { stdout: expected }

  // Undivided, it's the same but for the legs.
  parts = expected.split_text("\n\n").filter(part => not part.starts_with("  Leg"))
  expect scene.run("--min-leg 12").stdout == parts.join("\n\n").replace(", with 2 legs", "")
  expect scene.run("--assignments --min-leg 12") == scene.run("--assignments")
}

test "--min-leg can move where a leg starts, and is refused below 3" {
  expected = """
    Swarm 1: 22 quakes in 10:24:00, with 2 legs
      from      east 0.00, north 0.00, depth 9.06 km
      to        east 0.00, north 0.00, depth 5.64 km
      position  no clear drift (0.00 ± 0.00 km)
      depth     3.42 ± 2.41 km upward, at 0.329 km/h
      Leg 1: 11 quakes in 8:20:00, starting 2027-03-01T00:00:10.000Z
        from      east 0.00, north 0.00, depth 8.00 km
        to        east 0.00, north 0.00, depth 8.00 km
        position  no clear drift (0.00 ± 0.00 km)
        depth     no clear drift (0.00 ± 0.00 km)
      Leg 2: 11 quakes in 1:14:00, starting 2027-03-01T09:10:10.022Z
        from      east 0.00, north 0.00, depth 8.63 km
        to        east 0.00, north 0.00, depth 3.21 km
        position  no clear drift (0.00 ± 0.00 km)
        depth     5.43 ± 1.01 km upward, at 4.399 km/h
    """
  scene = quakes_at(takeoff())
  expect descriptions(scene, "--min-leg 11") == expected

  refused = scene.run("--min-leg 2")
  expect refused.exit_code == 2 and refused.stdout == "" and refused.stderr.contains("--min-leg")
}

test "a swarm that sits, rises and turns east has three legs" {
  expected = """
    Swarm 1: 21 quakes in 5:35:00, with 3 legs
      from      east -1.12, north 0.00, depth 10.10 km
      to        east 2.69, north 0.00, depth 3.03 km
      position  3.81 ± 1.95 km to the E (090°), at 0.683 km/h
      depth     7.06 ± 2.60 km upward, at 1.265 km/h
      Leg 1: 8 quakes in 2:20:00, starting 2027-03-01T00:00:10.000Z
        from      east 0.00, north 0.00, depth 9.00 km
        to        east 0.00, north 0.00, depth 9.00 km
        position  no clear drift (0.00 ± 0.00 km)
        depth     no clear drift (0.00 ± 0.00 km)
      Leg 2: 6 quakes in 0:25:00, starting 2027-03-01T02:45:10.016Z
        from      east 0.00, north 0.00, depth 8.20 km
        to        east 0.00, north 0.00, depth 4.20 km
        position  no clear drift (0.00 ± 0.00 km)
        depth     4.00 ± 0.00 km upward, at 9.600 km/h
      Leg 3: 7 quakes in 2:00:00, starting 2027-03-01T03:35:10.028Z
        from      east 0.60, north 0.00, depth 4.00 km
        to        east 4.20, north 0.00, depth 4.00 km
        position  3.60 ± 0.00 km to the E (090°), at 1.800 km/h
        depth     no clear drift (0.00 ± 0.00 km)
    """
  quakes = List.filled_by(8, i => (20 * i, point(0.0, 0.0, 9.0)))
    + List.filled_by(6, i => (165 + 5 * i, point(0.0, 0.0, 8.2 - 0.8 * F64(i))))
    + List.filled_by(7, i => (215 + 20 * i, point(0.6 * F64(i + 1), 0.0, 4.0)))
  expect descriptions(quakes_at(quakes), "--min-leg 3") == expected
}

test "a turn makes no leg if it's small, or is lost in its own swarm's scatter" {
  expected = """
    Swarm 1: 10 quakes in 1:30:00
      from      east 0.88, north 0.00, depth 6.00 km
      to        east 0.88, north 0.00, depth 6.00 km
      position  no clear drift (0.00 ± 2.32 km)
      depth     no clear drift (0.00 ± 0.00 km)
    Swarm 2: 10 quakes in 1:30:00, with 2 legs
      from      east 0.92, north 0.00, depth 6.00 km
      to        east 0.92, north 0.00, depth 6.00 km
      position  no clear drift (0.00 ± 2.42 km)
      depth     no clear drift (0.00 ± 0.00 km)
      Leg 1: 5 quakes in 0:40:00, starting 2027-03-01T04:00:10.020Z
        from      east 0.00, north 0.00, depth 6.00 km
        to        east 1.84, north 0.00, depth 6.00 km
        position  1.84 ± 0.00 km to the E (090°), at 2.760 km/h
        depth     no clear drift (0.00 ± 0.00 km)
      Leg 2: 5 quakes in 0:40:00, starting 2027-03-01T04:50:10.030Z
        from      east 1.84, north 0.00, depth 6.00 km
        to        east 0.00, north 0.00, depth 6.00 km
        position  1.84 ± 0.00 km to the W (270°), at 2.760 km/h
        depth     no clear drift (0.00 ± 0.00 km)
    Swarm 3: 10 quakes in 1:30:00
      from      east 0.92, north 0.19, depth 6.00 km
      to        east 0.92, north -0.19, depth 6.00 km
      position  no clear drift (0.38 ± 3.53 km)
      depth     no clear drift (0.00 ± 0.00 km)
    """
  quakes = out_and_back(0, 0.44) + out_and_back(240, 0.46) + out_and_back(480, 0.46, 0.7)
  expect descriptions(quakes_at(quakes), "--min-leg 5") == expected
}

test "a leg gets the cautions for its own quakes" {
  expected = """
    Swarm 1: 22 quakes in 10:24:00, with 2 legs
      from      east 0.00, north 0.00, depth 9.06 km
      to        east 0.00, north 0.00, depth 5.64 km
      position  no clear drift (0.00 ± 0.00 km)
      depth     3.42 ± 2.41 km upward, at 0.329 km/h
      caution   the drift may be wrong, with 1 quake from stations in line
      caution   the drift may be wrong, with 2 stations offline for part of it
      Leg 1: 12 quakes in 9:10:00, starting 2027-03-01T00:00:10.000Z
        from      east 0.00, north 0.00, depth 8.00 km
        to        east 0.00, north 0.00, depth 8.00 km
        position  no clear drift (0.00 ± 0.00 km)
        depth     no clear drift (0.00 ± 0.00 km)
      Leg 2: 10 quakes in 0:54:00, starting 2027-03-01T09:30:10.024Z
        from      east 0.00, north 0.00, depth 7.50 km
        to        east 0.00, north 0.00, depth 3.00 km
        position  no clear drift (0.00 ± 0.00 km)
        depth     4.50 ± 0.00 km upward, at 5.000 km/h
        caution   the drift may be wrong, with 1 quake from stations in line
        caution   the drift may be wrong, with 2 stations offline for part of it
    """
  var scene = quakes_at(takeoff())
  scene.stations += ["H,2,3,1", "J,14,14,0"]
  scene.outages = [
    [
      "F,2027-03-01T10:03:00Z,",
      "G,2027-03-01T10:21:00Z,",
      "H,,",
      "J,2027-03-01T01:40:00Z,2027-03-01T03:20:00Z",
    ],
  ]
  expect descriptions(scene) == expected
}

test "a station that goes down between two legs puts only the swarm in doubt" {
  expected = """
    Swarm 1: 22 quakes in 10:24:00, with 2 legs
      from      east 0.00, north 0.00, depth 9.06 km
      to        east 0.00, north 0.00, depth 5.64 km
      position  no clear drift (0.00 ± 0.00 km)
      depth     3.42 ± 2.41 km upward, at 0.329 km/h
      caution   the drift may be wrong, with 1 station offline for part of it
      Leg 1: 12 quakes in 9:10:00, starting 2027-03-01T00:00:10.000Z
        from      east 0.00, north 0.00, depth 8.00 km
        to        east 0.00, north 0.00, depth 8.00 km
        position  no clear drift (0.00 ± 0.00 km)
        depth     no clear drift (0.00 ± 0.00 km)
      Leg 2: 10 quakes in 0:54:00, starting 2027-03-01T09:30:10.024Z
        from      east 0.00, north 0.00, depth 7.50 km
        to        east 0.00, north 0.00, depth 3.00 km
        position  no clear drift (0.00 ± 0.00 km)
        depth     4.50 ± 0.00 km upward, at 5.000 km/h
    Swarm 2: 3 quakes in 0:20:00
      from      east 2.00, north 2.00, depth 5.00 km
      to        east 2.00, north 2.00, depth 5.00 km
      position  no clear drift (0.00 ± 0.00 km)
      depth     no clear drift (0.00 ± 0.00 km)
      caution   the drift may be wrong, with 1 station offline for part of it
    """
  var scene = quakes_at(takeoff() + List.filled_by(3, i => (800 + 10 * i, point(2.0, 2.0, 5.0))))
  scene.outages = [["G,2027-03-01T09:20:00Z,2027-03-01T13:25:00Z"]]
  expect descriptions(scene) == expected
}
