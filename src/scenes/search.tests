// Finding quakes, telling them apart, and the options that steer the search.
import server/scenarios { CommandResult }
import ../volcano { point }
import ./scene { csv_file, rows }
import ./sites { cross, example, one_quake }

with scenarios

// Returns what --assignments prints if each group of rows ends as it's told to.
fn assigned(groups: [(List<Text>, Str)]) -> CommandResult {
  lines = groups.flat_map(((group, ending)) => group.map(row => "{row},{ending}"))
  by_time = lines.sorted_by(row => row.split(',').list()[2])
  CommandResult { stdout: csv_file("station,wave,time,quake,residual_s", by_time) }
}

test "the options that refuse or flag a quake" {
  scene = one_quake()
  nothing = CommandResult { stdout: "0 quakes from 9 arrivals, with 9 left over\n" }
  expect scene.run("--min-stations 5").stdout.starts_with("1 quake ")
  expect scene.run("--min-stations 6") == nothing
  expect scene.run("--min-arrivals 9") == nothing
  expect scene.run("--max-depth 11.8").stdout.ends_with("  at edge\n")
}

test "--tolerance decides whether a late arrival is taken" {
  var scene = one_quake()
  scene.arrivals.push("NORTH,S,2027-01-08T12:00:06.1Z")
  expect scene.headline() == "1 quake from 10 arrivals, with 1 left over"
  expect scene.headline("--tolerance 10ms") == "1 quake from 10 arrivals, with 2 left over"
}

test "an arrival outside --tolerance doesn't count toward --min-arrivals" {
  expected = """
    1 quake from 26 arrivals, with 13 left over

    In no swarm: 1 quake
    quake  origin time               east km  north km  depth km  stations  arrivals  rms s
        1  2027-03-01T00:00:10.000Z     0.00      0.00      8.00         7        13  0.000

    """
  var scene = cross()
  scene.arrivals += scene.waves(0s, point(0.0, 0.0, 8.0), lost: "D,S")
  scene.arrivals.push("D,S,2027-03-01T00:00:14.238452Z")  // This is 120 ms late.
  scene.arrivals += scene.waves(10m, point(0.0, 0.0, 7.0), lost: "A")
  expect scene.run("--tolerance 50ms --min-arrivals 13") == CommandResult { stdout: expected }
}

test "--margin decides how far past the stations a quake can be" {
  // These are as far from the quake as the usual ones, but all are at least 5 km to its east.
  var scene = one_quake()
  scene.stations = [
    "MID,7.2,0,-2.4", "EAST,5,0,0", "NORTH,5.4,7.2,0", "WEST,5.4,-7.2,0", "SOUTH,16,0,0",
  ]
  expect scene.last_row("--margin 6") == ["0.00", "0.00", "12.00", "5", "8", "0.000"]

  held = scene.last_row("--margin 4.5")
  expect held[0] == "0.50" and held.last_items(2) == ["at", "edge"]
}

test "--spacing decides whether the grid is fine enough to tell a stray from a quake" {
  var scene = example()
  scene.arrivals += scene.waves(0s, point(1.0, 0.0, 7.0), heard_by: "RIM ASH LAVA PEAK")
  scene.arrivals.push("MILL,S,2027-03-01T00:00:13.000200Z")
  expect scene.headline() == "1 quake from 9 arrivals, with 1 left over"
  expect scene.run("--spacing 100").stdout == "0 quakes from 9 arrivals, with 9 left over\n"
}

test "two quakes that are far apart are untangled, even from a coarse grid" {
  // This quake is 4 km under NORTH, at 12:00:01.
  second = """
    MID,P,2027-01-08T12:00:02.970Z
    EAST,P,2027-01-08T12:00:03.209Z
    NORTH,P,2027-01-08T12:00:01.8Z
    WEST,P,2027-01-08T12:00:03.668Z
    MID,S,2027-01-08T12:00:04.940Z
    EAST,S,2027-01-08T12:00:05.418Z
    NORTH,S,2027-01-08T12:00:02.6Z
    """
  var scene = one_quake()
  scene.arrivals += rows(second)
  expect scene.headline() == "2 quakes from 16 arrivals, with 1 left over"
  expect scene.headline("--spacing 100") == "2 quakes from 16 arrivals, with 1 left over"
}

test "two clean quakes that overlap aren't mixed" {
  var scene = example()
  first = scene.waves(0s, point(2.0, -1.0, 6.0), heard_by: "ASH RIM PEAK FARM HUT CAPE")
  second = scene.waves(800ms, point(2.0, -1.0, 5.5), heard_by: "ASH RIM PEAK FARM HUT LAVA")
  scene.arrivals = first + second
  expect scene.run("--assignments") == assigned([(first, "1,0.000"), (second, "2,0.000")])
}

test "one stray neither loses nor moves a small quake" {
  var scene = example()
  deep = scene.waves(0s, point(1.0, 0.0, 7.0), heard_by: "RIM ASH LAVA PEAK")
  shallow = scene.waves(2h, point(1.0, 1.0, 5.0), heard_by: "RIM LAVA PEAK FARM")
  strays: List<Text> = ["MILL,S,2027-03-01T00:00:13.000200Z", "MILL,S,2027-03-01T02:00:12.100200Z"]
  scene.arrivals = deep + shallow + strays
  expect scene.run("--assignments")
    == assigned([(deep, "1,0.000"), (shallow, "2,0.000"), (strays, ",")])
}
