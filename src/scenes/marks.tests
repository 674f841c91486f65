// The marks on a quake's row, and the cautions on a swarm's drift.
import random
import server/scenarios { CommandResult }
import ../network { distance }
import ../volcano { point }
import ./scene { Scene, position_in, rows }
import ./sites { example, plain, ridge }

with scenarios

test "a swarm's drift is doubted if its quakes were held at an edge" {
  // The swarm rises by 0.8 km, but all of it is below --max-depth.
  var scene = example()
  for i, depth in [6.9, 6.5, 6.1] {
    scene.arrivals += scene.waves(1m * i, point(0.0, 0.0, depth))
  }

  expect not scene.run().stdout.contains("caution")
  expect scene.run("--max-depth 6").stdout.contains(
    "  depth     no clear drift (0.00 ± 0.00 km)\n"
      + "  caution   the drift may be wrong, with 3 quakes at an edge\n\n"
  )
}

test "quakes from stations in line are marked, and their drift is doubted" {
  expected = """
    5 quakes from 50 arrivals, with 0 left over

    Swarm 1: 5 quakes in 1:00:00
      from      east 0.00, north 0.00, depth 8.00 km
      to        east 0.00, north 0.00, depth 4.00 km
      position  no clear drift (0.00 ± 0.00 km)
      depth     4.00 ± 0.00 km upward, at 4.000 km/h
      caution   the drift may be wrong, with 5 quakes from stations in line

    quake  origin time               east km  north km  depth km  stations  arrivals  rms s
        1  2027-03-01T00:00:10.000Z     0.00      0.00      8.00         5        10  0.000  in line
        2  2027-03-01T00:15:10.000Z     0.00      0.00      7.00         5        10  0.000  in line
        3  2027-03-01T00:30:10.000Z     0.00      0.00      6.00         5        10  0.000  in line
        4  2027-03-01T00:45:10.000Z     0.00      0.00      5.00         5        10  0.000  in line
        5  2027-03-01T01:00:10.000Z     0.00      0.00      4.00         5        10  0.000  in line

    """
  var scene = ridge()
  scene.add_swarm(List.filled_by(5, i => point(0.0, 0.0, 8.0 - F64(i))))
  expect scene.run() == CommandResult { stdout: expected }
}

test "a quake beside a row of stations is put where it is, or is marked" (seed: u32) {
  var rng = random.new(seed), scene = Scene { stations: [] }
  angle = 6.3 * rng.float()
  along = point(angle.cos(), angle.sin(), 0.0)
  across = point(-along.y, along.x, 0.0)

  // The row has any bearing, and may zigzag a little or a lot.
  zigzag = rng.choice([0.0, 0.2, 2.0]) else panic("there are three")
  for i in 0..5 {
    at = along.scale(4.0 * F64(i - 2)) + across.scale(zigzag * F64(i % 2))
    scene.stations.push("S{i},{at.x},{at.y},{rng.float()}")
  }

  // A station that's well off the line is no help if it gave nothing.
  scene.stations.push("FAR,{20.0 * across.x},{20.0 * across.y},0")
  real = across.scale(6.0 * rng.float() - 3.0) + point(0.0, 0.0, 4.0 + 4.0 * rng.float())
  scene.arrivals += scene.waves(0s, real, lost: "FAR")

  row = scene.last_row()
  is_marked = row.last_items(2) == ["in", "line"]
  expect is_marked or distance(position_in(row), real) < 0.1
  expect is_marked == (zigzag < 2.0)
}

test "a swarm's cautions count each kind of mark, and a row can have both" {
  // The station that's off the ridge misses the first quake, and two are below --max-depth.
  var scene = ridge()
  scene.stations.push("OFF,0,20,0")
  scene.arrivals += scene.waves(0s, point(0.0, 0.0, 8.2), lost: "OFF")
  scene.arrivals += scene.waves(15m, point(0.0, 0.0, 8.1))
  scene.arrivals += scene.waves(30m, point(0.0, 0.0, 7.5))
  lines = scene.run("--max-depth 8").stdout.lines()
  expect lines[7..9] == [
    "  caution   the drift may be wrong, with 2 quakes at an edge",
    "  caution   the drift may be wrong, with 1 quake from stations in line",
  ]
  expect lines[11..].map(line => line[lines[10].size..]) == ["  at edge, in line", "  at edge", ""]
}

// Returns the cautions on three deep quakes, at 00:00:10, 00:15:10 and 00:30:10, given these
// outages on their day. FAR never hears them.
fn cautions_with(outages: Str) -> List<Text> {
  var scene = plain()
  scene.add_swarm(List.filled(3, point(0.0, 0.0, 12.0)))
  scene.stations.push("FAR,20,0,0")
  scene.outages = [rows(outages.replace(",00:", ",2027-03-01T00:"))]
  output = scene.run().stdout
  expect output.contains("\nSwarm 1: 3 quakes in ")
  output.lines()
    .filter_map(line => line.strip_prefix("  caution   the drift may be wrong, with "))
    .map(reason => "{reason}")
}

test "a swarm is doubted if a station that it used was offline for part of it" {
  goes_down_or_comes_up = each(
    "EAST,00:20:00Z,",
    "EAST,,00:10:00Z",
    "EAST,,00:10:00Z\nEAST,00:20:00Z,",
    "EAST,00:15:09Z,00:15:11Z",  // It's back in time for the waves.
  )
  expect cautions_with(goes_down_or_comes_up) == ["1 station offline for part of it"]
  expect cautions_with("EAST,00:20:00Z,\nWEST,,00:10:00Z") == ["2 stations offline for part of it"]
}

test "other outages don't put a swarm in doubt" {
  outages = each(
    "FAR,00:20:00Z,",
    "EAST,,",
    "EAST,00:05:00Z,00:10:00Z",
    "EAST,00:15:11Z,00:16:00Z",  // It misses the waves, but no origin time.
    "EAST,,00:00:11Z\nEAST,00:15:09Z,00:15:11Z\nEAST,00:30:09Z,",  // It misses every origin time.
  )
  expect cautions_with(outages).is_empty()
}
