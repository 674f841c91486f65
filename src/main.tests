// These tests run the real main on a simulated machine.
import random
import time
import server/scenarios { CommandResult, run_command, write_file }
import ./network { Point, distance, seconds }
import ./volcano { point }

// A quake 12 km under the middle is 12, 13, 15, 15 and 20 km from these, in order.
const stations = """
  station,east_km,north_km,elevation_km
  MID,0,0,0
  EAST,5,0,0
  NORTH,0,9,0
  WEST,-9,0,0
  SOUTH,0,-16,0
  """

// That quake at 12:00:00, with speeds of 5 and 2.5 km/s, and one false detection.
const arrivals = """
  station,wave,time
  MID,P,2027-01-08T12:00:02.4Z
  EAST,P,2027-01-08T12:00:02.6Z
  NORTH,P,2027-01-08T12:00:03Z
  WEST,P,2027-01-08T12:00:03Z
  SOUTH,P,2027-01-08T12:00:04Z
  MID,S,2027-01-08T12:00:04.8Z
  EAST,S,2027-01-08T12:00:05.2Z
  WEST,S,2027-01-08T12:00:06Z
  MID,P,2027-01-08T12:00:07.123456Z
  """

const example_stations: Str = embed "../examples/stations.csv"

const usual = "stations arrivals -p 5 -s 2.5"

fn with_tool(scene: fn()) {
  scenarios.run(
    main,
    autostart: false,
    files: [("stations", stations), ("arrivals", arrivals)],
    scene,
  )
}

fn refusal(message: Str) -> CommandResult {
  CommandResult { exit_code: 2, stderr: "quakeswarm: {message}\n" }
}

fn headline(options: Str) -> Text { run_command("{usual} {options}").stdout.lines()[0] }

const arrival_header = "station,wave,time\n"

// Returns the rows for quakes that come this long after 00:00:10, with a fast wave of 5 km/s.
// Each begins a little late, so that no small error can change how its time is printed.
fn timed_rows(listed: Str, quakes: [(Duration, Point)], slow_speed: F64 = 2.5) -> Text {
  first = time.parse("2027-03-01T00:00:10.0002Z") else panic("that's a time")
  var rows = ""
  for (after, position) in quakes {
    for station in input.parse_stations(listed) {
      km = distance(station.position, position)
      for (wave, speed) in [("P", 5.0), ("S", slow_speed)] {
        rows += "{station.name},{wave},{time.format(first + after + seconds(km / speed))}\n"
      }
    }
  }

  rows
}

// Returns the same rows, each a little later.
fn delayed(rows: Str, delay: Duration) -> Text {
  var later = ""
  for row in rows.lines() {
    (channel, some(cell)) = row.cut_last(',') else panic("a row has three cells")
    moment = time.parse(cell) else panic("a row ends with its time")
    later += "{channel},{time.format(moment + delay)}\n"
  }

  later
}

// Returns an outages file in which these stations are offline for the deep quake.
fn outages_of(names: [Str]) -> Text {
  var text = "station,from,to\n"
  for name in names { text += "{name},2027-03-01T00:00:00Z,2027-03-01T00:01:00Z\n" }
  text
}

const ridge_stations = """
  station,east_km,north_km,elevation_km
  A,-9,0,0
  B,-5,0,1
  C,0,0,2
  D,5,0,1
  E,9,0,0
  """

// Without F and G, these are in line.
const cross_stations = "{ridge_stations}\nF,0,7,0.5\nG,1,-7,0.5\n"

// Returns the rows for a quake under `cross_stations`, except those that start with one of `lost`.
fn rows_without(after: Duration, position: Point, lost: [Str]) -> Text {
  timed_rows(cross_stations, [(after, position)])
    .lines()
    .filter(row => not lost.any(start => row.starts_with(start)))
    .map(row => "{row}\n")
    .join("")
}

fn write_rows(rows: [Text]) {
  write_file("stations", cross_stations)
  write_file("arrivals", "{arrival_header}{rows.join("")}")
}

// C misses the second of these four quakes, and G the last.
fn write_patchy_swarm() {
  write_rows([
    rows_without(0s, point(0.0, 0.0, 8.0), []),
    rows_without(20m + 2ms, point(0.0, 0.0, 7.0), ["C"]),
    rows_without(40m + 4ms, point(0.0, 0.0, 6.0), []),
    rows_without(60m + 6ms, point(0.0, 0.0, 5.0), ["G"]),
  ])
}

test "--require refuses the quake that its station missed" with scenarios {
  without = """
    4 quakes from 52 arrivals, with 0 left over

    Swarm 1: 4 quakes in 1:00:00
      from      east 0.00, north 0.00, depth 8.00 km
      to        east 0.00, north 0.00, depth 5.00 km
      position  no clear drift (0.00 ± 0.00 km)
      depth     3.00 ± 0.00 km upward, at 3.000 km/h

    quake  origin time               east km  north km  depth km  stations  arrivals  rms s
        1  2027-03-01T00:00:10.000Z     0.00      0.00      8.00         7        14  0.000
        2  2027-03-01T00:20:10.002Z     0.00      0.00      7.00         6        12  0.000
        3  2027-03-01T00:40:10.004Z     0.00      0.00      6.00         7        14  0.000
        4  2027-03-01T01:00:10.006Z     0.00      0.00      5.00         6        12  0.000

    """
  expected = """
    3 quakes from 52 arrivals, with 12 left over

    Swarm 1: 3 quakes in 1:00:00
      from      east 0.00, north 0.00, depth 8.00 km
      to        east 0.00, north 0.00, depth 5.00 km
      position  no clear drift (0.00 ± 0.00 km)
      depth     3.00 ± 0.00 km upward, at 3.000 km/h

    quake  origin time               east km  north km  depth km  stations  arrivals  rms s
        1  2027-03-01T00:00:10.000Z     0.00      0.00      8.00         7        14  0.000
        2  2027-03-01T00:40:10.004Z     0.00      0.00      6.00         7        14  0.000
        3  2027-03-01T01:00:10.006Z     0.00      0.00      5.00         6        12  0.000

    """
  with_tool(() => {
    write_patchy_swarm()
    expect run_command(usual) == CommandResult { stdout: without }
    expect run_command("{usual} --require C") == CommandResult { stdout: expected }

    assignments = run_command("{usual} --require C --assignments").stdout
    refused = assignments.lines().filter(row => row.contains("T00:20:"))
    expect refused.size == 12 and refused.all(row => row.ends_with("Z,,"))
  })
}

test "every --require counts, and naming a station twice is as once" with scenarios {
  expected = """
    quake,time,east_km,north_km,depth_km,stations,arrivals,rms_s,at_edge,in_line,swarm,leg
    1,2027-03-01T00:00:10.000Z,0.00,0.00,8.00,7,14,0.000,0,0,,
    2,2027-03-01T00:40:10.004Z,0.00,0.00,6.00,7,14,0.000,0,0,,

    """
  with_tool(() => {
    write_patchy_swarm()
    options = each("--require G --require C --require C", "--require C --require G")
    expect run_command("{usual} {options} --quakes") == CommandResult { stdout: expected }
  })
}

test "a required station's P or S is enough, and a stray isn't" with scenarios {
  expected = """
    2 quakes from 39 arrivals, with 13 left over

    In no swarm: 2 quakes
    quake  origin time               east km  north km  depth km  stations  arrivals  rms s
        1  2027-03-01T00:00:10.000Z     0.00      0.00      8.00         7        13  0.000
        2  2027-03-01T00:10:10.002Z     3.00      1.00      5.00         7        13  0.000

    """
  with_tool(() => {
    write_rows([
      rows_without(0s, point(0.0, 0.0, 8.0), ["C,S"]),
      rows_without(10m + 2ms, point(3.0, 1.0, 5.0), ["C,P"]),
      rows_without(20m + 4ms, point(-3.0, 2.0, 6.0), ["C"]),
      "C,P,2027-03-01T00:23:20.000200Z\n",
    ])
    expect run_command("{usual} --require C") == CommandResult { stdout: expected }
  })
}

test "a required station's arrivals for an overlapping quake aren't enough" with scenarios {
  expected = """
    1 quake from 26 arrivals, with 12 left over

    In no swarm: 1 quake
    quake  origin time               east km  north km  depth km  stations  arrivals  rms s
        1  2027-03-01T00:00:11.502Z     3.00     -1.00      4.00         7        14  0.000

    """
  with_tool(() => {
    write_rows([
      rows_without(0s, point(-3.0, 2.0, 6.0), ["C"]),
      rows_without(1502ms, point(3.0, -1.0, 4.0), []),
    ])
    expect run_command("{usual} --require C") == CommandResult { stdout: expected }
  })
}

test "a required station counts once toward --min-stations" with scenarios {
  with_tool(() => {
    write_rows([rows_without(0s, point(0.0, 0.0, 8.0), ["A", "E"])])
    expect headline("--require C --min-stations 5") == "1 quake from 10 arrivals, with 0 left over"
    expect run_command("{usual} --require C --min-stations 6")
      == CommandResult { stdout: "0 quakes from 10 arrivals, with 10 left over\n" }
  })
}

test "a required station is excused only during its outage" with scenarios {
  with_tool(() => {
    write_patchy_swarm()
    write_file("outages", "station,from,to\nC,2027-03-01T00:15:00Z,2027-03-01T00:25:00Z\n")
    expect run_command("{usual} --outages outages --require C")
      == run_command("{usual} --outages outages")

    // G's outage is over before the quake that it missed, and doesn't excuse C.
    write_file("outages", "station,from,to\nG,2027-03-01T00:15:00Z,2027-03-01T00:25:00Z\n")
    expect headline("--outages outages --require C --require G")
      == "2 quakes from 52 arrivals, with 24 left over (2 from offline stations)"
  })
}

test "--require is in the help, and refuses a name that isn't a station's" with scenarios {
  with_tool(() => {
    expect run_command("--help").stdout.contains("\n  --require STATION ")

    write_rows([rows_without(0s, point(0.0, 0.0, 8.0), [])])
    name = each("SUMMIT", "c", "C,G")
    expect run_command("{usual} --require C --require {name}")
      == refusal("--require: \"{name}\" isn't in the list of stations")
  })
}

const on_example = "stations arrivals -p 5 -s 2.8"
const all_but_peak = "RIM LAVA HUT ASH FARM LAKE BAY MILL CAPE"

// Returns the rows for a quake that just these of the example's stations heard.
fn heard_by(names: Str, after: Duration, position: Point) -> Text {
  timed_rows(example_stations, [(after, position)], 2.8)
    .lines()
    .filter(row => names.words().has(row.cut(',').0))
    .map(row => "{row}\n")
    .join("")
}

fn write_example(rows: [Text]) {
  write_file("stations", example_stations)
  write_file("arrivals", "{arrival_header}{rows.join("")}")
}

test "a quake that --require removes doesn't mix with one that overlaps it" with scenarios {
  expected = """
    1 quake from 26 arrivals, with 18 left over

    In no swarm: 1 quake
    quake  origin time               east km  north km  depth km  stations  arrivals  rms s
        1  2027-03-01T00:00:11.000Z     0.00      0.00      5.00         4         8  0.000

    """
  with_tool(() => {
    write_example([
      heard_by(all_but_peak, 0s, point(0.0, 0.0, 5.0)),
      heard_by("PEAK RIM LAVA HUT", 1s, point(0.0, 0.0, 5.0)),
    ])
    expect run_command("{on_example} --require PEAK") == CommandResult { stdout: expected }
  })
}

test "a quake that --require removes isn't moved to fit a stray at that station" with scenarios {
  with_tool(() => {
    write_example([
      "PEAK,P,2027-03-01T00:00:10.720200Z\n",
      heard_by(all_but_peak, 0s, point(0.0, 0.0, 5.0)),
    ])
    expect run_command("{on_example} --require PEAK")
      == CommandResult { stdout: "0 quakes from 19 arrivals, with 19 left over\n" }
  })
}

test "a quake that --require removes doesn't hide one that its station heard" with scenarios {
  with_tool(() => {
    write_example([
      heard_by("PEAK RIM LAVA HUT", 0s, point(-0.7, -0.4, 5.5)),
      heard_by(all_but_peak, 500ms, point(0.4, -0.3, 4.9)),
    ])
    expect run_command("{on_example} --require PEAK").stdout.ends_with(
      "1  2027-03-01T00:00:10.000Z    -0.70     -0.40      5.50         4         8  0.000\n"
    )
  })
}

test "a quake during a required station's outage is kept, with no mark" with scenarios {
  expected = """
    1 quake from 36 arrivals, with 18 left over

    In no swarm: 1 quake
    quake  origin time               east km  north km  depth km  stations  arrivals  rms s
        1  2027-03-01T00:00:10.000Z     0.00      0.00      5.00         9        18  0.000

    """
  with_tool(() => {
    write_example([0s, 10m].map(after => heard_by(all_but_peak, after, point(0.0, 0.0, 5.0))))
    write_file("outages", outages_of(["PEAK"]))
    expect run_command("{on_example} --require PEAK --outages outages")
      == CommandResult { stdout: expected }
  })
}

// Returns the rows for a few quakes that come close together, and that each station may miss. Some
// arrivals are early or late enough to be strays.
fn patchy_rows(edit rng: random.Rng) -> List<Text> {
  var rows = List<Text>()
  for _ in 0..2 + rng.below(3) {
    position = point(0.5 * rng.normal(), 0.5 * rng.normal(), 5.0 + 0.5 * rng.normal())
    names = "PEAK {all_but_peak}".words().filter(_ => rng.chance(0.7)).join(" ")
    for row in heard_by(names, 1ms * rng.below(3000), position).lines() {
      most_ms = if rng.chance(0.1) { 1000 } else { 30 }
      rows.push(delayed(row, 1ms * (rng.below(2 * most_ms) - most_ms)))
    }
  }

  rows
}

// A quake as it's printed, but for its number, swarm and leg.
data Listed { cells: List<Text>, picks: List<Text> }

fn listed_quakes(options: Str) -> List<Listed> {
  assignments =
    run_command("{options} --assignments").stdout.lines().map(row => row.split(',').list())
  run_command("{options} --quakes").stdout.lines()[1..].map(row => {
    cells = row.split(',').list()
    Listed {
      cells: cells[1..10].map(cell => "{cell}"),
      picks: assignments
        .filter(pick => pick[3] == cells[0])
        .map(pick => "{pick[0]},{pick[1]},{pick[2]},{pick[4]}"),
    }
  })
}

test "--require leaves exactly the quakes that its stations heard without it" (seed: u32)
    with scenarios {
  var rng = random.new(seed)
  required = ["PEAK", rng.choice(["PEAK", "RIM", "CAPE"]) else panic("there are three")]
  with_tool(() => {
    write_example(patchy_rows(edit rng))
    heard = listed_quakes(on_example).filter(quake => {
      required.all(name => quake.picks.any(pick => pick.starts_with("{name},")))
    })

    expect listed_quakes("{on_example} --require {required.join(" --require ")}") == heard
  })
}

fn on_the_day(clock: Str) -> Moment {
  time.parse("2027-03-01T{clock}Z") else panic("that's a time")
}

// Returns a P every 2 s at each of four stations, for this many minutes from 00:20. No quake fits.
fn chatter(minutes: Int) -> Text {
  var rows = ""
  for beat in 0..30 * minutes {
    for i, name in ["PEAK", "RIM", "LAVA", "HUT"] {
      rows += "{name},P,{time.format(on_the_day("00:20:00") + 2s * beat + 300ms * i)}\n"
    }
  }

  rows
}

fn missing_for(length: Str, from: Str) -> Text {
  "  caution   quakes may be missing for {length} from {from}, with too many arrivals to sort\n"
}

test "the catalog says which minutes were too crowded to sort" with scenarios {
  expected = """
    1 quake from 500 arrivals, with 480 left over (1 repeat trigger)
      caution   quakes may be missing for 2 minutes from 2027-03-01T00:20:00.000Z, with too many arrivals to sort
      caution   quakes may be missing for 1 minute from 2027-03-01T00:23:00.000Z, with too many arrivals to sort

    In no swarm: 1 quake
    quake  origin time               east km  north km  depth km  stations  arrivals  rms s
        1  2027-03-01T00:00:10.000Z     0.00      0.00      5.00        10        20  0.000

    """
  with_tool(() => {
    // In the third minute, one of HUT's 30 is a repeat trigger.
    write_example([
      heard_by("PEAK {all_but_peak}", 0s, point(0.0, 0.0, 5.0)),
      chatter(4).replace("00:22:58.900Z", "00:22:00.910Z"),
    ])
    expect run_command(on_example) == CommandResult { stdout: expected }
  })
}

test "with CSV, the crowded minutes go to standard error" with scenarios {
  caution = missing_for("1 minute", "2027-03-01T00:20:00.000Z")
  with_tool(() => {
    write_example([chatter(1)])
    expect run_command("{on_example} --quakes") == CommandResult {
      stdout: "quake,time,east_km,north_km,depth_km,stations,arrivals,rms_s,at_edge,in_line,swarm,leg\n",
      stderr: caution,
    }

    expect run_command("{on_example} --assignments") == CommandResult {
      stdout: "station,wave,time,quake,residual_s\n{chatter(1).replace("\n", ",,\n")}",
      stderr: caution,
    }
  })
}

test "a quake's arrivals don't crowd a minute, unless --require removes it" with scenarios {
  with_tool(() => {
    write_example(List.filled_by(15, i => heard_by(all_but_peak, 3s * i, point(0.0, 0.0, 5.0))))
    expect not run_command(on_example).stdout.contains("missing")
    expect run_command("{on_example} --require PEAK").stdout
      == "0 quakes from 270 arrivals, with 270 left over\n"
        + missing_for("1 minute", "2027-03-01T00:00:00.000Z")
  })
}

test "every crowded minute is reported, and no other" (seed: u32) with scenarios {
  var rng = random.new(seed), rows = List<Text>(), outages = "station,from,to\n"
  min_stations = 3 + rng.below(2)
  start = rng.choice([on_the_day("23:57:00"), Moment.epoch() - 3m]) else panic("there are two")

  // Each station has about 30 arrivals a minute, which may be at its very start or end.
  shifts = List.filled_by(4, _ => 1_999_999us * rng.below(2))
  var is_crowded = List<Bool>()
  for minute in 0..6 {
    from = start + 1m * minute
    var busy = 0
    for station, name in ["PEAK", "RIM", "LAVA", "HUT"] {
      first = from + shifts[station]
      waves = rng.choice(["PP", "PS", "SP", "SS"]) else panic("there are four")
      var usable = 30 + rng.below(2)
      for beat in 0..usable {
        moment = if beat < 30 { first + 2s * beat } else { from + 31s }
        rows.push("{name},{Char(waves[beat % 2])},{time.format(moment)}\n")
      }

      // Some don't count.
      if rng.chance(0.3) {
        rows.push("{name},{waves[..1]},{time.format(first + 8s + 1ms)}\n")
      }

      if rng.chance(0.4) {
        outages += "{name},{time.format(first + 20s)},{time.format(first + 20s)}\n"
        usable -= 1
      }

      if usable >= 30 { busy += 1 }
    }

    is_crowded.push(busy >= min_stations)
  }

  var expected = ""
  for minute in 0..6 {
    if not is_crowded[minute] or (minute > 0 and is_crowded[minute - 1]) { continue }
    length = is_crowded[minute..].find(false) else (6 - minute)
    expected += missing_for(
      length.with_noun("minute", "minutes"),
      time.format_ms(start + 1m * minute),
    )
  }

  // No quake can have 21 arrivals, so all are left over.
  options = "{on_example} --outages outages --min-stations {min_stations} --min-arrivals 21"
  with_tool(() => {
    write_example(rows)
    write_file("outages", outages)
    expect run_command(options).stdout.cut('\n').1 == expected[..]
    expect run_command("{options} --quakes").stderr == expected
  })
}
