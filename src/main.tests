// These tests run the real main on a simulated machine.
import random
import time
import server/scenarios { CommandResult, run_command, write_file }
import ./network { Point, distance, seconds }
import ./volcano { point }

// A quake 12 km under the middle is 12, 13, 15, 15 and 20 km from these, in order.
const stations = """
  station,east_km,north_km,elevation_km
  MID,0,0,0
  EAST,5,0,0
  NORTH,0,9,0
  WEST,-9,0,0
  SOUTH,0,-16,0
  """

// That quake at 12:00:00, with speeds of 5 and 2.5 km/s, and one false detection.
const arrivals = """
  station,wave,time
  MID,P,2027-01-08T12:00:02.4Z
  EAST,P,2027-01-08T12:00:02.6Z
  NORTH,P,2027-01-08T12:00:03Z
  WEST,P,2027-01-08T12:00:03Z
  SOUTH,P,2027-01-08T12:00:04Z
  MID,S,2027-01-08T12:00:04.8Z
  EAST,S,2027-01-08T12:00:05.2Z
  WEST,S,2027-01-08T12:00:06Z
  MID,P,2027-01-08T12:00:07.123456Z
  """

const example_stations: Str = embed "../examples/stations.csv"

fn with_tool(scene: fn()) {
  scenarios.run(
    main,
    autostart: false,
    files: [("stations", stations), ("arrivals", arrivals)],
    scene,
  )
}

const arrival_header = "station,wave,time\n"

// Returns the rows for quakes that come this long after 00:00:10, with a fast wave of 5 km/s.
// Each begins a little late, so that no small error can change how its time is printed.
fn timed_rows(listed: Str, quakes: [(Duration, Point)], slow_speed: F64 = 2.5) -> Text {
  first = time.parse("2027-03-01T00:00:10.0002Z") else panic("that's a time")
  var rows = ""
  for (after, position) in quakes {
    for station in input.parse_stations(listed) {
      km = distance(station.position, position)
      for (wave, speed) in [("P", 5.0), ("S", slow_speed)] {
        rows += "{station.name},{wave},{time.format(first + after + seconds(km / speed))}\n"
      }
    }
  }

  rows
}

const on_example = "stations arrivals -p 5 -s 2.8"
const all_but_peak = "RIM LAVA HUT ASH FARM LAKE BAY MILL CAPE"

// Returns the rows for a quake that just these of the example's stations heard.
fn heard_by(names: Str, after: Duration, position: Point) -> Text {
  timed_rows(example_stations, [(after, position)], 2.8)
    .lines()
    .filter(row => names.words().has(row.cut(',').0))
    .map(row => "{row}\n")
    .join("")
}

fn write_example(rows: [Text]) {
  write_file("stations", example_stations)
  write_file("arrivals", "{arrival_header}{rows.join("")}")
}

fn on_the_day(clock: Str) -> Moment {
  time.parse("2027-03-01T{clock}Z") else panic("that's a time")
}

// Returns a P every 2 s at each of four stations, for this many minutes from 00:20. No quake fits.
fn chatter(minutes: Int) -> Text {
  var rows = ""
  for beat in 0..30 * minutes {
    for i, name in ["PEAK", "RIM", "LAVA", "HUT"] {
      rows += "{name},P,{time.format(on_the_day("00:20:00") + 2s * beat + 300ms * i)}\n"
    }
  }

  rows
}

fn missing_for(length: Str, from: Str) -> Text {
  "  caution   quakes may be missing for {length} from {from}, with too many arrivals to sort\n"
}

test "the catalog says which minutes were too crowded to sort" with scenarios {
  expected = """
    1 quake from 500 arrivals, with 480 left over (1 repeat trigger)
      caution   quakes may be missing for 2 minutes from 2027-03-01T00:20:00.000Z, with too many arrivals to sort
      caution   quakes may be missing for 1 minute from 2027-03-01T00:23:00.000Z, with too many arrivals to sort

    In no swarm: 1 quake
    quake  origin time               east km  north km  depth km  stations  arrivals  rms s
        1  2027-03-01T00:00:10.000Z     0.00      0.00      5.00        10        20  0.000

    """
  with_tool(() => {
    // In the third minute, one of HUT's 30 is a repeat trigger.
    write_example([
      heard_by("PEAK {all_but_peak}", 0s, point(0.0, 0.0, 5.0)),
      chatter(4).replace("00:22:58.900Z", "00:22:00.910Z"),
    ])
    expect run_command(on_example) == CommandResult { stdout: expected }
  })
}

test "with CSV, the crowded minutes go to standard error" with scenarios {
  caution = missing_for("1 minute", "2027-03-01T00:20:00.000Z")
  with_tool(() => {
    write_example([chatter(1)])
    expect run_command("{on_example} --quakes") == CommandResult {
      stdout: "quake,time,east_km,north_km,depth_km,stations,arrivals,rms_s,at_edge,in_line,swarm,leg\n",
      stderr: caution,
    }

    expect run_command("{on_example} --assignments") == CommandResult {
      stdout: "station,wave,time,quake,residual_s\n{chatter(1).replace("\n", ",,\n")}",
      stderr: caution,
    }
  })
}

test "a quake's arrivals don't crowd a minute, unless --require removes it" with scenarios {
  with_tool(() => {
    write_example(List.filled_by(15, i => heard_by(all_but_peak, 3s * i, point(0.0, 0.0, 5.0))))
    expect not run_command(on_example).stdout.contains("missing")
    expect run_command("{on_example} --require PEAK").stdout
      == "0 quakes from 270 arrivals, with 270 left over\n"
        + missing_for("1 minute", "2027-03-01T00:00:00.000Z")
  })
}

test "every crowded minute is reported, and no other" (seed: u32) with scenarios {
  var rng = random.new(seed), rows = List<Text>(), outages = "station,from,to\n"
  min_stations = 3 + rng.below(2)
  start = rng.choice([on_the_day("23:57:00"), Moment.epoch() - 3m]) else panic("there are two")

  // Each station has about 30 arrivals a minute, which may be at its very start or end.
  shifts = List.filled_by(4, _ => 1_999_999us * rng.below(2))
  var is_crowded = List<Bool>()
  for minute in 0..6 {
    from = start + 1m * minute
    var busy = 0
    for station, name in ["PEAK", "RIM", "LAVA", "HUT"] {
      first = from + shifts[station]
      waves = rng.choice(["PP", "PS", "SP", "SS"]) else panic("there are four")
      var usable = 30 + rng.below(2)
      for beat in 0..usable {
        moment = if beat < 30 { first + 2s * beat } else { from + 31s }
        rows.push("{name},{Char(waves[beat % 2])},{time.format(moment)}\n")
      }

      // Some don't count.
      if rng.chance(0.3) {
        rows.push("{name},{waves[..1]},{time.format(first + 8s + 1ms)}\n")
      }

      if rng.chance(0.4) {
        outages += "{name},{time.format(first + 20s)},{time.format(first + 20s)}\n"
        usable -= 1
      }

      if usable >= 30 { busy += 1 }
    }

    is_crowded.push(busy >= min_stations)
  }

  var expected = ""
  for minute in 0..6 {
    if not is_crowded[minute] or (minute > 0 and is_crowded[minute - 1]) { continue }
    length = is_crowded[minute..].find(false) else (6 - minute)
    expected += missing_for(
      length.with_noun("minute", "minutes"),
      time.format_ms(start + 1m * minute),
    )
  }

  // No quake can have 21 arrivals, so all are left over.
  options = "{on_example} --outages outages --min-stations {min_stations} --min-arrivals 21"
  with_tool(() => {
    write_example(rows)
    write_file("outages", outages)
    expect run_command(options).stdout.cut('\n').1 == expected[..]
    expect run_command("{options} --quakes").stderr == expected
  })
}
