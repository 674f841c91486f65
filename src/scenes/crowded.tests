// The caution for minutes that were too crowded to sort.
import random
import time
import server/scenarios { CommandResult }
import ../volcano { point }
import ./scene { Scene, csv_file, on_the_day }
import ./sites { cross, example }

with scenarios

// Returns a P every 2 s at each of four stations, for this many minutes from 00:20. No quake fits.
fn chatter(minutes: Int) -> List<Text> {
  var rows = List<Text>()
  for beat in 0..30 * minutes {
    for i, name in ["PEAK", "RIM", "LAVA", "HUT"] {
      rows.push("{name},P,{time.format(on_the_day("00:20:00") + 2s * beat + 300ms * i)}")
    }
  }

  rows
}

fn missing_for(length: Str, from: Str) -> Text {
  "  caution   quakes may be missing for {length} from {from}, with too many arrivals to sort\n"
}

test "the catalog says which minutes were too crowded to sort" {
  expected = """
    1 quake from 500 arrivals, with 480 left over (1 repeat trigger)
      caution   quakes may be missing for 2 minutes from 2027-03-01T00:20:00.000Z, with too many arrivals to sort
      caution   quakes may be missing for 1 minute from 2027-03-01T00:23:00.000Z, with too many arrivals to sort

    In no swarm: 1 quake
    quake  origin time               east km  north km  depth km  stations  arrivals  rms s
        1  2027-03-01T00:00:10.000Z     0.00      0.00      5.00        10        20  0.000

    """
  var scene = example()
  scene.arrivals += scene.waves(0s, point(0.0, 0.0, 5.0))

  // In the third minute, one of HUT's 30 is a repeat trigger.
  scene.arrivals += chatter(4).map(row => row.replace("00:22:58.900Z", "00:22:00.910Z"))
  expect scene.run() == CommandResult { stdout: expected }
}

test "with CSV, the crowded minutes go to standard error" {
  scene = Scene { ..example(), arrivals: chatter(1) }
  caution = missing_for("1 minute", "2027-03-01T00:20:00.000Z")
  expect scene.run("--quakes") == CommandResult {
    stdout: "quake,time,east_km,north_km,depth_km,stations,arrivals,rms_s,at_edge,in_line,swarm,leg\n",
    stderr: caution,
  }

  expect scene.run("--assignments") == CommandResult {
    stdout: csv_file("station,wave,time,quake,residual_s", chatter(1).map(row => "{row},,")),
    stderr: caution,
  }
}

test "a quake's arrivals don't crowd a minute, unless --require removes it" {
  var scene = example()
  for i in 0..15 {
    scene.arrivals += scene.waves(3s * i, point(0.0, 0.0, 5.0), lost: "PEAK")
  }

  expect not scene.run().stdout.contains("missing")
  expect scene.run("--require PEAK").stdout
    == "0 quakes from 270 arrivals, with 270 left over\n"
      + missing_for("1 minute", "2027-03-01T00:00:00.000Z")
}

test "removed quakes crowd the minute that their arrivals came in" {
  var scene = cross()
  for i in 0..15 {
    scene.arrivals += scene.waves(52s + 3.5s * i, point(0.0, 0.0, 5.0), lost: "C")
  }

  expect scene.run("--require C") == CommandResult {
    stdout: "0 quakes from 180 arrivals, with 180 left over\n"
      + missing_for("1 minute", "2027-03-01T00:01:00.000Z"),
  }
}

test "every crowded minute is reported, and no other" (seed: u32) {
  var rng = random.new(seed), scene = Scene { ..example(), outages: [[]] }
  min_stations = 3 + rng.below(2)
  start = rng.choice([on_the_day("23:57:00"), Moment.epoch() - 3m]) else panic("there are two")

  // Each station has about 30 arrivals a minute, which may be at its very start or end.
  shifts = List.filled_by(4, _ => 1_999_999us * rng.below(2))
  var is_crowded = List<Bool>()
  for minute in 0..6 {
    from = start + 1m * minute
    var busy = 0
    for station, name in ["PEAK", "RIM", "LAVA", "HUT"] {
      first = from + shifts[station]
      waves = rng.choice(["PP", "PS", "SP", "SS"]) else panic("there are four")
      var usable = 30 + rng.below(2)
      for beat in 0..usable {
        moment = if beat < 30 { first + 2s * beat } else { from + 31s }
        scene.arrivals.push("{name},{Char(waves[beat % 2])},{time.format(moment)}")
      }

      // Some don't count.
      if rng.chance(0.3) {
        scene.arrivals.push("{name},{waves[..1]},{time.format(first + 8s + 1ms)}")
      }

      if rng.chance(0.4) {
        scene.outages[0].push("{name},{time.format(first + 20s)},{time.format(first + 20s)}")
        usable -= 1
      }

      if usable >= 30 { busy += 1 }
    }

    is_crowded.push(busy >= min_stations)
  }

  var expected = ""
  for minute in 0..6 {
    if not is_crowded[minute] or (minute > 0 and is_crowded[minute - 1]) { continue }
    length = is_crowded[minute..].find(false) else (6 - minute)
    expected += missing_for(
      length.with_noun("minute", "minutes"),
      time.format_ms(start + 1m * minute),
    )
  }

  // No quake can have 21 arrivals, so all are left over.
  options = "--min-stations {min_stations} --min-arrivals 21"
  expect scene.run(options).stdout.cut('\n').1 == expected[..]
  expect scene.run("{options} --quakes").stderr == expected
}
