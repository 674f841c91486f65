// The command line, and reading the files.
import random
import server/scenarios { CommandResult }
import ../volcano { point }
import ./scene { csv_file, refusal }
import ./sites { cross, one_quake }

with scenarios

test "the catalog of one quake" {
  expected = """
    1 quake from 9 arrivals, with 1 left over

    In no swarm: 1 quake
    quake  origin time               east km  north km  depth km  stations  arrivals  rms s
        1  2027-01-08T12:00:00.000Z     0.00      0.00     12.00         5         8  0.000

    """
  scene = one_quake()
  expect scene.run() == CommandResult { stdout: expected }

  // The last row needs no line ending.
  piped = csv_file("station,wave,time", scene.arrivals).trim()
  expect scene.run_exactly("stations - -p 5 -s 2.5", stdin: piped)
    == CommandResult { stdout: expected }
}

test "the defaults are those in README.md" {
  defaults = [
    ("--tolerance", "150ms"),
    ("--dead-time", "20ms"),
    ("--min-stations", "4"),
    ("--min-arrivals", "6"),
    ("--max-chance", "0.001"),
    ("--swarm-distance", "2"),
    ("--swarm-gap", "3600s"),
    ("--min-swarm", "3"),
    ("--min-leg", "10"),
  ]
  help = one_quake().run_exactly("--help").stdout
  for (option, value) in defaults {
    expect help.cut_text(option).1 is some(rest)
      and rest.cut(')').0.ends_with("({value} by default")
  }
}

test "columns are found by name, and an arrival that's given in two time zones is one" {
  expected = """
    1 quake from 14 arrivals, with 0 left over

    In no swarm: 1 quake
    quake  origin time               east km  north km  depth km  stations  arrivals  rms s
        1  2027-03-01T00:00:10.000Z     2.00      1.00      6.00         7        14  0.000

    """
  scene = cross()
  var in_hawaii = "", in_utc = ""
  for row in scene.waves(0s, point(2.0, 1.0, 6.0)) {
    [station, wave, moment] = row.split(',').list() else panic("a row has three cells")
    local = moment.replace("2027-03-01T00", "2027-02-28T14").replace("Z", "-10:00")
    in_hawaii += "{local},3.5,{wave.lower_ascii()},{station}\r\n"
    in_utc += "{moment},3.5,{wave},{station}\r\n"
  }

  piped = "Time,Amplitude,Wave,Station\r\n{in_hawaii}{in_utc}"
  expect scene.run_exactly("stations - -p 5 -s 2.5", stdin: piped)
    == CommandResult { stdout: expected }
}

test "the order of the rows has no effect" (seed: u8) {
  var rng = random.new(seed), scene = one_quake()

  // Two of the detections are equally far from when the wave is due, so a tie has to be broken.
  scene.arrivals += ["NORTH,S,2027-01-08T12:00:05.95Z", "NORTH,S,2027-01-08T12:00:06.05Z"]
  scene.outages = [
    ["MID,2027-01-08T12:00:07Z,", "MID,,2027-01-08T11:00:00Z", "SOUTH,2027-01-08T12:00:05Z,"],
  ]
  options = each("", "--assignments", "--quakes")
  expected = scene.run(options)

  rng.shuffle(edit scene.stations)
  rng.shuffle(edit scene.arrivals)
  rng.shuffle(edit scene.outages[0])
  expect expected.exit_code == 0 and scene.run(options) == expected
}

test "bad input is refused, with the file's name" {
  scene = one_quake()
  expect scene.run_exactly("nowhere arrivals -p 5 -s 2.5")
    == refusal("nowhere: no such file or folder")
  expect scene.run_exactly("arrivals stations -p 5 -s 2.5")
    == refusal("arrivals: there's no column east_km")
  expect scene.run_exactly("stations binary -p 5 -s 2.5", others: [("binary", [u8(0xff)])])
    == refusal("binary: it isn't UTF-8 text")
  expect scene.run_exactly("stations arrivals -p 5 -s 5").stderr.contains("less than --p-speed")
  expect scene.run_exactly("stations arrivals -p 5000 -s 2.5").stderr.contains("to 20 km/s")
  expect scene.run("--min-stations 2").stderr.contains("at least 3")
  expect scene.run("--dead-time 61s").stderr.contains("from 0s to 60s")
  expect scene.run("--max-depth 0") == refusal("--max-depth has to be below every station")
}
