// The tests in this folder run the real main on a simulated machine, with a file for each feature.
// A test starts from one of the scenes in sites.tests, adds rows to it, and calls `run`.
import time
import server/scenarios { CommandResult, run_command, write_file }
import ../input
import ../main
import ../network { Point, distance, seconds }

// The rows of the input files, without their headers or line endings.
pub data Scene {
  stations: List<Text>,
  s_speed: F64 = 2.5,  // P waves always go at 5 km/s.
  arrivals: List<Text> = [],
  outages: List<List<Text>> = [],  // The rows of each --outages file.
  terrain: List<List<Text>> = [],  // The rows of each --terrain file.
}

pub fn rows(text: Str) -> List<Text> { text.lines().map(line => "{line}") }

pub fn csv_file(header: Str, lines: [Text]) -> Text {
  "{header}\n" + lines.map(line => "{line}\n").join("")
}

pub fn on_the_day(clock: Str) -> Moment {
  time.parse("2027-03-01T{clock}Z") else panic("that's a time")
}

// Returns an arrival's row with a later time.
pub fn delayed(row: Str, delay: Duration) -> Text {
  (channel, some(cell)) = row.cut_last(',') else panic("a row has three cells")
  moment = time.parse(cell) else panic("a row ends with its time")
  "{channel},{time.format(moment + delay)}"
}

pub fn Scene.station_names(self) -> List<Text> { @stations.map(row => "{row.cut(',').0}") }

fn Scene.stations_file(self) -> Text {
  csv_file("station,east_km,north_km,elevation_km", @stations)
}

// Returns the rows for a quake that comes this long after 00:00:10 on the day. It begins a little
// late, so that no small error can change how its time is printed.
//
// Every station hears both waves exactly, unless `heard_by` names just some, as in "A B". `lost`
// takes away stations or single waves, as in "A B,S".
pub fn Scene.waves(
  self,
  after: Duration,
  position: Point,
  heard_by: Str? = none,
  lost: Str = "",
) -> List<Text> {
  start = on_the_day("00:00:10.0002")
  var heard = List<Text>()
  for station in input.parse_stations(@stations_file()) {
    if heard_by is some(names) and not names.words().has(station.name) { continue }
    km = distance(station.position, position)
    for (wave, speed) in [("P", 5.0), ("S", @s_speed)] {
      channel = "{station.name},{wave}"
      if lost.words().any(word => word == station.name or word == channel) { continue }
      heard.push("{channel},{time.format(start + after + seconds(km / speed))}")
    }
  }

  heard
}

// Adds a quake every 15 minutes.
pub fn Scene.add_swarm(edit self, positions: [Point]) {
  for i, position in positions { @arrivals += @waves(15m * i, position) }
}

// Runs the command with the scene's files and speeds, and these further options.
pub fn Scene.run(self, options: Str = "") -> CommandResult {
  var arguments = "stations arrivals -p 5 -s {@s_speed}"
  for i in 0..@outages.size { arguments += " --outages outages{i + 1}" }
  for i in 0..@terrain.size { arguments += " --terrain terrain{i + 1}" }
  @run_exactly("{arguments} {options}")
}

// Runs the command with just these arguments, on a disk that has the scene's files and `others`.
pub fn Scene.run_exactly(
  self,
  arguments: Str,
  stdin: Str = "",
  others: [(Str, [u8])] = [],
) -> CommandResult {
  var outcome = CommandResult {}
  scenarios.run(main.main, autostart: false, files: others, scene: () => {
    write_file("stations", @stations_file())
    write_file("arrivals", csv_file("station,wave,time", @arrivals))
    for i, file in @outages {
      write_file("outages{i + 1}", csv_file("station,from,to", file))
    }

    for i, file in @terrain {
      write_file("terrain{i + 1}", csv_file("east_km,north_km,elevation_km", file))
    }

    outcome = run_command(arguments, input: stdin)
  })

  outcome
}

// Returns the catalog's first line.
pub fn Scene.headline(self, options: Str = "") -> Text { @run(options).stdout.lines()[0] }

// Returns the words of the last quake's row, from its position on.
pub fn Scene.last_row(self, options: Str = "") -> List<Text> {
  output = @run(options).stdout
  row = output.lines().last() else panic("nothing was printed")
  copy row.words().map(word => "{word}")[2..]
}

pub fn position_in(row: [Text]) -> Point {
  [x, y, z] = row[..3].filter_map(word => word.to_float()) else panic("those are numbers")
  Point { x, y, z }
}

pub fn refusal(message: Str) -> CommandResult {
  CommandResult { exit_code: 2, stderr: "quakeswarm: {message}\n" }
}
