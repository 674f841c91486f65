// The command: reads the files that it's given, finds the quakes and prints them.
import cli
import io
import system
import ./associate { associate }
import ./catalog { catalog }
import ./chance { Probability }
import ./crowded { crowded_minute_cautions }
import ./exports { assignments_csv, quakes_csv }
import ./grid { Extent, Grid, Spacing }
import ./input
import ./legs { LegSize }
import ./network { Network, Point, Speed, Station }
import ./required { remove_missed }
import ./survey { Survey, Tolerance }
import ./swarms { Linking }
import ./triggers { DeadTime, mark_repeat_triggers }

type StationCount = Int where it >= 3, "has to be at least 3, or a quake can't be located"
type ArrivalCount = Int where it >= 5, "has to be at least 5, since any 4 arrivals fit"
type Gap = Duration where it >= 0s, "can't be negative"
type SwarmSize = Int where it >= 3, "has to be at least 3"

// Groups wave arrivals into earthquakes, and earthquakes into swarms.
data Options {
  stations: cli.File,               // CSV with the columns station, east_km, north_km, elevation_km
  arrivals: cli.FileOrDash,         // CSV with the columns station, wave, time
  outages: List<cli.File>,          // CSV with the columns station, from, to
  terrain: List<cli.File>,          // CSV with the columns east_km, north_km, elevation_km
  p_speed: Speed,                   // speed of the fast wave
  s_speed: Speed,                   // speed of the slow wave
  tolerance: Tolerance = 150ms,     // how early or late an arrival may be
  dead_time: DeadTime = 20ms,       // ignore a repeat trigger this soon after an arrival
  min_stations: StationCount = 4,   // fewest stations for a quake
  min_arrivals: ArrivalCount = 6,   // fewest arrivals for a quake
  required: List<Text>,             // remove what this station missed while it was online
  max_chance: Probability = 0.001,  // refuse what stray arrivals would match more often than this
  spacing: Spacing = 1.0,           // distance between trial origins
  margin: Extent = 5.0,             // how far past the stations to search
  max_depth: Extent = 20.0,         // how far below sea level to search
  swarm_distance: Extent = 2.0,     // quakes this close are linked into a swarm
  swarm_gap: Gap = 1h,              // unless they're farther apart in time than this
  min_swarm: SwarmSize = 3,         // fewest quakes for a swarm
  min_leg: LegSize = 10,            // fewest quakes for a leg of a swarm
  assignments: Bool,                // print each arrival's quake as CSV, in place of the catalog
  quakes: Bool,                     // print each quake as CSV, in place of the catalog
}
  where s_speed < p_speed, "--s-speed has to be less than --p-speed",
    not (quakes and assignments), "--quakes and --assignments can't both be given"

Options is cli.Cli {
  stations as "STATIONS",
  arrivals as "ARRIVALS",
  outages as "--outages FILE",
  terrain as "--terrain FILE",
  p_speed as "-p --p-speed KM/S",
  s_speed as "-s --s-speed KM/S",
  required as "--require STATION",
  max_chance as "--max-chance P",
  spacing as "--spacing KM",
  margin as "--margin KM",
  max_depth as "--max-depth KM",
  swarm_distance as "--swarm-distance KM"
}

// What's printed on standard output.
type Format = catalog | assignments | quakes

fn Options.format(self) -> Format {
  if @assignments { :assignments } else if @quakes { :quakes } else { :catalog }
}

type Unusable { message: Text }

// Reads a file, or standard input if there's no path, and adds its name to any problem.
fn load<T: Owned>(path: Path?, name: Str, parse: fn(Str) -> T fails input.BadInput) -> T {
  bytes = io.reader_or_stdin(path).read_all() catch e { fail Unusable { message: e.unquoted() } }
  text = bytes.utf8() else fail Unusable { message: "{name}: it isn't UTF-8 text" }
  parse(text) catch e { fail Unusable { message: "{name}: {e.message}" } }
}

fn load_survey(options: Options) -> Survey {
  claim if succeeds {
    result.tolerance == options.tolerance
      and result.min_arrivals == options.min_arrivals
      and result.max_chance == options.max_chance
      and result.network.fast_speed == options.p_speed
      and result.network.slow_speed == options.s_speed
  }

  claim before Grid.around(_, margin, max_depth, spacing, _) {
    margin == options.margin and max_depth == options.max_depth and spacing == options.spacing
  }

  var stations = load(options.stations.path(), options.stations.text(), input.parse_stations)
  for file in options.outages {
    load(file.path(), file.text(), text => input.add_outages(text, edit stations))
  }

  var spots = List<Point>()
  for file in options.terrain {
    load(file.path(), file.text(), text => input.add_spots(text, stations, edit spots))
  }

  grid = Grid.around(stations, options.margin, options.max_depth, options.spacing, spots)
    else fail Unusable { message: "--max-depth has to be below every station" }
  network = Network { stations, fast_speed: options.p_speed, slow_speed: options.s_speed }
  Survey {
    network,
    grid,
    tolerance: options.tolerance,
    min_arrivals: options.min_arrivals,
    max_chance: options.max_chance,
  }
}

fn find_required(stations: [Station], names: [Text]) -> List<Size> {
  // The required stations are just those that were named.
  claim if succeeds {
    result.size == names.size and every i, station in result {
      station < stations.size and stations[station].name == names[i]
    }
  }

  names.map(name => input.find_station(stations, name)) catch e {
    fail Unusable { message: "--require: {e.message}" }
  }
}

// `cautions` has the lines for standard error.
data Output { text: Text, cautions: List<Text> }

fn run(options: Options) -> Output {
  // The search gets what was read, with its repeat triggers marked, and the options that were
  // given.
  claim before associate(survey, arrivals, min_stations) {
    (last load_survey(given) returned loaded
        and identical(given, options)
        and identical(survey, loaded))
      and (last input.parse_arrivals returned parsed
        and arrivals == mark_repeat_triggers(survey.network, parsed, options.dead_time))
      and min_stations == options.min_stations
  }

  // Quakes are only removed from what the search returned, and for the stations that were named.
  claim before remove_missed(survey, ledger, required) {
    (last load_survey returned loaded and identical(survey, loaded))
      and (last associate returned found and identical(ledger, found))
      and last find_required(stations, names) returned named
      and identical(stations, survey.network.stations)
      and names == options.required
      and required == named
  }

  // The output is the report that was asked for, of the quakes that remain.
  claim if succeeds and options.assignments {
    last load_survey returned survey
      and last remove_missed returned ledger
      and result.text == assignments_csv(survey, ledger)
  }

  spec asked = Linking {
    distance_km: options.swarm_distance,
    gap: options.swarm_gap,
    min_quakes: options.min_swarm,
  }

  claim if succeeds and not options.assignments {
    last load_survey returned survey
      and last remove_missed returned ledger
      and if options.quakes {
        result.text == quakes_csv(survey, ledger, asked, options.min_leg)
      } else {
        result.text == catalog(survey, ledger, asked, options.min_leg)
      }
  }

  // CSV has no place for the cautions that the catalog begins with.
  claim if succeeds and (options.assignments or options.quakes) {
    last load_survey returned survey
      and last remove_missed returned ledger
      and result.cautions == crowded_minute_cautions(survey.network, ledger)
  }

  survey = load_survey(options)
  required = find_required(survey.network.stations, options.required)
  detections = load(options.arrivals.path(), options.arrivals.text(), text => {
    input.parse_arrivals(text, survey.network.stations)
  })

  arrivals = mark_repeat_triggers(survey.network, detections, options.dead_time)
  ledger = remove_missed(survey, associate(survey, arrivals, options.min_stations), required)
  linking = Linking {
    distance_km: options.swarm_distance,
    gap: options.swarm_gap,
    min_quakes: options.min_swarm,
  }

  match options.format() {
    :catalog => Output { text: catalog(survey, ledger, linking, options.min_leg), cautions: [] }
    :assignments => Output {
      text: assignments_csv(survey, ledger),
      cautions: crowded_minute_cautions(survey.network, ledger),
    }
    :quakes => Output {
      text: quakes_csv(survey, ledger, linking, options.min_leg),
      cautions: crowded_minute_cautions(survey.network, ledger),
    }
  }
}

fn report_error(exit_code: u8, message: Str) -> u8 {
  io.report(exit_code, "quakeswarm: {system.unquoted_line(message)}")
}

fn main() -> u8 {
  // All that's printed is what `run` returned for the command line's options.
  claim before run(given) {
    last cli.read<Options> returned options and identical(given, options)
  }

  claim if result == 0 and run called {
    last run returned output and io.printed() == output.text.bytes
  }

  options = cli.read<Options>("quakeswarm") catch e { return cli.report(e) }
  output = run(options) catch e { return report_error(2, e.message) }
  for line in output.cautions { io.print_error(line) }
  io.with_stdout(add => add(output.text)) catch e {
    return report_error(3, "the output is incomplete: {e.text()}")
  }

  0
}
