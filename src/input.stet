// Reads the analyst's CSV files. Columns are found by name, and any others are ignored.
import csv
import time
import ./network { Arrival, Outage, Point, Station, Wave, distance }

pub data BadInput { message: Text }

// These two only refuse what can't be on a map of the Earth, such as a NaN or a height in meters.
type MapKm = F64 where -40_000.0 <= it <= 40_000.0, "has to be from -40000 to 40000 km"
type ElevationKm = F64 where -12.0 <= it <= 9.0, "has to be from -12 to 9 km"

// No flat map is this wide, so the positions are probably in meters.
const max_separation_km = 1000.0

data StationRow { station: Text, east_km: MapKm, north_km: MapKm, elevation_km: ElevationKm }
data SpotRow { east_km: MapKm, north_km: MapKm, elevation_km: ElevationKm }
data ArrivalRow { station: Text, wave: Text, time: Text }
data OutageRow { station: Text, from: Text?, to: Text? }

StationRow is csv.Csv
SpotRow is csv.Csv
ArrivalRow is csv.Csv
OutageRow is csv.Csv

// Passes each row to `handle`, and adds the row's line number to any problem.
fn each_row<Row: csv.Csv + Owned>(text: Str, handle: fn(Row) fails BadInput) fails BadInput {
  var reader = csv.named_reader(text, ',') catch e { fail BadInput { message: "{e}" } }
  reader.rename_columns(name => name.trim().lower_ascii()) catch e {
    fail BadInput { message: "{e}" }
  }

  for column in csv.column_names<Row>() {
    if not reader.names.has(column) { fail BadInput { message: "there's no column {column}" } }
  }

  while reader.next() catch e { fail BadInput { message: "{e}" } } {
    row = reader.decode<Row>(csv.RecordOptions { trim_cells: true }) catch e {
      fail BadInput { message: "{e}" }
    }

    handle(row) catch e { fail BadInput { message: "line {reader.line}: {e.message}" } }
  }
}

fn parse_time(text: Str) -> Moment {
  time.parse(text)
    else fail BadInput { message: "\"{text}\" isn't a time like 2027-01-08T14:05:09.25Z" }
}

fn parse_wave(text: Str) -> Wave {
  Wave.all.first_where(wave => wave.letter.equals_no_case_ascii(text))
    else fail BadInput { message: "the wave is \"{text}\", and has to be P or S" }
}

pub fn find_station(stations: [Station], name: Str) -> Size {
  stations.find_where(station => station.name == name)
    else fail BadInput { message: "\"{name}\" isn't in the list of stations" }
}

fn check_separation(name: Str, position: Point, other_name: Str, other: Point) {
  if distance(other, position) > max_separation_km {
    fail BadInput {
      message: "{name} is over {max_separation_km} km from {other_name}: are these km?",
    }
  }
}

// Returns the stations in order of name, so that the order of the rows has no effect.
pub fn parse_stations(text: Str) -> List<Station> {
  var stations = List<Station>()
  each_row<StationRow>(text, row => {
    if row.station.is_empty() { fail BadInput { message: "the station has no name" } }
    position = Point { x: row.east_km, y: row.north_km, z: -row.elevation_km }
    for other in stations {
      if other.name == row.station { fail BadInput { message: "{row.station} is listed twice" } }
      check_separation(row.station, position, other.name, other.position)
    }

    stations.push(Station { name: row.station, position })
  })

  if stations.is_empty() { fail BadInput { message: "there are no stations" } }
  stations.sorted_by(station => station.name[..])
}

// Adds a terrain file's spot heights, which have to be on the stations' map.
pub fn add_spots(text: Str, stations: [Station], edit spots: List<Point>) {
  each_row<SpotRow>(text, row => {
    position = Point { x: row.east_km, y: row.north_km, z: -row.elevation_km }
    for station in stations {
      check_separation("the spot height", position, station.name, station.position)
    }

    for other in spots {
      check_separation("the spot height", position, "another", other)
    }

    spots.push(position)
  })
}

// Returns the arrivals in order of time. Rows that say the same thing are one arrival, or else a
// file that was appended twice would give every quake twice.
pub fn parse_arrivals(text: Str, stations: [Station]) -> List<Arrival> {
  var arrivals = List<Arrival>()
  each_row<ArrivalRow>(text, row => {
    station = find_station(stations, row.station)
    arrivals.push(Arrival { station, wave: parse_wave(row.wave), time: parse_time(row.time) })
  })

  sorted_without_repeats(arrivals)
}

spec fn comes_before(a: Arrival, b: Arrival) -> Bool {
  (a.time, a.station, Int(a.wave), a.is_repeat_trigger)
    < (b.time, b.station, Int(b.wave), b.is_repeat_trigger)
}

fn sorted_without_repeats(take arrivals: List<Arrival>) -> List<Arrival> {
  // No arrival is lost or made up, and none is there twice.
  claim every arrival: Arrival { result.has(arrival) == (old arrivals).has(arrival) }
  claim every later in 0..result.size {
    every earlier in 0..later { comes_before(result[earlier], result[later]) }
  }

  arrivals.sort_by(
    arrival => (arrival.time, arrival.station, Int(arrival.wave), arrival.is_repeat_trigger)
  )
  arrivals.dedup()
  arrivals
}

// The search gets the same list, however the rows were ordered or repeated.
pub proof fn row_order_is_ignored(one: List<Arrival>, other: List<Arrival>) {
  require every arrival: Arrival { one.has(arrival) == other.has(arrival) }
  claim sorted_without_repeats(one) == sorted_without_repeats(other)
}

pub fn add_outages(text: Str, edit stations: [Station]) {
  each_row<OutageRow>(text, row => {
    station = find_station(stations, row.station)
    from: Moment? = if row.from is some(cell) { parse_time(cell) } else { none }
    to: Moment? = if row.to is some(cell) { parse_time(cell) } else { none }
    if from is some(start) and to is some(end) and end < start {
      fail BadInput { message: "the outage ends before it begins" }
    }

    stations[station].outages.push(Outage { from, to })
  })
}
