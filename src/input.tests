const station_header = "station,east_km,north_km,elevation_km\n"

fn two_stations() -> List<Station> { parse_stations("{station_header}RIM,1,2,0.5\nBAY,-3,4,0\n") }

fn problem_in(parse: fn() fails BadInput) -> Text {
  parse() catch e { return e.message }
  "none"
}

fn station_problem(rows: Str) -> Text {
  problem_in(() => { _ = parse_stations(station_header + rows) })
}

fn arrival_problem(text: Str) -> Text {
  stations = two_stations()
  problem_in(() => { _ = parse_arrivals(text, stations) })
}

fn outage_problem(rows: Str) -> Text {
  var stations = two_stations()
  problem_in(() => add_outages("station,from,to\n{rows}", edit stations))
}

test "stations are sorted by name, and elevation becomes depth" {
  text =
    "Elevation_km, station, sensor, east_km, north_km\r\n0.5, RIM, a, 1, 2\r\n-1,BAY,b,-3,4\r\n"
  expect parse_stations(text) == [
    Station { name: "BAY", position: Point { x: -3.0, y: 4.0, z: 1.0 } },
    Station { name: "RIM", position: Point { x: 1.0, y: 2.0, z: -0.5 } },
  ]
}

test station_problem {
  ""                    => "there are no stations"
  ",0,0,0"              => "line 2: the station has no name"
  "A,0,0,0\nA,1,1,0"    => "line 3: A is listed twice"
  "A,0,0,0\nB,4200,0,0" => "line 3: B is over 1000 km from A: are these km?"
  "A,0,0,1850"          => "elevation_km: has to be from -12 to 9 km, on line 2"
  "A,NaN,0,0"           => "east_km: has to be from -40000 to 40000 km, on line 2"
  "A,0,0"               => "a row has a different number of cells than the header, on line 2"
}

test "arrivals are sorted by time, and a repeated row is one arrival" {
  text = """
    station,wave,time
    RIM,S,1970-01-01T00:00:02.5Z
    RIM,p,1970-01-01T01:00:01+01:00
    BAY,P,1970-01-01T00:00:01Z
    RIM,P,1970-01-01T00:00:01.000Z
    """
  expect parse_arrivals(text, two_stations()) == [
    Arrival { time: Moment.from_ms(1000), station: 0, wave: :fast },
    Arrival { time: Moment.from_ms(1000), station: 1, wave: :fast },
    Arrival { time: Moment.from_ms(2500), station: 1, wave: :slow },
  ]
}

test arrival_problem {
  "station,wave,time\n"           => "none"
  ""                              => "there's no column station"
  "RIM,P,2027-01-08T00:00:00Z"    => "there's no column station"
  "station,wave,time\nTOP,P,2027-01-08T00:00:00Z" => `line 2: "TOP" isn't in the list of stations`
  "station,wave,time\nRIM,X,2027-01-08T00:00:00Z" => `line 2: the wave is "X", and has to be P or S`
  "station,wave,time\nRIM,P,12.5" => `line 2: "12.5" isn't a time like 2027-01-08T14:05:09.25Z`
}

test "an outage may be open at either end" {
  var stations = two_stations()
  add_outages(
    "station,from,to\nRIM,,1970-01-01T00:00:05Z\nRIM,1970-01-01T00:00:09Z,",
    edit stations,
  )
  expect stations[0].outages.is_empty()
  expect stations[1].outages == [
    Outage { from: none, to: Moment.from_seconds(5) },
    Outage { from: Moment.from_seconds(9), to: none },
  ]
}

test outage_problem {
  "RIM, , "                                       => "none"
  "TOP,,"                                         => `line 2: "TOP" isn't in the list of stations`
  "RIM,2027-01-08T00:00:01Z,2027-01-08T00:00:00Z" => "line 2: the outage ends before it begins"
}

fn terrain_problem(rows: Str) -> Text {
  var spots = List<Point>()
  problem_in(() => add_spots("east_km,north_km,elevation_km\n{rows}", two_stations(), edit spots))
}

test terrain_problem {
  ""                  => "none"
  "0,0,3\n0,0,3"      => "none"
  "0,0,1850"          => "elevation_km: has to be from -12 to 9 km, on line 2"
  "0,NaN,0"           => "north_km: has to be from -40000 to 40000 km, on line 2"
  "4200,0,0"          => "line 2: the spot height is over 1000 km from BAY: are these km?"
  "600,0,0\n-600,0,0" => "line 3: the spot height is over 1000 km from another: are these km?"
}
