// The scenes that tests start from.
import ../network { Point }
import ./scene { Scene, rows }

// A quake 12 km under the middle is 12, 13, 15, 15 and 20 km from these, in order.
pub fn plain() -> Scene {
  Scene { stations: ["MID,0,0,0", "EAST,5,0,0", "NORTH,0,9,0", "WEST,-9,0,0", "SOUTH,0,-16,0"] }
}

// That quake at 12:00:00, worked out by hand, and one false detection.
pub fn one_quake() -> Scene {
  detections = """
    MID,P,2027-01-08T12:00:02.4Z
    EAST,P,2027-01-08T12:00:02.6Z
    NORTH,P,2027-01-08T12:00:03Z
    WEST,P,2027-01-08T12:00:03Z
    SOUTH,P,2027-01-08T12:00:04Z
    MID,S,2027-01-08T12:00:04.8Z
    EAST,S,2027-01-08T12:00:05.2Z
    WEST,S,2027-01-08T12:00:06Z
    MID,P,2027-01-08T12:00:07.123456Z
    """
  Scene { ..plain(), arrivals: rows(detections) }
}

// These stand in one line.
pub fn ridge() -> Scene {
  Scene { stations: ["A,-9,0,0", "B,-5,0,1", "C,0,0,2", "D,5,0,1", "E,9,0,0"] }
}

// The ridge, with a station on each side of it.
pub fn cross() -> Scene {
  Scene { stations: ridge().stations + ["F,0,7,0.5", "G,1,-7,0.5"] }
}

// The cross, with quakes at these minutes. Each is put 2 ms later than the last, to break ties.
pub fn quakes_at(quakes: [(Int, Point)]) -> Scene {
  var scene = cross()
  for i, (minute, position) in quakes {
    scene.arrivals += scene.waves(1m * minute + 2ms * i, position)
  }

  scene
}

const example_stations: Str = embed "../../examples/stations.csv"

// The ten stations of README.md's example, with its speeds.
pub fn example() -> Scene {
  Scene { stations: copy rows(example_stations)[1..], s_speed: 2.8 }
}
