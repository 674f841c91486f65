// Weighs a candidate: its arrivals count for it, and stations that should have heard it and didn't
// count against it.
import ./network { Network, Origin, Wave, is_offline_at }

// What an arrival that's exactly on time adds to a candidate's support.
pub const arrival_points = 1000

// What a silent station takes away.
const silence_points = 1000

// An arrival at the very edge of the tolerance is worth nothing.
pub fn points_for(residual: Duration, tolerance: Duration) -> Int {
  require 0s < tolerance <= 60s, residual.abs() <= tolerance
  claim 0 <= result <= arrival_points

  arrival_points - arrival_points * residual.micros().pow(2) / tolerance.micros().pow(2)
}

// A small quake fades with distance, so a station should only have heard one that a station farther
// away did.
pub fn is_in_earshot(network: Network, origin: Origin, heard: Set<Size>, station: Size) -> Bool {
  distance = network.distance_to(station, origin.position)
  heard.any(other => distance < network.distance_to(other, origin.position))
}

// `heard` has the stations that gave the candidate an arrival.
fn counts_against(
  network: Network,
  tolerance: Duration,
  origin: Origin,
  heard: Set<Size>,
  station: Size,
) -> Bool {
  // It has to have been recording whenever an arrival could have been taken from it.
  claim if result {
    every wave: Wave, moment: Moment {
      if (moment - network.due(origin, station, wave)).abs() <= tolerance {
        not is_offline_at(network.stations[station], moment)
      }
    }
  }

  not heard.has(station)
    and is_in_earshot(network, origin, heard, station)
    and not network.was_offline_when_due(origin, station, tolerance)
}

// Returns the support for a candidate whose arrivals earned `points`, or none if it isn't to be
// believed, because more stations were silent than half of those that heard it.
pub fn support(
  network: Network,
  tolerance: Duration,
  origin: Origin,
  heard: Set<Size>,
  points: Int,
) -> Int? {
  spec against = range_list(0, network.stations.size)
    .count(station => counts_against(network, tolerance, origin, heard, station))
  claim (result is none) == (2 * against > heard.size)
  claim if result is some(total) { total == points - silence_points * against }

  // If every station that missed a candidate was offline when its P wave was due, it loses nothing.
  claim if tolerance >= 0s and every station in 0..network.stations.size {
    heard.has(station)
      or is_offline_at(network.stations[station], network.due(origin, station, :fast))
  } {
    result == points
  }

  var silent = 0
  for station in 0..network.stations.size {
    if counts_against(network, tolerance, origin, heard, station) { silent += 1 }
  }

  if 2 * silent > heard.size { return none }
  points - silence_points * silent
}
