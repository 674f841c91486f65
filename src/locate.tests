import random
import ./grid { Grid }
import ./ledger { ArrivalId }
import ./network { Arrival }
import ./search { best_node }
import ./volcano { by_time, origin_at, point, random_origin, shake }

fn located_from(survey: Survey, arrivals: [Arrival], seed: ArrivalId) -> Quake {
  ledger = Ledger(by_time(arrivals), 4)
  neighbors = survey.neighbors(ledger, seed)
  trial = best_node(survey, neighbors) else panic("no node was found")
  locate(survey, ledger, neighbors, trial.position)
}

test "a quake between the nodes is located to within 10 m and 5 ms" (seed: u32) {
  var rng = random.new(seed)
  survey = volcano.survey()
  origin = random_origin(edit rng, 50.0)
  quake = located_from(survey, shake(survey.network, origin), rng.below(16))
  expect quake.picks.size == 16
  expect distance(quake.origin.position, origin.position) < 0.01
  expect (quake.origin.time - origin.time).abs() < 5ms
}

test "an arrival that's well off is left out, and doesn't move the quake" {
  survey = volcano.survey()
  origin = origin_at(50.0, 0.4, -1.3, 3.6)
  var arrivals = shake(survey.network, origin)
  arrivals[each(1..16)].time += 400ms
  quake = located_from(survey, arrivals, 0)
  expect quake.picks.size == 15
  expect distance(quake.origin.position, origin.position) < 0.01
}

test "a quake just below the box is held at its edge" {
  survey = volcano.survey()
  quake = located_from(survey, shake(survey.network, origin_at(50.0, 0.0, 0.0, 10.5)), 0)
  expect quake.origin.position.z == 10.0 and survey.grid.is_at_edge(quake.origin.position)
}

test "a shallow quake under the flank isn't taken for its mirror image in the air" {
  survey = volcano.survey()
  origin = origin_at(50.0, 2.532, -2.455, 1.026)
  quake = located_from(survey, shake(survey.network, origin), each(0..16))
  expect distance(quake.origin.position, origin.position) < 0.01
}

test "a shallow quake under a level network doesn't stick at the surface" {
  var survey = volcano.survey()
  for edit station in survey.network.stations { station.position.z = 0.0 }
  survey.grid = Grid.around(survey.network.stations, 2.0, 10.0, 1.0) else panic("that's below them")
  origin = origin_at(50.0, 0.3, 0.2, 0.45)
  quake = located_from(survey, shake(survey.network, origin), each(0..16))
  expect distance(quake.origin.position, origin.position) < 0.01
}

test "terrain doesn't leave a quake at its mirror image, above or below the stations" (seed: u32) {
  // The stations are from 0.5 to 0.8 km up, under a summit that's 4 km high.
  var rng = random.new(seed), survey = volcano.survey()
  for i, edit station in survey.network.stations {
    station.position.z = -0.5 - 0.3 * F64(i % 2)
    if i < 2 { station.position.x += 4.0 }
  }

  survey.grid = Grid.around(survey.network.stations, 2.0, 10.0, 1.0, [point(0.0, 0.0, -4.0)])
    else panic("that's below them")
  z = -0.65 + (1.5 + 1.5 * rng.float()) * (rng.choice([-1.0, 1.0]) else panic("there are two"))
  origin = origin_at(50.0, rng.float() - 0.5, rng.float() - 0.5, z)
  quake = located_from(survey, shake(survey.network, origin), rng.below(16))
  expect distance(quake.origin.position, origin.position) < 0.02
}
