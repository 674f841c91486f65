import random
import ./network { Origin, distance, seconds }
import ./volcano {
  at_second, by_time, jumble, noise, origin_at, point, random_origin, shake, take_offline,
  with_dead_station,
}

fn quakes_in(survey: Survey, arrivals: [Arrival], min_stations: Int = 4) -> List<Quake> {
  associate(survey, by_time(arrivals), min_stations).quakes
}

fn is_close(found: Origin, real: Origin) -> Bool {
  distance(found.position, real.position) < 0.05 and (found.time - real.time).abs() < 20ms
}

expect quakes_in(volcano.survey(), []).is_empty()

test "two quakes whose waves interleave are separated" {
  survey = volcano.survey()
  first = origin_at(10.0, -2.2, 1.4, 6.3)
  second = origin_at(10.0 + each(0.1, 0.4, 0.7, 1.0, 1.5), 2.5, -1.6, 2.2)
  quakes = quakes_in(survey, shake(survey.network, first) + shake(survey.network, second))
  expect quakes.map(quake => quake.picks.size) == [16, 16]
  expect is_close(quakes[0].origin, first) and is_close(quakes[1].origin, second)
}

test "quakes that repeat in one place are separated" {
  survey = volcano.survey()
  gap = each(0.3, 0.5, 0.9, 1.3)
  origins = List.filled_by(5, i => origin_at(10.0 + gap * F64(i), 0.6, 0.3, 4.4))
  quakes = quakes_in(survey, origins.flat_map(origin => shake(survey.network, origin)))
  expect quakes.size == 5
  expect every i, quake in quakes {
    quake.picks.size == 16 and is_close(quake.origin, origins[i])
  }
}

test "an arrival that two quakes could have goes to the better supported" {
  survey = volcano.survey()
  strong = origin_at(10.0, 0.0, 0.0, 6.0)
  weak = origin_at(10.8, 0.0, 0.0, 2.0)

  // Both P waves are due at the summit at 11.6 s, and it reports them as one.
  faint = shake(survey.network, weak)[1..10]
  quakes = quakes_in(survey, shake(survey.network, strong) + faint)
  expect quakes.map(quake => quake.picks.size) == [16, 9]
  expect is_close(quakes[0].origin, strong) and is_close(quakes[1].origin, weak)
}

test "a candidate that loses an arrival competes again in the same round" {
  survey = volcano.survey()
  strong = shake(survey.network, origin_at(10.0, 0.0, 0.0, 6.0))
  faint = shake(survey.network, origin_at(10.8, 0.0, 0.0, 2.0))[1..10]
  var ledger = Ledger(by_time(strong + faint), 4)
  run_round(survey, edit ledger, ledger.leftovers())
  expect ledger.quakes.map(quake => quake.picks.size) == [16, 9]
}

test "more support wins, and then the earlier seed" {
  quake = Quake { origin: origin_at(0.0, 0.0, 0.0, 1.0), picks: [] }
  earlier = Candidate { seed: 1, quake, support: 500 }
  later = Candidate { ..earlier, seed: 2 }
  expect is_better(earlier, later) and not is_better(later, earlier)
  expect is_better(Candidate { ..later, support: 501 }, earlier)
}

test "a rival from another grid wins only with more support" {
  first = Candidate {
    seed: 1,
    quake: Quake { origin: origin_at(0.0, 0.0, 0.0, 1.0), picks: [] },
    support: 500,
  }

  tied = Candidate { ..first, quake: Quake { ..first.quake, picks: [1] } }
  better = Candidate { ..tied, support: 501 }
  expect winner(first, tied) == first and winner(first, better) == better
  expect winner(first, none) == first and winner(none, tied) == tied
}

test "a quake needs enough stations, and enough arrivals" {
  survey = volcano.survey()
  arrivals = shake(survey.network, origin_at(10.0, 0.2, 0.3, 3.0))
  expect quakes_in(survey, arrivals[..6], min_stations: 4).is_empty()
  expect quakes_in(survey, arrivals[..6], min_stations: 3).size == 1
  expect quakes_in(survey, arrivals[..5], min_stations: 3).is_empty()
}

test "a quake that the nearest stations missed is believed only if they were offline" {
  var survey = volcano.survey()
  far_only = shake(survey.network, origin_at(10.0, 0.2, 0.3, 3.0))[8..]
  expect quakes_in(survey, far_only).is_empty()

  for edit station in survey.network.stations[..4] { take_offline(edit station, from: 5s, to: 15s) }

  expect quakes_in(survey, far_only).size == 1
}

test "one more arrival, at the farthest station, doesn't cost a small quake" {
  survey = volcano.survey()
  origin = origin_at(10.0, 0.2, 0.3, 3.0)
  arrivals = shake(survey.network, origin)
  quakes = quakes_in(survey, arrivals[..8] + arrivals[14..15])
  expect quakes.size == 1
  expect quakes[0].picks.size == 8 and is_close(quakes[0].origin, origin)
}

test "a quake that fades out is found, whatever strays the farther stations have" (seed: u32) {
  var rng = random.new(seed)
  survey = volcano.survey()
  origin = random_origin(edit rng, 10.0)
  nearest_first = shake(survey.network, origin)
    .sorted_by(arrival => survey.network.distance_to(arrival.station, origin.position))
  heard = 2 * (4 + rng.below(2))

  // Each stray is near enough to when a wave was due to be taken for it, or nearly so.
  var arrivals = copy nearest_first[..heard]
  for _ in 0..1 + rng.below(3) {
    missed = rng.choice(nearest_first[heard..]) else panic("some stations are left")
    arrivals.push(Arrival { ..missed, time: missed.time + 1ms * (rng.below(600) - 300) })
  }

  // Strays that fit can pull a quake aside, so all that's asked is that it's mostly the real one.
  ledger = associate(survey, by_time(arrivals), 4)
  expect ledger.quakes.size == 1
  picks = ledger.quakes[0].picks
  expect 2 * picks.count(id => nearest_first[..heard].has(ledger.arrivals[id])) > picks.size
}

test "a station that's always offline is as good as no station" (seed: u32) {
  var rng = random.new(seed)
  survey = volcano.survey()
  arrivals = jumble(edit rng, survey.network)
  with_dead = with_dead_station(survey, point(0.5, 0.5, each(-1.0, 3.0)))
  expect quakes_in(with_dead, arrivals) == quakes_in(survey, arrivals)
}

test "wherever an offline station stands, no candidate has less support for it" (seed: u32) {
  var rng = random.new(seed)
  survey = volcano.survey()
  shallow = origin_at(5.0, rng.normal(), rng.normal(), -rng.float())
  ledger = Ledger(by_time(jumble(edit rng, survey.network) + shake(survey.network, shallow)), 4)
  spread = rng.choice([1.0, 20.0]) else panic("there are two")
  position = point(spread * rng.normal(), spread * rng.normal(), 8.0 * rng.float() - 4.0)
  with_dead = with_dead_station(survey, position)
  for _ in 0..8 {
    id = rng.below(ledger.arrivals.size)
    without = best_of_all_grids(survey, ledger, id) else continue
    expect best_of_all_grids(with_dead, ledger, id) is some(found)
      and (found == without or found.support > without.support)
  }
}

test "a distant offline station changes no candidate under terrain" (seed: u32) {
  var rng = random.new(seed)
  survey = volcano.survey(spots: [point(-1.0, 0.0, -4.0)])

  // The farther stations miss the quake, but have strays that only a longer reach would take in.
  real = shake(survey.network, origin_at(5.0, rng.normal(), rng.normal(), -rng.float()))[..10]
  strays = shake(survey.network, origin_at(25.0, 0.0, 0.0, 1.0))[10..]
  ledger = Ledger(by_time(real + strays), 4)
  id = rng.below(10)
  without = best_of_all_grids(survey, ledger, id) else return
  expect best_of_all_grids(with_dead_station(survey, point(70.0, 0.0, 0.0)), ledger, id)
      is some(found)
    and (found == without or found.support > without.support)
}

test "a quake just under a summit is found while the summit's station is offline" {
  var survey = volcano.survey()
  take_offline(edit survey.network.stations[0], from: 5s, to: 15s)
  if each(false, true) { survey = with_dead_station(survey, point(0.1, 0.1, 1.0)) }

  // That's above every station that's online.
  origin = origin_at(10.0, 0.1, 0.1, -1.8)
  quakes = quakes_in(survey, shake(survey.network, origin)[2..16])
  expect quakes.size == 1 and quakes[0].picks.size == 14
  expect is_close(quakes[0].origin, origin) and not quakes[0].is_at_edge
}

test "a quake under an outlying station is found while that's offline" {
  survey = with_dead_station(volcano.survey(), point(14.0, 0.0, 0.0))

  // The other stations' box ends 7 km east.
  origin = origin_at(10.0, each(7.3, 9.0, 13.0), 0.5, 4.0)
  quakes = quakes_in(survey, shake(survey.network, origin)[..16])
  expect quakes.size == 1 and quakes[0].picks.size == 16
  expect distance(quakes[0].origin.position, origin.position) < 0.3 and not quakes[0].is_at_edge
}

test "every arrival leads to a quake that's just past the online stations' box" {
  survey = with_dead_station(volcano.survey(), point(13.5, 0.0, 0.0))
  origin = origin_at(10.0, 7.1, 1.0, 4.0)
  ledger = Ledger(by_time(shake(survey.network, origin)[..16]), 4)
  expect best_of_all_grids(survey, ledger, each(0..16)) is some(candidate)
    and not candidate.quake.is_at_edge
}

test "a borehole station doesn't lower the ground during its outage" {
  var survey = with_dead_station(volcano.survey(), point(0.5, 0.5, 1.0))
  survey.network.stations[8].outages = []
  take_offline(edit survey.network.stations[8], from: 5s, to: 15s)
  origin = origin_at(10.0, 0.5, 0.5, -0.5)
  quakes = quakes_in(survey, shake(survey.network, origin)[..16])
  expect quakes.size == 1 and is_close(quakes[0].origin, origin)
}

test "whatever is accepted is on time, and the leftovers hold no more quakes" (seed: u32) {
  var rng = random.new(seed)
  survey = volcano.survey()
  ledger = associate(survey, by_time(jumble(edit rng, survey.network)), 4)
  for quake in ledger.quakes {
    expect quake.picks.size >= 6
    for id in quake.picks {
      arrival = ledger.arrivals[id]
      due = volcano.travel_seconds(
        survey.network, quake.origin.position, arrival.station, arrival.wave,
      )

      // Times are kept in whole microseconds.
      expect ((arrival.time - quake.origin.time).float_seconds() - due).abs() <= 0.150_001
    }
  }

  expect quakes_in(survey, ledger.leftovers().map(id => ledger.arrivals[id])).is_empty()
}

test "a storm of false detections gives no quake, unless chance is allowed" {
  var rng = random.new(1)
  storm = noise(edit rng, 150, 40.0)
  survey = volcano.survey()
  expect quakes_in(survey, storm).is_empty()
  expect not quakes_in(Survey { ..survey, max_chance: 1.0 }, storm).is_empty()
}

test "a storm still gives no quake if the stations drop out for a moment" {
  var rng = random.new(1), survey = volcano.survey()
  for edit station in survey.network.stations { take_offline(edit station, from: 20s, to: 20.5s) }

  expect quakes_in(survey, noise(edit rng, 150, 40.0)).is_empty()
}

test "outages that none of a candidate's waves fell in don't lower the bar for it" (seed: u32) {
  var rng = random.new(seed), patchy = volcano.survey()
  for edit station in patchy.network.stations {
    for _ in 0..rng.below(3) {
      from = seconds(20.0 * rng.float())
      take_offline(edit station, from, from + 1ms * rng.below(200))
    }
  }

  usual = volcano.survey()
  arrivals = jumble(edit rng, usual.network) + noise(edit rng, 60, 15.0)
  ledger = Ledger(by_time(arrivals.filter(arrival => not patchy.network.is_glitch(arrival))), 4)
  for _ in 0..8 {
    id = rng.below(ledger.arrivals.size)
    candidate = best_of_all_grids(patchy, ledger, id) else continue
    was_missed = shake(usual.network, candidate.quake.origin).any(wave => {
      patchy.network.stations[wave.station].has_outage_in(wave.time - 151ms, wave.time + 151ms)
    })

    if not was_missed {
      expect candidate.quake.picks.size >= usual.neighbors(ledger, id).needed
    }
  }
}

test "a faint quake that's lost among others is found in the leftovers" {
  survey = volcano.survey()
  faint = shake(survey.network, origin_at(12.0, 1.0, 0.5, 2.0))[..8]
  strong = List.filled_by(6, i => origin_at(4.0 * F64(i), -2.0, -1.0, 7.0))
  arrivals = by_time(strong.flat_map(origin => shake(survey.network, origin)) + faint)

  untouched = Ledger(arrivals, 4)
  at_first = untouched.leftovers().filter_map(seed => best_of_all_grids(survey, untouched, seed))
  expect at_first.all(candidate => candidate.quake.origin.position.z > 5.0)
  expect associate(survey, arrivals, 4).quakes.size == 7
}

test "a busy swarm doesn't drown out a network of four stations" {
  survey = volcano.survey()
  gap = each(1.5, 2.5)
  origins = List.filled_by(20, i => origin_at(gap * F64(i), 0.4, 0.7, 3.0 + 0.05 * F64(i)))
  quakes = quakes_in(survey, origins.flat_map(origin => shake(survey.network, origin)[..8]))
  expect quakes.size == 20
}

test "two quakes that only just have enough arrivals don't rule each other out" {
  survey = volcano.survey()
  origins = [origin_at(10.0, 0.4, 0.7, 3.0), origin_at(14.0, 0.4, 0.7, 3.0)]
  arrivals = origins.flat_map(origin => shake(survey.network, origin)[1..7])
  expect quakes_in(survey, arrivals).size == 2
}

test "stations that chatter and then go offline don't raise the bar for a quake" {
  var survey = volcano.survey()
  var arrivals = copy shake(survey.network, origin_at(10.0, 0.4, 0.7, 3.0))[1..7]
  for station in 4..8 {
    take_offline(edit survey.network.stations[station], from: 5s)
    for i in 0..40 {
      time = at_second(2.0 + 0.05 * F64(i))
      arrivals += [Arrival { time, station, wave: :fast }, Arrival { time, station, wave: :slow }]
    }
  }

  // The chatter is so regular that some of it may pass for quakes of its own.
  expect quakes_in(survey, arrivals)
    .any(quake => is_close(quake.origin, origin_at(10.0, 0.4, 0.7, 3.0)))
}

test "a quake isn't lost by saying that a distant, silent station was offline" {
  offline = with_dead_station(volcano.survey(), point(30.0, 0.0, 0.0))
  var silent = copy offline
  silent.network.stations[8].outages = []

  // The channels that heard the quake chatter a little before it.
  real = shake(offline.network, origin_at(10.0, 0.4, 0.7, 3.0))[1..7]
  var arrivals = copy real
  for i in 0..each(3..10) {
    for arrival in real {
      arrivals.push(Arrival { ..arrival, time: at_second(6.0 + 0.01 * F64(i)) })
    }
  }

  expect quakes_in(offline, arrivals).size == quakes_in(silent, arrivals).size
}

test "what a station reports while it's offline is left over" {
  var survey = volcano.survey()
  take_offline(edit survey.network.stations[2])
  ledger = associate(survey, by_time(shake(survey.network, origin_at(10.0, 0.4, 0.7, 3.0))), 4)
  expect ledger.quakes.size == 1
  expect ledger.leftovers().map(id => ledger.arrivals[id].station) == [2, 2]
}
