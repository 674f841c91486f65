import random
import ./associate { associate }
import ./network { Arrival }
import ./support { support }
import ./volcano { by_time, jumble, origin_at, point, shake, take_offline, with_dead_station }

fn sort_out(survey: Survey, arrivals: [Arrival], required: [Size]) -> Ledger {
  remove_missed(survey, associate(survey, by_time(arrivals), 4), required)
}

// Returns how many arrivals each of the remaining quakes has.
fn sizes(survey: Survey, arrivals: [Arrival], required: [Size]) -> List<Int> {
  sort_out(survey, arrivals, required).quakes.map(quake => quake.picks.size)
}

test "one arrival of either wave is enough from a required station" {
  survey = volcano.survey()
  arrivals = shake(survey.network, origin_at(10.0, 0.2, 0.3, 3.0))
  expect sizes(survey, arrivals[2..], [0]) == []
  expect sizes(survey, arrivals[2..] + [arrivals[each(0, 1)]], [0]) == [15]
}

test "a required station can miss a quake that faded before it got there" {
  survey = volcano.survey()
  faint = shake(survey.network, origin_at(10.0, 0.2, 0.3, 3.0))[..10]
  expect sizes(survey, faint, [4]) == [10]
  expect sizes(survey, faint, [4, 7]) == []
}

test "a required station's arrival doesn't count once it's dropped as the farthest" {
  survey = volcano.survey()
  arrivals = shake(survey.network, origin_at(10.0, 0.2, 0.3, 3.0))
  with_far_one = arrivals[..8] + arrivals[14..15]
  expect sizes(survey, with_far_one, [0]) == [8]
  expect sizes(survey, with_far_one, [7]) == []
}

test "a required station's arrival doesn't count once another quake has it" {
  survey = volcano.survey()
  strong = shake(survey.network, origin_at(10.0, 0.0, 0.0, 6.0))
  faint = shake(survey.network, origin_at(10.8, 0.0, 0.0, 2.0))

  // Both P waves are due at the summit at 11.6 s, and that's all that it has of the faint one.
  expect sizes(survey, strong + faint[2..10], []).size == 2
  expect sizes(survey, strong + faint[2..10], [0]) == [16]
}

test "a removed quake's arrivals are left over, even those that another quake would fit" {
  // The summit is as far from both, and reports their waves as one. Station 1 misses the first.
  survey = volcano.survey()
  east = shake(survey.network, origin_at(10.0, 4.0, 0.0, 2.0))
  west = shake(survey.network, origin_at(10.01, -4.0, 0.0, 2.0))
  arrivals = east[..2] + east[4..14] + west[2..10]
  expect sizes(survey, arrivals, []) == [12, 8]

  ledger = sort_out(survey, arrivals, [1])
  expect ledger.quakes.map(quake => quake.picks.size) == [8]
  expect ledger.leftovers().map(id => ledger.arrivals[id]) == by_time(east[..2] + east[4..14])
}

test "an offline required station is excused, and the others aren't" {
  var survey = volcano.survey()
  take_offline(edit survey.network.stations[0], from: 5s, to: 15s)
  during = shake(survey.network, origin_at(10.0, 0.2, 0.3, 3.0))
  after = shake(survey.network, origin_at(20.0, 0.2, 0.3, 3.0))
  expect sizes(survey, during[2..], [0, 1]) == [14]
  expect sizes(survey, during[4..], [0, 1]) == []
  expect sizes(survey, after[2..], [0, 1]) == []
}

// The summit is silent for a quake 5 km under it, whose waves are due at 101 s and 101.786 s. An
// outage has to excuse it alike whether it's required, or would only cost the quake some support.
fn is_summit_excused(from: Duration?, to: Duration?) -> Bool {
  var survey = volcano.survey()
  take_offline(edit survey.network.stations[0], from, to)
  origin = origin_at(100.0, 0.0, 0.0, 3.0)
  ledger = Ledger(shake(survey.network, origin), 4)
  quake = Quake { origin, picks: List.filled_by(8, i => 2 + i) }  // These are from stations 1 to 4.

  is_excused = not is_missed_by_any(survey, ledger, [0], quake)
  expect support(survey.network, survey.tolerance, origin, Set.of([1, 2, 3, 4]), 8000)
    == if is_excused { 8000 } else { 7000 }
  is_excused
}

test is_summit_excused {
  none, none     => true
  none, 100.849s => false
  none, 100.85s  => true
  101s, 101s     => true
  101.2s, 101.6s => false
  101.935s, none => true
  101.936s, none => false
}

test "requiring a station that's always offline changes nothing" (seed: u32) {
  var rng = random.new(seed)
  survey = with_dead_station(volcano.survey(), point(each(0.5, 14.0), 0.5, -1.0))
  arrivals = jumble(edit rng, volcano.survey().network)
  expect sort_out(survey, arrivals, [8]).quakes == sort_out(survey, arrivals, []).quakes
}

test "every required station is in every quake, and no arrival is lost" (seed: u32) {
  var rng = random.new(seed)
  survey = volcano.survey()
  required: List<Size> = [rng.below(8), rng.below(8)]
  arrivals = by_time(jumble(edit rng, survey.network))
  ledger = sort_out(survey, arrivals, required)
  for quake in ledger.quakes {
    for station in required {
      expect quake.picks.any(id => arrivals[id].station == station)
    }
  }

  expect ledger.quakes.sum(quake => quake.picks.size) + ledger.leftovers().size == arrivals.size
}
