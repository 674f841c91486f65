// How many arrivals it takes to stand out from the strays, which are unrelated ones.

pub type Probability = F64 where 0.0 < it <= 1.0, "has to be above 0, and at most 1"

// Returns the probability that a channel with this many unrelated arrivals in `span` has one within
// the tolerance of a given moment.
pub fn stray_chance(count: Size, span: Duration, tolerance: Duration) -> F64 {
  1.0 - (-F64(count) * 2.0 * tolerance.float_seconds() / span.float_seconds()).exp()
}

// Estimates how many different patterns of arrivals a search can fit to one seed, if a wave
// typically takes `crossing` to go from one station to another. Moving an origin along any of its
// three axes shifts the pattern by up to about that much.
pub fn pattern_count(crossing: Duration, tolerance: Duration) -> F64 {
  max(crossing.float_seconds() / tolerance.float_seconds(), 1.0).powi(3)
}

// Returns the fewest arrivals, counting the seed, that strays would supply for some pattern with a
// probability of at most `max_chance`. `stray_chances` has one for each of the other channels.
pub fn arrivals_to_stand_out(stray_chances: [F64], patterns: F64, max_chance: Probability) -> Int {
  // at_least[n] is the probability that n or more of the channels so far have a stray.
  var at_least = List.filled(stray_chances.size + 2, 0.0)
  at_least[0] = 1.0
  for done, chance in stray_chances {
    for n in reverse 1..done + 2 { at_least[n] += chance * (at_least[n - 1] - at_least[n]) }
  }

  strays = at_least.find_where(chance => 1.0 - (1.0 - chance).pow(patterns) <= max_chance)
    else panic("the last one is 0")
  1 + strays
}
