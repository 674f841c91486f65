// How many arrivals it takes to stand out from a crowd of unrelated ones.

pub type Probability = F64 where 0.0 < it <= 1.0, "has to be above 0, and at most 1"

// An origin has four unknowns, so it can be made to fit about any four arrivals.
pub const free_fits = 4

// Returns the probability that a channel with this many unrelated arrivals in `span` has one within
// the tolerance of a given moment.
pub fn stray_chance(count: Size, span: Duration, tolerance: Duration) -> F64 {
  1.0 - (-F64(count) * 2.0 * tolerance.float_seconds() / span.float_seconds()).exp()
}

// Returns the fewest arrivals that strays would supply with a probability of at most `max_chance`,
// given each channel's `stray_chance`.
pub fn arrivals_to_stand_out(stray_chances: [F64], max_chance: Probability) -> Int {
  // at_least[n] is the probability that n or more of the channels so far have a stray.
  var at_least = List.filled(stray_chances.size + 2, 0.0)
  at_least[0] = 1.0
  for done, chance in stray_chances {
    for n in reverse 1..done + 2 { at_least[n] += chance * (at_least[n - 1] - at_least[n]) }
  }

  strays = at_least.find_where(chance => chance <= max_chance) else panic("the last one is 0")
  free_fits + strays
}
