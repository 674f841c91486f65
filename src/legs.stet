// Divides a swarm into legs, which are runs of its quakes that each follow one straight line.
import ./network { Origin, Point }

// A drift can't be worked out from fewer quakes.
pub type LegSize = Int where it >= 3, "has to be at least 3"

// A swarm's legs. Each is a list of positions in the list of origins, in order of time.
pub type Legs = List<List<Size>>

const least_price_km2 = 4.0

// What each leg costs besides its miss. It grows with the scatter, so that scatter makes no legs.
fn leg_price(swarm: [Origin]) -> F64 {
  require swarm.size >= 2

  var squares = 0.0
  for i in 1..swarm.size {
    squares += (swarm[i].position - swarm[i - 1].position).length_squared()
  }

  max(2.0 * F64(swarm.size).ln() * squares / F64(swarm.size - 1), least_price_km2)
}

// Sums over a run of quakes, which give its miss without another pass. Times and offsets have to be
// measured from one of the run's own quakes, or rounding would swamp a short run in a long swarm.
data Sums {
  count: F64 = 0.0,
  times: F64 = 0.0,
  squared_times: F64 = 0.0,
  offsets: Point = Point.zero(),
  squared_offsets: F64 = 0.0,
  products: Point = Point.zero(),
}

fn Sums.add(edit self, seconds: F64, offset: Point) {
  @count += 1.0
  @times += seconds
  @squared_times += seconds * seconds
  @offsets += offset
  @squared_offsets += offset.length_squared()
  @products += offset.scale(seconds)
}

// Returns the sum of the quakes' squared distances from the line that fits them best.
fn Sums.miss(self) -> F64 {
  share = 1.0 / @count
  scatter = @squared_offsets - @offsets.length_squared() * share
  spread = @squared_times - @times * @times * share
  if spread == 0.0 { return scatter }  // They're all at one moment.
  scatter - (@products - @offsets.scale(@times * share)).length_squared() / spread
}

// Returns true if the quakes from `start` to `end` can be a leg, and so can those before them. The
// earlier ones needn't be one leg, but if they can't be, they can't be several either.
fn can_cut(swarm: [Origin], start: Size, end: Size, min_leg: LegSize) -> Bool {
  start >= min_leg
    and end - start >= min_leg
    and swarm[0].time != swarm[start - 1].time
    and swarm[start].time != swarm[end - 1].time
}

// The cheapest way to divide a swarm's first so many quakes.
data Division { cost: F64, last_start: Size }

// Tries each start for a last leg that stops at `end`. `shorter[n]` divides the first n quakes.
fn cheapest_division(
  swarm: [Origin],
  end: Size,
  shorter: [Division],
  price: F64,
  min_leg: LegSize,
) -> Division {
  require 1 <= end <= swarm.size, shorter.size == end
  claim result.last_start == 0 or can_cut(swarm, result.last_start, end, min_leg)

  latest = swarm[end - 1]
  var sums = Sums {}, best = Division { cost: F64.infinity(), last_start: 0 }
  for start in reverse 0..end {
    sums.add(
      (swarm[start].time - latest.time).float_seconds(),
      swarm[start].position - latest.position,
    )
    if start == 0 or can_cut(swarm, start, end, min_leg) {
      cost = shorter[start].cost + sums.miss() + price
      if cost <= best.cost { best = Division { cost, last_start: start } }
    }
  }

  best
}

// It has enough quakes, and they aren't all at one moment.
spec fn is_full_leg(origins: [Origin], leg: [Size], min_leg: LegSize) -> Bool {
  leg.size >= min_leg and origins[leg[0]].time != origins[leg[leg.size - 1]].time
}

// Returns the legs that cost least. A swarm's members are positions in `origins`, in order of time.
pub fn divide(origins: [Origin], members: [Size], min_leg: LegSize) -> Legs {
  // Each quake is in exactly one leg, and they keep their order.
  claim result.size >= 1 and result.flat_map(leg => leg) == members

  // Only an undivided swarm can have a leg that falls short.
  claim result.size == 1 or every leg in result { is_full_leg(origins, leg, min_leg) }

  if members.size / 2 < min_leg { return [copy members] }

  swarm = members.map(member => origins[member])
  price = leg_price(swarm)
  var divisions: List<Division> = [Division { cost: 0.0, last_start: 0 }]
  for last in 0..swarm.size {
    invariant every count, division in divisions {
      division.last_start == 0 or can_cut(swarm, division.last_start, count, min_leg)
    }

    divisions.push(cheapest_division(swarm, last + 1, divisions, price, min_leg))
  }

  var legs = List<List<Size>>(), end = members.size
  while end > 0 {
    invariant end <= members.size and legs.flat_map(leg => leg) == members[end..]
    invariant legs.is_empty() or end == 0 or is_full_leg(origins, members[..end], min_leg)
    invariant (end == 0 and legs.size == 1)
      or every leg in legs { is_full_leg(origins, leg, min_leg) }

    start = divisions[end].last_start
    legs.insert(0, copy members[start..end])
    end = start
  }

  legs
}
