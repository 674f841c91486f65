// Divides a swarm into legs, which are runs of its quakes that each follow one straight line.
import ./network { Origin, Point }

// A drift can't be worked out from fewer quakes.
pub type LegSize = Int where it >= 3, "has to be at least 3"

const least_price_km2 = 4.0

// What each leg costs besides its miss. It grows with the scatter, so that scatter makes no legs.
fn leg_price(swarm: [Origin]) -> F64 {
  require swarm.size >= 2

  var squares = 0.0
  for i in 1..swarm.size {
    squares += (swarm[i].position - swarm[i - 1].position).length_squared()
  }

  max(2.0 * F64(swarm.size).ln() * squares / F64(swarm.size - 1), least_price_km2)
}

// Sums over a run of quakes, which give its miss without another pass. Times and offsets have to be
// measured from one of the run's own quakes, or rounding would swamp a short run in a long swarm.
data Sums {
  count: F64 = 0.0,
  times: F64 = 0.0,
  squared_times: F64 = 0.0,
  offsets: Point = Point.zero(),
  squared_offsets: F64 = 0.0,
  products: Point = Point.zero(),
}

fn Sums.add(edit self, seconds: F64, offset: Point) {
  @count += 1.0
  @times += seconds
  @squared_times += seconds * seconds
  @offsets += offset
  @squared_offsets += offset.length_squared()
  @products += offset.scale(seconds)
}

// Returns the sum of the quakes' squared distances from the line that fits them best.
fn Sums.miss(self) -> F64 {
  share = 1.0 / @count
  scatter = @squared_offsets - @offsets.length_squared() * share
  spread = @squared_times - @times * @times * share
  if spread == 0.0 { return scatter }  // They're all at one moment.
  scatter - (@products - @offsets.scale(@times * share)).length_squared() / spread
}

fn can_be_leg(run: [Origin], min_leg: LegSize) -> Bool {
  run.size >= min_leg and run[0].time != run[run.size - 1].time
}

// The cheapest way to divide a swarm's first so many quakes.
data Division { cost: F64, last_start: Size }

// Tries each start for the last leg of `run`. `shorter[n]` is the answer for its first n quakes.
fn cheapest_division(run: [Origin], shorter: [Division], price: F64, min_leg: LegSize) -> Division {
  require run.size >= 1, shorter.size == run.size

  latest = run[run.size - 1]
  var sums = Sums {}, best = Division { cost: F64.infinity(), last_start: 0 }
  for start, origin in reverse run {
    sums.add((origin.time - latest.time).float_seconds(), origin.position - latest.position)
    if start == 0 or (can_be_leg(run[..start], min_leg) and can_be_leg(run[start..], min_leg)) {
      cost = shorter[start].cost + sums.miss() + price
      if cost <= best.cost { best = Division { cost, last_start: start } }
    }
  }

  best
}

// Returns the legs that cost least. A swarm's members are positions in `origins`, in order of time,
// and so are each leg's.
pub fn divide(origins: [Origin], members: [Size], min_leg: LegSize) -> List<List<Size>> {
  if members.size / 2 < min_leg { return [copy members] }

  swarm = members.map(member => origins[member])
  price = leg_price(swarm)
  var divisions: List<Division> = [Division { cost: 0.0, last_start: 0 }]
  for last in 0..swarm.size {
    divisions.push(cheapest_division(swarm[..last + 1], divisions, price, min_leg))
  }

  var legs = List<List<Size>>(), end = members.size
  while end > 0 {
    start = divisions[end].last_start
    legs.insert(0, copy members[start..end])
    end = start
  }

  legs
}
