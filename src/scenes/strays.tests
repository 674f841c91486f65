// Stray arrivals, and --max-chance.
import random
import time
import server/scenarios
import ../volcano { point }
import ./scene { Scene, on_the_day }
import ./sites { example, one_quake }

with scenarios

// Returns false detections at the example's stations, scattered evenly over a span.
fn steady_noise(edit rng: random.Rng, count: Size, span: Duration) -> Scene {
  var scene = example()
  names = scene.station_names()
  for _ in 0..count {
    moment = on_the_day("00:00:00") + 1ms * rng.below(span.ms())
    name = names[rng.below(names.size)]
    scene.arrivals.push("{name},{Char("PS"[rng.below(2)])},{time.format(moment)}")
  }

  scene
}

test "--max-chance decides whether a quake stands out from stray arrivals" {
  // Each of the quake's eight channels gets a stray, a second after the one before.
  var scene = one_quake()
  for i, row in ["MID,P", "EAST,S", "NORTH,P", "WEST,S", "SOUTH,P", "MID,S", "EAST,P", "WEST,P"] {
    scene.arrivals.push("{row},2027-01-08T11:59:{52 + i}Z")
  }

  expect scene.headline() == "1 quake from 17 arrivals, with 9 left over"
  expect scene.headline("--max-chance 1e-12") == "0 quakes from 17 arrivals, with 17 left over"
}

test "ten minutes of noise give no quake in a shallow box at 1e-9" {
  var rng = random.new(1)
  scene = steady_noise(edit rng, 1200, 10m)
  expect scene.headline("--max-depth 3 --margin 0 --max-chance 1e-9")
    .starts_with("0 quakes from 1,200 arrivals, with 1,200 left over")
}

test "steady noise gives no quake at 1e-9, whatever its rate and the search" (seed: u32) {
  var rng = random.new(seed)
  ground = rng.choice(["", "--max-depth 3 --margin 0", "--max-depth 8 --margin 1"])
    else panic("there are three")
  options = "{ground} --tolerance {50 + rng.below(950)}ms --max-chance 1e-9"
  span = 1s * (100 + rng.below(900))
  expect steady_noise(edit rng, 400, span).headline(options).starts_with("0 quakes ")
}

test "a clean quake with the fewest arrivals is listed in quiet surroundings" {
  var scene = example()
  scene.arrivals += scene.waves(
    0s,
    point(0.5, 0.5, 2.0),
    heard_by: "PEAK RIM LAVA HUT",
    lost: "HUT,S LAVA,S",
  )
  options = each("", "--max-depth 3 --margin 0", "--tolerance 500ms")
  expect scene.headline(options).starts_with("1 quake from 6 arrivals")
}
