import random
import ./volcano { point }

// The stations are at different heights, anywhere on the map, turned any way and in any order.
fn is_line(edit rng: random.Rng, on_map: [(F64, F64)]) -> Bool {
  angle = 6.3 * rng.float()
  east = point(angle.cos(), angle.sin(), 0.0)
  north = point(-east.y, east.x, 0.0)
  center = point(900.0 * rng.float(), 9000.0 * rng.float(), 0.0)
  var places = List<Point>()
  for (x, y) in on_map {
    places.push(center + east.scale(x) + north.scale(y) + point(0.0, 0.0, 9.0 * rng.float()))
  }

  rng.shuffle(edit places)
  are_in_line(places)
}

test "stations are in line up to a twentieth of its length from it, on either side" (seed: u32) {
  var rng = random.new(seed)
  expect is_line(edit rng, [(-9.0, 0.0), (9.0, 0.0), (1.0, 0.9), (-8.0, -0.9)])
  expect not is_line(edit rng, [(-9.0, 0.0), (9.0, 0.0), (1.0, 0.901), (3.0, 0.0)])
  expect not is_line(edit rng, [(-9.0, 0.0), (9.0, 0.0), (1.0, -0.901), (3.0, 0.0)])
}

test "stations at one spot are in line, and a small triangle isn't" (seed: u32) {
  var rng = random.new(seed)
  expect is_line(edit rng, [(1.0, 2.0), (1.0, 2.0), (1.0, 2.0)])
  expect not is_line(edit rng, [(0.0, 0.0), (0.001, 0.0), (0.0, 0.001)])
}

test "of two pairs that are farthest apart, either may give the line" (seed: u32) {
  var rng = random.new(seed)
  expect is_line(edit rng, [(0.0, 0.0), (20.0, 0.4), (20.0, -0.4), (10.0, 1.1)])
}
