import ./volcano { origin_at }

const usual = Linking { distance_km: 2.0, gap: 10s, min_quakes: 3 }

// Each quake is a time in seconds and a depth in km.
fn grouped(quakes: [(Int, Int)]) -> Grouping {
  group(quakes.map(((second, depth)) => origin_at(F64(second), 0.0, 0.0, F64(depth))), usual)
}

expect grouped([]) == Grouping { swarms: [], isolated: [] }

test "a swarm is followed as it moves, apart from another at the same time" {
  expect grouped([(0, 9), (1, 20), (10, 7), (11, 20), (12, 14), (20, 5), (21, 20), (30, 3)])
    == Grouping { swarms: [[0, 2, 5, 7], [1, 3, 6]], isolated: [4] }
}

test "a long pause ends a swarm, and two quakes don't make one" {
  expect grouped([(0, 5), (1, 5), (2, 5), (13, 5), (14, 5)])
    == Grouping { swarms: [[0, 1, 2]], isolated: [3, 4] }
}

// Grows a set from one quake, until no other is close to any in it.
fn plain_chain(quakes: [(Int, Int)], from: Size) -> List<Size> {
  var chain: List<Size> = [from]
  for _ in quakes {
    for other, (second, depth) in quakes {
      if chain.any(i => (quakes[i].0 - second).abs() <= 10 and (quakes[i].1 - depth).abs() <= 2) {
        _ = chain.push_unique(other)
      }
    }
  }

  chain.sorted()
}

test "each quake is listed once, with all that a chain joins it to" (drawn: List<(u8, u8)>) {
  quakes = drawn.map(((second, depth)) => (Int(second) % 64, Int(depth) % 12)).sorted()
  var expected = Grouping { swarms: [], isolated: [] }
  for quake in 0..quakes.size {
    chain = plain_chain(quakes, quake)
    if chain.size < 3 {
      expected.isolated.push(quake)
    } else if chain[0] == quake {
      expected.swarms.push(chain)
    }
  }

  expect grouped(quakes) == expected
}
