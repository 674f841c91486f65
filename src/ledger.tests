import ./network { Point, Wave }

// Each of three stations has two P arrivals and then two S arrivals, so station 1's are 4 to 7.
fn ledger_needing(min_stations: Int) -> Ledger {
  var arrivals = List<Arrival>()
  for station in 0..3 {
    for wave in [Wave.fast, :fast, :slow, :slow] {
      arrivals.push(Arrival { time: Moment.from_seconds(arrivals.size), station, wave })
    }
  }

  Ledger(arrivals, min_stations)
}

fn quake_with(take picks: List<ArrivalId>) -> Quake {
  Quake { origin: Origin { position: Point.zero(), time: Moment.epoch() }, picks }
}

test "an arrival can't be used for a second quake" {
  var ledger = ledger_needing(2)
  ledger.accept(quake_with([0, 2, 4]))
  expect ledger.accept(quake_with([1, 4])) fails :arrival_taken

  ledger.accept(quake_with([1, 5]))
  expect ledger.leftovers() == [3, 6, 7, 8, 9, 10, 11]
}

test "a quake can't take one wave twice from a station" {
  var ledger = ledger_needing(2)
  expect ledger.accept(quake_with([0, 4, 1])) fails :repeated_wave
  expect ledger.accept(quake_with([0, 6, 7])) fails :repeated_wave
  expect ledger.accept(quake_with([0, 4, 0])) fails :repeated_wave
}

test "a station that gave both waves counts once" {
  var ledger = ledger_needing(3)
  expect ledger.accept(quake_with([])) fails :too_few_stations
  expect ledger.accept(quake_with([0, 2, 4, 6])) fails :too_few_stations
  expect ledger.accept(quake_with([0, 4, 10])) succeeds
}
