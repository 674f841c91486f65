// Removes the quakes that a required station missed. The search is never told which stations those
// are, so requiring one can't add, move or change a quake.
import ./ledger { Ledger, Quake, stations_of }
import ./support { had_outage_when_due, is_missed_by_any }
import ./survey { Survey }

// Each required station gave the quake an arrival, unless it was offline.
spec fn was_heard(survey: Survey, ledger: Ledger, required: [Size], quake: Quake) -> Bool {
  every station in required {
    (any id in quake.picks {
      id < ledger.arrivals.size and ledger.arrivals[id].station == station
    }) or had_outage_when_due(survey.network, survey.tolerance, quake.origin, station)
  }
}

fn is_kept(survey: Survey, ledger: Ledger, required: [Size], quake: Quake) -> Bool {
  claim result == was_heard(survey, ledger, required, quake)

  heard = stations_of(ledger.arrivals, quake.picks)
  not is_missed_by_any(survey.network, survey.tolerance, quake.origin, heard, required)
}

// A removed quake's arrivals are left over.
pub fn remove_missed(survey: Survey, ledger: Ledger, required: [Size]) -> Ledger {
  claim result.arrivals == ledger.arrivals and result.min_stations == ledger.min_stations

  // No quake is added, moved or changed, and none remains that a required station missed.
  claim every quake in result.quakes {
    was_heard(survey, ledger, required, quake)
      and any found in ledger.quakes { identical(found, quake) }
  }

  // No other quake is removed.
  claim every found in ledger.quakes {
    if was_heard(survey, ledger, required, found) {
      any quake in result.quakes { identical(found, quake) }
    }
  }

  claim if ledger.quakes.map(quake => quake.origin.time).is_sorted() {
    result.quakes.map(quake => quake.origin.time).is_sorted()
  }

  ledger.with_only(ledger.quakes.filter(quake => is_kept(survey, ledger, required, quake)))
}
