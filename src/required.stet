// Removes the quakes that a required station missed. The search is never told which stations those
// are, so requiring one can't add, move or change a quake.
import ./ledger { Ledger, Quake, stations_of }
import ./network { Network, Origin, Wave, is_offline_at }
import ./survey { Survey }

// One of the station's outages came within the tolerance of when one of a quake's waves was due.
spec fn had_outage_when_due(
  network: Network,
  tolerance: Duration,
  origin: Origin,
  station: Size,
) -> Bool {
  station < network.stations.size and any outage in network.stations[station].outages {
    any wave in Wave.all {
      (if outage.from is some(from) { from - network.due(origin, station, wave) <= tolerance })
        and (if outage.to is some(to) { network.due(origin, station, wave) - to <= tolerance })
    }
  }
}

// Each required station gave the quake an arrival, unless it was offline.
spec fn was_heard(survey: Survey, ledger: Ledger, required: [Size], quake: Quake) -> Bool {
  every station in required {
    (any id in quake.picks {
      id < ledger.arrivals.size and ledger.arrivals[id].station == station
    }) or had_outage_when_due(survey.network, survey.tolerance, quake.origin, station)
  }
}

// Returns true if a required station was online and silent. Being far away doesn't excuse it.
fn is_missed_by_any(survey: Survey, ledger: Ledger, required: [Size], quake: Quake) -> Bool {
  claim result == not was_heard(survey, ledger, required, quake)

  // An outage never costs a quake: some silent station was recording whenever it could have heard.
  claim if result {
    any station in required {
      not stations_of(ledger.arrivals, quake.picks).has(station)
        and every wave: Wave, moment: Moment {
          if (moment - survey.network.due(quake.origin, station, wave)).abs() <= survey.tolerance {
            not is_offline_at(survey.network.stations[station], moment)
          }
        }
    }
  }

  heard = stations_of(ledger.arrivals, quake.picks)
  required.any(station => {
    not heard.has(station)
      and not survey.network.was_offline_when_due(quake.origin, station, survey.tolerance)
  })
}

// A removed quake's arrivals are left over.
pub fn remove_missed(survey: Survey, ledger: Ledger, required: [Size]) -> Ledger {
  claim result.arrivals == ledger.arrivals and result.min_stations == ledger.min_stations

  // No quake is added, moved or changed, and none remains that a required station missed.
  claim every quake in result.quakes {
    was_heard(survey, ledger, required, quake)
      and any found in ledger.quakes { identical(found, quake) }
  }

  // No other quake is removed.
  claim every found in ledger.quakes {
    if was_heard(survey, ledger, required, found) {
      any quake in result.quakes { identical(found, quake) }
    }
  }

  claim if ledger.quakes.map(quake => quake.origin.time).is_sorted() {
    result.quakes.map(quake => quake.origin.time).is_sorted()
  }

  ledger.with_only(
    ledger.quakes.filter(quake => not is_missed_by_any(survey, ledger, required, quake))
  )
}
