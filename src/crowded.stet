// Finds the minutes that had too many arrivals to sort, going by how many were left over, and words
// their cautions.
import time
import ./ledger { Ledger }
import ./network { Network, is_usable }

// A station is swamped in a minute if this many of its arrivals were left over.
const swamping = 30

// A minute of the UTC clock, counted from the start of 1970.
type Minute = Int

fn minute_of(moment: Moment) -> Minute {
  claim 60_000_000 * result <= moment.micros() < 60_000_000 * (result + 1)

  moment.micros().floor_div(60_000_000)
}

spec fn is_counted(network: Network, ledger: Ledger, minute: Int, station: Int, id: Int) -> Bool {
  0 <= id < ledger.arrivals.size
    and ledger.owners[id] is none
    and is_usable(network, ledger.arrivals[id])
    and ledger.arrivals[id].station == station
    and minute_of(ledger.arrivals[id].time) == minute
}

spec fn left_over(network: Network, ledger: Ledger, minute: Int, station: Int) -> Int {
  range_list(0, ledger.arrivals.size).count(id => is_counted(network, ledger, minute, station, id))
}

// At least the minimum of stations each have 30 or more usable arrivals left over in the minute.
spec fn is_crowded(network: Network, ledger: Ledger, minute: Int) -> Bool {
  range_list(0, network.stations.size)
      .count(station => left_over(network, ledger, minute, station) >= 30)
    >= ledger.min_stations
}

// Returns how many usable arrivals were left over, for each minute and station that had any.
fn count_leftovers(network: Network, ledger: Ledger) -> Map<(Minute, Int), Int> {
  claim every minute: Minute, station: Int {
    (result.get((minute, station)) else 0) == left_over(network, ledger, minute, station)
  }

  var counts = Map<(Minute, Int), Int>()
  for id, arrival in ledger.arrivals {
    invariant every minute: Minute, station: Int {
      (counts.get((minute, station)) else 0)
        == range_list(0, id).count(done => is_counted(network, ledger, minute, station, done))
    }

    if ledger.is_free(id) and network.can_use(arrival) {
      counts.increment((minute_of(arrival.time), arrival.station))
    }
  }

  counts
}

fn crowded_minutes(network: Network, ledger: Ledger) -> List<Minute> {
  claim if ledger.min_stations >= 1 {
    every minute: Minute { result.has(minute) == is_crowded(network, ledger, minute) }
  }

  counts = count_leftovers(network, ledger)
  minutes = Set.of(counts.keys().map(key => key.0)).keys()
  prove every minute: Minute {
    if ledger.min_stations >= 1 and is_crowded(network, ledger, minute) { minutes.has(minute) }
  } by {
    prove if not minutes.has(minute) {
      every station in 0..network.stations.size { left_over(network, ledger, minute, station) == 0 }
    }
  }

  var crowded = List<Minute>()
  for at, minute in minutes {
    invariant every other: Minute {
      crowded.has(other) == (minutes[..at].has(other) and is_crowded(network, ledger, other))
    }

    var swamped = 0
    for station in 0..network.stations.size {
      invariant swamped
        == range_list(0, station).count(done => left_over(network, ledger, minute, done) >= 30)

      if (counts.get((minute, station)) else 0) >= swamping { swamped += 1 }
    }

    prove (swamped >= ledger.min_stations) == is_crowded(network, ledger, minute)
    if swamped >= ledger.min_stations { crowded.push(minute) }
  }

  crowded
}

// The minutes from `first` to `last`, including both.
data Run { first: Minute, last: Minute }

// The runs are in order, none is empty, and there's a gap after each.
spec fn are_apart(runs: [Run]) -> Bool {
  every i, run in runs {
    run.first <= run.last and (i == 0 or runs[i - 1].last + 1 < run.first)
  }
}

// Returns the runs of consecutive crowded minutes, earliest first.
fn crowded_runs(network: Network, ledger: Ledger) -> List<Run> {
  // Every crowded minute is in a run, and no other.
  claim if ledger.min_stations >= 1 {
    every minute: Minute {
      (any run in result { run.first <= minute <= run.last }) == is_crowded(network, ledger, minute)
    }
  }

  claim are_apart(result)

  runs_of(crowded_minutes(network, ledger).sorted())
}

fn runs_of(minutes: [Minute]) -> List<Run> {
  require minutes.is_sorted()
  claim every minute: Minute {
    (any run in result { run.first <= minute <= run.last }) == minutes.has(minute)
  }

  claim are_apart(result)

  var runs = List<Run>()
  for done, minute in minutes {
    invariant if runs.last() is some(run) {
      done > 0 and run.last == minutes[done - 1]
    } else {
      done == 0
    }

    invariant are_apart(runs)

    if runs.last() is some(run) and minute <= run.last + 1 {
      runs[runs.size - 1].last = minute
    } else {
      runs.push(Run { first: minute, last: minute })
    }
  }

  runs
}

fn crowded_minute_caution(run: Run) -> Text {
  length = (run.last - run.first + 1).with_noun("minute", "minutes")
  start = time.format_ms(Moment.from_seconds(60 * run.first))
  "  caution   quakes may be missing for {length} from {start}, with too many arrivals to sort"
}

// Returns a line for each run of crowded minutes, without its line ending.
pub fn crowded_minute_cautions(network: Network, ledger: Ledger) -> List<Text> {
  spec runs = crowded_runs(network, ledger)
  claim result.size == runs.size
    and every i, run in runs { result[i] == crowded_minute_caution(run) }

  crowded_runs(network, ledger).map(run => crowded_minute_caution(run))
}
