// Finds the arrivals that are only a detector triggering again on a wave that it has just reported.
import ./network { Arrival, Network, Wave, is_usable, was_recorded }

pub type DeadTime = Duration where 0s <= it <= 60s, "has to be from 0s to 60s"

// The arrival came while its station was online, and within the dead time of an earlier, usable one
// of the same wave at that station.
spec fn repeats(
  network: Network,
  arrival: Arrival,
  earlier: [Arrival],
  dead_time: Duration,
) -> Bool {
  was_recorded(network, arrival) and any other in earlier {
    is_usable(network, other)
      and other.station == arrival.station
      and other.wave == arrival.wave
      and arrival.time - other.time <= dead_time
  }
}

// Returns the same arrivals, with each marked as a repeat trigger or not.
pub fn mark_repeat_triggers(
  network: Network,
  arrivals: [Arrival],
  dead_time: DeadTime,
) -> List<Arrival> {
  require arrivals.map(arrival => arrival.time).is_sorted()
  claim result.size == arrivals.size and every i, arrival in result {
    arrival == Arrival { ..arrivals[i], is_repeat_trigger: arrival.is_repeat_trigger }
  }

  claim every i, arrival in result {
    arrival.is_repeat_trigger == repeats(network, arrival, result[..i], dead_time)
  }

  var marked = List<Arrival>(), latest_usable = Map<(Size, Wave), Moment>()
  for done, arrival in arrivals {
    invariant marked.size == done and every i, other in marked {
      other == Arrival { ..arrivals[i], is_repeat_trigger: other.is_repeat_trigger }
    }

    // No usable arrival is later than its channel's entry, and each entry is the time of one.
    invariant every other in marked {
      if is_usable(network, other) {
        latest_usable.get((other.station, other.wave)) is some(time) and other.time <= time
      }
    }

    invariant every key, time in latest_usable {
      any other in marked {
        is_usable(network, other) and (other.station, other.wave) == key and other.time == time
      }
    }

    channel = (arrival.station, arrival.wave)
    is_repeat_trigger = not network.is_glitch(arrival)
      and latest_usable.get(channel) is some(time)
      and arrival.time - time <= dead_time
    next = Arrival { ..arrival, is_repeat_trigger }
    if network.can_use(next) { latest_usable[channel] = arrival.time }
    marked.push(next)
  }

  marked
}
