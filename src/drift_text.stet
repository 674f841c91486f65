// Words the drift of a swarm and of its legs, with the cautions that put it in doubt.
import time
import ./cells { fixed, is_in_line }
import ./drift { Drift, Shift, fit_drift }
import ./ledger { Ledger, stations_of }
import ./legs { Legs }
import ./network { Origin, Point }
import ./survey { Survey }

fn hours_minutes_seconds(span: Duration) -> Text {
  total = span.seconds()
  "{total / 3600}:{(total / 60 % 60).zero_pad(2)}:{(total % 60).zero_pad(2)}"
}

fn place(point: Point) -> Text {
  "east {fixed(point.x, 2)}, north {fixed(point.y, 2)}, depth {fixed(point.z, 2)} km"
}

fn compass_point(bearing: Int) -> Str {
  ["N", "NE", "E", "SE", "S", "SW", "W", "NW"][(2 * bearing + 45) / 90 % 8]
}

fn describe_shift(shift: Shift, direction: Str, span: Duration) -> Text {
  amount = "{fixed(shift.km, 2)} ± {fixed(shift.margin, 2)} km"
  if not shift.is_clear() { return "no clear drift ({amount})" }
  "{amount} {direction}, at {fixed(shift.km * 3600.0 / span.float_seconds(), 3)} km/h"
}

fn describe_drift(drift: Drift) -> Text {
  heading = "to the {compass_point(drift.bearing())} ({drift.bearing().zero_pad(3)}°)"
  up_or_down = if drift.is_rising() { "upward" } else { "downward" }
  "  from      {place(drift.start)}\n"
    + "  to        {place(drift.end)}\n"
    + "  position  {describe_shift(drift.horizontal(), heading, drift.span)}\n"
    + "  depth     {describe_shift(drift.vertical(), up_or_down, drift.span)}\n"
}

// `note` ends the first line. Quakes at one moment have none, since they're never divided.
fn drift_summary(origins: [Origin], note: Str) -> Text {
  count = origins.size.with_noun("quake", "quakes")
  drift = fit_drift(origins) else return "{count} at one moment, so it has no drift\n"
  "{count} in {hours_minutes_seconds(drift.span)}{note}\n{describe_drift(drift)}"
}

// Returns the stations that gave any of these quakes an arrival, and were offline as some of them
// began, but not all.
fn partly_offline_stations(survey: Survey, ledger: Ledger, members: [Size]) -> List<Size> {
  picks = members.flat_map(member => ledger.quakes[member].picks)
  times = members.map(member => ledger.quakes[member].origin.time)
  stations_of(ledger.arrivals, picks).keys().filter(index => {
    station = survey.network.stations[index]
    times.any(moment => station.is_online_at(moment))
      and times.any(moment => not station.is_online_at(moment))
  })
}

fn caution(count: Int, noun: Str, reason: Str) -> Text {
  if count == 0 { return "" }
  "  caution   the drift may be wrong, with {count.with_noun(noun, "{noun}s")} {reason}\n"
}

// A marked quake may really be somewhere else, and losing a station shifts the positions. The
// drift's margins allow for neither.
fn cautions(survey: Survey, ledger: Ledger, members: [Size]) -> Text {
  at_edge = members.count(member => ledger.quakes[member].is_at_edge)
  in_line = members.count(member => is_in_line(survey, ledger, ledger.quakes[member]))
  offline = partly_offline_stations(survey, ledger, members).size
  caution(at_edge, "quake", "at an edge")
    + caution(in_line, "quake", "from stations in line")
    + caution(offline, "station", "offline for part of it")
}

// A swarm and each of its legs are described alike.
fn describe_quakes(survey: Survey, ledger: Ledger, members: [Size], note: Str) -> Text {
  origins = members.map(member => ledger.quakes[member].origin)
  drift_summary(origins, note) + cautions(survey, ledger, members)
}

fn indented(text: Str) -> Text { text.lines().map(line => "  {line}\n").join("") }

pub fn describe_swarm(survey: Survey, ledger: Ledger, members: [Size], legs: Legs) -> Text {
  if legs.size == 1 { return describe_quakes(survey, ledger, members, "") }

  var text = describe_quakes(survey, ledger, members, ", with {legs.size.with_commas()} legs")
  for number, leg in legs {
    note = ", starting {time.format_ms(ledger.quakes[leg[0]].origin.time)}"
    text += "\n" + indented("Leg {number + 1}: {describe_quakes(survey, ledger, leg, note)}")
  }

  text
}
