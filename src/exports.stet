// The results as CSV, for `--assignments` and `--quakes`.
import csv
import time
import ./cells { fixed, is_in_line, quake_cells }
import ./ledger { ArrivalId, Ledger }
import ./legs { LegSize, Legs }
import ./survey { Survey }
import ./swarms { Linking, group_and_divide }

spec fn csv_line(cells: [Text]) -> [u8] { csv.format_row(cells, cells.size, ',') + "\n" }

// Rows are made one at a time, so that a large file's cells aren't all in memory at once.
fn csv_text(columns: [Text], row_count: Size, row_at: fn(Size) -> List<Text>) -> Text {
  claim if every index in 0..row_count { row_at(index) returns _ } {
    result
      == csv_line(columns) + range_list(0, row_count).flat_map(index => csv_line(row_at(index)))
  }

  var writer = csv.Writer.for_programs(',', line_ending: :lf)
  writer.write_row(columns)
  for index in 0..row_count {
    invariant writer.pending_text()
      == csv_line(columns) + range_list(0, index).flat_map(done => csv_line(row_at(done)))
    invariant not writer.escapes_formulas()
      and writer.separator_byte() == ','
      and writer.row_ending() == :lf

    writer.write_row(row_at(index))
  }

  writer.take_text()
}

const assignment_columns: List<Text> = ["station", "wave", "time", "quake", "residual_s"]

// A leftover has no quake and no residual.
fn assignment_row(survey: Survey, ledger: Ledger, id: ArrivalId) -> List<Text> {
  require id < ledger.arrivals.size
  spec given = ledger.arrivals[id]
  claim result.size == 5
  claim result[0] == survey.network.stations[given.station].name
    and result[1] == given.wave.letter
    and result[2] == time.format(given.time)
  claim every index, quake in ledger.quakes {
    if quake.picks.has(id) { result[3] == "{index + 1}" }
  }

  claim if every quake in ledger.quakes { not quake.picks.has(id) } { result[3] == "" }

  arrival = ledger.arrivals[id]
  station = survey.network.stations[arrival.station]
  var row: List<Text> = [station.name, arrival.wave.letter, time.format(arrival.time), "", ""]
  if ledger.owners[id] is some(index) {
    residual = survey.network.residual(ledger.quakes[index].origin, arrival)
    row[3] = "{index + 1}"
    row[4] = fixed(residual.float_seconds(), 3)
  }

  row
}

// Returns CSV with a row for each arrival.
pub fn assignments_csv(survey: Survey, ledger: Ledger) -> Text {
  // The text is the header, each arrival's row once and in order, and nothing else.
  claim if every id in 0..ledger.arrivals.size { assignment_row(survey, ledger, id) returns _ } {
    result
      == csv_line(assignment_columns) + range_list(0, ledger.arrivals.size)
        .flat_map(id => csv_line(assignment_row(survey, ledger, id)))
  }

  csv_text(assignment_columns, ledger.arrivals.size, id => assignment_row(survey, ledger, id))
}

// A quake's swarm, and its leg in that swarm. Both count from 0.
data Membership { swarm: Size, leg: Size }

// Each quake that's given a swarm and a leg is in that leg.
spec fn are_right(found: [Membership?], swarms: [Legs]) -> Bool {
  every index, membership in found {
    if membership is some(within) {
      within.swarm < swarms.size
        and within.leg < swarms[within.swarm].size
        and swarms[within.swarm][within.leg].has(index)
    }
  }
}

spec fn are_covered(found: [Membership?], legs: [List<Size>]) -> Bool {
  every leg in legs {
    every index in leg { index < found.size and found[index] is not none }
  }
}

// Returns one for each of `count` quakes, which is none if it's in no swarm.
fn memberships(count: Size, swarms: [Legs]) -> List<Membership?> {
  claim result.size == count and are_right(result, swarms)
  claim every legs in swarms { are_covered(result, legs) }

  var found: List<Membership?> = List.filled(count, none)
  for swarm, legs in swarms {
    for leg, members in legs {
      for index in members { found[index] = Membership { swarm, leg } }
    }
  }

  found
}

const quake_columns: List<Text> = [
  "quake", "time", "east_km", "north_km", "depth_km", "stations", "arrivals", "rms_s", "at_edge",
  "in_line", "swarm", "leg",
]

fn quake_csv_row(
  survey: Survey,
  ledger: Ledger,
  index: Size,
  membership: Membership?,
) -> List<Text> {
  require index < ledger.quakes.size
  claim result.size == 12 and result[..8] == quake_cells(survey, ledger, index)
  claim match membership {
    some(within) => result[10] == "{within.swarm + 1}" and result[11] == "{within.leg + 1}"
    none => result[10] == "" and result[11] == ""
  }

  quake = ledger.quakes[index]
  marks = [quake.is_at_edge, is_in_line(survey, ledger, quake)].map(is_marked => "{Int(is_marked)}")
  swarm_and_leg: List<Text> = match membership {
    some(within) => ["{within.swarm + 1}", "{within.leg + 1}"]
    none => ["", ""]
  }

  quake_cells(survey, ledger, index) + marks + swarm_and_leg
}

// Returns CSV with a row for each quake.
pub fn quakes_csv(survey: Survey, ledger: Ledger, linking: Linking, min_leg: LegSize) -> Text {
  // The text is the header, each quake's row once and in order, and nothing else.
  claim if memberships(
    ledger.quakes.size,
    group_and_divide(ledger, linking, min_leg).swarms,
  ) returns all {
    if every index in 0..ledger.quakes.size {
      quake_csv_row(survey, ledger, index, all[index]) returns _
    } {
      result
        == csv_line(quake_columns) + range_list(0, ledger.quakes.size)
          .flat_map(index => csv_line(quake_csv_row(survey, ledger, index, all[index])))
    }
  }

  found = memberships(ledger.quakes.size, group_and_divide(ledger, linking, min_leg).swarms)
  csv_text(quake_columns, found.size, index => quake_csv_row(survey, ledger, index, found[index]))
}
