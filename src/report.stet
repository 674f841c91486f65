// Words the results. Quakes are numbered from 1, in the ledger's order, which is by time.
import csv
import time
import unicode
import ./cells { fixed, is_in_line, quake_cells }
import ./crowded { Run, crowded_runs }
import ./drift_text { describe_swarm }
import ./ledger { ArrivalId, Ledger }
import ./legs { LegSize, Legs }
import ./survey { Survey }
import ./swarms { Linking, all_origins, group, group_and_divide }

// The last cell has the quake's marks in words, and is blank if it has none.
fn table_row(survey: Survey, ledger: Ledger, index: Size) -> List<Text> {
  require index < ledger.quakes.size
  claim result.size == 9 and result[..8] == quake_cells(survey, ledger, index)

  quake = ledger.quakes[index]
  var marks = List<Str>()
  if quake.is_at_edge { marks.push("at edge") }
  if is_in_line(survey, ledger, quake) { marks.push("in line") }
  quake_cells(survey, ledger, index) + [marks.join(", ")]
}

// Returns a table of the quakes at these positions in the ledger.
fn quake_table(survey: Survey, ledger: Ledger, members: [Size]) -> Text {
  claim before unicode.format_table(rows, _) {
    rows.size == 1 + members.size
      and every i, member in members { rows[i + 1] == table_row(survey, ledger, member) }
  }

  claim last unicode.format_table returned text and result == text

  header: List<Text> = [
    "quake", "origin time", "east km", "north km", "depth km", "stations", "arrivals", "rms s",
  ]
  rows = [header] + members.map(member => table_row(survey, ledger, member))
  unicode.format_table(rows, [:right, :left, :right, :right, :right, :right, :right, :right])
}

fn headline(survey: Survey, ledger: Ledger) -> Text {
  glitches = ledger.arrivals.count(arrival => survey.network.is_glitch(arrival))
  repeats = ledger.arrivals.count(arrival => arrival.is_repeat_trigger)
  var reasons = List<Text>()
  if glitches > 0 {
    reasons.push("{glitches.with_commas()} from offline stations")
  }

  if repeats > 0 {
    reasons.push(repeats.with_noun("repeat trigger", "repeat triggers"))
  }

  note = if reasons.is_empty() { "" } else { " ({reasons.join(", ")})" }
  "{ledger.quakes.size.with_noun("quake", "quakes")} from "
    + "{ledger.arrivals.size.with_noun("arrival", "arrivals")}, "
    + "with {ledger.leftovers().size.with_commas()} left over{note}\n"
}

fn crowding_caution(run: Run) -> Text {
  length = (run.last - run.first + 1).with_noun("minute", "minutes")
  start = time.format_ms(Moment.from_seconds(60 * run.first))
  "  caution   quakes may be missing for {length} from {start}, with too many arrivals to sort"
}

// Returns a line for each run of crowded minutes, without its line ending.
pub fn crowding_cautions(survey: Survey, ledger: Ledger) -> List<Text> {
  spec runs = crowded_runs(survey.network, ledger)
  claim result.size == runs.size and every i, run in runs { result[i] == crowding_caution(run) }

  crowded_runs(survey.network, ledger).map(run => crowding_caution(run))
}

// What comes before the sections.
fn preface(survey: Survey, ledger: Ledger) -> Text {
  claim if crowding_cautions(survey, ledger) returns lines {
    result == headline(survey, ledger).bytes + lines.flat_map(line => "{line}\n".bytes)
  }

  var text = headline(survey, ledger)
  for line in crowding_cautions(survey, ledger) { text += "{line}\n" }
  text
}

// A part of the catalog. Its members are positions in the ledger.
data Section { heading: Text, members: List<Size> }

fn sections(survey: Survey, ledger: Ledger, linking: Linking, min_leg: LegSize) -> List<Section> {
  // Each quake is in the catalog once.
  claim every index in 0..ledger.quakes.size {
    result.sum(section => section.members.count(member => member == index)) == 1
  }

  // The swarms are those that were grouped without regard to legs.
  claim every number, members in group(all_origins(ledger), linking).swarms {
    number < result.size and result[number].members == members
  }

  // `--quakes` has the same swarms, with the same numbers.
  claim every number, legs in group_and_divide(ledger, linking, min_leg).swarms {
    number < result.size and result[number].members == legs.flat_map(leg => leg)
  }

  grouping = group_and_divide(ledger, linking, min_leg)
  spec undivided = group(all_origins(ledger), linking)
  var parts = List<Section>()
  for number, legs in grouping.swarms {
    invariant every index in 0..ledger.quakes.size {
      parts.sum(section => section.members.count(member => member == index))
        == undivided.swarms[..number].sum(swarm => swarm.count(member => member == index))
    }

    members = legs.flat_map(leg => leg)
    parts.push(Section {
      heading: "Swarm {number + 1}: {describe_swarm(survey, ledger, members, legs)}",
      members,
    })
  }

  if not grouping.isolated.is_empty() {
    heading = "In no swarm: {grouping.isolated.size.with_noun("quake", "quakes")}"
    parts.push(Section { heading, members: grouping.isolated })
  }

  parts
}

fn section_text(survey: Survey, ledger: Ledger, section: Section) -> Text {
  claim result.ends_with(quake_table(survey, ledger, section.members))

  "\n{section.heading}\n{quake_table(survey, ledger, section.members)}"
}

pub fn catalog(survey: Survey, ledger: Ledger, linking: Linking, min_leg: LegSize) -> Text {
  // The text is the preface, each section once and in order, and nothing else.
  claim if sections(survey, ledger, linking, min_leg) returns all {
    if every section in all { section_text(survey, ledger, section) returns _ } {
      result
        == preface(survey, ledger).bytes
          + all.flat_map(section => section_text(survey, ledger, section).bytes)
    }
  }

  var text = preface(survey, ledger)
  for section in sections(survey, ledger, linking, min_leg) {
    text += section_text(survey, ledger, section)
  }

  text
}

const assignment_columns: List<Text> = ["station", "wave", "time", "quake", "residual_s"]

// A leftover has no quake and no residual.
fn assignment_row(survey: Survey, ledger: Ledger, id: ArrivalId) -> List<Text> {
  require id < ledger.arrivals.size
  spec given = ledger.arrivals[id]
  claim result.size == 5
  claim result[0] == survey.network.stations[given.station].name
    and result[1] == given.wave.letter
    and result[2] == time.format(given.time)
  claim every index, quake in ledger.quakes {
    if quake.picks.has(id) { result[3] == "{index + 1}" }
  }

  claim if every quake in ledger.quakes { not quake.picks.has(id) } { result[3] == "" }

  arrival = ledger.arrivals[id]
  station = survey.network.stations[arrival.station]
  var row: List<Text> = [station.name, arrival.wave.letter, time.format(arrival.time), "", ""]
  if ledger.owners[id] is some(index) {
    residual = survey.network.residual(ledger.quakes[index].origin, arrival)
    row[3] = "{index + 1}"
    row[4] = fixed(residual.float_seconds(), 3)
  }

  row
}

spec fn csv_line(cells: [Text]) -> [u8] { csv.format_row(cells, cells.size, ',') + "\n" }

// Returns CSV with a row for each arrival.
pub fn assignments(survey: Survey, ledger: Ledger) -> Text {
  // The text is the header, each arrival's row once and in order, and nothing else.
  claim if every id in 0..ledger.arrivals.size { assignment_row(survey, ledger, id) returns _ } {
    result
      == csv_line(assignment_columns) + range_list(0, ledger.arrivals.size)
        .flat_map(id => csv_line(assignment_row(survey, ledger, id)))
  }

  var writer = csv.Writer.for_programs(',', line_ending: :lf)
  writer.write_row(assignment_columns)
  for id in 0..ledger.arrivals.size {
    invariant writer.pending_text()
      == csv_line(assignment_columns)
        + range_list(0, id).flat_map(done => csv_line(assignment_row(survey, ledger, done)))
    invariant not writer.escapes_formulas()
      and writer.separator_byte() == ','
      and writer.row_ending() == :lf

    writer.write_row(assignment_row(survey, ledger, id))
  }

  writer.take_text()
}

// A quake's swarm, and its leg in that swarm. Both count from 0.
data Membership { swarm: Size, leg: Size }

// Each quake that's given a swarm and a leg is in that leg.
spec fn are_right(found: [Membership?], swarms: [Legs]) -> Bool {
  every index, membership in found {
    if membership is some(within) {
      within.swarm < swarms.size
        and within.leg < swarms[within.swarm].size
        and swarms[within.swarm][within.leg].has(index)
    }
  }
}

spec fn are_covered(found: [Membership?], legs: [List<Size>]) -> Bool {
  every leg in legs {
    every index in leg { index < found.size and found[index] is not none }
  }
}

// Returns one for each of `count` quakes, which is none if it's in no swarm.
fn memberships(count: Size, swarms: [Legs]) -> List<Membership?> {
  claim result.size == count and are_right(result, swarms)
  claim every legs in swarms { are_covered(result, legs) }

  var found: List<Membership?> = List.filled(count, none)
  for swarm, legs in swarms {
    for leg, members in legs {
      for index in members { found[index] = Membership { swarm, leg } }
    }
  }

  found
}

const quake_columns: List<Text> = [
  "quake", "time", "east_km", "north_km", "depth_km", "stations", "arrivals", "rms_s", "at_edge",
  "in_line", "swarm", "leg",
]

fn quake_csv_row(
  survey: Survey,
  ledger: Ledger,
  index: Size,
  membership: Membership?,
) -> List<Text> {
  require index < ledger.quakes.size
  claim result.size == 12 and result[..8] == quake_cells(survey, ledger, index)
  claim match membership {
    some(within) => result[10] == "{within.swarm + 1}" and result[11] == "{within.leg + 1}"
    none => result[10] == "" and result[11] == ""
  }

  quake = ledger.quakes[index]
  marks = [quake.is_at_edge, is_in_line(survey, ledger, quake)].map(is_marked => "{Int(is_marked)}")
  swarm_and_leg: List<Text> = match membership {
    some(within) => ["{within.swarm + 1}", "{within.leg + 1}"]
    none => ["", ""]
  }

  quake_cells(survey, ledger, index) + marks + swarm_and_leg
}

// Returns CSV with a row for each quake.
pub fn quakes_csv(survey: Survey, ledger: Ledger, linking: Linking, min_leg: LegSize) -> Text {
  // The text is the header, each quake's row once and in order, and nothing else.
  claim if memberships(
    ledger.quakes.size,
    group_and_divide(ledger, linking, min_leg).swarms,
  ) returns all {
    if every index in 0..ledger.quakes.size {
      quake_csv_row(survey, ledger, index, all[index]) returns _
    } {
      result
        == csv_line(quake_columns) + range_list(0, ledger.quakes.size)
          .flat_map(index => csv_line(quake_csv_row(survey, ledger, index, all[index])))
    }
  }

  found = memberships(ledger.quakes.size, group_and_divide(ledger, linking, min_leg).swarms)
  var writer = csv.Writer.for_programs(',', line_ending: :lf)
  writer.write_row(quake_columns)
  for index in 0..ledger.quakes.size {
    invariant writer.pending_text()
      == csv_line(quake_columns) + range_list(0, index)
        .flat_map(done => csv_line(quake_csv_row(survey, ledger, done, found[done])))
    invariant not writer.escapes_formulas()
      and writer.separator_byte() == ','
      and writer.row_ending() == :lf

    writer.write_row(quake_csv_row(survey, ledger, index, found[index]))
  }

  writer.take_text()
}
