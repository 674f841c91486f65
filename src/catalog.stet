// Lays out the catalog: its first lines, then each swarm, and then the quakes that are in none.
import unicode
import ./cells { is_in_line, quake_cells }
import ./crowded { crowded_minute_cautions }
import ./drift_text { describe_swarm }
import ./ledger { Ledger }
import ./legs { LegSize }
import ./survey { Survey }
import ./swarms { Linking, all_origins, group, group_and_divide }

// The last cell has the quake's marks in words, and is blank if it has none.
fn table_row(survey: Survey, ledger: Ledger, index: Size) -> List<Text> {
  require index < ledger.quakes.size
  claim result.size == 9 and result[..8] == quake_cells(survey, ledger, index)

  quake = ledger.quakes[index]
  var marks = List<Str>()
  if quake.is_at_edge { marks.push("at edge") }
  if is_in_line(survey, ledger, quake) { marks.push("in line") }
  quake_cells(survey, ledger, index) + [marks.join(", ")]
}

// Returns a table of the quakes at these positions in the ledger.
fn quake_table(survey: Survey, ledger: Ledger, members: [Size]) -> Text {
  claim before unicode.format_table(rows, _) {
    rows.size == 1 + members.size
      and every i, member in members { rows[i + 1] == table_row(survey, ledger, member) }
  }

  claim last unicode.format_table returned text and result == text

  header: List<Text> = [
    "quake", "origin time", "east km", "north km", "depth km", "stations", "arrivals", "rms s",
  ]
  rows = [header] + members.map(member => table_row(survey, ledger, member))
  unicode.format_table(rows, [:right, :left, :right, :right, :right, :right, :right, :right])
}

fn headline(survey: Survey, ledger: Ledger) -> Text {
  glitches = ledger.arrivals.count(arrival => survey.network.is_glitch(arrival))
  repeats = ledger.arrivals.count(arrival => arrival.is_repeat_trigger)
  var reasons = List<Text>()
  if glitches > 0 {
    reasons.push("{glitches.with_commas()} from offline stations")
  }

  if repeats > 0 {
    reasons.push(repeats.with_noun("repeat trigger", "repeat triggers"))
  }

  note = if reasons.is_empty() { "" } else { " ({reasons.join(", ")})" }
  "{ledger.quakes.size.with_noun("quake", "quakes")} from "
    + "{ledger.arrivals.size.with_noun("arrival", "arrivals")}, "
    + "with {ledger.leftovers().size.with_commas()} left over{note}\n"
}

// What comes before the sections.
fn preface(survey: Survey, ledger: Ledger) -> Text {
  claim if crowded_minute_cautions(survey.network, ledger) returns lines {
    result == headline(survey, ledger).bytes + lines.flat_map(line => "{line}\n".bytes)
  }

  var text = headline(survey, ledger)
  for line in crowded_minute_cautions(survey.network, ledger) { text += "{line}\n" }
  text
}

// A part of the catalog. Its members are positions in the ledger.
data Section { heading: Text, members: List<Size> }

fn sections(survey: Survey, ledger: Ledger, linking: Linking, min_leg: LegSize) -> List<Section> {
  // Each quake is in the catalog once.
  claim every index in 0..ledger.quakes.size {
    result.sum(section => section.members.count(member => member == index)) == 1
  }

  // The swarms are those that were grouped without regard to legs.
  claim every number, members in group(all_origins(ledger), linking).swarms {
    number < result.size and result[number].members == members
  }

  // `--quakes` has the same swarms, with the same numbers.
  claim every number, legs in group_and_divide(ledger, linking, min_leg).swarms {
    number < result.size and result[number].members == legs.flat_map(leg => leg)
  }

  grouping = group_and_divide(ledger, linking, min_leg)
  spec undivided = group(all_origins(ledger), linking)
  var parts = List<Section>()
  for number, legs in grouping.swarms {
    invariant every index in 0..ledger.quakes.size {
      parts.sum(section => section.members.count(member => member == index))
        == undivided.swarms[..number].sum(swarm => swarm.count(member => member == index))
    }

    members = legs.flat_map(leg => leg)
    parts.push(Section {
      heading: "Swarm {number + 1}: {describe_swarm(survey, ledger, members, legs)}",
      members,
    })
  }

  if not grouping.isolated.is_empty() {
    heading = "In no swarm: {grouping.isolated.size.with_noun("quake", "quakes")}"
    parts.push(Section { heading, members: grouping.isolated })
  }

  parts
}

fn section_text(survey: Survey, ledger: Ledger, section: Section) -> Text {
  claim result.ends_with(quake_table(survey, ledger, section.members))

  "\n{section.heading}\n{quake_table(survey, ledger, section.members)}"
}

pub fn catalog(survey: Survey, ledger: Ledger, linking: Linking, min_leg: LegSize) -> Text {
  // The text is the preface, each section once and in order, and nothing else.
  claim if sections(survey, ledger, linking, min_leg) returns all {
    if every section in all { section_text(survey, ledger, section) returns _ } {
      result
        == preface(survey, ledger).bytes
          + all.flat_map(section => section_text(survey, ledger, section).bytes)
    }
  }

  var text = preface(survey, ledger)
  for section in sections(survey, ledger, linking, min_leg) {
    text += section_text(survey, ledger, section)
  }

  text
}
