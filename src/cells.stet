// What's printed of one quake, which is the same in the catalog and in CSV. Quakes are numbered
// from 1, in the ledger's order, which is by time.
import time
import ./layout { are_in_line }
import ./ledger { Ledger, Quake, stations_of }
import ./survey { Survey }

// A small negative number would otherwise print as -0.00.
pub fn fixed(number: F64, places: u8) -> Text {
  require places <= 15

  (number.round_to(places) + 0.0).to_fixed(places)
}

fn rms_residual(survey: Survey, ledger: Ledger, quake: Quake) -> F64 {
  squares = quake.picks.sum(id => {
    survey.network.residual(quake.origin, ledger.arrivals[id]).float_seconds().powi(2)
  })

  (squares / F64(quake.picks.size)).sqrt()
}

// Only the stations that gave a quake its arrivals count.
pub fn is_in_line(survey: Survey, ledger: Ledger, quake: Quake) -> Bool {
  heard = stations_of(ledger.arrivals, quake.picks)
  are_in_line(heard.map(station => survey.network.stations[station].position))
}

// Returns the cells that begin a quake's row. `index` is its position in the ledger.
pub fn quake_cells(survey: Survey, ledger: Ledger, index: Size) -> List<Text> {
  require index < ledger.quakes.size
  spec listed = ledger.quakes[index]
  claim result.size == 8
    and result[0] == "{index + 1}"
    and result[1] == time.format_ms(listed.origin.time)
  claim result[5] == "{stations_of(ledger.arrivals, listed.picks).size}"
    and result[6] == "{listed.picks.size}"

  quake = ledger.quakes[index]
  position = quake.origin.position
  [
    "{index + 1}",
    time.format_ms(quake.origin.time),
    fixed(position.x, 2),
    fixed(position.y, 2),
    fixed(position.z, 2),
    "{stations_of(ledger.arrivals, quake.picks).size}",
    "{quake.picks.size}",
    fixed(rms_residual(survey, ledger, quake), 3),
  ]
}
