// Carries each error into the totals above it, as a tester does when it adds up its own counts.
import ./counts { Place }
import ./summaries { KeyEntry, Planted, Summary }

// How far errors move a total, and the lowest of their numbers.
data Shift { dies: Int, number: Int }

// Its wafer's, the lot's for its zone, and the lot's for all zones.
fn totals_above(place: Place) -> [Place; 3] {
  [
    Place { ..place, zone: none },
    Place { ..place, wafer: none },
    Place { ..place, wafer: none, zone: none },
  ]
}

// Has each total that an error reaches.
fn shifts_from(key: [KeyEntry]) -> Map<Place, Shift> {
  var shifts = Map<Place, Shift>()
  for entry in key {
    for total in totals_above(entry.place) {
      edit shift = shifts.get_or_insert(total, Shift { dies: 0, number: entry.error.number })
      shift.dies += entry.error.reported - entry.true_count
      shift.number = min(shift.number, entry.error.number)
    }
  }

  shifts
}

// No error may have been planted in a total.
pub fn carry(edit summary: Summary) {
  shifts = shifts_from(summary.key())
  for line in 0..summary.truth.size {
    count = summary.truth[line]
    shift = shifts.get(count.place) else continue

    // Errors that cancel out leave their total right, and the key lists no count that's right.
    if shift.dies == 0 { continue }
    reported = count.dies + shift.dies
    summary.misreport(line, Planted { number: shift.number, kind: none, reported })
  }
}
