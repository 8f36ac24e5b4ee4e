// Carries each error into the totals above it, as a tester does when it adds up its own counts.
import ./counts { Place, adds_up, sum_under }
import ./summaries { KeyEntry, Planted, Summary }

part proofs/carrying

// Whether a row is for a total, and has the lowest number of the key's errors that reach it.
pub spec fn has_lowest_number(key: [KeyEntry], total: KeyEntry) -> Bool {
  (any row in key {
    row.place.is_under(total.place) and row.error.number == total.error.number
  })
    and every row in key {
      if row.place.is_under(total.place) { total.error.number <= row.error.number }
    }
}

// How far errors move a total, and the lowest of their numbers.
data Shift { dies: Int, number: Int }

// Its wafer's, the lot's for its zone, and the lot's for all zones.
fn totals_above(place: Place) -> [Place; 3] {
  [
    Place { ..place, zone: none },
    Place { ..place, wafer: none },
    Place { ..place, wafer: none, zone: none },
  ]
}

// Adds one error to the totals above its place.
fn shift_totals(edit shifts: Map<Place, Shift>, place: Place, error: Shift) {
  proved require not place.is_total()
  claim every total: Place {
    had = (old shifts).get(total)
    if place.is_under(total) {
      is_added(had, error, shifts.get(total))
    } else {
      shifts.get(total) == had
    }
  }

  for total in totals_above(place) {
    edit shift = shifts.get_or_insert(total, Shift { dies: 0, number: error.number })
    shift.dies += error.dies
    shift.number = min(shift.number, error.number)
  }
}

// Has each total that an error reaches.
fn shifts_in(summary: Summary) -> Map<Place, Shift> {
  proved require has_true_totals(summary)
  claim are_shifts(result, summary, summary.truth.size)

  var shifts = Map<Place, Shift>()
  for line, count in summary.truth {
    invariant are_shifts(shifts, summary, line)

    error = summary.errors[line] else continue
    shift = Shift { dies: error.reported - count.dies, number: error.number }
    shift_totals(edit shifts, count.place, shift)
  }

  shifts
}

pub fn carry(edit summary: Summary) {
  proved require has_true_totals(summary), adds_up(summary.truth)
  proved require every count in summary.truth { count.dies >= 0 }
  claim is_carried_from(old summary, summary) and adds_up(summary.reported())

  spec before = summary
  shifts = shifts_in(summary)
  for line in 0..summary.truth.size {
    invariant is_carried_from(before, summary)
    invariant every later in line..summary.truth.size {
      summary.errors[later] == before.errors[later]
    }

    invariant every done in 0..line {
      place = summary.truth[done].place
      if place.is_total() {
        summary.reported()[done].dies == sum_under(before.reported(), place)
      }
    }

    count = summary.truth[line]
    shift = shifts.get(count.place) else continue

    // Errors that cancel out leave their total right, and the key lists no count that's right.
    if shift.dies == 0 { continue }
    reported = count.dies + shift.dies
    summary.misreport(line, Planted { number: shift.number, kind: none, reported })
  }
}
