// The terms that say what carrying does to a summary's lines, and a lemma about its key.
part of carrying

pub spec fn has_true_totals(summary: Summary) -> Bool {
  every line, count in summary.truth {
    if count.place.is_total() { summary.errors[line] is none }
  }
}

// Whether a line has an error, and is under a total.
spec fn reaches(summary: Summary, line: Int, total: Place) -> Bool {
  0 <= line < summary.truth.size
    and summary.errors[line] is not none
    and summary.truth[line].place.is_under(total)
}

// Whether this is the lowest number of the errors that reach a total from the lines before `end`.
spec fn is_lowest_under(summary: Summary, end: Int, total: Place, number: Int) -> Bool {
  (any line in 0..end {
    reaches(summary, line, total) and summary.errors[line]?.number == number
  })
    and every line in 0..end {
      if reaches(summary, line, total) and summary.errors[line] is some(error) {
        number <= error.number
      }
    }
}

spec fn is_added(before: Shift?, error: Shift, after: Shift?) -> Bool {
  had = before else return after == error
  after is some(now)
    and now.dies == had.dies + error.dies
    and now.number == min(had.number, error.number)
}

// Whether these are the shifts from the errors on the lines before `end`.
spec fn are_shifts(shifts: Map<Place, Shift>, summary: Summary, end: Int) -> Bool {
  0 <= end <= summary.truth.size and every total: Place {
    moved = sum_under(summary.reported()[..end], total) - sum_under(summary.truth[..end], total)
    if shifts.get(total) is some(shift) {
      shift.dies == moved and is_lowest_under(summary, end, total, shift.number)
    } else {
      moved == 0 and every line in 0..end { not reaches(summary, line, total) }
    }
  }
}

// Whether all that has changed is that true totals got carried errors.
pub spec fn is_carried_from(before: Summary, after: Summary) -> Bool {
  after.truth == before.truth and every line, count in before.truth {
    after.errors[line] == before.errors[line]
      or (count.place.is_total()
        and before.errors[line] is none
        and after.errors[line] is some(error)
        and error.kind is none
        and is_lowest_under(before, before.truth.size, count.place, error.number))
  }
}

pub proof fn key_has_what_was_carried(before: Summary, after: Summary, key: [KeyEntry]) {
  require has_true_totals(before), is_carried_from(before, after), after.has_key(key)
  claim every row in key {
    if row.place.is_total() { row.is_carried() and has_lowest_number(key, row) }
  }
}
