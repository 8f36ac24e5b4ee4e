// The terms that say what a survey, and each way to plant an error, can be relied on for.
part of surveys

pub spec fn can_take_errors(truth: [Count]) -> Bool {
  has_bins_together(truth) and every count in truth { count.dies >= 0 }
}

pub spec fn is_named(truth: [Count], line: Int, request: Request) -> Bool {
  0 <= line < truth.size and request.names(truth[line].place)
}

pub spec fn row_of(count: Count, error: Planted) -> KeyEntry {
  KeyEntry { place: count.place, true_count: count.dies, error }
}

// Whether these changes make one mistake of this kind on a line, and touch only true counts.
spec fn is_way_to_plant(summary: Summary, kind: Kind, line: Int, changes: [Change]) -> Bool {
  if changes.size != (if kind.takes_two_bins { 2 } else { 1 }) { return false }
  if not every change in changes {
    0 <= change.line < summary.truth.size
      and summary.errors[change.line] is none
      and change.reported >= 0
  } {
    return false
  }

  rows = changes.map(change => row_of(summary.truth[change.line], Planted {
    number: 0,
    kind,
    reported: change.reported,
  }))

  first = rows[0]
  last = rows[rows.size - 1]
  changes[0].line == line
    and kind.explains(first.true_count, last.true_count, first.error.reported)
    and (changes.size == 1 or are_a_pair(first, last))
}

spec fn Candidates.are_for(self, requests: [Request], truth: [Count]) -> Bool {
  0 <= @request < requests.size
    and @first_number == first_number_of(requests, @request)
    and every line in @lines { is_named(truth, line, requests[@request]) }
}

// Whether each request has its candidates once, in any order.
spec fn are_candidates_for(all: [Candidates], requests: [Request], truth: [Count]) -> Bool {
  (every candidates in all { candidates.are_for(requests, truth) })
    and (every at in 0..requests.size {
      any candidates in all { candidates.request == at }
    })
    and all.all_distinct(candidates => candidates.request)
}
