// The terms and lemmas that show that planting gives just the requested errors. They speak of a
// summary's lines, and the last lemma carries that over to its key.
part of planting

spec fn has_number(summary: Summary, line: Int, number: Int) -> Bool {
  summary.errors.get(line) is some(some(error)) and error.number == number
}

spec fn uses_number(summary: Summary, number: Int) -> Bool {
  any line in 0..summary.truth.size { has_number(summary, line, number) }
}

// Whether all that has changed is that true counts got errors, with numbers in `from..to`.
spec fn adds_only(before: Summary, after: Summary, from: Int, to: Int) -> Bool {
  after.truth == before.truth and every line in 0..before.truth.size {
    after.errors[line] == before.errors[line]
      or (before.errors[line] is none
        and after.errors[line] is some(error)
        and from <= error.number < to)
  }
}

// Whether an error that a request asks for is on these lines, and no other line has its number.
spec fn is_planted_on(
  summary: Summary,
  number: Int,
  request: Request,
  first: Int,
  second: Int,
) -> Bool {
  0 <= first < summary.truth.size
    and 0 <= second < summary.truth.size
    and summary.errors[first] is some(first_error)
    and summary.errors[second] is some(second_error)
    and request.is_met_by(
      row_of(summary.truth[first], first_error),
      row_of(summary.truth[second], second_error),
    )
    and every line in 0..summary.truth.size {
      has_number(summary, line, number) == (line == first or line == second)
    }
}

spec fn is_planted(summary: Summary, number: Int, request: Request) -> Bool {
  any first in 0..summary.truth.size {
    any second in 0..summary.truth.size { is_planted_on(summary, number, request, first, second) }
  }
}

spec fn is_number_of(requests: [Request], at: Int, number: Int) -> Bool {
  0 <= at < requests.size and 0 <= number - first_number_of(requests, at) < requests[at].times
}

spec fn is_request_planted(summary: Summary, requests: [Request], at: Int) -> Bool {
  if not 0 <= at < requests.size { return false }
  first = first_number_of(requests, at)
  every number in first..first + requests[at].times { is_planted(summary, number, requests[at]) }
}

pub spec fn are_all_planted(summary: Summary, requests: [Request]) -> Bool {
  (every error in summary.errors {
    if error is some(planted) { 1 <= planted.number <= error_count(requests) }
  }) and every at in 0..requests.size { is_request_planted(summary, requests, at) }
}

proof fn errors_stay_planted(
  before: Summary,
  after: Summary,
  from: Int,
  to: Int,
  number: Int,
  request: Request,
) {
  require adds_only(before, after, from, to), not (from <= number < to)
  claim if is_planted(before, number, request) { is_planted(after, number, request) }
}

// Planting the request at `next` leaves the one at `done` as it was.
proof fn requests_stay_planted(
  before: Summary,
  after: Summary,
  requests: [Request],
  next: Int,
  done: Int,
) {
  require 0 <= next < requests.size, done != next, is_request_planted(before, requests, done)

  spec from = first_number_of(requests, next)
  spec to = from + requests[next].times

  require adds_only(before, after, from, to)

  claim is_request_planted(after, requests, done)

  first = first_number_of(requests, done)
  prove every number in first..first + requests[done].times {
    is_planted(after, number, requests[done])
  } by {
    errors_stay_planted(before, after, from, to, number, requests[done])
  }
}

proof fn each_number_has_a_request(requests: [Request], end: Int, number: Int) {
  require 0 <= end <= requests.size, 1 <= number <= error_count(requests[..end])
  claim any at in 0..end { is_number_of(requests, at, number) }

  if number <= error_count(requests[..end - 1]) {
    each_number_has_a_request(requests, end - 1, number)
  }
}

// Whether any error on a line has a kind, and is in a total only if some request is for totals.
spec fn is_requested(summary: Summary, requests: [Request], line: Int) -> Bool {
  0 <= line < summary.truth.size
    and if summary.errors[line] is some(error) {
      error.kind is not none
        and (not summary.truth[line].place.is_total()
          or any request in requests { request.is_for_totals() })
    } else {
      true
    }
}

proof fn error_is_requested(summary: Summary, requests: [Request], line: Int) {
  require are_all_planted(summary, requests), 0 <= line < summary.truth.size
  claim is_requested(summary, requests, line)

  if summary.errors[line] is some(error) {
    each_number_has_a_request(requests, requests.size, error.number)
    prove has_number(summary, line, error.number)
  }
}

pub proof fn nothing_is_carried_yet(summary: Summary, requests: [Request]) {
  require are_all_planted(summary, requests)
  claim every error in summary.errors {
    if error is some(planted) { planted.kind is not none }
  }

  claim has_true_totals(summary) or any request in requests { request.is_for_totals() }

  prove every line in 0..summary.truth.size { is_requested(summary, requests, line) } by {
    error_is_requested(summary, requests, line)
  }
}

proof fn key_has_error(
  summary: Summary,
  carried: Summary,
  key: [KeyEntry],
  number: Int,
  request: Request,
) {
  require is_carried_from(summary, carried),
    carried.has_key(key),
    is_planted(summary, number, request)
  claim has_error(key, number, request)

  // The error's lines are rows of the key, and only carried rows share its number.
  prove every i in 0..summary.truth.size {
    every j in 0..summary.truth.size {
      if is_planted_on(summary, number, request, i, j) { has_error(key, number, request) }
    }
  } by {
    if summary.errors[i] is some(first_error) and summary.errors[j] is some(second_error) {
      first = row_of(summary.truth[i], first_error)
      second = row_of(summary.truth[j], second_error)
      prove key.has(first) and key.has(second)
      prove every row in key {
        (row.error.number == number and not row.is_carried()) == (row == first or row == second)
      }
    }
  }
}

pub proof fn key_has_what_was_planted(
  summary: Summary,
  carried: Summary,
  key: [KeyEntry],
  requests: [Request],
) {
  require is_carried_from(summary, carried),
    carried.has_key(key),
    are_all_planted(summary, requests)
  claim has_just_the_errors(key, requests)

  prove every at in 0..requests.size {
    every number in first_number_of(requests, at)
        ..first_number_of(requests, at) + requests[at].times {
      has_error(key, number, requests[at])
    }
  } by {
    key_has_error(summary, carried, key, number, requests[at])
  }
}
