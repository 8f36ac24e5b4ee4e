// Plants errors at random on the lines that a survey offers. attempts.stet decides what to offer.
import random
import ./carrying { has_true_totals, is_carried_from }
import ./requests { Request, error_count, first_number_of, has_error, has_just_the_errors }
import ./summaries { KeyEntry, Planted, Summary }
import ./surveys { Candidates, Survey, can_take_errors, is_named, last_line, row_of, ways_to_plant }

part proofs/planting

// One try ran out of lines. Chance decides where that happens, so this blames no request.
data Stuck {}

// Plants one of a request's errors on a line, or returns false if there's no way to.
fn plant_one(
  edit summary: Summary,
  request: Request,
  number: Int,
  line: Int,
  partner: Int?,
  edit rng: random.Rng,
) -> Bool {
  proved require can_take_errors(summary.truth), is_named(summary.truth, line, request)
  proved require not uses_number(summary, number)
  claim adds_only(old summary, summary, number, number + Int(result))
  claim if result { is_planted(summary, number, request) }

  ways = ways_to_plant(summary, request.kind, line)
    .filter(way => partner is none or partner == last_line(way))
  changes = rng.choice(ways) else return false
  summary.misreport(line, Planted { number, kind: request.kind, reported: changes[0].reported })
  if changes.get(1) is some(change) {
    summary.misreport(change.line, Planted {
      number,
      kind: request.kind,
      reported: change.reported,
    })
  }

  prove is_planted_on(summary, number, request, line, last_line(changes))
  true
}

// Plants all of a request's errors, each on one of its lines, or else fails.
fn plant_request(
  edit summary: Summary,
  request: Request,
  candidates: Candidates,
  edit rng: random.Rng,
) {
  spec first = candidates.first_number
  proved require can_take_errors(summary.truth)
  proved require every line in candidates.lines { is_named(summary.truth, line, request) }
  proved require every number in first..first + request.times { not uses_number(summary, number) }
  claim if succeeds {
    adds_only(old summary, summary, first, first + request.times)
  }

  claim if succeeds {
    every number in first..first + request.times { is_planted(summary, number, request) }
  }

  var lines = copy candidates.lines, done = 0
  rng.shuffle(edit lines)
  while done < request.times {
    invariant 0 <= done <= request.times and adds_only(old summary, summary, first, first + done)
    invariant every line in lines { is_named(summary.truth, line, request) }
    invariant every number in first..first + done { is_planted(summary, number, request) }

    line = lines.pop() else fail Stuck {}
    next = candidates.first_number + done
    spec before = summary
    if plant_one(edit summary, request, next, line, candidates.partners.get(line), edit rng) {
      done += 1
    }

    prove every number in first..next { is_planted(summary, number, request) } by {
      errors_stay_planted(before, summary, next, next + 1, number, request)
    }
  }
}

// Lets each request choose its lines in turn, and fails if one is left with too few.
pub fn try_planting(survey: Survey, edit rng: random.Rng) -> Summary {
  claim if survey.requests.is_empty() { succeeds }
  claim if succeeds {
    result.truth == survey.truthful.truth and are_all_planted(result, survey.requests)
  }

  requests = survey.requests
  all_candidates = survey.all_candidates
  var summary = copy survey.truthful
  for at, candidates in all_candidates {
    invariant every error in summary.errors {
      if error is some(planted) {
        any earlier in all_candidates[..at] {
          is_number_of(requests, earlier.request, planted.number)
        }
      }
    }

    invariant every earlier in all_candidates[..at] {
      is_request_planted(summary, requests, earlier.request)
    }

    spec before = summary
    plant_request(edit summary, requests[candidates.request], candidates, edit rng)
    prove every earlier in all_candidates[..at] {
      is_request_planted(summary, requests, earlier.request)
    } by {
      requests_stay_planted(before, summary, requests, candidates.request, earlier.request)
    }
  }

  summary
}
