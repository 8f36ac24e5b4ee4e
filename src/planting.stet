// Chooses where the requested errors go.
import random
import ./arrangements
import ./bins { Bin }
import ./carrying { has_true_totals, is_carried_from }
import ./clashes { Demands }
import ./counts { Count, has_bins_together }
import ./merging { SharedSpots }
import ./mistakes { Kind }
import ./requests {
  NoRoom, Request, are_a_pair, error_count, first_number_of, has_error, has_just_the_errors,
}
import ./spots { Group, Spot }
import ./summaries { KeyEntry, Planted, Summary }

part proofs/planting

// One try ran out of lines. Chance decides where that happens, so this blames no request.
data Stuck {}

data Change { line: Int, reported: Int }

fn last_line(changes: [Change]) -> Int { changes[changes.size - 1].line }

// Returns each way to make this mistake on a line, that touches only counts that are still true.
fn ways_to_plant(summary: Summary, kind: Kind, line: Int) -> List<List<Change>> {
  proved require 0 <= line < summary.truth.size, can_take_errors(summary.truth)
  claim every way in result { is_way_to_plant(summary, kind, line, way) }

  if summary.errors[line] is not none { return [] }
  count = summary.truth[line]
  if not kind.takes_two_bins {
    return kind.wrong_counts(count.dies, 0).map(reported => [Change { line, reported }].list())
  }

  var ways = List<List<Change>>()
  for bin in Bin.all {
    partner = Group.of(line).line_for(bin)
    if partner == line or summary.errors[partner] is not none { continue }
    other = summary.truth[partner].dies
    for reported in kind.wrong_counts(count.dies, other) {
      // The second bin gains what the first loses, so their total is still right.
      ways.push([
        Change { line, reported },
        Change { line: partner, reported: other + count.dies - reported },
      ])
    }
  }

  ways
}

// The lines that could take a request's mistake if it were the only one. Once an arrangement is
// settled, they're just its own, and `partners` has the second line that goes with each.
data Candidates {
  request: Int,
  lines: List<Int>,
  first_number: Int,
  partners: Map<Int, Int> = Map(),
}

// Plants one of a request's errors on a line, or returns false if there's no way to.
fn plant_one(
  edit summary: Summary,
  request: Request,
  number: Int,
  line: Int,
  partner: Int?,
  edit rng: random.Rng,
) -> Bool {
  proved require can_take_errors(summary.truth), is_named(summary.truth, line, request)
  proved require not uses_number(summary, number)
  claim adds_only(old summary, summary, number, number + Int(result))
  claim if result { is_planted(summary, number, request) }

  ways = ways_to_plant(summary, request.kind, line)
    .filter(way => partner is none or partner == last_line(way))
  changes = rng.choice(ways) else return false
  summary.misreport(line, Planted { number, kind: request.kind, reported: changes[0].reported })
  if changes.get(1) is some(change) {
    summary.misreport(change.line, Planted {
      number,
      kind: request.kind,
      reported: change.reported,
    })
  }

  prove is_planted_on(summary, number, request, line, last_line(changes))
  true
}

// Plants all of a request's errors, each on one of its lines, or else fails.
fn plant_request(
  edit summary: Summary,
  request: Request,
  candidates: Candidates,
  edit rng: random.Rng,
) {
  spec first = candidates.first_number
  proved require can_take_errors(summary.truth)
  proved require every line in candidates.lines { is_named(summary.truth, line, request) }
  proved require every number in first..first + request.times { not uses_number(summary, number) }
  claim if succeeds {
    adds_only(old summary, summary, first, first + request.times)
  }

  claim if succeeds {
    every number in first..first + request.times { is_planted(summary, number, request) }
  }

  var lines = copy candidates.lines, done = 0
  rng.shuffle(edit lines)
  while done < request.times {
    invariant 0 <= done <= request.times and adds_only(old summary, summary, first, first + done)
    invariant every line in lines { is_named(summary.truth, line, request) }
    invariant every number in first..first + done { is_planted(summary, number, request) }

    line = lines.pop() else fail Stuck {}
    next = candidates.first_number + done
    spec before = summary
    if plant_one(edit summary, request, next, line, candidates.partners.get(line), edit rng) {
      done += 1
    }

    prove every number in first..next { is_planted(summary, number, request) } by {
      errors_stay_planted(before, summary, next, next + 1, number, request)
    }
  }
}

fn try_planting(
  truthful: Summary,
  requests: [Request],
  all_candidates: [Candidates],
  edit rng: random.Rng,
) -> Summary {
  proved require can_take_errors(truthful.truth), every error in truthful.errors { error is none }
  proved require are_candidates_for(all_candidates, requests, truthful.truth)
  claim if all_candidates.is_empty() { succeeds }
  claim if succeeds {
    result.truth == truthful.truth and are_all_planted(result, requests)
  }

  var summary = copy truthful
  for at, candidates in all_candidates {
    invariant every error in summary.errors {
      if error is some(planted) {
        any earlier in all_candidates[..at] {
          is_number_of(requests, earlier.request, planted.number)
        }
      }
    }

    invariant every earlier in all_candidates[..at] {
      is_request_planted(summary, requests, earlier.request)
    }

    spec before = summary
    plant_request(edit summary, requests[candidates.request], candidates, edit rng)
    prove every earlier in all_candidates[..at] {
      is_request_planted(summary, requests, earlier.request)
    } by {
      requests_stay_planted(before, summary, requests, candidates.request, earlier.request)
    }
  }

  summary
}

// Returns each spot that one of a request's errors could take if it were the only one.
fn Candidates.spots(self, truthful: Summary, requests: [Request]) -> List<Spot> {
  proved require can_take_errors(truthful.truth), @are_for(requests, truthful.truth)

  var spots = List<Spot>()
  for line in @lines {
    for way in ways_to_plant(truthful, requests[@request].kind, line) {
      spots.push(Spot { request: @request, line, partner: last_line(way) })
    }
  }

  // The ways that differ only in what they report are next to each other.
  spots.dedup()
  spots
}

fn shared_spots(
  truthful: Summary,
  requests: [Request],
  all_candidates: [Candidates],
) -> SharedSpots {
  proved require can_take_errors(truthful.truth)
  proved require are_candidates_for(all_candidates, requests, truthful.truth)

  var shared = Map<Request, List<Spot>>()
  for candidates in all_candidates {
    request = requests[candidates.request].once()
    if shared.has(request) { continue }

    // A pair of lines takes the same room either way round, so one spot for it is enough.
    spots = candidates.spots(truthful, requests)
    shared[request] = Map.of(spots, spot => ((spot.group(), spot.lines()), spot)).values()
  }

  shared
}

// Returns the position of the first request that makes a plain clash with those before it.
// `all_candidates` has to be in the order of the requests.
fn first_plain_clash(truthful: Summary, requests: [Request], all_candidates: [Candidates]) -> Int? {
  proved require can_take_errors(truthful.truth)
  proved require are_candidates_for(all_candidates, requests, truthful.truth)
  claim if all_candidates.is_empty() { result is none }

  var demands = Demands.new(Set.of(truthful.truth.filter_map(count => count.place.wafer)).size)
  for candidates in all_candidates {
    request = requests[candidates.request]
    fits = demands.add_to_bin(request)
      and (request.wafers is :any_one
        or demands.add_to_group(request, candidates.spots(truthful, requests)))
    if not fits { return candidates.request }
  }

  none
}

// Refuses the request at `at`, which is known not to fit with those before it, unless one of those
// already finds no room.
fn refuse(
  at: Int,
  truthful: Summary,
  requests: [Request],
  all_candidates: [Candidates],
  edit rng: random.Rng,
) -> never {
  proved require can_take_errors(truthful.truth)
  proved require are_candidates_for(all_candidates, requests, truthful.truth)

  _ = merging.arrange(requests[..at], shared_spots(truthful, requests, all_candidates), edit rng)
  fail NoRoom { request: at }
}

// Returns the spots of an arrangement that fits every request, or else refuses the first request
// that finds no room with those before it.
fn arrange(
  truthful: Summary,
  requests: [Request],
  all_candidates: [Candidates],
  edit rng: random.Rng,
) -> List<Spot> {
  proved require can_take_errors(truthful.truth)
  proved require are_candidates_for(all_candidates, requests, truthful.truth)

  // Merged requests are cheaper to arrange, but kept seeds need whatever this search finds. So it
  // has to come first, with its spots in this order.
  var spots = List<Spot>()
  for candidates in all_candidates { spots.append(candidates.spots(truthful, requests)) }
  found = arrangements.find(spots, requests.map(request => request.need()), edit rng) catch _ {
    return merging.arrange(requests, shared_spots(truthful, requests, all_candidates), edit rng)
  }

  found else refuse(requests.size - 1, truthful, requests, all_candidates, edit rng)
}

fn Candidates.narrowed_to(self, spots: [Spot]) -> Candidates {
  claim result.request == @request and result.first_number == @first_number
  claim every line in result.lines { @lines.has(line) }

  partners =
    Map.of(spots.filter(spot => spot.request == @request), spot => (spot.line, spot.partner))
  Candidates { ..self, lines: @lines.filter(line => partners.has(line)), partners }
}

const attempts = 100

// Plants every requested error, with no two on one count, or else fails. They're numbered from 1,
// in the order of the requests.
pub fn plant(take truth: List<Count>, requests: [Request], edit rng: random.Rng) -> Summary {
  proved require can_take_errors(truth)
  claim if requests.is_empty() { succeeds }
  claim if succeeds { result.truth == truth and are_all_planted(result, requests) }

  truthful = Summary.new(truth)
  var all_candidates = List<Candidates>(), first_number = 1
  for at, request in requests {
    invariant first_number == first_number_of(requests, at) and all_candidates.size == at
    invariant every i, candidates in all_candidates {
      candidates.request == i and candidates.are_for(requests, truthful.truth)
    }

    var lines = List<Int>()
    for line, count in truthful.truth {
      if request.allows(count.place)
          and not ways_to_plant(truthful, request.kind, line).is_empty() {
        lines.push(line)
      }
    }

    if lines.size < request.times { fail NoRoom { request: at } }
    all_candidates.push(Candidates { request: at, lines, first_number })
    first_number += request.times
  }

  if first_plain_clash(truthful, requests, all_candidates) is some(at) {
    refuse(at, truthful, requests, all_candidates, edit rng)
  }

  // One request can take the only count that suits another. So those with the fewest lines to spare
  // choose first, and if one is still left out, they all choose again.
  all_candidates.sort_by(candidates => candidates.lines.size - requests[candidates.request].times)
  for _ in 0..attempts {
    return try_planting(truthful, requests, all_candidates, edit rng) catch _ { continue }
  }

  // Chance can miss every arrangement of a tight set, so search for one before refusing.
  spots = arrange(truthful, requests, all_candidates, edit rng)
  arranged = all_candidates.map(candidates => candidates.narrowed_to(spots))
  try_planting(truthful, requests, arranged, edit rng) catch _ {
    panic("an arrangement leaves each error its own lines")
  }
}
