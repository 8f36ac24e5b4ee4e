// Finds where each request's errors could go if it were the only one. spots.stet explains the
// terms.
import ./bins { Bin }
import ./counts { Count, has_bins_together }
import ./mistakes { Kind }
import ./requests { NoRoom, Request, are_a_pair, first_number_of }
import ./spots { Group, Need, Spot }
import ./summaries { KeyEntry, Planted, Summary }

part proofs/surveys

pub data Change { line: Int, reported: Int }

pub fn last_line(changes: [Change]) -> Int { changes[changes.size - 1].line }

// Returns each way to make this mistake on a line, that touches only counts that are still true.
pub fn ways_to_plant(summary: Summary, kind: Kind, line: Int) -> List<List<Change>> {
  proved require 0 <= line < summary.truth.size, can_take_errors(summary.truth)
  claim every way in result { is_way_to_plant(summary, kind, line, way) }

  if summary.errors[line] is not none { return [] }
  count = summary.truth[line]
  if not kind.takes_two_bins {
    return kind.wrong_counts(count.dies, 0).map(reported => [Change { line, reported }].list())
  }

  var ways = List<List<Change>>()
  for bin in Bin.all {
    partner = Group.of(line).line_for(bin)
    if partner == line or summary.errors[partner] is not none { continue }
    other = summary.truth[partner].dies
    for reported in kind.wrong_counts(count.dies, other) {
      // The second bin gains what the first loses, so their total is still right.
      ways.push([
        Change { line, reported },
        Change { line: partner, reported: other + count.dies - reported },
      ])
    }
  }

  ways
}

// The lines that could take a request's mistake if it were the only one. Once an arrangement is
// settled, they're just its own, and `partners` has the second line that goes with each.
pub data Candidates {
  request: Int,
  lines: List<Int>,
  first_number: Int,
  partners: Map<Int, Int> = Map(),
}

fn Candidates.narrowed_to(self, spots: [Spot]) -> Candidates {
  claim result.request == @request and result.first_number == @first_number
  claim every line in result.lines { @lines.has(line) }

  partners =
    Map.of(spots.filter(spot => spot.request == @request), spot => (spot.line, spot.partner))
  Candidates { ..self, lines: @lines.filter(line => partners.has(line)), partners }
}

// What every attempt to plant starts from: a summary with no errors, the requests, and the
// candidates of each. Requests choose their lines in the order of `all_candidates`.
pub type Survey {
  pub readonly truthful: Summary,
  pub readonly requests: List<Request>,
  pub readonly all_candidates: List<Candidates>,
}
  claim can_take_errors(@truthful.truth) and every error in @truthful.errors { error is none }
  claim are_candidates_for(@all_candidates, @requests, @truthful.truth)

// Refuses the first request that has fewer candidates than errors. The candidates start out in the
// order of the requests.
pub fn Survey.new(take truth: List<Count>, requests: [Request]) -> Survey {
  proved require can_take_errors(truth)
  claim if requests.is_empty() { succeeds }
  claim if succeeds {
    result.truthful.truth == truth and result.requests == requests
  }

  truthful = Summary.new(truth)
  var all_candidates = List<Candidates>(), first_number = 1
  for at, request in requests {
    invariant first_number == first_number_of(requests, at) and all_candidates.size == at
    invariant every i, candidates in all_candidates {
      candidates.request == i and candidates.are_for(requests, truthful.truth)
    }

    var lines = List<Int>()
    for line, count in truthful.truth {
      if request.allows(count.place)
          and not ways_to_plant(truthful, request.kind, line).is_empty() {
        lines.push(line)
      }
    }

    if lines.size < request.times { fail NoRoom { request: at } }
    all_candidates.push(Candidates { request: at, lines, first_number })
    first_number += request.times
  }

  Survey { truthful, requests, all_candidates }
}

// One request can take the only count that suits another, so those with the fewest lines to spare
// should choose first.
pub fn Survey.put_tightest_first(edit self) {
  claim @truthful == old @truthful and @requests == old @requests

  @all_candidates.sort_by(candidates => candidates.lines.size - @requests[candidates.request].times)
}

// Leaves each request just the spots that an arrangement gives it.
pub fn Survey.narrow_to(edit self, arrangement: [Spot]) {
  claim @truthful == old @truthful and @requests == old @requests

  @all_candidates = @all_candidates.map(candidates => candidates.narrowed_to(arrangement))
}

// Returns each spot that one of a request's errors could take if it were the only one.
pub fn Survey.spots_on(self, candidates: Candidates) -> List<Spot> {
  proved require @all_candidates.has(candidates)

  var spots = List<Spot>()
  for line in candidates.lines {
    for way in ways_to_plant(@truthful, @requests[candidates.request].kind, line) {
      spots.push(Spot { request: candidates.request, line, partner: last_line(way) })
    }
  }

  // The ways that differ only in what they report are next to each other.
  spots.dedup()
  spots
}

pub fn Survey.all_spots(self) -> List<Spot> {
  var spots = List<Spot>()
  for candidates in @all_candidates { spots.append(@spots_on(candidates)) }
  spots
}

pub fn Survey.needs(self) -> List<Need> { @requests.map(request => request.need()) }
