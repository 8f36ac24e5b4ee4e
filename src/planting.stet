// Chooses where the requested errors go.
import random
import ./bins { Bin }
import ./counts { Count, Place }
import ./geometry { Zone }
import ./maps { WaferNumber }
import ./mistakes { Kind }
import ./summaries { Planted, Summary }

pub type Wafers = any_one | numbered(WaferNumber) | whole_lot
pub type Times = Int where it >= 1

// With no zone, it's for the total of the three. With no bin, it's for any.
pub data Request {
  kind: Kind,
  wafers: Wafers = :any_one,
  zone: Zone? = none,
  bin: Bin? = none,
  times: Times = 1,
}

// `request` is a position in the list of requests.
pub data NoRoom { request: Int }

fn Request.allows(self, place: Place) -> Bool {
  is_right_wafer = match @wafers {
    :any_one => place.wafer is not none
    :numbered(number) => place.wafer == number
    :whole_lot => place.wafer is none
  }

  is_right_wafer and place.zone == @zone and (@bin is none or @bin == place.bin)
}

data Change { line: Int, reported: Int }

// Returns each way to make this mistake on a line, that touches only counts that are still true.
fn ways_to_plant(summary: Summary, kind: Kind, line: Int) -> List<List<Change>> {
  if summary.errors[line] is not none { return [] }
  count = summary.truth[line]
  if not kind.takes_two_bins {
    return kind.wrong_counts(count.dies, 0).map(reported => [Change { line, reported }].list())
  }

  var ways = List<List<Change>>()
  for bin in Bin.all {
    partner = line - Int(count.place.bin) + Int(bin)  // A zone's bins are together, in order.
    if partner == line or summary.errors[partner] is not none { continue }
    other = summary.truth[partner].dies
    for reported in kind.wrong_counts(count.dies, other) {
      // The second bin gains what the first loses, so their total is still right.
      ways.push([
        Change { line, reported },
        Change { line: partner, reported: other + count.dies - reported },
      ])
    }
  }

  ways
}

// The lines that could take a request's mistake if it were the only one.
data Candidates { request: Int, lines: List<Int>, first_number: Int }

fn try_planting(
  truthful: Summary,
  requests: [Request],
  all_candidates: [Candidates],
  edit rng: random.Rng,
) -> Summary {
  claim if succeeds { result.truth == truthful.truth }

  var summary = copy truthful
  for candidates in all_candidates {
    request = requests[candidates.request]
    var lines = copy candidates.lines, done = 0
    rng.shuffle(edit lines)
    while done < request.times {
      line = lines.pop() else fail NoRoom { request: candidates.request }
      changes = rng.choice(ways_to_plant(summary, request.kind, line)) else continue
      for change in changes {
        summary.misreport(change.line, Planted {
          number: candidates.first_number + done,
          kind: request.kind,
          reported: change.reported,
        })
      }

      done += 1
    }
  }

  summary
}

const attempts = 100

// Plants every requested error, with no two on one count, or else fails. They're numbered from 1,
// in the order of the requests.
pub fn plant(take truth: List<Count>, requests: [Request], edit rng: random.Rng) -> Summary {
  claim if succeeds { result.truth == truth }

  truthful = Summary.new(truth)
  var all_candidates = List<Candidates>(), first_number = 1
  for at, request in requests {
    var lines = List<Int>()
    for line, count in truthful.truth {
      if request.allows(count.place)
          and not ways_to_plant(truthful, request.kind, line).is_empty() {
        lines.push(line)
      }
    }

    if lines.size < request.times { fail NoRoom { request: at } }
    all_candidates.push(Candidates { request: at, lines, first_number })
    first_number += request.times
  }

  // One request can take the only count that suits another. So those with the fewest lines to spare
  // choose first, and if one is still left out, they all choose again.
  all_candidates.sort_by(candidates => candidates.lines.size - requests[candidates.request].times)
  for _ in 1..attempts {
    return try_planting(truthful, requests, all_candidates, edit rng) catch _ { continue }
  }

  try_planting(truthful, requests, all_candidates, edit rng)
}
