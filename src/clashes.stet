// Notices the plain clashes that README.md defines, which take no search of the lot.
import ./bins { Bin }
import ./geometry { Zone }
import ./requests { Request }
import ./spots { Group, LineSet, Spot, no_lines }
import ./surveys { Survey }

// What the requests so far have asked for.
type Demands {
  wafer_count: Int,

  // How many errors name each bin of each zone, apart from those in the lot's totals.
  in_bins: Map<(Zone?, Bin), Int> = Map(),

  // For each group that requests name, each set of lines that its errors could take between them.
  in_groups: Map<Group, List<LineSet>> = Map(),
}

// Returns false if more errors now name this request's bin and zone than the lot has wafers.
fn Demands.add_to_bin(edit self, request: Request) -> Bool {
  bin = request.bin else return true
  if request.wafers is :whole_lot { return true }
  edit errors = @in_bins.get_or_insert((request.zone, bin), 0)
  errors += request.times
  errors <= @wafer_count
}

// Adds a request for one wafer, or for the lot's totals, whose spots are all in one group. Returns
// false if the errors there no longer fit by themselves.
fn Demands.add_to_group(edit self, request: Request, spots: [Spot]) -> Bool {
  require request.wafers is not :any_one, not spots.is_empty()

  edit ways = @in_groups.get_or_insert(spots[0].group(), [no_lines])
  for _ in 0..request.times {
    var next = Set<LineSet>()
    for taken in ways {
      for spot in spots {
        if spot.is_clear_of(taken) { next.add(taken | spot.lines()) }
      }
    }

    ways = next.keys()
  }

  not ways.is_empty()
}

// Returns the position of the first request that makes a plain clash with those before it. The
// survey's candidates have to be in the order of the requests still.
pub fn first_plain(survey: Survey) -> Int? {
  claim if survey.requests.is_empty() { result is none }

  wafers = Set.of(survey.truthful.truth.filter_map(count => count.place.wafer))
  var demands = Demands { wafer_count: wafers.size }
  for candidates in survey.all_candidates {
    request = survey.requests[candidates.request]
    fits = demands.add_to_bin(request)
      and (request.wafers is :any_one or demands.add_to_group(request, survey.spots_on(candidates)))
    if not fits { return candidates.request }
  }

  none
}
