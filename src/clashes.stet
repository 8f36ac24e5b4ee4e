// Notices the plain clashes that README.md defines, which take no search of the lot.
import ./arrangements { Spot }
import ./bins { Bin }
import ./geometry { Zone }
import ./requests { Request, Wafers }

// What the requests so far have asked for.
pub type Demands {
  wafer_count: Int,

  // How many errors name each bin of each zone, apart from those in the lot's totals.
  in_bins: Map<(Zone?, Bin), Int> = Map(),

  // For each zone of a named wafer, or of the lot's totals, each set of lines that its errors could
  // take between them, as `Spot.bits`.
  in_groups: Map<(Wafers, Zone?), List<Int>> = Map(),
}

pub fn Demands.new(wafer_count: Int) -> Demands { Demands { wafer_count } }

// Returns false if more errors now name this request's bin and zone than the lot has wafers.
pub fn Demands.add_to_bin(edit self, request: Request) -> Bool {
  bin = request.bin else return true
  if request.wafers is :whole_lot { return true }
  edit errors = @in_bins.get_or_insert((request.zone, bin), 0)
  errors += request.times
  errors <= @wafer_count
}

// Adds a request for one wafer, or for the lot's totals. Returns false if the errors there no
// longer fit by themselves.
pub fn Demands.add_to_group(edit self, request: Request, spots: [Spot]) -> Bool {
  require request.wafers is not :any_one

  edit ways = @in_groups.get_or_insert((request.wafers, request.zone), [0])
  for _ in 0..request.times {
    var next = Set<Int>()
    for taken in ways {
      for spot in spots {
        if (taken & spot.bits()) == 0 { next.add(taken | spot.bits()) }
      }
    }

    ways = next.keys()
  }

  not ways.is_empty()
}
