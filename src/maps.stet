// Probes a wafer: gives each whole die one bin.
import random
import ./bins { Bin, FailingBin }
import ./cracks
import ./geometry { Geometry, Site, Zone }
import ./gradient { Gradient, Point }
import ./recipes { Recipe }

// All that decides a lot's maps.
pub data Process { geometry: Geometry, recipe: Recipe, seed: u64 }

pub const max_wafers = 10_000

pub type WaferNumber = Int where 1 <= it <= max_wafers

pub data Die { site: Site, zone: Zone, bin: Bin }

pub data WaferMap { number: WaferNumber, dies: List<Die> }

// Each use of the seed has its own stream, so that changing one option leaves the rest alone.
pub type Stream = gradient | planting | dies(WaferNumber) | cracks(WaferNumber)

pub fn Process.rng(self, stream: Stream) -> random.Rng {
  random.stream(@seed, match stream {
    :gradient => 0
    :planting => 1
    :dies(number) => 2 * number
    :cracks(number) => 2 * number + 1
  })
}

fn center_of(geometry: Geometry, site: Site) -> Point {
  (x, y) = geometry.center_of(site)
  Point { x: geometry.in_radii(x), y: geometry.in_radii(y) }
}

spec fn is_traced(traces: [CallOf<cracks.trace>], site: Site) -> Bool {
  any call in traces { call.result is some(trail) and trail.has(site) }
}

spec fn are_trails(traces: [CallOf<cracks.trace>], geometry: Geometry) -> Bool {
  every call in traces {
    call.result is some(trail) and cracks.is_trail(geometry, trail)
  }
}

// Visits a wafer's cracks, in an order that one more crack leaves alone. `sites` is its whole dies.
pub inline fn Process.each_crack<E>(
  self,
  number: WaferNumber,
  sites: [Site],
  visit: fn(Set<Site>) fails E,
) {
  var rng = @rng(:cracks(number))
  for _ in 0..@recipe.cracks {
    origin = rng.choice(sites) else break
    visit(cracks.trace(@geometry, origin, edit rng))
  }
}

fn Process.cracked_sites(self, number: WaferNumber, sites: [Site]) -> Set<Site> {
  claim cracks.trace.calls.size == if sites.is_empty() { 0 } else { @recipe.cracks }
  claim are_trails(cracks.trace.calls, @geometry)
  claim every site: Site { result.has(site) == is_traced(cracks.trace.calls, site) }

  var cracked = Set<Site>()
  @each_crack(number, sites, trail => cracked.add_all(trail))
  cracked
}

// Whether these are all of the whole dies and no others, with each one there once.
pub spec fn Process.is_covered_by(self, dies: [Die]) -> Bool {
  (every die in dies { @geometry.has_all_corners_inside(die.site) })
    and (every site: Site {
      if @geometry.has_all_corners_inside(site) {
        any die in dies { die.site == site }
      }
    })
    and (every i in 0..dies.size {
      every j in 0..i { dies[j].site.is_before(dies[i].site) }
    })
}

pub fn Process.probe(self, number: WaferNumber) -> WaferMap {
  claim result.number == number
  claim @is_covered_by(result.dies) and result.dies.size <= @geometry.grid_size()
  claim every die in result.dies { @geometry.is_in_zone(die.site, die.zone) }

  // A wafer gets as many cracks as its recipe says, and the dies on them are the cracked ones.
  claim result.dies.is_empty() or cracks.trace.calls.size == @recipe.cracks
  claim are_trails(cracks.trace.calls, @geometry)
  claim every die in result.dies {
    (die.bin is :crack) == is_traced(cracks.trace.calls, die.site)
  }

  var lot_rng = @rng(:gradient), rng = @rng(:dies(number))
  gradient = Gradient.new(@recipe, number, edit lot_rng)
  sites = @geometry.sites()
  cracked = @cracked_sites(number, sites)
  var dies = List<Die>()
  for at, site in sites {
    invariant dies.size == at and every i in 0..at { dies[i].site == sites[i] }

    // A cracked die is drawn too, so that a crack leaves the other dies as they were.
    drawn = gradient.draw_bin(center_of(@geometry, site), edit rng)
    bin: Bin = if cracked.has(site) { :crack } else { drawn }
    dies.push(Die { site, zone: @geometry.zone_of(site), bin })
  }

  WaferMap { number, dies }
}

// The map as a tester reports it, if it puts the dies on a crack in this bin.
pub fn WaferMap.with_cracks_in(take self, bin: FailingBin) -> WaferMap {
  claim result.number == @number and result.dies.size == @dies.size
  claim every i, die in @dies {
    result.dies[i] == if die.bin is :crack { Die { ..die, bin } } else { die }
  }

  var map = self
  for edit die in map.dies {
    if die.bin is :crack { die.bin = bin }
  }

  map
}
