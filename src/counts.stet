// The true counts of a lot: one for each wafer, zone and bin, and their totals.
import ./bins { Bin }
import ./geometry { Zone }
import ./maps { Die, WaferMap, WaferNumber }
import ./tallies { ZoneTallies, count_of, max_count }

// What a count is of. With no wafer it's of the whole lot, and with no zone it's of all three.
pub data Place { wafer: WaferNumber?, zone: Zone?, bin: Bin }

pub data Count { place: Place, dies: Int }

pub spec fn all_dies(maps: [WaferMap]) -> [Die] { maps.flat_map(map => map.dies) }

// Whether `dies` is what you get by counting a place on the maps, which are numbered from 1.
pub spec fn is_on_maps(maps: [WaferMap], place: Place, dies: Int) -> Bool {
  if place.wafer is some(number) {
    number <= maps.size and dies == count_of(maps[number - 1].dies, place.zone, place.bin)
  } else {
    dies == count_of(all_dies(maps), place.zone, place.bin)
  }
}

const zones: [Zone?; 4] = [:center, :middle, :edge, none]

// Returns a count for each zone and bin. A zone's bins are together, in order.
fn counts_in(tally: ZoneTallies, wafer: WaferNumber?, dies: ProofOnly<List<Die>>) -> List<Count> {
  proved require tally.are_for(dies), dies.size <= max_count
  claim every count in result {
    count.place.wafer == wafer and count.dies == count_of(dies, count.place.zone, count.place.bin)
  }

  var counts = List<Count>()
  for zone in zones {
    for bin in Bin.all {
      counts.push(Count { place: Place { wafer, zone, bin }, dies: tally.count(zone, bin) })
      proof tallies.counts_are_exact(tally, dies, zone, bin)
    }
  }

  counts
}

// Returns each wafer's counts, and then the lot's.
pub fn count_all(maps: [WaferMap]) -> List<Count> {
  claim every count in result { is_on_maps(maps, count.place, count.dies) }

  var counts = List<Count>(), lot = ZoneTallies.of([]), total = 0
  for at, map in maps {
    invariant lot.are_for(all_dies(maps[..at])) and total == all_dies(maps[..at]).size <= max_count
    invariant every count in counts { is_on_maps(maps, count.place, count.dies) }

    total += map.dies.size
    if total > max_count { panic("that many dies don't fit in memory") }
    wafer = ZoneTallies.of(map.dies)
    counts.append(counts_in(wafer, at + 1, proof_only(map.dies)))
    proof tallies.sums_are_exact(lot, all_dies(maps[..at]), wafer, map.dies)
    lot += wafer
  }

  counts + counts_in(lot, none, proof_only(all_dies(maps)))
}
