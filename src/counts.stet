// The true counts of a lot: one for each wafer, zone and bin, and their totals.
import ./bins { Bin }
import ./geometry { Zone }
import ./maps { Die, WaferMap, WaferNumber }
import ./tallies { ZoneTallies, count_of, max_count }

// What a count is of. With no wafer it's of the whole lot, and with no zone it's of all three.
pub data Place { wafer: WaferNumber?, zone: Zone?, bin: Bin }

pub data Count { place: Place, dies: Int }

pub spec fn all_dies(maps: [WaferMap]) -> [Die] { maps.flat_map(map => map.dies) }

// Whether `dies` is what you get by counting a place on the maps, which are numbered from 1.
pub spec fn is_on_maps(maps: [WaferMap], place: Place, dies: Int) -> Bool {
  if place.wafer is some(number) {
    number <= maps.size and dies == count_of(maps[number - 1].dies, place.zone, place.bin)
  } else {
    dies == count_of(all_dies(maps), place.zone, place.bin)
  }
}

// Whether a lot of this many wafers has such a place.
pub spec fn Place.is_in_lot(self, wafer_count: Int) -> Bool {
  if @wafer is some(number) { number <= wafer_count } else { true }
}

// Whether there's a count for each wafer, zone and bin, and for each total, and for nothing else.
pub spec fn has_every_place(counts: [Count], wafer_count: Int) -> Bool {
  every place: Place {
    place.is_in_lot(wafer_count) == any count in counts { count.place == place }
  }
}

pub spec fn has_no_place_twice(counts: [Count]) -> Bool {
  every i in 0..counts.size {
    every j in 0..i { counts[j].place != counts[i].place }
  }
}

// Whether the six bins of each wafer and zone are next to each other, in order.
pub spec fn has_bins_together(counts: [Count]) -> Bool {
  every i, count in counts {
    every bin: Bin {
      line = i - Int(count.place.bin) + Int(bin)
      0 <= line < counts.size and counts[line].place == Place { ..count.place, bin }
    }
  }
}

// Where a place's count is among the 24 of its wafer.
spec fn Place.line_in_wafer(self) -> Int {
  6 * (if @zone is some(zone) { Int(zone) } else { 3 }) + Int(@bin)
}

// Where a place's count is in the summary: by wafer, zone and bin, with each total after its parts.
spec fn Place.line(self, wafer_count: Int) -> Int {
  24 * (if @wafer is some(number) { number - 1 } else { wafer_count }) + @line_in_wafer()
}

spec fn are_in_order(counts: [Count], wafer_count: Int) -> Bool {
  every i, count in counts {
    count.place.is_in_lot(wafer_count) and count.place.line(wafer_count) == i
  }
}

// Each place has a line of its own, so a full list in order has each of them once.
proof fn full_lists_have_each_place_once(counts: [Count], wafer_count: Size) {
  require are_in_order(counts, wafer_count), counts.size == 24 * (wafer_count + 1)
  claim has_every_place(counts, wafer_count) and has_no_place_twice(counts)
  claim has_bins_together(counts)

  prove every place: Place {
    if place.is_in_lot(wafer_count) { counts[place.line(wafer_count)].place == place }
  }
}

const zones: [Zone?; 4] = [:center, :middle, :edge, none]

// Returns a count for each zone and bin. A zone's bins are together, in order.
fn counts_in(tally: ZoneTallies, wafer: WaferNumber?, dies: ProofOnly<List<Die>>) -> List<Count> {
  proved require tally.are_for(dies), dies.size <= max_count
  claim every count in result {
    count.place.wafer == wafer and count.dies == count_of(dies, count.place.zone, count.place.bin)
  }

  claim result.size == 24 and every i, count in result { count.place.line_in_wafer() == i }

  var counts = List<Count>()
  for zone in zones {
    for bin in Bin.all {
      counts.push(Count { place: Place { wafer, zone, bin }, dies: tally.count(zone, bin) })
      proof tallies.counts_are_exact(tally, dies, zone, bin)
    }
  }

  counts
}

// Returns each wafer's counts, and then the lot's.
pub fn count_all(maps: [WaferMap]) -> List<Count> {
  claim every count in result { is_on_maps(maps, count.place, count.dies) }
  claim has_every_place(result, maps.size) and has_no_place_twice(result)
  claim has_bins_together(result)

  var counts = List<Count>(), lot = ZoneTallies.of([]), total = 0
  for at, map in maps {
    invariant lot.are_for(all_dies(maps[..at])) and total == all_dies(maps[..at]).size <= max_count
    invariant every count in counts { is_on_maps(maps, count.place, count.dies) }
    invariant counts.size == 24 * at and are_in_order(counts, maps.size)

    total += map.dies.size
    if total > max_count { panic("that many dies don't fit in memory") }
    wafer = ZoneTallies.of(map.dies)
    counts.append(counts_in(wafer, at + 1, proof_only(map.dies)))
    proof tallies.sums_are_exact(lot, all_dies(maps[..at]), wafer, map.dies)
    lot += wafer
  }

  counts.append(counts_in(lot, none, proof_only(all_dies(maps))))
  proof full_lists_have_each_place_once(counts, maps.size)
  counts
}
