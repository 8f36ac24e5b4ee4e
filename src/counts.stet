// The true counts of a lot: one for each wafer, zone and bin, and their totals.
import ./bins { Bin }
import ./geometry { Zone }
import ./maps { Die, WaferMap, WaferNumber }
import ./tallies { ZoneTallies, count_of, max_count }

// What a count is of. With no wafer it's of the whole lot, and with no zone it's of all three.
pub data Place { wafer: WaferNumber?, zone: Zone?, bin: Bin }

pub data Count { place: Place, dies: Int }

pub spec fn all_dies(maps: [WaferMap]) -> [Die] { maps.flat_map(map => map.dies) }

// Whether `dies` is what you get by counting a place on the maps, which are numbered from 1.
pub spec fn is_on_maps(maps: [WaferMap], place: Place, dies: Int) -> Bool {
  if place.wafer is some(number) {
    number <= maps.size and dies == count_of(maps[number - 1].dies, place.zone, place.bin)
  } else {
    dies == count_of(all_dies(maps), place.zone, place.bin)
  }
}

// Whether a lot of this many wafers has such a place.
pub spec fn Place.is_in_lot(self, wafer_count: Int) -> Bool {
  if @wafer is some(number) { number <= wafer_count } else { true }
}

// Whether there's a count for each wafer, zone and bin, and for each total, and for nothing else.
pub spec fn has_every_place(counts: [Count], wafer_count: Int) -> Bool {
  every place: Place {
    place.is_in_lot(wafer_count) == any count in counts { count.place == place }
  }
}

pub spec fn has_no_place_twice(counts: [Count]) -> Bool {
  every i in 0..counts.size {
    every j in 0..i { counts[j].place != counts[i].place }
  }
}

pub spec fn Place.is_total(self) -> Bool { @wafer is none or @zone is none }

// Whether this is one zone of one wafer, and a total takes it in.
pub spec fn Place.is_under(self, total: Place) -> Bool {
  not @is_total()
    and total.is_total()
    and total.bin == @bin
    and (total.wafer is none or total.wafer == @wafer)
    and (total.zone is none or total.zone == @zone)
}

pub spec fn sum_under(counts: [Count], total: Place) -> Int {
  counts.sum(count => if count.place.is_under(total) { count.dies } else { 0 })
}

// Whether each total is the sum of the counts under it.
pub spec fn adds_up(counts: [Count]) -> Bool {
  every count in counts {
    if count.place.is_total() { count.dies == sum_under(counts, count.place) }
  }
}

// Whether the counts come in groups of six, each with the bins of one wafer and zone in order.
pub spec fn has_bins_together(counts: [Count]) -> Bool {
  every i, count in counts {
    Int(count.place.bin) == i % 6 and every bin: Bin {
      line = i - Int(count.place.bin) + Int(bin)
      0 <= line < counts.size and counts[line].place == Place { ..count.place, bin }
    }
  }
}

// Where a place's count is among the 24 of its wafer.
spec fn Place.line_in_wafer(self) -> Int {
  6 * (if @zone is some(zone) { Int(zone) } else { 3 }) + Int(@bin)
}

// Where a place's count is in the summary: by wafer, zone and bin, with each total after its parts.
spec fn Place.line(self, wafer_count: Int) -> Int {
  24 * (if @wafer is some(number) { number - 1 } else { wafer_count }) + @line_in_wafer()
}

spec fn are_in_order(counts: [Count], wafer_count: Int) -> Bool {
  every i, count in counts {
    count.place.is_in_lot(wafer_count) and count.place.line(wafer_count) == i
  }
}

// Each place has a line of its own, so a full list in order has each of them once.
proof fn full_lists_have_each_place_once(counts: [Count], wafer_count: Size) {
  require are_in_order(counts, wafer_count), counts.size == 24 * (wafer_count + 1)
  claim has_every_place(counts, wafer_count) and has_no_place_twice(counts)
  claim has_bins_together(counts)

  prove every place: Place {
    if place.is_in_lot(wafer_count) { counts[place.line(wafer_count)].place == place }
  }
}

// How many of a wafer's dies a total takes in, from the zones on the wafer's lines before `end`.
spec fn share_of(total: Place, wafer: WaferNumber?, dies: [Die], end: Int) -> Int {
  share_in(:center, total, wafer, dies, end)
    + share_in(:middle, total, wafer, dies, end)
    + share_in(:edge, total, wafer, dies, end)
}

spec fn share_in(zone: Zone, total: Place, wafer: WaferNumber?, dies: [Die], end: Int) -> Int {
  place = Place { wafer, zone, bin: total.bin }
  if place.is_under(total) and place.line_in_wafer() < end {
    count_of(dies, zone, total.bin)
  } else {
    0
  }
}

const zones: [Zone?; 4] = [:center, :middle, :edge, none]

// Returns a count for each zone and bin. A zone's bins are together, in order.
fn counts_in(tally: ZoneTallies, wafer: WaferNumber?, dies: ProofOnly<List<Die>>) -> List<Count> {
  proved require tally.are_for(dies), dies.size <= max_count
  claim every count in result {
    count.place.wafer == wafer and count.dies == count_of(dies, count.place.zone, count.place.bin)
  }

  claim result.size == 24 and every i, count in result { count.place.line_in_wafer() == i }
  claim every total: Place { sum_under(result, total) == share_of(total, wafer, dies, 24) }

  var counts = List<Count>()
  for zone in zones {
    for bin in Bin.all {
      invariant every total: Place {
        sum_under(counts, total) == share_of(total, wafer, dies, counts.size)
      }

      counts.push(Count { place: Place { wafer, zone, bin }, dies: tally.count(zone, bin) })
      proof tallies.counts_are_exact(tally, dies, zone, bin)
    }
  }

  counts
}

// How many dies of these maps a total takes in.
spec fn dies_under(maps: [WaferMap], total: Place) -> Int {
  if not total.is_total() or not total.is_in_lot(maps.size) { return 0 }
  if total.wafer is some(number) {
    count_of(maps[number - 1].dies, total.zone, total.bin)
  } else {
    count_of(all_dies(maps), total.zone, total.bin)
  }
}

proof fn each_wafer_adds_its_share(maps: [WaferMap], wafer: WaferNumber, total: Place) {
  require wafer <= maps.size
  claim dies_under(maps[..wafer], total)
    == dies_under(maps[..wafer - 1], total) + share_of(total, wafer, maps[wafer - 1].dies, 24)
}

// Returns each wafer's counts, and then the lot's.
pub fn count_all(maps: [WaferMap]) -> List<Count> {
  claim every count in result { is_on_maps(maps, count.place, count.dies) }
  claim has_every_place(result, maps.size) and has_no_place_twice(result)
  claim has_bins_together(result) and adds_up(result)

  var counts = List<Count>(), lot = ZoneTallies.of([]), total = 0
  for at, map in maps {
    invariant lot.are_for(all_dies(maps[..at])) and total == all_dies(maps[..at]).size <= max_count
    invariant every count in counts { is_on_maps(maps, count.place, count.dies) }
    invariant counts.size == 24 * at and are_in_order(counts, maps.size)
    invariant every place: Place { sum_under(counts, place) == dies_under(maps[..at], place) }

    total += map.dies.size
    if total > max_count { panic("that many dies don't fit in memory") }
    wafer = ZoneTallies.of(map.dies)
    counts.append(counts_in(wafer, at + 1, proof_only(map.dies)))
    prove every place: Place {
      sum_under(counts, place) == dies_under(maps[..at + 1], place)
    } by {
      each_wafer_adds_its_share(maps, at + 1, place)
    }

    proof tallies.sums_are_exact(lot, all_dies(maps[..at]), wafer, map.dies)
    lot += wafer
  }

  counts.append(counts_in(lot, none, proof_only(all_dies(maps))))
  proof full_lists_have_each_place_once(counts, maps.size)
  counts
}
