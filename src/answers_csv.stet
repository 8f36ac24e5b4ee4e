// Writes the answers that are about single dies as CSV.
//
// These tables can be far larger than memory, so each row is passed on as it's made. No cell is
// anything but a number or a plain word, so none needs quotes.
import ./lots { Lot }

// The cracks are traced again, since a lot's trails may hold each of its dies a hundred times.
pub fn cracks<E>(lot: Lot, add: fn([u8]) fails E) uses nothing {
  add("wafer,crack,column,row\n")
  sites = lot.process.geometry.sites()
  for wafer in lot.wafers {
    map = wafer.map
    var number = 0
    lot.process.each_crack(map.number, sites, trail => {
      number += 1
      for site in trail.keys().sorted_by(each => (each.row, each.column)) {
        add("{map.number},{number},{site.column},{site.row}\n")
      }
    })
  }
}

pub fn ink<E>(lot: Lot, add: fn([u8]) fails E) uses nothing {
  add("wafer,column,row,zone,reason\n")
  for wafer in lot.wafers {
    map = wafer.map
    wafer_ink = wafer.ink else continue
    for at, die in map.dies {
      reason = wafer_ink.reasons[at] else continue
      add("{map.number},{die.site.column},{die.site.row},{die.zone.name},{reason.name}\n")
    }
  }
}
