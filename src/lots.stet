// Makes all that's known about a lot of wafers.
import ./attempts
import ./bins { FailingBin }
import ./carrying { has_lowest_number }
import ./counts { Count, adds_up, has_every_place, has_no_place_twice, is_on_maps }
import ./inking { Ink, Reason, Rules }
import ./maps { Process, WaferMap, WaferNumber }
import ./planting
import ./requests { Request, has_just_the_errors }
import ./summaries { KeyEntry, Summary, is_listed, lists_no_place_twice }

// A wafer has ink just when its lot is inked, even if no rule applies to any of its dies.
pub data Wafer { map: WaferMap, ink: Ink? }

// How many of its dies are inked for this reason.
pub fn Wafer.inked_for(self, reason: Reason) -> Int {
  @ink?.reasons.count(each => each == reason) else 0
}

pub data Lot {
  process: Process,
  crack_bin: FailingBin,
  rules: Rules,
  wafers: List<Wafer>,
  summary: List<Count>,
  key: List<KeyEntry>,
}

pub fn Lot.is_inked(self) -> Bool { @rules.is_any_on() }

spec fn Lot.maps(self) -> [WaferMap] { @wafers.map(wafer => wafer.map) }

pub const max_sites = 100_000_000

// `sites` is the lot's wafers times a map's columns and rows, which may not fit in an Int.
pub data TooLarge { sites: i128 }

// `request` is the position of the first one that's for totals, which can't be carried.
pub data InTotals { request: Int }

spec fn is_within_limits(process: Process, wafer_count: Int) -> Bool {
  wafer_count <= 10_000
    and process.recipe.cracks <= 100
    and wafer_count * process.geometry.grid_size() <= 100_000_000
}

// The summary before any error is carried.
fn with_errors(process: Process, maps: [WaferMap], requests: [Request]) -> Summary {
  var rng = process.rng(:planting)
  attempts.plant(counts.count_all(maps), requests, edit rng)
}

fn paired(take maps: List<WaferMap>, take inks: List<Ink?>) -> List<Wafer> {
  proved require inks.size == maps.size
  claim result.size == maps.size
  claim every i, wafer in result { wafer.map == maps[i] and wafer.ink == inks[i] }

  var wafers = List<Wafer>()
  for i, map in take maps { wafers.push(Wafer { map, ink: inks[i].take() }) }
  wafers
}

// This reads no clock, file or outside randomness, so its arguments decide the whole lot.
pub fn forge(
  process: Process,
  wafer_count: WaferNumber,
  requests: [Request],
  crack_bin: FailingBin,
  rules: Rules,
  carry: Bool,
) -> Lot uses nothing {
  claim if requests.is_empty() and is_within_limits(process, wafer_count) { succeeds }

  // A lot that's over a limit is refused before any wafer is made, and no other is too large.
  claim if not is_within_limits(process, wafer_count) { fails and Process.probe never called }
  claim (fails TooLarge) == not is_within_limits(process, wafer_count)

  // No options can fill memory with dies.
  claim if succeeds {
    every map in result.maps() { result.maps().size * map.dies.size <= 100_000_000 }
  }

  // Each map has each whole die once, and nothing else.
  claim if succeeds {
    result.process == process and result.rules == rules and result.maps().size == wafer_count
  }

  claim if succeeds {
    every i, map in result.maps() { map.number == i + 1 and process.is_covered_by(map.dies) }
  }

  // Neither the size of the lot nor the errors in its summary make any difference to a map.
  claim if succeeds {
    every i, map in result.maps() { map == process.probe(i + 1).with_cracks_in(crack_bin) }
  }

  // The zone that a die is counted in is the one that its center lies in.
  claim if succeeds {
    every map in result.maps() {
      every die in map.dies { process.geometry.is_in_zone(die.site, die.zone) }
    }
  }

  // Each wafer, zone and bin has exactly one count, and at most one row in the key.
  claim if succeeds {
    has_every_place(result.summary, wafer_count)
      and has_no_place_twice(result.summary)
      and lists_no_place_twice(result.key)
  }

  claim if succeeds {
    every count in result.summary { count.dies >= 0 }
  }

  // A tool that finds a wrong count is never told that it's a false alarm.
  claim if succeeds {
    every count in result.summary {
      is_on_maps(result.maps(), count.place, count.dies) or is_listed(count, result.key)
    }
  }

  // No tool is blamed for missing an error that isn't there, and the key's true values are true.
  claim if succeeds {
    every entry in result.key {
      entry.is_error()
        and result.summary.has(entry.reported())
        and is_on_maps(result.maps(), entry.place, entry.true_count)
    }
  }

  // The key has each requested error, of its kind and in the place that was named, and no other.
  claim if succeeds { has_just_the_errors(result.key, requests) }

  // Carrying is refused just when an error is asked for in a total, and before any wafer is made.
  claim (fails InTotals)
    == (carry
      and is_within_limits(process, wafer_count)
      and any request in requests { request.zone is none or request.wafers is :whole_lot })
  claim if fails InTotals { Process.probe never called }

  // When errors are carried, each total is the sum of the reported counts under it in its bin.
  claim if succeeds and carry { adds_up(result.summary) }

  // The carried rows are those of the totals, and each has the lowest number that reaches it.
  claim if succeeds {
    every row in result.key {
      row.is_carried() == (carry and row.place.is_total())
        and (not row.is_carried() or has_lowest_number(result.key, row))
    }
  }

  // The same errors land on the same counts, with the same values, whether or not they're carried.
  claim if succeeds {
    with_errors(process, result.maps(), requests)
      .has_key(result.key.filter(row => not row.is_carried()))
  }

  // A die is inked exactly when it passed and a rule applies to it on its own wafer as probed. The
  // crack bin has no part in that, so hiding cracks changes neither which dies are inked nor why.
  claim if succeeds {
    result.is_inked() == (rules != Rules { crack: none, neighbors: none, edge: none })
      and every wafer in result.wafers { (wafer.ink is not none) == result.is_inked() }
  }

  claim if succeeds {
    every i, wafer in result.wafers {
      if wafer.ink is some(ink) {
        ink.rules == rules and ink.is_right_for(process.geometry, process.probe(i + 1).dies)
      }
    }
  }

  // Ink never covers up a failure on the map that's saved.
  claim if succeeds {
    every wafer in result.wafers {
      if wafer.ink is some(ink) {
        every at, die in wafer.map.dies { die.bin is :pass or ink.reasons[at] is none }
      }
    }
  }

  sites = i128(wafer_count) * process.geometry.columns() * process.geometry.rows()
  if sites > max_sites { fail TooLarge { sites } }
  if carry and requests.find_where(request => request.is_for_totals()) is some(at) {
    fail InTotals { request: at }
  }

  var maps = List<WaferMap>(), inks = List<Ink?>()
  for i in 0..wafer_count {
    probed = process.probe(i + 1)
    inks.push(if rules.is_any_on() { rules.apply(process.geometry, probed.dies) } else { none })
    maps.push(probed.with_cracks_in(crack_bin))
  }

  prove every map in maps { maps.size * map.dies.size <= max_sites }

  var summary = with_errors(process, maps, requests)
  spec planted = summary
  proof planting.nothing_is_carried_yet(planted, requests)
  if carry { carrying.carry(edit summary) }
  key = summary.key()
  proof planting.key_has_what_was_planted(planted, summary, key, requests)
  proof if carry { carrying.key_has_what_was_carried(planted, summary, key) }
  Lot { process, crack_bin, rules, wafers: paired(maps, inks), summary: summary.reported(), key }
}
