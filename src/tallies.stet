// Counts of dies per bin, which add up across zones and wafers.
//
// A vector holds floats. They're exact here, since each is a whole number up to `max_count`.
import ./bins { Bin }
import ./geometry { Zone }
import ./maps { Die }

pub const max_count = 1 << 52

type Tally { per_bin: [F64; 6] }

Tally is vector

pub type ZoneTallies { center: Tally, middle: Tally, edge: Tally }

pub ZoneTallies is vector

// How many of these dies are in a bin, in one zone or else in all of them.
pub spec fn count_of(dies: [Die], zone: Zone?, bin: Bin) -> Int {
  dies.count(die => die.bin == bin and (zone is none or zone == die.zone))
}

spec fn Tally.holds(self, bin: Bin, count: Int) -> Bool {
  0 <= count <= max_count and @per_bin[Int(bin)] == F64(count)
}

pub spec fn ZoneTallies.are_for(self, dies: [Die]) -> Bool {
  every bin: Bin {
    @center.holds(bin, count_of(dies, :center, bin))
      and @middle.holds(bin, count_of(dies, :middle, bin))
      and @edge.holds(bin, count_of(dies, :edge, bin))
  }
}

fn Tally.of(dies: [Die], zone: Zone) -> Tally {
  claim every bin: Bin { result.holds(bin, count_of(dies, zone, bin)) }

  var tally = Tally { per_bin: [0.0; 6] }
  for at, bin in Bin.all {
    tally.per_bin[at] = F64(dies.count(die => die.bin == bin and die.zone == zone))
  }

  tally
}

pub fn ZoneTallies.of(dies: [Die]) -> ZoneTallies {
  claim result.are_for(dies)

  ZoneTallies {
    center: Tally.of(dies, :center),
    middle: Tally.of(dies, :middle),
    edge: Tally.of(dies, :edge),
  }
}

fn Tally.count(self, bin: Bin) -> Int {
  @per_bin[Int(bin)].to_int(0, max_count) else panic("a lot has at most max_count dies")
}

// With no zone, this counts all three.
pub fn ZoneTallies.count(self, zone: Zone?, bin: Bin) -> Int {
  match zone {
    some(:center) => @center.count(bin)
    some(:middle) => @middle.count(bin)
    some(:edge) => @edge.count(bin)
    none => (@center + @middle + @edge).count(bin)
  }
}

type ExactCount = Int where 0 <= it <= max_count

proof fn floats_add_exactly(a: ExactCount, b: ExactCount) { claim F64(a) + F64(b) == F64(a + b) }

proof fn tallies_add_exactly(a: Tally, m: Int, b: Tally, n: Int, bin: Bin) {
  require a.holds(bin, m), b.holds(bin, n), m + n <= max_count
  claim (a + b).holds(bin, m + n)

  floats_add_exactly(m, n)
  prove identical((a + b).per_bin[Int(bin)], a.per_bin[Int(bin)] + b.per_bin[Int(bin)])
}

pub proof fn sums_are_exact(a: ZoneTallies, a_dies: [Die], b: ZoneTallies, b_dies: [Die]) {
  require a.are_for(a_dies), b.are_for(b_dies), a_dies.size + b_dies.size <= max_count
  claim (a + b).are_for(a_dies + b_dies)

  // Each zone adds up exactly, for the same reason.
  prove every bin: Bin {
    (a + b).center.holds(bin, count_of(a_dies + b_dies, :center, bin))
  } by {
    tallies_add_exactly(
      a.center,
      count_of(a_dies, :center, bin),
      b.center,
      count_of(b_dies, :center, bin),
      bin,
    )
  }

  prove every bin: Bin {
    (a + b).middle.holds(bin, count_of(a_dies + b_dies, :middle, bin))
  } by {
    tallies_add_exactly(
      a.middle,
      count_of(a_dies, :middle, bin),
      b.middle,
      count_of(b_dies, :middle, bin),
      bin,
    )
  }

  prove every bin: Bin {
    (a + b).edge.holds(bin, count_of(a_dies + b_dies, :edge, bin))
  } by {
    tallies_add_exactly(
      a.edge,
      count_of(a_dies, :edge, bin),
      b.edge,
      count_of(b_dies, :edge, bin),
      bin,
    )
  }
}

pub proof fn counts_are_exact(tallies: ZoneTallies, dies: [Die], zone: Zone?, bin: Bin) {
  require tallies.are_for(dies), dies.size <= max_count
  claim tallies.count(zone, bin) == count_of(dies, zone, bin)

  // The zones share out the dies, and each of the two additions is exact.
  center = count_of(dies, :center, bin)
  middle = count_of(dies, :middle, bin)
  edge = count_of(dies, :edge, bin)
  prove center + middle + edge == count_of(dies, none, bin)
  tallies_add_exactly(tallies.center, center, tallies.middle, middle, bin)
  tallies_add_exactly(tallies.center + tallies.middle, center + middle, tallies.edge, edge, bin)
}
