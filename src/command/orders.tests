// Lots, errors and ink rules for tests to draw, and the options that ask for them.
import random
import ../audit
import ../ink_model { Chosen }
import ../inking { Neighbors, Reach }
import ../model { Wish }
import ../recipes { Preset }

type Dozen = Int where 1 <= it <= 12
type DiesAcross = Int where 2 <= it <= 24
type Power = Int where 1 <= it <= 8

// A lot of any size from 10 micrometers to nearly a kilometer across, with a bounded number of
// dies. The seed gives each length its odd micrometers, since drawn numbers lean toward round ones.
pub data Order {
  scale: Power,
  columns: DiesAcross,
  rows: DiesAcross,
  has_rim: Bool,
  wafers: Dozen,
  preset: Preset,
  seed: u64,
}

// In millimeters, as they're typed.
pub data Lengths { diameter: Text, die: Text, edge_exclusion: Text }

fn millimeters(micrometers: Int) -> Text {
  "{micrometers / 1000}.{(micrometers % 1000).zero_pad(3)}".without_trailing_zeros()
}

pub fn Order.lengths(self) -> Lengths {
  var rng = random.new(@seed)
  unit = 10.pow(@scale)
  usable = unit + rng.below(7 * unit)
  rim = if @has_rim { rng.below(unit) } else { 0 }
  sides = [@columns, @rows].map(
    count => 1 + usable / (count + 1) + rng.below(1 + usable / (count * (count + 1)))
  )
  Lengths {
    diameter: millimeters(usable + 2 * rim),
    die: "{millimeters(sides[0])}x{millimeters(sides[1])}",
    edge_exclusion: millimeters(rim),
  }
}

pub fn Order.options(self) -> Text {
  lengths = @lengths()
  "--diameter {lengths.diameter} --die {lengths.die} --edge-exclusion {lengths.edge_exclusion}"
    + " --wafers {@wafers} --recipe {@preset.name} --seed {@seed}"
}

pub fn request_text(wish: Wish, wafer_count: Int) -> Text {
  wafer: Text = match wish.pick {
    :any_wafer => ""
    :first_wafer => ",wafer=1"
    :last_wafer => ",wafer={wafer_count}"
    :whole_lot => ",wafer=all"
  }

  zone = if wish.zone is some(named) { ",zone={named.name}" } else { "" }
  bin = if wish.bin is some(named) { ",bin={named.number}" } else { "" }
  "{wish.kind.label}{wafer}{zone}{bin},times={wish.times}"
}

pub fn plant_options(wishes: [Wish], wafer_count: Int) -> Text {
  wishes.map(wish => "--plant {request_text(wish, wafer_count)}").join(" ")
}

type Percentile = Int where 0 <= it <= 100

// The edge's width is a share of 0.6 diameters, so that it suits a wafer of any size.
pub data InkOrder { crack: Reach?, neighbors: Neighbors?, edge: Percentile? }
  where crack is not none or neighbors is not none or edge is not none

pub fn InkOrder.for_lot(self, order: Order) -> Chosen {
  diameter = audit.micrometers(order.lengths().diameter)
  edge = @edge.map(share => millimeters(1 + diameter * share * 6 / 1000))
  Chosen { crack: @crack, neighbors: @neighbors, edge }
}

// They're in reverse, since the order of the options mustn't decide a die's reason.
pub fn ink_options(chosen: Chosen) -> Text {
  chosen.settings().reversed().map(setting => "--ink-{setting}").join(" ")
}
