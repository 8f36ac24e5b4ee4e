// A request is one --plant: how many errors of one kind are wanted, and where they may go.
import ./bins { Bin }
import ./counts { Place }
import ./geometry { Zone }
import ./maps { WaferNumber }
import ./mistakes { Kind }
import ./spots { Need }
import ./summaries { KeyEntry }

part proofs/requests

pub type Wafers = any_one | numbered(WaferNumber) | whole_lot
pub type Times = Int where it >= 1

// With no zone, it's for the total of the three. With no bin, it's for any.
pub data Request {
  kind: Kind,
  wafers: Wafers = :any_one,
  zone: Zone? = none,
  bin: Bin? = none,
  times: Times = 1,
}

pub fn Request.is_for_totals(self) -> Bool { @zone is none or @wafers is :whole_lot }

pub fn Request.once(self) -> Request { Request { ..self, times: 1 } }

pub fn Request.need(self) -> Need {
  Need { times: @times, lines_each: if @kind.takes_two_bins { 2 } else { 1 } }
}

pub fn Request.allows(self, place: Place) -> Bool {
  is_right_wafer = match @wafers {
    :any_one => place.wafer is not none
    :numbered(number) => place.wafer == number
    :whole_lot => place.wafer is none
  }

  is_right_wafer and place.zone == @zone and (@bin is none or @bin == place.bin)
}

// `request` is a position in the list of requests. It doesn't fit, by itself or with those before
// it.
pub data NoRoom { request: Int }

// No room was found for this request, but the search ended before it could rule that out.
pub data GaveUp { request: Int }

// Why a request can't be read.
pub table Problem | message: LogLine {
  bad_kind        | "the kind has to be off-by-one, transposed, dropped, doubled, misbinned or swapped"
  bad_setting     | "the kind can be followed only by wafer=, zone=, bin= and times="
  repeated        | "a setting is given twice"
  bad_wafer       | "wafer= has to be all, or a number from 1 to that of --wafers"
  bad_zone        | "zone= has to be center, middle, edge or all"
  bad_bin         | "bin= has to be a number from 1 to 6, or a bin's name"
  bad_times       | "times= has to be 1 or more"
}

fn read_wafers(text: Str, wafer_count: WaferNumber) -> Wafers {
  if text == "all" { return :whole_lot }
  if text.to_int() is some(number) and 1 <= number <= wafer_count { return :numbered(number) }
  fail Problem.bad_wafer
}

fn read_zone(text: Str) -> Zone? {
  if text == "all" { return none }
  zone = Zone.from_name(text) else fail Problem.bad_zone
  zone
}

fn read_bin(text: Str) -> Bin { bins.parse(text) else fail Problem.bad_bin }

fn read_times(text: Str) -> Times {
  Times.of(text.to_int() else fail Problem.bad_times) else fail Problem.bad_times
}

// Reads a request such as `swapped,wafer=2,zone=edge,bin=4,times=1`.
pub fn parse(text: Str, wafer_count: WaferNumber) -> Request {
  parts = text.split(',').list()
  kind = Kind.all.first_where(each => each.label == parts[0]) else fail Problem.bad_kind
  var request = Request { kind }, seen = List<Str>()
  for setting in parts[1..] {
    (name, some(value)) = setting.cut('=') else fail Problem.bad_setting
    if seen.has(name) { fail Problem.repeated }
    seen.push(name)
    match name {
      "wafer" => request.wafers = read_wafers(value, wafer_count)
      "zone" => request.zone = read_zone(value)
      "bin" => request.bin = read_bin(value)
      "times" => request.times = read_times(value)
      else => fail Problem.bad_setting
    }
  }

  request
}
