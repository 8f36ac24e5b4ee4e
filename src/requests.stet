// Reads a request for errors, such as `swapped,wafer=2,zone=edge,bin=4,times=1`.
import ./bins { Bin }
import ./geometry { Zone }
import ./maps { WaferNumber }
import ./mistakes { Kind }
import ./planting { Request, Times, Wafers }

pub table Problem | message: LogLine {
  bad_kind        | "the kind has to be off-by-one, transposed, dropped, doubled, misbinned or swapped"
  bad_setting     | "the kind can be followed only by wafer=, zone=, bin= and times="
  repeated        | "a setting is given twice"
  bad_wafer       | "wafer= has to be all, or a number from 1 to that of --wafers"
  bad_zone        | "zone= has to be center, middle, edge or all"
  bad_bin         | "bin= has to be a number from 1 to 6, or a bin's name"
  bad_times       | "times= has to be 1 or more"
}

fn read_wafers(text: Str, wafer_count: WaferNumber) -> Wafers {
  if text == "all" { return :whole_lot }
  if text.to_int() is some(number) and 1 <= number <= wafer_count { return :numbered(number) }
  fail Problem.bad_wafer
}

fn read_zone(text: Str) -> Zone? {
  if text == "all" { return none }
  zone = Zone.from_name(text) else fail Problem.bad_zone
  zone
}

fn read_bin(text: Str) -> Bin { bins.parse(text) else fail Problem.bad_bin }

fn read_times(text: Str) -> Times {
  Times.of(text.to_int() else fail Problem.bad_times) else fail Problem.bad_times
}

pub fn parse(text: Str, wafer_count: WaferNumber) -> Request {
  parts = text.split(',').list()
  kind = Kind.all.first_where(each => each.label == parts[0]) else fail Problem.bad_kind
  var request = Request { kind }, seen = List<Str>()
  for setting in parts[1..] {
    (name, some(value)) = setting.cut('=') else fail Problem.bad_setting
    if seen.has(name) { fail Problem.repeated }
    seen.push(name)
    match name {
      "wafer" => request.wafers = read_wafers(value, wafer_count)
      "zone" => request.zone = read_zone(value)
      "bin" => request.bin = read_bin(value)
      "times" => request.times = read_times(value)
      else => fail Problem.bad_setting
    }
  }

  request
}
