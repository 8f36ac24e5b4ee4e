expect parse("off-by-one", 1) == Request { kind: :off_by_one }

expect parse("dropped,wafer=all,zone=all,bin=crack", 1)
  == Request { kind: :dropped, wafers: :whole_lot, bin: :crack }

expect parse("swapped,times=2,bin=4,zone=edge,wafer=3", 3)
  == Request { kind: :swapped, wafers: :numbered(3), zone: :edge, bin: :leakage, times: 2 }

test "a request with a mistake in it is refused" {
  expect parse(each("", "off_by_one", "wafer=1"), 3) fails :bad_kind
  expect parse(each("dropped,", "dropped,2", "dropped,lot=1"), 3) fails :bad_setting
  expect parse("dropped,bin=1,bin=2", 3) fails :repeated
  expect parse(each("dropped,wafer=0", "dropped,wafer=4"), 3) fails :bad_wafer
  expect parse("dropped,zone=rim", 3) fails :bad_zone
  expect parse(each("dropped,bin=0", "dropped,bin=7", "dropped,bin="), 3) fails :bad_bin
  expect parse(each("dropped,times=0", "dropped,times=99999999999999999999"), 3) fails :bad_times
}
