import ./counts { Count }
import ./geometry { Zone }
import ./maps { WaferNumber }

// The passing dies of two wafers, by center, middle, edge and all, and then those of the lot.
const true_counts = [10, 20, 30, 60, 1, 2, 3, 6, 11, 22, 33, 66]
const wafers: [WaferNumber?; 3] = [1, 2, none]
const zones: [Zone?; 4] = [:center, :middle, :edge, none]

// Takes each error's line and wrong count, in the order of their numbers.
fn carried(errors: [(Int, Int)]) -> Summary {
  var summary = Summary.new(List.filled_by(true_counts.size, line => Count {
    place: Place { wafer: wafers[line / 4], zone: zones[line % 4], bin: :pass },
    dies: true_counts[line],
  }))

  for at, (line, reported) in errors {
    summary.misreport(line, Planted { number: at + 1, kind: :off_by_one, reported })
  }

  carry(edit summary)
  summary
}

fn Summary.counts(self) -> List<Int> { @reported().map(count => count.dies) }

// A line that isn't in the key has 0.
fn Summary.numbers(self) -> List<Int> { @errors.map(error => error?.number else 0) }

test "with no errors, nothing moves" {
  expect carried([]).counts() == true_counts.list()
  expect carried([]).key().is_empty()
}

test "an error moves its three totals by the same amount" {
  summary = carried([(2, 29)])
  expect summary.counts() == [10, 20, 29, 59, 1, 2, 3, 6, 11, 22, 32, 65]
  expect summary.key().map(entry => entry.error.kind) == [:off_by_one, none, none, none]
}

test "errors add up in a total that they share, which has the lowest of their numbers" {
  summary = carried([(6, 4), (2, 31), (0, 11)])
  expect summary.counts() == [11, 20, 31, 62, 1, 2, 4, 7, 12, 22, 35, 69]
  expect summary.numbers() == [3, 0, 2, 2, 0, 0, 1, 1, 3, 0, 1, 1]
}

test "a total in which errors cancel out is right, so it isn't in the key" {
  summary = carried([(0, 11), (2, 29)])
  expect summary.counts() == [11, 20, 29, 60, 1, 2, 3, 6, 12, 22, 32, 66]
  expect summary.numbers() == [1, 0, 2, 0, 0, 0, 0, 0, 1, 0, 2, 0]
}

test "an error that another cancels still reaches its totals" {
  summary = carried([(0, 11), (1, 19), (6, 4)])
  expect summary.counts() == [11, 19, 30, 60, 1, 2, 4, 7, 12, 21, 34, 67]
  expect summary.numbers() == [1, 2, 0, 0, 0, 0, 3, 3, 1, 2, 3, 1]
}
