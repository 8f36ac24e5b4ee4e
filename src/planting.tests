import ./summaries { KeyEntry }

// The whole-wafer counts of one wafer.
fn truth_of(per_bin: [Int; 6]) -> List<Count> {
  Bin.all.map(bin => Count { place: Place { wafer: 1, zone: none, bin }, dies: per_bin[Int(bin)] })
}

fn planted(per_bin: [Int; 6], requests: [Request], seed: u64) -> Summary {
  var rng = random.new(seed)
  plant(truth_of(per_bin), requests, edit rng)
}

fn Summary.counts(self) -> List<Int> { @reported().map(count => count.dies) }

test "an error goes in the bin that's asked for, and into the key" (seed: u64) {
  summary = planted([90, 4, 3, 2, 1, 0], [Request { kind: :doubled, bin: :short }], seed)
  expect summary.counts() == [90, 4, 6, 2, 1, 0]
  expect summary.key() == [
    KeyEntry {
      place: Place { wafer: 1, zone: none, bin: :short },
      true_count: 3,
      error: Planted { number: 1, kind: :doubled, reported: 6 },
    },
  ]
}

test "a mistake that takes two bins keeps their total, and has one number" (seed: u64) {
  summary =
    planted([90, 4, 3, 2, 1, 0], [Request { kind: each(Kind.misbinned, Kind.swapped) }], seed)
  expect summary.counts().sum() == 100
  expect summary.key().map(entry => entry.error.number) == [1, 1]
}

test "an open request leaves a later one the only count that suits it" (seed: u64) {
  requests = [Request { kind: :off_by_one, times: 5 }, Request { kind: :transposed }]
  summary = planted([91, 4, 3, 2, 1, 0], requests, seed)
  expect summary.key().size == 6
  expect summary.key()[0].error == Planted { number: 6, kind: :transposed, reported: 19 }
}

test "three pairs fill six bins" (seed: u64) {
  requests = [Bin.pass, Bin.open, Bin.short].map(bin => Request { kind: :misbinned, bin })
  expect planted([90, 4, 3, 2, 1, 0], requests, seed).key().size == 6
}

test "a request that can't be met fails, and isn't skipped" {
  counts = [99, 4, 3, 2, 1, 0]
  expect planted(counts, [Request { kind: :transposed }], 1) fails NoRoom { request: 0 }
  expect planted(counts, [Request { kind: :dropped, bin: :crack }], 1) fails NoRoom { request: 0 }
  expect planted(counts, [Request { kind: :swapped, times: 4 }], 1) fails NoRoom { request: 0 }
  expect planted(counts, [Request { kind: :dropped, times: Int.max_value() }], 1) fails NoRoom {
    request: 0,
  }

  twice = Request { kind: :doubled, bin: :open }
  expect planted(counts, [twice, twice], 1) fails NoRoom { request: 1 }
}
