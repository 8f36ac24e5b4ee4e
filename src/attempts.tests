import ./bins { Bin }
import ./counts { Place }
import ./maps { WaferNumber }
import ./mistakes { Kind }
import ./model { Pick, Wish, fill, has_room, is_in_conflict }
import ./requests { Wafers }
import ./spots { OverLimit }
import ./summaries { KeyEntry, Planted }

// The whole-wafer counts of each wafer.
fn truth_of(wafers: List<List<Size>>) -> List<Count> {
  var truth = List<Count>()
  for at, per_bin in wafers {
    for bin in Bin.all {
      truth.push(Count { place: Place { wafer: at + 1, zone: none, bin }, dies: per_bin[Int(bin)] })
    }
  }

  truth
}

fn planted(per_bin: [Size; 6], requests: [Request], seed: u64) -> Summary {
  var rng = random.new(seed)
  plant(truth_of([per_bin.list()]), requests, edit rng)
}

fn Summary.counts(self) -> List<Int> { @reported().map(count => count.dies) }

test "an error goes in the bin that's asked for, and into the key" (seed: u64) {
  summary = planted([90, 4, 3, 2, 1, 0], [Request { kind: :doubled, bin: :short }], seed)
  expect summary.counts() == [90, 4, 6, 2, 1, 0]
  expect summary.key() == [
    KeyEntry {
      place: Place { wafer: 1, zone: none, bin: :short },
      true_count: 3,
      error: Planted { number: 1, kind: :doubled, reported: 6 },
    },
  ]
}

test "a mistake that takes two bins keeps their total, and has one number" (seed: u64) {
  summary =
    planted([90, 4, 3, 2, 1, 0], [Request { kind: each(Kind.misbinned, Kind.swapped) }], seed)
  expect summary.counts().sum() == 100
  expect summary.key().map(entry => entry.error.number) == [1, 1]
}

test "an open request leaves a later one the only count that suits it" (seed: u64) {
  requests = [Request { kind: :off_by_one, times: 5 }, Request { kind: :transposed }]
  summary = planted([91, 4, 3, 2, 1, 0], requests, seed)
  expect summary.key().size == 6
  expect summary.key()[0].error == Planted { number: 6, kind: :transposed, reported: 19 }
}

test "three pairs fill six bins" (seed: u64) {
  requests = [Bin.pass, Bin.open, Bin.short].map(bin => Request { kind: :misbinned, bin })
  expect planted([90, 4, 3, 2, 1, 0], requests, seed).key().size == 6
}

test "a request that can't be met fails, and isn't skipped" {
  counts: [Size; 6] = [99, 4, 3, 2, 1, 0]
  expect planted(counts, [Request { kind: :transposed }], 1) fails NoRoom { request: 0 }
  expect planted(counts, [Request { kind: :dropped, bin: :crack }], 1) fails NoRoom { request: 0 }
  expect planted(counts, [Request { kind: :swapped, times: 4 }], 1) fails NoRoom { request: 0 }
  expect planted(counts, [Request { kind: :dropped, times: Int.max_value() }], 1) fails NoRoom {
    request: 0,
  }

  twice = Request { kind: :doubled, bin: :open }
  expect planted(counts, [twice, twice], 1) fails NoRoom { request: 1 }
}

fn request_of(wish: Wish, wafer_count: WaferNumber) -> Request {
  wafers: Wafers = match wish.pick {
    :any_wafer => :any_one
    :first_wafer => :numbered(1)
    :last_wafer => :numbered(wafer_count)
    :whole_lot => :whole_lot
  }

  Request { kind: wish.kind, wafers, zone: wish.zone, bin: wish.bin, times: wish.times }
}

// With a seed of 12, none of the random tries finds room for these.
test "requests that barely fit aren't refused" {
  var rng = random.new(each(0..20))
  requests = [
    Request { kind: :misbinned, bin: :speed, times: 2 },
    Request { kind: :swapped, bin: :short, times: 2 },
    Request { kind: :misbinned, bin: :pass, times: 2 },
  ]
  truth = truth_of([[1, 11, 11, 11, 1, 0], [1, 0, 0, 1, 1, 1]])
  expect plant(truth, requests, edit rng).key().size == 12
}

// With so few values, counts are often zero or equal, or have no digits to transpose.
const sample_counts: [Size; 4] = [0, 1, 11, 12]

type Sample = Int where 0 <= it < 4
type Rivals = List<Wish> where it.size <= 5

test "a few rival requests are refused just when no arrangement fits" (
  samples: [[Sample; 6]; 2],
  drawn: Rivals,
  seed: u64,
) {
  truth = truth_of(samples.map(wafer => wafer.map(sample => sample_counts[sample])))

  // They all want these twelve counts.
  wishes = drawn.map(wish => Wish {
    ..wish,
    zone: none,
    pick: if wish.pick is :whole_lot { :any_wafer } else { wish.pick },
  })

  var rng = random.new(seed), is_planted = true
  _ = plant(truth, wishes.map(wish => request_of(wish, 2)), edit rng) catch NoRoom(full) {
    expect is_in_conflict(truth, 2, wishes, full.request)
    is_planted = false
  }

  expect is_planted == has_room(truth, 2, wishes)
}

type WaferCount = Int where 13 <= it <= 50
type WishCount = Int where 2 <= it <= 8

// The seed draws the wishes, since drawn values lean toward a few that seldom compete.
fn rival_wishes(count: WishCount, edit rng: random.Rng) -> List<Wish> {
  List.filled_by(count, _ => Wish {
    kind: Kind.all[rng.below(Kind.all.size)],
    pick: if rng.chance(0.1) { Pick.last_wafer } else { Pick.any_wafer },
    zone: none,
    bin: if rng.chance(0.1) { none } else { Bin.all[rng.below(4)] },
    times: 1,
  })
}

// Asks for as many of each wish as one arrangement that crowds the lot has.
fn fitting_requests(
  truth: [Count],
  wafer_count: WaferNumber,
  wishes: [Wish],
  edit rng: random.Rng,
) -> List<Request> {
  var requests = List<Request>()
  for at, times in fill(truth, wafer_count, wishes, edit rng) {
    if times > 0 {
      requests.push(Request { ..request_of(wishes[at], wafer_count), times })
    }
  }

  requests
}

// These lots are too large to try every arrangement, so the errors are made from a known one.
test "errors that are known to fit a large lot are planted" (
  wafer_count: WaferCount,
  wish_count: WishCount,
  seed: u64,
) {
  var rng = random.new(seed)
  truth = truth_of(List.filled_by(wafer_count, _ => List.filled_by(6, _ => Size(rng.below(24)))))
  requests = fitting_requests(truth, wafer_count, rival_wishes(wish_count, edit rng), edit rng)
  expect plant(truth, requests, edit rng) succeeds
}

type Clash = on_a_wafer | in_the_totals | in_a_bin

// Returns a request for one more error than the others leave room for. It fits any count.
fn one_too_many(clash: Clash, others: [Request], wafer_count: WaferNumber, bin: Bin) -> Request {
  if clash is :in_a_bin {
    rivals = others.filter(other => other.bin == bin and other.wafers is not :whole_lot)
    times = wafer_count + 1 - rivals.sum(rival => rival.times)
    return Request { kind: :off_by_one, bin, times }
  }

  wafers: Wafers = if clash is :on_a_wafer { :numbered(wafer_count) } else { :whole_lot }
  taken = others
    .filter(other => other.wafers == wafers)
    .sum(rival => if rival.kind is :misbinned | :swapped { 2 * rival.times } else { rival.times })
  Request { kind: :off_by_one, wafers, times: 7 - taken }
}

// The errors before the clash are known to fit, though they crowd the lot.
test "a plain clash is refused as that, whatever comes before and after it" (
  wafer_count: WaferCount,
  wish_count: WishCount,
  seed: u64,
) {
  var rng = random.new(seed)
  totals = truth_of([[910, 420, 230, 140, 150, 160]])
    .map(count => Count { ..count, place: Place { ..count.place, wafer: none } })
  truth =
    truth_of(List.filled_by(wafer_count, _ => List.filled_by(6, _ => Size(rng.below(24))))) + totals

  var wishes = rival_wishes(wish_count, edit rng)
  for at, wish in rival_wishes(4, edit rng) {
    wishes.push(Wish { ..wish, pick: if at < 2 { :last_wafer } else { :whole_lot } })
  }

  before = fitting_requests(truth, wafer_count, wishes, edit rng)
  clash = one_too_many(each(Clash.all), before, wafer_count, Bin.all[rng.below(4)])
  requests = before + [clash, Request { kind: :off_by_one, times: 9 }]
  expect plant(truth, requests, edit rng) fails NoRoom { request: before.size }
}

// Each seed draws errors that fill one wafer, and asks for that many on each wafer of the lot.
test "errors that fit each wafer are planted, however many wafers there are" {
  set_time_limit(120s)
  var rng = random.new(each(0..6))
  wafer_count = each(100, 10_000)
  counts: List<Size> = [91, 42, 23, 14, 15, 16]
  pairs = [Kind.misbinned, Kind.swapped].map(kind => Wish {
    kind,
    pick: :any_wafer,
    zone: none,
    bin: none,
    times: 1,
  })

  wishes = rival_wishes(3, edit rng).map(wish => Wish { ..wish, pick: :any_wafer }) + pairs
  requests = fitting_requests(truth_of([counts]), 1, wishes, edit rng)
    .map(request => Request { ..request, times: request.times * wafer_count })
  expect plant(truth_of(List.filled(wafer_count, counts)), requests, edit rng) succeeds
}

type FewWafers = Int where 1 <= it <= 2

// Each of these has room by itself, so a refusal has several to choose from.
test "the request that's refused is one that's in a conflict" (wafer_count: FewWafers, seed: u64) {
  var rng = random.new(seed)
  truth = truth_of(List.filled(wafer_count, [91, 42, 23, 14, 15, 16]))
  wishes = rival_wishes(5, edit rng)
  _ = plant(truth, wishes.map(wish => request_of(wish, wafer_count)), edit rng) catch NoRoom(full) {
    expect is_in_conflict(truth, wafer_count, wishes, full.request)
  }
}

test "a search that's cut short doesn't say that there's no arrangement" {
  spots = List.filled_by(12, line => Spot { request: 0, line, partner: line })
  needs = [Need { times: 12, lines_each: 1 }]
  var rng = random.new(1)
  expect arrangements.search(spots, needs, edit rng, 50) fails OverLimit {}
  expect search_then_jostle(spots, needs, edit rng, work_limit: 11) fails OverLimit {}
  expect search_then_jostle(spots, needs, edit rng)?.size == 12
}
