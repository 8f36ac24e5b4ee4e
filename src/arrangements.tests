import ./spots { are_apart }

type RequestNumber = Int where 0 <= it < 3
type GroupNumber = Int where 0 <= it < 2
type BinNumber = Int where 0 <= it < 6
type Times = Int where 1 <= it <= 2

data Drawn { request: RequestNumber, group: GroupNumber, bin: BinNumber, step: BinNumber }
type Drawings = [Drawn; 12]

// The first request takes one line, and the others take two.
fn Drawn.spot(self) -> Spot {
  partner = if @request == 0 { @bin } else { (@bin + 1 + @step % 5) % 6 }
  Spot { request: @request, line: 6 * @group + @bin, partner: 6 * @group + partner }
}

fn needs_of(times: [Times; 3]) -> List<Need> {
  List.filled_by(3, i => Need { times: times[i], lines_each: if i == 0 { 1 } else { 2 } })
}

fn is_arrangement(spots: [Spot], needs: [Need]) -> Bool {
  for request, need in needs {
    if spots.count(spot => spot.request == request) != need.times { return false }
  }

  are_apart(spots)
}

// Tries every choice of `count` more spots.
fn can_complete(chosen: List<Spot>, rest: [Spot], count: Int, needs: [Need]) -> Bool {
  if count == 0 { return is_arrangement(chosen, needs) }
  rest.size >= count
    and (can_complete(chosen + [rest[0]], rest[1..], count - 1, needs)
      or can_complete(chosen, rest[1..], count, needs))
}

test "an arrangement is found just when there is one" (
  drawn: Drawings,
  times: [Times; 3],
  seed: u64,
) {
  spots = drawn.map(each => each.spot())
  needs = needs_of(times)
  var rng = random.new(seed)
  if search(spots, needs, edit rng, 10_000_000) is some(found) {
    expect is_arrangement(found, needs) and found.all(spot => spots.has(spot))
  } else {
    expect not can_complete([], spots, times.sum(), needs)
  }
}

test "jostling ends in an arrangement if there is one, and otherwise at its limit" (
  drawn: Drawings,
  times: [Times; 3],
  seed: u64,
) {
  // The requests take turns, so that each has a spot.
  spots = List.filled_by(drawn.size, i => Drawn { ..drawn[i], request: i % 3 }.spot())
  needs = needs_of(times)
  var rng = random.new(seed)
  found = jostle(spots, needs, edit rng, 20_000) catch _ {
    expect not can_complete([], spots, times.sum(), needs)
    return
  }

  expect is_arrangement(found, needs) and found.all(spot => spots.has(spot))
}
