import ./spots { are_apart }

type RequestNumber = Int where 0 <= it < 4
type BinNumber = Int where 0 <= it < 6
type Left = Int where 0 <= it <= 3
type Weight = Int where 1 <= it <= 9

data Drawn { request: RequestNumber, bin: BinNumber, partner: BinNumber }

fn is_allowed(chosen: [Spot], left: [Int]) -> Bool {
  are_apart(chosen)
    and chosen.all(spot => chosen.count(each => each.request == spot.request) <= left[spot.request])
}

test "no choice of a group's spots is heavier than the one that's made" (
  drawn: [Drawn; 8],
  left: [Left; 4],
  weights: [Weight; 4],
) {
  group = drawn
    .map(each => Spot { request: each.request, line: each.bin, partner: each.partner })
    .sorted_by(spot => spot.request)
  limits = left.map(count => Int(count))
  var choices: List<List<Spot>> = [[]]
  for spot in group {
    choices.append(choices.map(choice => choice + [spot]).filter(more => is_allowed(more, limits)))
  }

  chosen = heaviest(group, limits, weights.map(weight => Int(weight)))
  expect is_allowed(chosen, limits) and chosen.all(spot => group.has(spot))
  expect chosen.sum(spot => Int(weights[spot.request]))
    == choices.map(choice => choice.sum(spot => Int(weights[spot.request]))).max()
}

// The first request can go on any line of 50 groups. Each of the others has just one spot.
test "errors with one place to go get it, and the rest fill every other line" (seed: u64) {
  spots = List.filled_by(300, line => Spot { request: 0, line, partner: line })
    + List.filled_by(50, at => Spot { request: at + 1, line: 6 * at, partner: 6 * at + 1 })
  pairs = List.filled(50, Need { times: 1, lines_each: 2 })
  var rng = random.new(seed)
  found = pack(spots, [Need { times: 200, lines_each: 1 }].list() + pairs, edit rng)
  expect are_apart(found) and found.size == 250 and found.count(spot => spot.request == 0) == 200
  expect pack(
    spots,
    [Need { times: 201, lines_each: 1 }].list() + pairs,
    edit rng,
  ) fails OverLimit {}
}
