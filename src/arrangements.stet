// Two ways to find an arrangement for a tight set of errors: searching and jostling.
//
// They only propose. Planting is proved for any proposal, so a slip here can't make a key wrong.
import random
import ./spots { LineSet, Need, OverLimit, Spot, no_lines }

// Returns the spots in a random order that keeps each group together.
fn shuffled(spots: [Spot], edit rng: random.Rng) -> List<Spot> {
  var groups = spots.group_by(spot => spot.group()).values()
  rng.shuffle(edit groups)
  for edit group in groups { rng.shuffle(edit group) }
  groups.flat_map(group => group)
}

// What the spots after one have to offer: the lines that they touch, and the lines that its own
// request's errors could go on.
data Outlook { lines: Int, own_lines: Int }

fn outlooks(spots: [Spot], request_count: Size) -> List<Outlook> {
  var lines = Set<Int>(), own_lines = List.filled(request_count, Set<Int>())
  var found = List<Outlook>()
  for _, spot in reverse spots {
    found.push(Outlook { lines: lines.size, own_lines: own_lines[spot.request].size })
    lines.extend([spot.line, spot.partner])
    own_lines[spot.request].add(spot.line)
  }

  found.reversed()
}

// The spots before `at` are each taken or passed over. All that matters to the rest is which of the
// current group's lines are `taken`, and how many errors each request has `left`.
data Position { at: Int, taken: LineSet, left: List<Int> }

// Tries each arrangement in turn, and returns none if there isn't one. But it undoes its latest
// choice first, so in a large lot it may never get back to a bad early one.
pub fn search(
  unordered: [Spot],
  needs: [Need],
  edit rng: random.Rng,
  work_limit: Int,
) -> List<Spot>? {
  spots = shuffled(unordered, edit rng)
  ahead = outlooks(spots, needs.size)
  var chosen = List<Spot>(), tried = Set<Position>(), work = 0

  // Each position to come back to has the number of spots that had been chosen there.
  var to_try: List<(Position, Int)> = [
    (Position { at: 0, taken: no_lines, left: needs.map(need => need.times) }, 0),
  ]
  while to_try.pop() is some((now, chosen_count)) {
    chosen.truncate(chosen_count)
    var lines_needed = 0
    for request, need in needs { lines_needed += now.left[request] * need.lines_each }
    if lines_needed == 0 { return chosen }
    if now.at == spots.size or tried.has(now) { continue }

    work += needs.size + 10  // This is about the words of memory that a position takes.
    if work > work_limit { fail OverLimit {} }
    tried.add(now)

    spot = spots[now.at]
    outlook = ahead[now.at]
    is_last_of_group = spots.get(now.at + 1)?.group() != spot.group()
    if lines_needed <= outlook.lines and now.left[spot.request] <= outlook.own_lines {
      taken = if is_last_of_group { no_lines } else { now.taken }
      to_try.push((Position { at: now.at + 1, taken, left: now.left }, chosen.size))
    }

    // This is pushed last, so that taking a spot is tried before passing it over.
    if now.left[spot.request] > 0 and spot.is_clear_of(now.taken) {
      var left = copy now.left
      left[spot.request] -= 1
      chosen.push(spot)
      taken = if is_last_of_group { no_lines } else { now.taken | spot.lines() }
      to_try.push((Position { at: now.at + 1, taken, left }, chosen.size))
    }
  }

  none
}

// Lets each error that has no spot yet push another out of its way, until all have one. That soon
// fits a large lot, but it can't tell that there's no arrangement. Each request has to have a spot.
pub fn jostle(spots: [Spot], needs: [Need], edit rng: random.Rng, work_limit: Int) -> List<Spot> {
  var choices = List.filled(needs.size, List<Spot>()), waiting = List<Int>()
  for spot in spots { choices[spot.request].push(spot) }
  for request, need in needs { waiting.grow_by(need.times, request) }

  var holders = Map<Int, Spot>(), work = 0
  while not waiting.is_empty() {
    work += 1
    if work > work_limit { fail OverLimit {} }
    at = rng.below(waiting.size)
    own = choices[waiting[at]]
    spot = rng.choice(own) else panic("each request has a spot")

    // Pushing two out is a step back, so an error does that only about once in trying all its
    // spots.
    is_blocked_twice = holders.get(spot.line) is some(first)
      and holders.get(spot.partner) is some(second)
      and first != second
    if is_blocked_twice and rng.below(own.size) > 0 { continue }

    _ = waiting.swap_remove(at)
    for line in [spot.line, spot.partner] {
      holder = holders.swap_remove(line) else continue
      _ = holders.swap_remove(holder.line)
      _ = holders.swap_remove(holder.partner)
      waiting.push(holder.request)
    }

    holders[spot.line] = spot
    holders[spot.partner] = spot
  }

  Set.of(holders.values()).keys()
}
