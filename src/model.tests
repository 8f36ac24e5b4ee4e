// A plain model of requests for errors, written from README.md. It tries every arrangement, and
// calls none of the program's code.
import random
import ./bins { Bin }
import ./counts { Count, Place }
import ./geometry { Zone }
import ./mistakes { Kind }

type Few = Int where 1 <= it <= 3

// With these, a wish suits a lot of any size.
pub type Pick = any_wafer | first_wafer | last_wafer | whole_lot

pub data Wish { kind: Kind, pick: Pick, zone: Zone?, bin: Bin?, times: Few }

pub fn Wish.takes_two_bins(self) -> Bool { @kind is :misbinned | :swapped }

pub fn Wish.is_for(self, place: Place, wafer_count: Int) -> Bool {
  place.zone == @zone and place.bin == (@bin else place.bin) and match @pick {
    :any_wafer => place.wafer is not none
    :first_wafer => place.wafer == 1
    :last_wafer => place.wafer == wafer_count
    :whole_lot => place.wafer is none
  }
}

// Whether this wish's error can be made of a count. `other` is that of the second bin, if any.
fn Wish.suits(self, count: Count, other: Int, wafer_count: Int) -> Bool {
  @is_for(count.place, wafer_count) and match @kind {
    :off_by_one => true
    :transposed => Set.of("{count.dies}".bytes).size > 1
    :dropped | :doubled | :misbinned => count.dies > 0
    :swapped => count.dies != other
  }
}

// Returns each way to meet a wish once, as the lines that it takes, of which `line` is the first.
fn Wish.ways_from(self, line: Int, truth: [Count], wafer_count: Int) -> List<List<Int>> {
  here = truth[line]
  if not @takes_two_bins() {
    return if @suits(here, 0, wafer_count) { [[line]] } else { [] }
  }

  var ways = List<List<Int>>()
  for later in line + 1..truth.size {
    there = truth[later]
    if there.place.wafer != here.place.wafer or there.place.zone != here.place.zone { break }
    if @suits(here, there.dies, wafer_count) or @suits(there, here.dies, wafer_count) {
      ways.push([line, later])
    }
  }

  ways
}

// The lines before `line` are settled, and those in `taken` are the second halves of pairs. `left`
// is how many errors each wish still needs.
data Progress { line: Int, taken: List<Int>, left: List<Int> }

// Whether all of these errors fit in a summary's true counts, with no two on one count.
pub fn has_room(truth: [Count], wafer_count: Int, wishes: [Wish]) -> Bool {
  var to_try: List<Progress> = [
    Progress { line: 0, taken: [], left: wishes.map(wish => wish.times) },
  ]
  var tried = Set<Progress>()
  while to_try.pop() is some(now) {
    if now.left.sum() == 0 { return true }
    if now.line == truth.size or tried.has(now) { continue }
    tried.add(now)

    taken = now.taken.filter(line => line > now.line)
    to_try.push(Progress { line: now.line + 1, taken, left: now.left })
    for at, wish in wishes {
      if now.left[at] == 0 { continue }
      for way in wish.ways_from(now.line, truth, wafer_count) {
        if way.any(line => now.taken.has(line)) { continue }
        var left = copy now.left
        left[at] -= 1
        to_try.push(Progress { line: now.line + 1, taken: (taken + way[1..]).sorted(), left })
      }
    }
  }

  false
}

// Whether some of the other wishes fit by themselves, but not along with this one.
pub fn is_in_conflict(truth: [Count], wafer_count: Int, wishes: [Wish], at: Int) -> Bool {
  var sets: List<List<Wish>> = [[]]
  for i, wish in wishes {
    if i != at { sets.append(sets.map(set => set + [wish])) }
  }

  sets.any(
    set => has_room(truth, wafer_count, set)
      and not has_room(truth, wafer_count, set + [wishes[at]])
  )
}

data Laying { wish: Int, lines: List<Int> }

// Lays errors on the counts in a random order until no more fit, and returns how many each wish
// got. A pair never takes two bins that are named, which leaves more errors competing for those.
pub fn fill(truth: [Count], wafer_count: Int, wishes: [Wish], edit rng: random.Rng) -> List<Int> {
  var layings = List<Laying>()
  for at, wish in wishes {
    for line in 0..truth.size {
      for lines in wish.ways_from(line, truth, wafer_count) {
        named = lines.count(each => wishes.any(other => other.bin == truth[each].place.bin))
        if named <= 1 { layings.push(Laying { wish: at, lines }) }
      }
    }
  }

  rng.shuffle(edit layings)
  var taken = Set<Int>(), times = List.filled(wishes.size, 0)
  for laying in layings {
    if laying.lines.any(line => taken.has(line)) { continue }
    taken.extend(laying.lines)
    times[laying.wish] += 1
  }

  times
}

// Whether this kind of error reports a count so. `other` is that of the second bin, if any.
pub fn is_made_by(kind: Kind, count: Int, other: Int, reported: Int) -> Bool {
  match kind {
    :off_by_one => (reported - count).abs() == 1
    :transposed => is_transposed(count, reported)
    :dropped => reported == 0
    :doubled => reported == 2 * count
    :misbinned => 1 <= count - reported <= 9
    :swapped => reported == other
  }
}

fn is_transposed(count: Int, reported: Int) -> Bool {
  var unit = 1
  while 10 * unit <= count {
    low = count / unit % 10
    high = count / (10 * unit) % 10
    if reported == count + 9 * unit * (low - high) { return true }
    unit *= 10
  }

  false
}
