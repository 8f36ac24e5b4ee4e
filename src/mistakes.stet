// The kinds of count error, and what each does to a count.

pub table Kind | label: Str   | takes_two_bins: Bool {
  off_by_one   | "off-by-one" | false
  transposed   | "transposed" | false
  dropped      | "dropped"    | false
  doubled      | "doubled"    | false
  misbinned    | "misbinned"  | true
  swapped      | "swapped"    | true
}

const most_misbinned = 9

spec fn with_neighbors_swapped(digits: [u8], at: Int) -> [u8] {
  require 0 <= at < digits.size - 1

  digits.with_item_at(at, digits[at + 1]).with_item_at(at + 1, digits[at])
}

spec fn is_transposition(count: Int, reported: Int) -> Bool {
  digits = signed_decimal(count)
  any at in 0..digits.size - 1 { parsed_int(with_neighbors_swapped(digits, at)) == reported }
}

// Whether this kind of mistake turns `count` into `reported`, as README.md's table has it.
pub spec fn Kind.explains(self, count: Int, other: Int, reported: Int) -> Bool {
  reported != count and reported >= 0 and match self {
    :off_by_one => (reported - count).abs() == 1
    :transposed => is_transposition(count, reported)
    :dropped => reported == 0
    :doubled => reported == count + count
    :misbinned => 1 <= count - reported <= 9
    :swapped => reported == other
  }
}

// Returns each number that a mistake could report for `count`, which may be none. `other` is the
// count of a second bin, which matters only to the kinds that take two.
pub fn Kind.wrong_counts(self, count: Int, other: Int) -> List<Int> {
  claim every wrong: Int { result.has(wrong) == @explains(count, other, wrong) }

  candidates: List<Int> = match self {
    :off_by_one => [count - 1, count + 1]
    :transposed => transpositions(count)
    :dropped => [0]
    :doubled => [2 * count]
    :misbinned => List.filled_by(most_misbinned, i => count - 1 - i)
    :swapped => [other]
  }

  candidates.filter(wrong => wrong != count and wrong >= 0)
}

// Returns the numbers that come of swapping two neighboring digits.
fn transpositions(count: Int) -> List<Int> {
  claim every wrong: Int { result.has(wrong) == is_transposition(count, wrong) }

  digits = "{count}"
  List.filled_by(digits.size - 1, i => {
    var swapped = copy digits.bytes
    swapped.swap(i, i + 1)
    swapped.to_int() else panic("they're still digits")
  })
}
