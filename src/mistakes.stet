// The kinds of count error, and what each does to a count.

pub table Kind | label: Str   | takes_two_bins: Bool {
  off_by_one   | "off-by-one" | false
  transposed   | "transposed" | false
  dropped      | "dropped"    | false
  doubled      | "doubled"    | false
  misbinned    | "misbinned"  | true
  swapped      | "swapped"    | true
}

const most_misbinned = 9

// Returns each number that a mistake could report for `count`, which may be none. `other` is the
// count of a second bin, which matters only to the kinds that take two.
pub fn Kind.wrong_counts(self, count: Int, other: Int) -> List<Int> {
  claim every wrong in result { wrong != count and wrong >= 0 }

  candidates: List<Int> = match self {
    :off_by_one => [count - 1, count + 1]
    :transposed => transpositions(count)
    :dropped => [0]
    :doubled => [2 * count]
    :misbinned => List.filled_by(most_misbinned, i => count - 1 - i)
    :swapped => [other]
  }

  candidates.filter(wrong => wrong != count and wrong >= 0)
}

// Returns the numbers that come of swapping two neighboring digits.
fn transpositions(count: Int) -> List<Int> {
  digits = "{count}"
  List.filled_by(digits.size - 1, i => {
    var swapped = copy digits.bytes
    swapped.swap(i, i + 1)
    swapped.to_int() else panic("they're still digits")
  })
}
