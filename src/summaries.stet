// A tester summary and its answer key. Both are read from the same lines, and only `misreport` can
// make a count wrong, so the two can't disagree.
import ./counts { Count, Place, has_no_place_twice }
import ./mistakes { Kind }

// A mistake that takes two bins has the same `number` on both of its lines. A total that errors
// were carried into has no `kind`, since that isn't one that can be asked for.
pub data Planted { number: Int, kind: Kind?, reported: Int }

pub data KeyEntry { place: Place, true_count: Int, error: Planted }

pub spec fn KeyEntry.truth(self) -> Count { Count { place: @place, dies: @true_count } }
pub spec fn KeyEntry.reported(self) -> Count { Count { place: @place, dies: @error.reported } }
pub spec fn KeyEntry.is_error(self) -> Bool { @error.reported != @true_count }
pub spec fn KeyEntry.is_carried(self) -> Bool { @error.kind is none }

pub spec fn is_listed(reported: Count, key: [KeyEntry]) -> Bool {
  any entry in key { entry.reported() == reported }
}

pub spec fn lists_no_place_twice(key: [KeyEntry]) -> Bool {
  every i in 0..key.size {
    every j in 0..i { key[j].place != key[i].place }
  }
}

pub type Summary { pub readonly truth: List<Count>, pub readonly errors: List<Planted?> }
  claim @errors.size == @truth.size
  claim every i, count in @truth {
    if @errors[i] is some(error) { error.reported != count.dies and error.reported >= 0 }
  }

pub fn Summary.new(take truth: List<Count>) -> Summary {
  claim result.truth == truth

  Summary { errors: List<Planted?>.filled(truth.size, none), truth }
}

pub fn Summary.misreport(edit self, line: Int, error: Planted) {
  proved require 0 <= line < @truth.size, @errors[line] is none
  proved require error.reported != @truth[line].dies, error.reported >= 0
  claim @truth == old @truth and @errors == (old @errors).with_item_at(line, error)

  @errors[line] = error
}

// The counts as the tester reports them.
pub fn Summary.reported(self) -> List<Count> {
  claim result.size == @truth.size and every i, count in result { count.place == @truth[i].place }

  List.filled_by(@truth.size, i => Count {
    place: @truth[i].place,
    dies: @errors[i]?.reported else @truth[i].dies,
  })
}

// Whether an entry tells of the error on a line.
spec fn Summary.has_on_line(self, line: Int, entry: KeyEntry) -> Bool {
  0 <= line < @truth.size and @truth[line] == entry.truth() and @errors[line] == entry.error
}

// Whether a key has an entry for each error, and no other.
pub spec fn Summary.has_key(self, key: [KeyEntry]) -> Bool {
  (every entry in key {
    any line in 0..@truth.size { @has_on_line(line, entry) }
  })
    and every line, error in @errors {
      error is none or any entry in key { @has_on_line(line, entry) }
    }
}

// In the summary's order.
pub fn Summary.key(self) -> List<KeyEntry> {
  claim every count in @reported() { @truth.has(count) or is_listed(count, result) }
  claim every entry in result {
    @truth.has(entry.truth()) and @reported().has(entry.reported()) and entry.is_error()
  }

  claim if has_no_place_twice(@truth) { lists_no_place_twice(result) }
  claim @has_key(result)

  var key = List<KeyEntry>()
  for i, count in @truth {
    invariant every entry in key {
      any line in 0..i { @has_on_line(line, entry) }
    }

    if @errors[i] is some(error) {
      key.push(KeyEntry { place: count.place, true_count: count.dies, error })
    }
  }

  key
}
