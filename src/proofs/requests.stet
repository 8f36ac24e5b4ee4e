// The terms that say what it means for a key to have the errors that were requested.
part of requests

// Whether a place is in the wafer, zone and bin that a request names.
pub spec fn Request.names(self, place: Place) -> Bool {
  (place.wafer is none) == (@wafers is :whole_lot)
    and (if @wafers is :numbered(number) { place.wafer == number } else { true })
    and place.zone == @zone
    and (if @bin is some(bin) { place.bin == bin } else { true })
}

// Whether these rows of a key are one error that a request asks for. They're the same row, unless
// its kind takes two bins.
pub spec fn Request.is_met_by(self, first: KeyEntry, second: KeyEntry) -> Bool {
  @names(first.place)
    and first.error.kind == @kind
    and second.error.kind == @kind
    and @kind.explains(first.true_count, second.true_count, first.error.reported)
    and if @kind is :misbinned | :swapped { are_a_pair(first, second) } else { second == first }
}

// Whether two rows are for two bins of one wafer and zone, and one gains what the other loses.
pub spec fn are_a_pair(first: KeyEntry, second: KeyEntry) -> Bool {
  second.place.wafer == first.place.wafer
    and second.place.zone == first.place.zone
    and second.place.bin != first.place.bin
    and second.error.reported - second.true_count == first.true_count - first.error.reported
}

// Whether the key's rows with this number are one error that a request asks for, and no more,
// besides the totals that it's carried into.
pub spec fn has_error(key: [KeyEntry], number: Int, request: Request) -> Bool {
  any first in key {
    any second in key {
      request.is_met_by(first, second) and every row in key {
        (row.error.number == number and not row.is_carried()) == (row == first or row == second)
      }
    }
  }
}

pub spec fn error_count(requests: [Request]) -> Int { requests.sum(request => request.times) }

// Errors are numbered from 1, in the order of the requests.
pub spec fn first_number_of(requests: [Request], at: Int) -> Int {
  require 0 <= at <= requests.size

  error_count(requests[..at]) + 1
}

// Whether a key has each requested error, and no other.
pub spec fn has_just_the_errors(key: [KeyEntry], requests: [Request]) -> Bool {
  (every row in key { 1 <= row.error.number <= error_count(requests) })
    and every at, request in requests {
      first_number = first_number_of(requests, at)
      every number in first_number..first_number + request.times { has_error(key, number, request) }
    }
}
