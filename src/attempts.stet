// Finds room for the requested errors. spots.stet explains the terms. These are the attempts, in
// order, and the first to settle the matter is the last to run:
//
// 1. Refuse a request that has too few candidates, or else the first plain clash.
// 2. Plant the errors at random, up to `random_tries` times.
// 3. Search for an arrangement, or find that there's none.
// 4. Jostle the errors into an arrangement.
// 5. Merge the requests that are alike, and pack each zone's errors group by group.
// 6. Search and jostle again, with the merged requests of a zone that couldn't be packed.
//
// Kept seeds depend on all of 2 to 6. Those draw from one stream of random numbers, so even one
// that fails decides what comes after it. A change to their order, their limits, their draws or the
// order of the candidates and spots would change saved lots, so a new attempt has to go last.
// That's why 5 follows 3 and 4, though it's far cheaper. Step 1 and `refuse` affect only runs that
// are refused.
import random
import ./arrangements
import ./clashes
import ./counts { Count }
import ./merging { Merged, SharedSpots }
import ./packing
import ./planting { are_all_planted, try_planting }
import ./requests { GaveUp, NoRoom, Request }
import ./spots { Need, Spot }
import ./summaries { Summary }
import ./surveys { Survey, can_take_errors }

const random_tries = 100

// Neither a search nor a jostle is sure to end soon. This much of each takes under a second.
const usual_work_limit = 10_000_000

// Plants every requested error, with no two on one count, or else fails. They're numbered from 1,
// in the order of the requests.
pub fn plant(take truth: List<Count>, requests: [Request], edit rng: random.Rng) -> Summary {
  proved require can_take_errors(truth)
  claim if requests.is_empty() { succeeds }
  claim if succeeds { result.truth == truth and are_all_planted(result, requests) }

  // Step 1.
  var survey = Survey.new(truth, requests)
  if clashes.first_plain(survey) is some(at) { refuse(at, survey, edit rng) }

  // Step 2.
  survey.put_tightest_first()
  for _ in 0..random_tries {
    return try_planting(survey, edit rng) catch _ { continue }
  }

  // Chance can miss every arrangement of a tight set, so look for one before refusing.
  survey.narrow_to(find_arrangement(survey, edit rng))
  try_planting(survey, edit rng) catch _ { panic("an arrangement leaves each error its own lines") }
}

// Steps 3 to 6.
fn find_arrangement(survey: Survey, edit rng: random.Rng) -> List<Spot> {
  found = search_then_jostle(survey.all_spots(), survey.needs(), edit rng) catch _ {
    return fit_or_blame(survey.requests, merging.shared_spots(survey), edit rng)
  }

  found else refuse(survey.requests.size - 1, survey, edit rng)
}

// Steps 3 and 4, and also 6. Returns none if there's no arrangement, and fails if it can't tell.
fn search_then_jostle(
  spots: [Spot],
  needs: [Need],
  edit rng: random.Rng,
  work_limit: Int = usual_work_limit,
) -> List<Spot>? {
  arrangements.search(spots, needs, edit rng, work_limit) catch _ {
    arrangements.jostle(spots, needs, edit rng, work_limit)
  }
}

// Steps 5 and 6. Returns an arrangement, or else refuses the last request.
fn fit_merged(requests: [Request], shared: SharedSpots, edit rng: random.Rng) -> List<Spot> {
  last = requests.size - 1
  var spots = List<Spot>()

  // Errors in different zones never compete.
  for _, positions in List.filled_by(requests.size, at => at).group_by(at => requests[at].zone) {
    merged = Merged.new(requests, positions, shared)

    // Packing is quick in a large lot, but only the search can tell that there's no room.
    found = packing.pack(merged.spots, merged.needs, edit rng) catch _ {
      searched = search_then_jostle(merged.spots, merged.needs, edit rng) catch _ {
        fail GaveUp { request: last }
      }

      searched else fail NoRoom { request: last }
    }

    spots.append(merged.share_out(found))
  }

  spots
}

// Works as `fit_merged` does, but refuses the first request that finds no room with those before
// it.
fn fit_or_blame(requests: [Request], shared: SharedSpots, edit rng: random.Rng) -> List<Spot> {
  fit_merged(requests, shared, edit rng) catch e {
    // The first `fitting` requests fit, and the first `refused` don't.
    var fitting = 0, refused = requests.size, refusal = e
    while refused - fitting > 1 {
      middle = (fitting + refused) / 2
      _ = fit_merged(requests[..middle], shared, edit rng) catch earlier {
        refused = middle
        refusal = earlier
        continue
      }

      fitting = middle
    }

    fail refusal
  }
}

// Refuses the request at `at`, which is known not to fit with those before it, unless one of those
// already finds no room.
fn refuse(at: Int, survey: Survey, edit rng: random.Rng) -> never {
  _ = fit_or_blame(survey.requests[..at], merging.shared_spots(survey), edit rng)
  fail NoRoom { request: at }
}
