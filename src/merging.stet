// Arranges requests that differ only in `times` as if they were one, so that the cost doesn't grow
// with how many of them there are. Like the search, this only proposes.
import random
import ./arrangements
import ./packing
import ./requests { GaveUp, NoRoom, Request }
import ./spots { Need, Spot }
import ./surveys { Survey }

// The spots that alike requests share. The keys come from `Request.once`.
pub type SharedSpots = Map<Request, List<Spot>>

pub fn shared_spots(survey: Survey) -> SharedSpots {
  var shared = Map<Request, List<Spot>>()
  for candidates in survey.all_candidates {
    request = survey.requests[candidates.request].once()
    if shared.has(request) { continue }

    // A pair of lines takes the same room either way round, so one spot for it is enough.
    spots = survey.spots_on(candidates)
    shared[request] = Map.of(spots, spot => ((spot.group(), spot.lines()), spot)).values()
  }

  shared
}

// Returns a spot for each error of the requests at `positions`, or none if there's no way to fit
// them all.
fn arrange_some(
  requests: [Request],
  positions: [Int],
  shared: SharedSpots,
  edit rng: random.Rng,
) -> List<Spot>? {
  // For each merged request, `owners` has the position of the request behind each of its errors.
  var spots = List<Spot>(), needs = List<Need>(), owners = List<List<Int>>()
  for request, alike in positions.group_by(at => requests[at].once()) {
    own = shared.get(request) else panic("each request has its spots")
    for spot in own { spots.push(Spot { ..spot, request: needs.size }) }
    needs.push(Need { ..request.need(), times: alike.sum(at => requests[at].times) })
    owners.push(alike.flat_map(at => List.filled(requests[at].times, at)))
  }

  // Packing is quick in a large lot, but only the search can tell that there's no room.
  found = packing.pack(spots, needs, edit rng) catch _ {
    try arrangements.find(spots, needs, edit rng)
  }

  found.map(spot => Spot {
    ..spot,
    request: owners[spot.request].pop() else panic("there's one spot for each error"),
  })
}

// Returns a spot for each error, or else refuses the last request.
fn try_arranging(requests: [Request], shared: SharedSpots, edit rng: random.Rng) -> List<Spot> {
  var spots = List<Spot>()

  // Errors in different zones never compete.
  for _, positions in List.filled_by(requests.size, at => at).group_by(at => requests[at].zone) {
    found = arrange_some(requests, positions, shared, edit rng) catch _ {
      fail GaveUp { request: requests.size - 1 }
    }

    spots.append(found else fail NoRoom { request: requests.size - 1 })
  }

  spots
}

// Returns a spot for each error, or else refuses the first request that finds no room with those
// before it.
pub fn arrange(requests: [Request], shared: SharedSpots, edit rng: random.Rng) -> List<Spot> {
  try_arranging(requests, shared, edit rng) catch e {
    // The first `fitting` requests fit, and the first `refused` don't.
    var fitting = 0, refused = requests.size, refusal = e
    while refused - fitting > 1 {
      middle = (fitting + refused) / 2
      _ = try_arranging(requests[..middle], shared, edit rng) catch earlier {
        refused = middle
        refusal = earlier
        continue
      }

      fitting = middle
    }

    fail refusal
  }
}
