// Merges requests that differ only in `times`, so that the cost of finding room doesn't grow with
// how many of them there are.
import ./requests { Request }
import ./spots { Need, Spot }
import ./surveys { Survey }

// The spots that alike requests share. The keys come from `Request.once`.
pub type SharedSpots = Map<Request, List<Spot>>

pub fn shared_spots(survey: Survey) -> SharedSpots {
  var shared = Map<Request, List<Spot>>()
  for candidates in survey.all_candidates {
    request = survey.requests[candidates.request].once()
    if shared.has(request) { continue }

    // A pair of lines takes the same room either way round, so one spot for it is enough.
    spots = survey.spots_on(candidates)
    shared[request] = Map.of(spots, spot => ((spot.group(), spot.lines()), spot)).values()
  }

  shared
}

// In `spots` and `needs`, a request is a merged one. For each of those, `owners` has the position
// of the original request behind each of its errors.
pub type Merged {
  pub readonly spots: List<Spot>,
  pub readonly needs: List<Need>,
  owners: List<List<Int>>,
}

// Merges the requests at `positions`.
pub fn Merged.new(requests: [Request], positions: [Int], shared: SharedSpots) -> Merged {
  var spots = List<Spot>(), needs = List<Need>(), owners = List<List<Int>>()
  for request, alike in positions.group_by(at => requests[at].once()) {
    own = shared.get(request) else panic("each request has its spots")
    for spot in own { spots.push(Spot { ..spot, request: needs.size }) }
    needs.push(Need { ..request.need(), times: alike.sum(at => requests[at].times) })
    owners.push(alike.flat_map(at => List.filled(requests[at].times, at)))
  }

  Merged { spots, needs, owners }
}

// Gives each spot of an arrangement to one of the original requests.
pub fn Merged.share_out(take self, arrangement: [Spot]) -> List<Spot> {
  arrangement.map(spot => Spot {
    ..spot,
    request: @owners[spot.request].pop() else panic("there's one spot for each error"),
  })
}
