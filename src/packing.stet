// Fits errors into a lot by going round its groups of lines, and filling each as well as it can.
//
// The errors that are left out gain weight with each round, until they push out others that have
// somewhere else to go. A weight is a whole request's, so a larger lot needs no more rounds. Like
// the search, this only proposes.
import random
import ./spots { Need, OverLimit, Spot, all_lines, line_set_count }

const rounds = 100

// A round adds 1 to this, so it's a few rounds before one error pushes out two.
const weight_per_line = 10

// This is for errors that have only one group to go in, and outweighs any groupful of others.
const overriding_weight = 1_000_000

// The most groups that are emptied at the start of a round.
const most_emptied = 4

// The most weight that fits on each set of lines, before one more error is tried on `spots`.
data Stage { spots: [Spot], before: [Int; line_set_count] }

// Returns the heaviest choice of one group's spots, with no two on one line, and no more for a
// request than it has `left`. Each request's spots have to be together.
fn heaviest(group: [Spot], left: [Int], weights: [Int]) -> List<Spot> {
  var stages = List<Stage>(), most = [0; line_set_count]
  for spots in group.chunks_by(spot => spot.request) {
    request = spots[0].request
    for _ in 0..left[request] {
      before = most
      for spot in spots {
        // This steps through the sets that have the spot's lines.
        var lines = spot.lines()
        while lines <= all_lines {
          most[lines] = max(most[lines], before[lines - spot.lines()] + weights[request])
          lines = (lines + 1) | spot.lines()
        }
      }

      if most == before { break }
      stages.push(Stage { spots, before })
    }
  }

  // Go back through the stages, to see which spots made up the most for all six lines.
  var chosen = List<Spot>(), free = all_lines, weight = most[free]
  for _, stage in reverse stages {
    if stage.before[free] == weight { continue }
    weight -= weights[stage.spots[0].request]
    spot = stage.spots.first_where(
      each => each.is_within(free) and stage.before[free - each.lines()] == weight
    ) else panic("one of its spots added the weight")
    chosen.push(spot)
    free -= spot.lines()
  }

  chosen
}

// All of one group's spots, and those that have an error for now.
data Filling { spots: List<Spot>, chosen: List<Spot> = [] }

// Puts a group's errors back among those that are left to place.
fn Filling.empty(edit self, edit left: [Int]) {
  for spot in @chosen { left[spot.request] += 1 }
  @chosen.clear()
}

fn Filling.refill(edit self, edit left: [Int], weights: [Int]) {
  @empty(edit left)
  @chosen = heaviest(@spots, left, weights)
  for spot in @chosen { left[spot.request] -= 1 }
}

fn first_weights(spots: [Spot], needs: [Need]) -> List<Int> {
  var weights = needs.map(need => weight_per_line * need.lines_each)
  for own in spots.chunks_by(spot => spot.request) {
    if own.all(spot => spot.group() == own[0].group()) {
      weights[own[0].request] = overriding_weight
    }
  }

  weights
}

// Returns a spot for each error. It can't tell that there's no arrangement. Each request's spots
// have to be together.
pub fn pack(spots: [Spot], needs: [Need], edit rng: random.Rng) -> List<Spot> {
  var groups = List<Filling>()
  for _, own in take spots.group_by(spot => spot.group()) { groups.push(Filling { spots: own }) }

  var left = needs.map(need => need.times), weights = first_weights(spots, needs)
  for _ in 0..rounds {
    // It can take two errors to replace one. Those from the last groups are at hand all round.
    rng.shuffle(edit groups)
    emptied = min(rng.below(most_emptied + 1), groups.size)
    for edit group in groups[groups.size - emptied..] { group.empty(edit left) }

    for edit group in groups {
      if group.spots.any(spot => left[spot.request] > 0) { group.refill(edit left, weights) }
    }

    if left.sum() == 0 { return groups.flat_map(group => group.chosen) }
    for request, count in left {
      if count > 0 { weights[request] += 1 }
    }
  }

  fail OverLimit {}
}
