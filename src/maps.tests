import ./geometry { DieSize }
import ./recipes { Percent, Preset }

fn process_of(recipe: Recipe, seed: u64) -> Process {
  geometry = Geometry { diameter: 100, die: DieSize { width: 6, height: 4 }, edge_exclusion: 2 }
  Process { geometry, recipe, seed }
}

test "a perfect recipe passes every die, and no yield passes none" (seed: u64) {
  expect process_of(Preset.perfect.recipe(), seed).probe(1).dies.all(die => die.bin is :pass)
  hopeless = Recipe { ..Preset.perfect.recipe(), base_yield: 0.0 }
  expect process_of(hopeless, seed).probe(1).dies.all(die => die.bin is not :pass)
}

test "another seed or another wafer has another map" (seed: u32) {
  process = process_of(Preset.ramp.recipe(), seed)
  expect process.probe(1).dies != process.probe(2).dies
  expect process.probe(1).dies != Process { ..process, seed: u64(seed) + 1 }.probe(1).dies
}

test "raising the yield fails no die that passed" (seed: u64) {
  low = process_of(Preset.ramp.recipe(), seed).probe(1)
  high = process_of(Recipe { ..Preset.ramp.recipe(), base_yield: 80.0 }, seed).probe(1)
  for i, die in high.dies { expect die.bin is :pass or die == low.dies[i] }
}

test "raising any recipe's yield by any amount fails no die that passed" (
  seed: u64,
  preset: Preset,
  a: Percent,
  b: Percent,
) {
  low = process_of(Recipe { ..preset.recipe(), base_yield: min(a, b) }, seed).probe(1)
  high = process_of(Recipe { ..preset.recipe(), base_yield: max(a, b) }, seed).probe(1)
  for i, die in high.dies { expect die.bin is :pass or die == low.dies[i] }
}

test "a crack fails some dies, and leaves the others as they were" (seed: u64) {
  uncracked = process_of(Recipe { ..Preset.ramp.recipe(), cracks: 0 }, seed).probe(1)
  cracked = process_of(Recipe { ..Preset.ramp.recipe(), cracks: 1 }, seed).probe(1)
  expect uncracked.dies.all(die => die.bin is not :crack)
  expect cracked.dies.any(die => die.bin is :crack)
  for i, die in cracked.dies { expect die.bin is :crack or die == uncracked.dies[i] }
}

type CrackCount = Int where 0 <= it <= 8

fn cracked_dies(map: WaferMap) -> List<Site> {
  map.dies.filter(die => die.bin is :crack).map(die => die.site)
}

// Returns the pieces that these sites make, when those that share a side are joined.
fn pieces_of(sites: [Site]) -> List<Set<Site>> {
  var pieces = List<Set<Site>>()
  for site in sites {
    around = [(0, 1), (1, 0), (0, -1), (-1, 0)].map(((right, down)) => Site {
      column: site.column + i32(right),
      row: site.row + i32(down),
    })

    var joined = Set.of([site])
    for piece in pieces.filter(each => around.any(next => each.has(next))) { joined.add_all(piece) }
    pieces.retain(each => not around.any(next => each.has(next)))
    pieces.push(joined)
  }

  pieces
}

test "one more crack changes only the dies of one trail" (
  seed: u64,
  preset: Preset,
  count: CrackCount,
  number: WaferNumber,
) {
  before = process_of(Recipe { ..preset.recipe(), cracks: count }, seed).probe(number)
  after = process_of(Recipe { ..preset.recipe(), cracks: count + 1 }, seed).probe(number)
  var changed = List<Site>()
  for i, die in after.dies {
    expect die.bin is :crack or die == before.dies[i]
    if die != before.dies[i] { changed.push(die.site) }
  }

  // The new crack may cross the others, but it's in one piece.
  pieces = pieces_of(cracked_dies(after))
  expect 1 <= pieces.size <= count + 1
  expect pieces.any(piece => changed.all(site => piece.has(site)))
}

// Cracks may cross, so only some wafers show them all apart.
test "a wafer shows as many separate cracks as its recipe says, at most" {
  count = each(1..=4)
  geometry = Geometry { diameter: 100, die: DieSize { width: 2, height: 2 }, edge_exclusion: 2 }
  process = Process {
    geometry,
    recipe: Recipe { ..Preset.perfect.recipe(), cracks: count },
    seed: 1,
  }

  pieces = List.filled_by(30, i => pieces_of(cracked_dies(process.probe(i + 1))).size)
  expect pieces.max() == count
}

test "each wafer has cracks of its own" {
  process = process_of(Preset.scratched.recipe(), u64(each(0..20)))
  expect cracked_dies(process.probe(1)) != cracked_dies(process.probe(2))
}

fn passing_share(dies: [Die]) -> F64 { F64(dies.count(die => die.bin is :pass)) / F64(dies.size) }

// The dies are oblong and the rim is wide, so a gradient that's laid on to the wrong scale shows.
test "a map has its yield at the center, and its edge loss at the usable radius all around" {
  geometry = Geometry {
    diameter: 100,
    die: DieSize { width: 0.3, height: 0.2 },
    edge_exclusion: 20,
  }

  recipe = Recipe { base_yield: 90.0, drift: 0.0, edge_loss: 60.0, cracks: 0 }
  var center = List<Die>(), sides = List.filled(4, List<Die>())
  for die in Process { geometry, recipe, seed: 1 }.probe(1).dies {
    x = 0.3 * F64(die.site.column)
    y = 0.2 * F64(die.site.row)
    distance = (x * x + y * y).sqrt()
    if distance < 10.0 { center.push(die) }
    if distance > 29.0 { sides[2 * Int(x > y) + Int(x > -y)].push(die) }
  }

  expect 0.88 < passing_share(center) < 0.92
  for side in sides { expect 0.3 < passing_share(side) < 0.43 }
}
