import ./geometry { DieSize }
import ./recipes { Preset }

fn process_of(recipe: Recipe, seed: u64) -> Process {
  geometry = Geometry { diameter: 100, die: DieSize { width: 6, height: 4 }, edge_exclusion: 2 }
  Process { geometry, recipe, seed }
}

test "a perfect recipe passes every die, and no yield passes none" (seed: u64) {
  expect process_of(Preset.perfect.recipe(), seed).probe(1).dies.all(die => die.bin is :pass)
  hopeless = Recipe { ..Preset.perfect.recipe(), base_yield: 0.0 }
  expect process_of(hopeless, seed).probe(1).dies.all(die => die.bin is not :pass)
}

test "another seed or another wafer has another map" (seed: u32) {
  process = process_of(Preset.ramp.recipe(), seed)
  expect process.probe(1).dies != process.probe(2).dies
  expect process.probe(1).dies != Process { ..process, seed: u64(seed) + 1 }.probe(1).dies
}

test "raising the yield fails no die that passed" (seed: u64) {
  low = process_of(Preset.ramp.recipe(), seed).probe(1)
  high = process_of(Recipe { ..Preset.ramp.recipe(), base_yield: 80.0 }, seed).probe(1)
  for i, die in high.dies { expect die.bin is :pass or die == low.dies[i] }
}

test "a crack fails some dies, and leaves the others as they were" (seed: u64) {
  uncracked = process_of(Recipe { ..Preset.ramp.recipe(), cracks: 0 }, seed).probe(1)
  cracked = process_of(Recipe { ..Preset.ramp.recipe(), cracks: 1 }, seed).probe(1)
  expect uncracked.dies.all(die => die.bin is not :crack)
  expect cracked.dies.any(die => die.bin is :crack)
  for i, die in cracked.dies { expect die.bin is :crack or die == uncracked.dies[i] }
}
