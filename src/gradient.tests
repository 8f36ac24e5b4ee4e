type Hundredths = Int where -70 <= it <= 70

fn gradient_of(recipe: Recipe, seed: u64) -> Gradient {
  var rng = random.new(seed)
  Gradient.new(recipe, 1, edit rng)
}

fn point_at(x: Int, y: Int) -> Point { Point { x: F64(x) / 100.0, y: F64(y) / 100.0 } }

test "the yield stays within its drift, and barely changes in a small step" (
  seed: u64,
  x: Hundredths,
  y: Hundredths,
) {
  gradient = gradient_of(Recipe { base_yield: 60.0, drift: 30.0, edge_loss: 0.0, cracks: 0 }, seed)
  here = gradient.yield_at(point_at(x, y))
  expect 0.3 <= here <= 0.9
  expect (gradient.yield_at(point_at(x + 1, y)) - here).abs() < 0.04
  expect (gradient.yield_at(point_at(x, y + 1)) - here).abs() < 0.04
}

test "the yield does drift across a wafer" {
  gradient = gradient_of(
    Recipe { base_yield: 60.0, drift: 30.0, edge_loss: 0.0, cracks: 0 },
    u64(each(0..50)),
  )
  yields = List.filled_by(225, i => gradient.yield_at(point_at(i % 15 * 10 - 70, i / 15 * 10 - 70)))
  expect yields.any(high => yields.any(low => high - low > 0.2))
}

test "the edge loses its points at the usable radius, and the center loses none" (seed: u64) {
  gradient = gradient_of(Recipe { base_yield: 75.0, drift: 0.0, edge_loss: 50.0, cracks: 0 }, seed)
  expect gradient.yield_at(point_at(0, 0)) == 0.75
  expect gradient.yield_at(point_at(0, -100)) == 0.25
}

test "dies pass as often as the yield says" {
  gradient = gradient_of(Recipe { base_yield: 80.0, drift: 0.0, edge_loss: 0.0, cracks: 0 }, 1)
  var rng = random.new(2)
  drawn = List.filled_by(10_000, _ => gradient.draw_bin(point_at(0, 0), edit rng))
  expect 7850 < drawn.count(bin => bin is :pass) < 8150
}
