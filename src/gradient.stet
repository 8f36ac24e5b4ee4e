// How the chance of each bin drifts across a wafer.
//
// This uses only arithmetic that rounds alike everywhere, and no `exp` or `sin`, so that a seed
// gives the same map on every machine.
import random
import extra/perlin
import ./bins { Bin }
import ./recipes { Recipe }

// A point on the wafer, in usable radii from its center.
pub data Point { x: F64, y: F64 }

pub type Gradient {
  recipe: Recipe,
  level: perlin.Noise,  // Where the yield is high, and where it's low.
  skew: perlin.Noise,   // Where transistors leak, and where they're slow.
  depth: F64,
}

// Each wafer is a slice of the lot's noise, this far from the last, so neighbors look related.
const wafer_spacing = 0.2

// `rng` has to start alike for each wafer of a lot.
pub fn Gradient.new(recipe: Recipe, wafer_number: Int, edit rng: random.Rng) -> Gradient {
  Gradient {
    recipe,
    level: perlin.Noise { grid_spacing: 1.8, seed: rng.next(), octaves: 2, gain: 0.3 },
    skew: perlin.Noise { grid_spacing: 2.5, seed: rng.next() },
    // Noise is zero at the points of its grid, so a fixed depth would pin the center's yield.
    depth: 100.0 * rng.float() + wafer_spacing * F64(wafer_number),
  }
}

// Rises from 0 at the center to 1 at the usable radius, mostly in the outer fifth.
fn Point.edge_effect(self) -> F64 {
  squared = @x * @x + @y * @y
  squared * squared * squared
}

// From -1 to 1. The noise seldom nears its bounds, so it's stretched, by a curve with no corners.
fn Gradient.sample(self, noise: perlin.Noise, point: Point) -> F64 {
  stretched = 2.5 * noise.sample_3d(point.x, point.y, @depth)
  stretched / (1.0 + stretched * stretched).sqrt()
}

// The chance that a die passes.
pub fn Gradient.yield_at(self, point: Point) -> F64 {
  drift = @recipe.drift * @sample(@level, point)
  percent = @recipe.base_yield + drift - @recipe.edge_loss * point.edge_effect()
  percent.clamp(0.0, 100.0) / 100.0
}

const failing_bins: [Bin; 4] = [:open, :short, :leakage, :speed]

// Opens gather at the edge, shorts fall anywhere, and leakage and speed take opposite regions.
pub fn Gradient.draw_bin(self, point: Point, edit rng: random.Rng) -> Bin {
  // Both draws are always made, so that a change of recipe leaves the other dies' luck alone.
  luck = rng.float()
  skew = @sample(@skew, point)
  weights = [
    0.5 + @recipe.edge_loss / 5.0 * point.edge_effect(),
    0.8,
    (1.0 + skew) * (1.0 + skew),
    (1.0 - skew) * (1.0 - skew),
  ]
  failure = rng.weighted(weights) else panic("the weights are finite and not all zero")
  if luck < @yield_at(point) { :pass } else { failing_bins[failure] }
}
