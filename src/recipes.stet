// What goes wrong on a wafer, and how much.

pub const max_cracks = 100

pub type Percent = F64 where 0.0 <= it <= 100.0
pub type Cracks = Int where 0 <= it <= max_cracks

// A die's chance of passing is `base_yield`, moved up or down by at most `drift` points across the
// wafer, less `edge_loss` points at the usable radius. Each wafer also gets `cracks` trails, on
// which every die fails.
pub data Recipe { base_yield: Percent, drift: Percent, edge_loss: Percent, cracks: Cracks }

pub Recipe is Shown {
  fn text(self) -> Text {
    "yield={@base_yield} drift={@drift} edge-loss={@edge_loss} cracks={@cracks}"
  }
}

pub table Preset | base_yield: Percent | drift: Percent | edge_loss: Percent | cracks: Cracks {
  perfect        | 100.0               | 0.0            | 0.0                | 0
  mature         | 97.0                | 3.0            | 6.0                | 0
  typical        | 89.0                | 14.0           | 18.0               | 1
  ramp           | 66.0                | 40.0           | 20.0               | 1
  ring           | 96.0                | 4.0            | 85.0               | 0
  scratched      | 96.0                | 5.0            | 8.0                | 4
}

pub fn Preset.recipe(self) -> Recipe {
  Recipe { base_yield: @base_yield, drift: @drift, edge_loss: @edge_loss, cracks: @cracks }
}
