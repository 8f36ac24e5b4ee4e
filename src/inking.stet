// Finds the passing dies that inking software should reject.
import ./geometry { Geometry, Length, Site, short_text }
import ./grids { Grid }
import ./maps { Die }

pub const max_reach = 10
pub const max_neighbors = 8

pub type Reach = Int where 1 <= it <= max_reach
pub type Neighbors = Int where 1 <= it <= max_neighbors

// A rule that's none is off.
pub data Rules { crack: Reach?, neighbors: Neighbors?, edge: Length? }

pub Rules is Shown {
  fn text(self) -> Text {
    var settings = List<Text>()
    if @crack is some(reach) { settings.push("crack={reach}") }
    if @neighbors is some(least) { settings.push("neighbors={least}") }
    if @edge is some(width) { settings.push("edge={short_text(width)}") }
    settings.join(" ")
  }
}

pub fn Rules.is_any_on(self) -> Bool {
  @crack is not none or @neighbors is not none or @edge is not none
}

// A die's reason is the first of these that applies.
pub type Reason = crack | neighbors | edge

// A wafer's ink. It has a reason for each of the wafer's dies, in their order, which is none for a
// die that isn't inked.
pub data Ink { rules: Rules, reasons: List<Reason?> }

spec fn has_crack_within(dies: [Die], site: Site, reach: Int) -> Bool {
  any die in dies {
    die.bin is :crack
      and site.column - reach <= die.site.column <= site.column + reach
      and site.row - reach <= die.site.row <= site.row + reach
  }
}

spec fn has_failing_die(dies: [Die], column: Int, row: Int) -> Bool {
  any die in dies {
    die.bin is not :pass and die.site.column == column and die.site.row == row
  }
}

spec fn failing_in_row(dies: [Die], column: Int, row: Int) -> Int {
  Int(has_failing_die(dies, column - 1, row))
    + Int(has_failing_die(dies, column, row))
    + Int(has_failing_die(dies, column + 1, row))
}

// The nine sites in a square, less the one in its middle.
spec fn failing_neighbors(dies: [Die], site: Site) -> Int {
  failing_in_row(dies, site.column, site.row - 1)
    + failing_in_row(dies, site.column, site.row)
    + failing_in_row(dies, site.column, site.row + 1)
    - Int(has_failing_die(dies, site.column, site.row))
}

// Whether a die would be left off the map if the edge exclusion were this much wider.
spec fn is_lost_to_wider_rim(geometry: Geometry, site: Site, width: Length) -> Bool {
  2 * (geometry.edge_exclusion.units + width.units) >= geometry.diameter.units
    or not Geometry {
      ..geometry,
      edge_exclusion: geometry.edge_exclusion + width,
    }.has_all_corners_inside(site)
}

// Why a die is inked, if it is. `dies` is its wafer as probed, so no ink has a say in it.
pub spec fn Rules.reason_for(self, die: Die, geometry: Geometry, dies: [Die]) -> Reason? {
  if die.bin is not :pass { return none }
  if @crack is some(reach) and has_crack_within(dies, die.site, reach) { return :crack }
  if @neighbors is some(least) and failing_neighbors(dies, die.site) >= least { return :neighbors }
  if @edge is some(width) and is_lost_to_wider_rim(geometry, die.site, width) { return :edge }
  none
}

pub spec fn Ink.is_right_for(self, geometry: Geometry, dies: [Die]) -> Bool {
  @reasons.size == dies.size
    and every i, die in dies { @reasons[i] == @rules.reason_for(die, geometry, dies) }
}

spec fn is_beside_crack(dies: [Die], column: Int, row: Int, reach: Int) -> Bool {
  any die in dies {
    die.bin is :crack
      and die.site.row == row
      and column - reach <= die.site.column <= column + reach
  }
}

// Returns the sites that are at most `reach` columns from a crack's die in their own row. Looking
// up and down from a die then covers the whole square around it.
fn sites_beside_cracks(geometry: Geometry, dies: [Die], reach: Reach) -> Grid {
  claim every column: Int {
    every row: Int {
      result.has(column, row)
        == (result.spans(column, row) and is_beside_crack(dies, column, row, reach))
    }
  }

  claim result.spans_all(geometry)

  var grid = Grid.new(geometry)
  for die in dies {
    if die.bin is :crack { grid.add_around(die.site.column, die.site.row, reach) }
  }

  grid
}

fn is_near_crack(beside_cracks: Grid, site: Site, reach: Reach) -> Bool {
  claim result
    == any row in site.row - reach..site.row + reach + 1 { beside_cracks.has(site.column, row) }

  for row in Int(site.row) - reach..Int(site.row) + reach + 1 {
    if beside_cracks.has(site.column, row) { return true }
  }

  false
}

proof fn one_row_is_enough(grid: Grid, site: Site, reach: Reach, row: Int) {
  require site.row - reach <= row <= site.row + reach, grid.has(site.column, row)
  claim is_near_crack(grid, site, reach)
}

proof fn rows_make_a_square(grid: Grid, dies: [Die], site: Site, reach: Reach) {
  require every die in dies { grid.spans(site.column, die.site.row) }
  require every row: Int {
    grid.has(site.column, row)
      == (grid.spans(site.column, row) and is_beside_crack(dies, site.column, row, reach))
  }

  claim is_near_crack(grid, site, reach) == has_crack_within(dies, site, reach)

  prove every die in dies {
    if die.bin is :crack and site.column - reach <= die.site.column <= site.column + reach {
      is_beside_crack(dies, site.column, die.site.row, reach)
    }
  }

  prove every die in dies {
    if site.row - reach <= die.site.row <= site.row + reach
        and grid.has(site.column, die.site.row) {
      is_near_crack(grid, site, reach)
    }
  } by {
    one_row_is_enough(grid, site, reach, die.site.row)
  }
}

fn failing_sites(geometry: Geometry, dies: [Die]) -> Grid {
  proved require every die in dies { geometry.has_all_corners_inside(die.site) }
  claim every column: Int {
    every row: Int {
      result.has(column, row) == has_failing_die(dies, column, row)
    }
  }

  var grid = Grid.new(geometry)
  for at, die in dies {
    invariant every column: Int {
      every row: Int {
        grid.has(column, row) == has_failing_die(dies[..at], column, row)
      }
    }

    if die.bin is not :pass { grid.add_around(die.site.column, die.site.row, 0) }
  }

  grid
}

const around: [(Int, Int); 8] = [
  (-1, -1),
  (0, -1),
  (1, -1),
  (-1, 0),
  (1, 0),
  (-1, 1),
  (0, 1),
  (1, 1),
]

fn count_around(grid: Grid, site: Site) -> Int {
  around.count(((right, down)) => grid.has(site.column + right, site.row + down))
}

proof fn counts_failing_neighbors(grid: Grid, dies: [Die], site: Site) {
  require every column: Int {
    every row: Int { grid.has(column, row) == has_failing_die(dies, column, row) }
  }

  claim count_around(grid, site) == failing_neighbors(dies, site)
}

fn is_near_edge(geometry: Geometry, site: Site, width: Length) -> Bool {
  claim result == is_lost_to_wider_rim(geometry, site, width)

  if 2 * width.units >= geometry.usable_radius() { return true }
  not Geometry { ..geometry, edge_exclusion: geometry.edge_exclusion + width }.is_whole(site)
}

// `dies` is a wafer as it was probed, before its cracks are hidden.
pub fn Rules.apply(self, geometry: Geometry, dies: [Die]) -> Ink {
  proved require every die in dies { geometry.has_all_corners_inside(die.site) }
  claim result.rules == self and result.is_right_for(geometry, dies)

  beside_cracks = @crack.map(reach => sites_beside_cracks(geometry, dies, reach))
  failing = @neighbors.map(_ => failing_sites(geometry, dies))
  var reasons = List<Reason?>()
  for at, die in dies {
    invariant reasons.size == at
      and every i in 0..at { reasons[i] == @reason_for(dies[i], geometry, dies) }

    if @crack is some(reach) and beside_cracks is some(grid) {
      proof rows_make_a_square(grid, dies, die.site, reach)
    }

    if failing is some(grid) {
      proof counts_failing_neighbors(grid, dies, die.site)
    }

    reasons.push(
      if die.bin is not :pass {
        none
      } else if @crack is some(reach)
          and beside_cracks is some(grid)
          and is_near_crack(grid, die.site, reach) {
        :crack
      } else if @neighbors is some(least)
          and failing is some(grid)
          and count_around(grid, die.site) >= least {
        :neighbors
      } else if @edge is some(width) and is_near_edge(geometry, die.site, width) {
        :edge
      } else {
        none
      }
    )
  }

  Ink { rules: self, reasons }
}
