// Finds the passing dies that inking software should reject.
import ./geometry { Geometry, Length, Site, short_text }
import ./grids { Grid }
import ./maps { Die }

pub const max_reach = 10
pub const max_neighbors = 8

pub type Reach = Int where 1 <= it <= max_reach
pub type Neighbors = Int where 1 <= it <= max_neighbors

// A rule that's none is off.
pub data Rules { crack: Reach?, neighbors: Neighbors?, edge: Length? }

pub Rules is Shown {
  fn text(self) -> Text {
    var settings = List<Text>()
    if @crack is some(reach) { settings.push("crack={reach}") }
    if @neighbors is some(least) { settings.push("neighbors={least}") }
    if @edge is some(width) { settings.push("edge={short_text(width)}") }
    settings.join(" ")
  }
}

pub fn Rules.is_any_on(self) -> Bool {
  @crack is not none or @neighbors is not none or @edge is not none
}

// A die's reason is the first of these that applies.
pub type Reason = crack | neighbors | edge

// A wafer's ink. It has a reason for each of the wafer's dies, in their order, which is none for a
// die that isn't inked.
pub data Ink { rules: Rules, reasons: List<Reason?> }

// It follows the bins' numbers, but it isn't a bin, since no tester reports it.
pub const inked_mark = 7

// The digit that a map shows for one of its dies. A probe map has no ink.
pub fn mark(dies: [Die], ink: read Ink?, at: Int) -> Int {
  if ink is some(inked) and inked.reasons[at] is not none {
    inked_mark
  } else {
    dies[at].bin.number
  }
}

// Returns the sites that are at most `reach` columns from a crack's die in their own row. Looking
// up and down from a die then covers the whole square around it.
fn sites_beside_cracks(geometry: Geometry, dies: [Die], reach: Reach) -> Grid {
  var grid = Grid.new(geometry)
  for die in dies {
    if die.bin is :crack { grid.add_around(die.site.column, die.site.row, reach) }
  }

  grid
}

fn is_near_crack(beside_cracks: Grid, site: Site, reach: Reach) -> Bool {
  for row in Int(site.row) - reach..Int(site.row) + reach + 1 {
    if beside_cracks.has(site.column, row) { return true }
  }

  false
}

fn failing_sites(geometry: Geometry, dies: [Die]) -> Grid {
  var grid = Grid.new(geometry)
  for die in dies {
    if die.bin is not :pass { grid.add_around(die.site.column, die.site.row, 0) }
  }

  grid
}

const around: [(Int, Int); 8] = [
  (-1, -1),
  (0, -1),
  (1, -1),
  (-1, 0),
  (1, 0),
  (-1, 1),
  (0, 1),
  (1, 1),
]

fn count_around(grid: Grid, site: Site) -> Int {
  around.count(((right, down)) => grid.has(site.column + right, site.row + down))
}

fn is_near_edge(geometry: Geometry, site: Site, width: Length) -> Bool {
  if 2 * width.units >= geometry.usable_radius() { return true }
  not Geometry { ..geometry, edge_exclusion: geometry.edge_exclusion + width }.is_whole(site)
}

// `dies` is a wafer as it was probed, before its cracks are hidden.
pub fn Rules.apply(self, geometry: Geometry, dies: [Die]) -> Ink {
  beside_cracks = @crack.map(reach => sites_beside_cracks(geometry, dies, reach))
  failing = @neighbors.map(_ => failing_sites(geometry, dies))
  var reasons = List<Reason?>()
  for die in dies {
    reasons.push(
      if die.bin is not :pass {
        none
      } else if @crack is some(reach)
          and beside_cracks is some(grid)
          and is_near_crack(grid, die.site, reach) {
        :crack
      } else if @neighbors is some(least)
          and failing is some(grid)
          and count_around(grid, die.site) >= least {
        :neighbors
      } else if @edge is some(width) and is_near_edge(geometry, die.site, width) {
        :edge
      } else {
        none
      }
    )
  }

  Ink { rules: self, reasons }
}
