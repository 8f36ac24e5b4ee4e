// Where dies sit on a wafer, and which of them are whole.
//
// One die is centered on the wafer, so corners fall on half micrometers. Distances are counted in
// those, as integers, and no rounding can move a corner across the edge.

pub type Millimeters = Decimal(3)

// Up to a kilometer, the squares of distances fit in an Int.
pub type Length = Millimeters where 0.001 <= it <= 1_000_000
pub type Margin = Millimeters where 0 <= it <= 1_000_000

pub data DieSize { width: Length, height: Length }

pub DieSize is Shown {
  fn text(self) -> Text { "{short_text(@width)}x{short_text(@height)}" }
}

pub DieSize is FromText {
  misfit = "has to be WIDTHxHEIGHT, each from 0.001 to 1000000 mm, such as 8x6.25"

  fn read(text: Str) -> DieSize? {
    (width, some(height)) = text.cut('x') else return none
    DieSize { width: try read_length(width), height: try read_length(height) }
  }
}

fn read_length(text: Str) -> Length? { Length.of(try Millimeters.read(text)) }

pub fn short_text(length: Millimeters) -> Text { length.text().without_trailing_zeros() }

// A place on the grid. The center die is at (0, 0), columns go right and rows go down.
pub data Site { column: i32, row: i32 }

pub data Geometry { diameter: Length, die: DieSize, edge_exclusion: Margin }
  where edge_exclusion.units * 2 < diameter.units

// In half micrometers.
pub fn Geometry.usable_radius(self) -> Int { @diameter.units - 2 * @edge_exclusion.units }

// In half micrometers from the wafer's center.
pub fn Geometry.center_of(self, site: Site) -> (Int, Int) {
  (2 * Int(site.column) * @die.width.units, 2 * Int(site.row) * @die.height.units)
}

// Converts from half micrometers to usable radii, for patterns that scale with the wafer.
pub fn Geometry.in_radii(self, length: Int) -> F64 { F64(length) / F64(@usable_radius()) }

// Whether a point, in half micrometers from the center, is within the usable radius.
pub spec fn Geometry.is_usable(self, x: Int, y: Int) -> Bool {
  radius = @diameter.units - 2 * @edge_exclusion.units
  x * x + y * y <= radius * radius
}

pub spec fn Geometry.has_all_corners_inside(self, site: Site) -> Bool {
  left = (2 * site.column - 1) * @die.width.units
  right = (2 * site.column + 1) * @die.width.units
  top = (2 * site.row - 1) * @die.height.units
  bottom = (2 * site.row + 1) * @die.height.units
  @is_usable(left, top)
    and @is_usable(right, top)
    and @is_usable(left, bottom)
    and @is_usable(right, bottom)
}

// Judges a die by its farthest corner. One that's exactly on the usable radius is within it.
pub fn Geometry.is_whole(self, site: Site) -> Bool {
  claim result == @has_all_corners_inside(site)

  x = (2 * Int(site.column).abs() + 1) * @die.width.units
  y = (2 * Int(site.row).abs() + 1) * @die.height.units
  radius = @usable_radius()
  x <= radius and y <= radius and x * x + y * y <= radius * radius
}

// No part of a whole die reaches into the excluded edge.
pub proof fn whole_dies_are_usable_throughout(geometry: Geometry, site: Site, x: Int, y: Int) {
  require geometry.is_whole(site)
  require (x - 2 * site.column * geometry.die.width.units).abs() <= geometry.die.width.units
  require (y - 2 * site.row * geometry.die.height.units).abs() <= geometry.die.height.units
  claim geometry.is_usable(x, y)
}

// Rings around the wafer's center, each a third of the usable radius wide.
pub type Zone = center | middle | edge

// Whether a die's center is at least this many thirds of the usable radius from the wafer's.
pub spec fn Geometry.is_thirds_out(self, site: Site, thirds: Int) -> Bool {
  x = 3 * 2 * site.column * @die.width.units
  y = 3 * 2 * site.row * @die.height.units
  distance = thirds * (@diameter.units - 2 * @edge_exclusion.units)
  x * x + y * y >= distance * distance
}

pub spec fn Geometry.is_in_zone(self, site: Site, zone: Zone) -> Bool {
  match zone {
    :center => not @is_thirds_out(site, 1)
    :middle => @is_thirds_out(site, 1) and not @is_thirds_out(site, 2)
    :edge => @is_thirds_out(site, 2)
  }
}

// Goes by the die's center. One that's exactly between two zones is in the outer one.
pub fn Geometry.zone_of(self, site: Site) -> Zone {
  require @is_whole(site)
  claim every zone: Zone { @is_in_zone(site, zone) == (zone == result) }

  (x, y) = @center_of(site)
  radius = @usable_radius()
  if 9 * (x * x + y * y) < radius * radius {
    :center
  } else if 9 * (x * x + y * y) < 4 * radius * radius {
    :middle
  } else {
    :edge
  }
}

// No whole die is more columns than this from the center.
pub fn Geometry.last_column(self) -> i32 { last_index(@usable_radius(), @die.width) }

// No whole die is more rows than this from the center.
pub fn Geometry.last_row(self) -> i32 { last_index(@usable_radius(), @die.height) }

// The size of a map, which has a site for each whole die.
pub fn Geometry.columns(self) -> Int { 2 * Int(@last_column()) + 1 }
pub fn Geometry.rows(self) -> Int { 2 * Int(@last_row()) + 1 }

fn last_index(radius: Int, pitch: Length) -> i32 { i32((radius / pitch.units - 1) / 2) }

// How many sites a map has in a line through its center die: the most that fit across the usable
// circle, with as many on each side of that one.
spec fn Geometry.sites_across(self, pitch: Length) -> Int {
  fitting = (@diameter.units - 2 * @edge_exclusion.units) / pitch.units
  if fitting % 2 == 1 { fitting } else { max(fitting - 1, 1) }
}

// A map's columns times its rows, so a site counts even if it holds no die.
pub spec fn Geometry.grid_size(self) -> Int {
  @sites_across(@die.width) * @sites_across(@die.height)
}

// Reading order: by row, and then by column.
pub spec fn Site.is_before(self, other: Site) -> Bool {
  @row < other.row or (@row == other.row and @column < other.column)
}

pub proof fn whole_dies_are_in_range(geometry: Geometry, site: Site) {
  require geometry.has_all_corners_inside(site)
  claim -geometry.last_column() <= site.column <= geometry.last_column()
  claim -geometry.last_row() <= site.row <= geometry.last_row()
  prove geometry.is_whole(site)
}

// Returns the site of each whole die, once, in reading order.
pub fn Geometry.sites(self) -> List<Site> {
  claim every site in result { @has_all_corners_inside(site) }
  claim every site: Site {
    if @has_all_corners_inside(site) { result.has(site) }
  }

  claim every i in 0..result.size {
    every j in 0..i { result[j].is_before(result[i]) }
  }

  claim result.size <= @grid_size()

  last_column = @last_column()
  last_row = @last_row()
  prove every site: Site {
    if @has_all_corners_inside(site) {
      -last_column <= site.column <= last_column and -last_row <= site.row <= last_row
    }
  } by {
    whole_dies_are_in_range(self, site)
  }

  var sites = List<Site>()
  for row in -last_row..last_row + 1 {
    invariant sites.size <= (row + last_row) * (2 * last_column + 1)

    for column in -last_column..last_column + 1 {
      invariant every site in sites {
        @has_all_corners_inside(site) and site.is_before(Site { column, row })
      }

      invariant every site: Site {
        if @has_all_corners_inside(site) and site.is_before(Site { column, row }) {
          sites.has(site)
        }
      }

      next = Site { column, row }
      if @is_whole(next) { sites.push(next) }
    }
  }

  sites
}
