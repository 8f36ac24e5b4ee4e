// A set of a map's sites, which is quick enough to ask about many times for each die.
import ./geometry { Geometry, Site, whole_dies_are_in_range }

pub type Grid { last_column: Int, last_row: Int, cells: List<Bool> }
  claim @last_column >= 0 and @last_row >= 0
  claim @cells.size == (2 * @last_column + 1) * (2 * @last_row + 1)

pub fn Grid.new(geometry: Geometry) -> Grid {
  claim every column: Int {
    every row: Int { not result.has(column, row) }
  }

  claim result.spans_all(geometry)

  prove every site: Site {
    if geometry.has_all_corners_inside(site) {
      -geometry.last_column() <= site.column <= geometry.last_column()
        and -geometry.last_row() <= site.row <= geometry.last_row()
    }
  } by {
    whole_dies_are_in_range(geometry, site)
  }

  Grid {
    last_column: geometry.last_column(),
    last_row: geometry.last_row(),
    cells: List.filled(geometry.columns() * geometry.rows(), false),
  }
}

// Whether the map has such a site.
pub fn Grid.spans(self, column: Int, row: Int) -> Bool {
  -@last_column <= column <= @last_column and -@last_row <= row <= @last_row
}

pub spec fn Grid.spans_all(self, geometry: Geometry) -> Bool {
  every site: Site {
    if geometry.has_all_corners_inside(site) { @spans(site.column, site.row) }
  }
}

fn Grid.index(self, column: Int, row: Int) -> Int {
  (row + @last_row) * (2 * @last_column + 1) + column + @last_column
}

pub fn Grid.has(self, column: Int, row: Int) -> Bool {
  @spans(column, row) and @cells[@index(column, row)]
}

// Adds the map's sites that are in this row, and at most `reach` columns from this one.
pub fn Grid.add_around(edit self, column: Int, row: Int, reach: Int) {
  claim @last_column == old @last_column and @last_row == old @last_row
  claim every x: Int {
    every y: Int {
      @has(x, y)
        == ((old self).has(x, y)
          or (@spans(x, y) and y == row and column - reach <= x <= column + reach))
    }
  }

  for each in column - reach..column + reach + 1 {
    invariant every x: Int {
      every y: Int {
        @has(x, y)
          == ((old self).has(x, y) or (@spans(x, y) and y == row and column - reach <= x < each))
      }
    }

    if @spans(each, row) { @cells[@index(each, row)] = true }
  }
}
