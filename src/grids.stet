// A set of a map's sites, which is quick enough to ask about many times for each die.
import ./geometry { Geometry }

pub type Grid { last_column: Int, last_row: Int, cells: List<Bool> }

pub fn Grid.new(geometry: Geometry) -> Grid {
  Grid {
    last_column: geometry.last_column(),
    last_row: geometry.last_row(),
    cells: List.filled(geometry.columns() * geometry.rows(), false),
  }
}

// Whether the map has such a site.
pub fn Grid.spans(self, column: Int, row: Int) -> Bool {
  -@last_column <= column <= @last_column and -@last_row <= row <= @last_row
}

fn Grid.index(self, column: Int, row: Int) -> Int {
  (row + @last_row) * (2 * @last_column + 1) + column + @last_column
}

pub fn Grid.has(self, column: Int, row: Int) -> Bool {
  @spans(column, row) and @cells[@index(column, row)]
}

// Adds the map's sites that are in this row, and at most `reach` columns from this one.
pub fn Grid.add_around(edit self, column: Int, row: Int, reach: Int) {
  for each in column - reach..column + reach + 1 {
    if @spans(each, row) { @cells[@index(each, row)] = true }
  }
}
