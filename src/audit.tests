// Reads a saved lot as another team's tool would. It's written from README.md, and calls none of
// the program's code.
import io
import server/scenarios { read_file }

const bin_names = ["pass", "open", "short", "leakage", "speed", "crack"]
pub const zone_names = ["center", "middle", "edge", "all"]

// The zone is a position in `zone_names`.
pub data MappedDie { column: Int, row: Int, zone: Int, bin: Int }

// Tests save their lot in `lot`, and any second one to compare it with in `plain`.
pub fn saved(name: Str, folder: Str = "lot") -> Text {
  read_file("{folder}/{name}") else panic("{folder}/{name} is missing")
}

pub fn saved_names() -> Text { io.list_names("lot").join(" ") }

// The names of a wafer's files, without .txt or .svg.
pub fn probe_name(wafer: Int) -> Text { "wafer-{wafer.zero_pad(2)}" }
pub fn ink_name(wafer: Int) -> Text { "ink-{wafer.zero_pad(2)}" }

pub fn probe_map(wafer: Int, folder: Str = "lot") -> Text {
  saved("{probe_name(wafer)}.txt", folder)
}

pub fn micrometers(text: Str) -> Int {
  millimeters = text.to_float() else panic("not a length")
  (1000.0 * millimeters).round().to_int() else panic("not finite")
}

pub fn header(lines: [Str], name: Str) -> Text {
  line = lines.first_where(each => each.starts_with("{name}: ")) else panic("no {name}")
  "{line[name.size + 2..]}"
}

fn square(length: i128) -> i128 { length * length }

// The usable diameter and a die's size, in micrometers.
pub data Layout { diameter: Int, width: Int, height: Int }

pub fn read_layout(lines: [Str]) -> Layout {
  die_size = header(lines, "die_mm")
  sides = die_size.split('x').map(side => micrometers(side))
  diameter =
    micrometers(header(lines, "diameter_mm")) - 2 * micrometers(header(lines, "edge_exclusion_mm"))
  Layout { diameter, width: sides[0], height: sides[1] }
}

// Distances are doubled, so that they compare with the usable diameter and nothing is halved.
pub fn Layout.is_whole(self, column: Int, row: Int) -> Bool {
  [(-1, -1), (-1, 1), (1, -1), (1, 1)].all(((dx, dy)) => {
    square((2 * column + dx) * @width) + square((2 * row + dy) * @height) <= square(@diameter)
  })
}

// Also checks that a site has a bin exactly when all four of its corners are usable.
pub fn read_map(text: Str) -> List<MappedDie> {
  lines = text.lines()
  layout = read_layout(lines)
  rows = lines[(lines.find("map:") else panic("no map")) + 1..]
  expect header(lines, "rows") == "{rows.size}"
  expect rows.all(row => header(lines, "columns") == "{row.size}")

  var dies = List<MappedDie>()
  for line in -1..=rows.size {
    for at in -1..=rows[0].size {
      column = at - rows[0].size / 2
      row = line - rows.size / 2
      is_whole = layout.is_whole(column, row)
      mark = rows.get(line)?.get(at) else '.'
      expect if is_whole { mark is '1'..='6' } else { mark == '.' }
      if is_whole {
        x = 2 * column * layout.width
        y = 2 * row * layout.height
        thirds = (9 * (x * x + y * y)).isqrt() / layout.diameter
        dies.push(MappedDie { column, row, zone: thirds, bin: Int(mark - '0') })
      }
    }
  }

  dies
}

fn summary_rows(wafer: Str, dies: [MappedDie]) -> Text {
  var rows = ""
  for ring, zone in zone_names {
    for i, name in bin_names {
      count = dies.count(die => die.bin == i + 1 and (zone == "all" or die.zone == ring))
      rows.add("{wafer},{zone},{i + 1},{name},{count}\n")
    }
  }

  rows
}

// The summary that a tester with no faults would write for the saved maps.
pub fn recount(wafer_count: Int) -> Text {
  var summary = "wafer,zone,bin,bin_name,count\n", lot = List<MappedDie>()
  for number in 1..=wafer_count {
    dies = read_map(probe_map(number))
    summary.add(summary_rows("{number}", dies))
    lot.extend(dies)
  }

  summary + summary_rows("all", lot)
}

pub const key_header = "wafer,zone,bin,bin_name,reported_count,true_count,error,kind"

// Returns each count in the summary that isn't its map's, as the key's first six columns.
pub fn wrong_counts(wafer_count: Int) -> List<Text> {
  reported = saved("summary.csv")
  recounted = recount(wafer_count)
  reported_lines = reported.lines()
  true_lines = recounted.lines()
  expect reported_lines.size == true_lines.size

  var found = List<Text>()
  for i, line in reported_lines {
    (place, true_count) = true_lines[i].cut_last(',')
    expect line.cut_last(',').0 == place
    if line != true_lines[i] { found.push("{line},{true_count else panic("no count")}") }
  }

  found
}

pub fn integer(text: Str) -> Int { text.to_int() else panic("{text} isn't an integer") }

// Returns the rows of a text map.
pub fn text_rows(text: Str) -> List<Text> {
  rows = text.cut_text("map:\n").1 else panic("no map")
  rows.lines().map(row => "{row}")
}

// Paints a saved picture's rectangles as the rows of a text map, and checks that none overlap.
fn picture_rows(name: Str, columns: Int, rows: Int) -> List<Text> {
  svg = saved(name)
  var grid = List.filled(rows, List.filled(columns, u8('.')))
  for line in svg.lines() {
    rest = line.strip_prefix(`<path id="bin-`) else continue
    outline = rest.split('"').get(4) else panic("no outline")
    for rectangle in outline.split('z').filter(each => not each.is_empty()) {
      [_, column, row, width, "1", back] =
        rectangle.split_in(separators).list() else panic("not a rectangle")
      expect integer(back) == -integer(width)
      for i in 0..integer(width) {
        edit mark = grid[rows / 2 + integer(row)][columns / 2 + integer(column) + i]
        expect mark == '.'
        mark = rest[0]
      }
    }
  }

  grid.map(row => row.utf8_lossy())
}

const separators = ascii_set("Mhv ")

// Checks that a picture and its legend show the same dies as the text map of that name.
pub fn check_picture(name: Str) {
  rows = text_rows(saved("{name}.txt"))
  expect picture_rows("{name}.svg", rows[0].size, rows.size) == rows

  svg = saved("{name}.svg")
  for i, bin_name in bin_names {
    count = rows.sum(row => row.count("{i + 1}"))
    expect svg.lines().any(
      line => line.contains(">{i + 1} {bin_name}<")
        and line.ends_with(">{count.with_commas()}</text>")
    )
  }
}

pub data CrackedDie { wafer: Int, crack: Int, column: Int, row: Int }

// Reads cracks.csv, and checks that it's sorted and has no row twice.
pub fn cracked_dies() -> List<CrackedDie> {
  text = saved("cracks.csv")
  expect text.starts_with("wafer,crack,column,row\n") and text.ends_with("\n")
  dies = text.lines()[1..].map(line => {
    [wafer, crack, column, row] =
      line.split(',').map(cell => integer(cell)) else panic("not 4 cells")
    CrackedDie { wafer, crack, column, row }
  })

  keys = dies.map(die => (die.wafer, die.crack, die.row, die.column))
  for i in 1..keys.size { expect keys[i - 1] < keys[i] }
  dies
}
