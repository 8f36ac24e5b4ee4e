// Writes a wafer map as text: a header of `name: value` lines, and then a character for each site.
import ./bins { Bin }
import ./geometry { short_text }
import ./inking { Ink, inked_mark }
import ./maps { Process, WaferMap }

pub fn render(process: Process, map: WaferMap, ink: read Ink? = none) -> Text uses nothing {
  geometry = process.geometry
  center_column = Int(geometry.last_column())
  center_row = Int(geometry.last_row())
  var rows = List.filled(geometry.rows(), List.filled(geometry.columns(), u8('.')))
  for at, die in map.dies {
    mark = inking.mark(map.dies, ink, at)
    rows[center_row + die.site.row][center_column + die.site.column] = u8('0' + mark)
  }

  about_ink = if ink is some(inked) { " {inked_mark}=inked\nink: {inked.rules}" } else { "" }
  var text = """
    wafer: {map.number}
    diameter_mm: {short_text(geometry.diameter)}
    die_mm: {geometry.die}
    edge_exclusion_mm: {short_text(geometry.edge_exclusion)}
    recipe: {process.recipe}
    seed: {process.seed}
    bins: {Bin.all.map(bin => "{bin.number}={bin.name}").join(" ")}{about_ink}
    columns: {rows[0].size}
    rows: {rows.size}
    map:

    """
  for row in rows {
    text.add("{row.utf8() else panic("a row is dots and digits")}\n")
  }

  text
}
