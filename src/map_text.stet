// Writes a wafer map as text: a header of `name: value` lines, and then a character for each site.
import ./charts { Chart }
import ./geometry { short_text }
import ./maps { Process }

pub fn render(process: Process, chart: Chart) -> Text uses nothing {
  geometry = process.geometry
  center_column = Int(geometry.last_column())
  center_row = Int(geometry.last_row())
  var rows = List.filled(geometry.rows(), List.filled(geometry.columns(), u8('.')))
  for at, die in chart.map.dies {
    digit = chart.mark_at(at).digit()
    rows[center_row + die.site.row][center_column + die.site.column] = u8('0' + digit)
  }

  legend = chart.marks().map(mark => "{mark.digit()}={mark.label()}").join(" ")
  ink_line = if chart.ink is some(ink) { "\nink: {ink.rules}" } else { "" }
  var text = """
    wafer: {chart.map.number}
    diameter_mm: {short_text(geometry.diameter)}
    die_mm: {geometry.die}
    edge_exclusion_mm: {short_text(geometry.edge_exclusion)}
    recipe: {process.recipe}
    seed: {process.seed}
    bins: {legend}{ink_line}
    columns: {rows[0].size}
    rows: {rows.size}
    map:

    """
  for row in rows {
    text.add("{row.utf8() else panic("a row is dots and digits")}\n")
  }

  text
}
