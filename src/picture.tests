import ./geometry { DieSize }
import ./maps { WaferMap }

expect yield_text(2, 3) == "66.6%"
expect yield_text(99_999, 100_000) == "99.9%"
expect yield_text(5, 5) == "100.0%"

test "the dies and the excluded edge are drawn to one scale" {
  geometry = Geometry { diameter: 74, die: DieSize { width: 6, height: 2.5 }, edge_exclusion: 4 }
  map = WaferMap { number: 1, dies: [] }
  svg = wafer(geometry, Chart { map }).xml()
  expect svg.contains(`<circle r="370"`)
  expect svg.contains(`<circle r="330.00"`)
  expect svg.contains("scale(60 25) translate(-0.5 -0.5)")
}
