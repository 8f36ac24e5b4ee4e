// Draws a wafer map as SVG.
import markup
import ./charts { Chart, Mark }
import ./geometry { Geometry, Millimeters, short_text }
import ./maps { Process }

// Passing dies are quiet, and the failures stay distinct to the color-blind.
table color(mark: Mark) -> Str {
  :probed(:pass)    => "#bfe3cb"
  :probed(:open)    => "#0072b2"
  :probed(:short)   => "#56b4e9"
  :probed(:leakage) => "#e69f00"
  :probed(:speed)   => "#b5509c"
  :probed(:crack)   => "#7f1010"
  :inked            => "#000000"
}

const partial_color = "#e9ecef"
const rim_color = "#aab2bb"

// In pixels.
const center = 400
const wafer_radius = 370
const legend_left = 810

// Lines between dies that are smaller than this, in pixels, would hide them.
const smallest_outlined_die = 4.0

// The size in pixels of a length in micrometers.
fn pixels(geometry: Geometry, length: Int) -> F64 {
  F64(2 * wafer_radius) * F64(length) / F64(geometry.diameter.units)
}

// Returns a path for each mark, on a grid where a die is 1 by 1. Neighbors in a row share a
// rectangle.
fn mark_paths(chart: Chart) -> List<Html> {
  dies = chart.map.dies
  marks = chart.marks()
  var outlines = List.filled(marks.size, Text()), start = 0
  for end in 1..dies.size + 1 {
    first = dies[start].site
    mark = chart.mark_at(start)
    if end < dies.size and dies[end].site.row == first.row and chart.mark_at(end) == mark {
      continue
    }

    outlines[mark.position()].add("M{first.column} {first.row}h{end - start}v1h-{end - start}z")
    start = end
  }

  marks.map(mark => """
    <path id="bin-{mark.digit()}" fill="{color(mark)}" d="{outlines[mark.position()]}"/>

    """)
}

// The lines between dies, out to the wafer's edge, so that partial dies show too.
fn scribe_lines(width: F64, height: F64) -> Text {
  var path = ""
  if min(width, height) < smallest_outlined_die { return path }
  for (pitch, is_vertical) in [(width, true), (height, false)] {
    var offset = pitch / 2.0
    while offset < F64(wafer_radius) {
      reach = (F64(wafer_radius * wafer_radius) - offset * offset).sqrt().to_fixed(2)
      for at in [offset.to_fixed(2), (-offset).to_fixed(2)] {
        path.add(if is_vertical { "M{at} -{reach}V{reach}" } else { "M-{reach} {at}H{reach}" })
      }

      offset += pitch
    }
  }

  path
}

fn wafer(geometry: Geometry, chart: Chart) -> Html {
  width = pixels(geometry, geometry.die.width.units)
  height = pixels(geometry, geometry.die.height.units)
  usable = pixels(geometry, geometry.usable_radius()) / 2.0
  """
    <g transform="translate({center} {center})">
    <circle r="{wafer_radius}" fill="{rim_color}"/>
    <circle r="{usable.to_fixed(2)}" fill="{partial_color}"/>
    <g transform="scale({width} {height}) translate(-0.5 -0.5)" shape-rendering="crispEdges">
    {mark_paths(chart)}</g>
    <g fill="none" stroke="#495057">
    <path d="{scribe_lines(width, height)}" stroke="#fff" stroke-opacity="0.7" stroke-width="0.8"/>
    <circle r="{(usable / 3.0).to_fixed(2)}" stroke-dasharray="2 5"/>
    <circle r="{(2.0 * usable / 3.0).to_fixed(2)}" stroke-dasharray="2 5"/>
    <circle r="{usable.to_fixed(2)}" stroke-width="0.6"/>
    <circle r="{wafer_radius}" stroke-width="1.5"/>
    </g>
    </g>
    """
}

fn legend_row(y: Int, fill: Str, label: Str, value: Str) -> Html {
  """
    <rect y="{y - 14}" width="18" height="18" rx="3" fill="{fill}"/>
    <text x="28" y="{y}">{label}</text><text x="240" y="{y}" text-anchor="end">{value}</text>

    """
}

// Rounds down, so that only a wafer with no failures shows 100%.
fn yield_text(passed: Int, total: Int) -> Text {
  tenths = 1000 * passed / total
  "{tenths / 10}.{tenths % 10}%"
}

fn legend(process: Process, chart: Chart) -> Html {
  geometry = process.geometry
  map = chart.map
  counts = chart.counts()
  passing = counts[Mark.probed(:pass).position()]
  after = if chart.ink is not none { " after inking" } else { "" }
  var rows = List<Html>()
  for at, mark in chart.marks() {
    label = "{mark.digit()} {mark.label()}"
    rows.push(legend_row(190 + 30 * at, color(mark), label, counts[at].with_commas()))
  }

  """
    <g transform="translate({legend_left} 0)" font-family="sans-serif" font-size="16" fill="#212529">
    <text y="70" font-size="28" font-weight="bold">Wafer {map.number}</text>
    <text y="104" font-size="20">{yield_text(passing, map.dies.size)} yield{after}</text>
    <text y="132">{map.dies.size.with_noun("whole die", "whole dies")}</text>
    {rows}{legend_row(400, partial_color, "partial dies", "no bin")}{legend_row(430, rim_color, "excluded edge", "")}<g font-size="14" fill="#5c636a">
    <text y="660">Dotted rings divide the zones.</text>
    <text y="700">Diameter {short_text(geometry.diameter)} mm</text>
    <text y="720">Die {geometry.die.text()} mm</text>
    <text y="740">Edge exclusion {short_text(geometry.edge_exclusion)} mm</text>
    <text y="760">Seed {process.seed}</text>
    </g>
    </g>
    """
}

pub fn render(process: Process, chart: Chart) -> Text uses nothing {
  require not chart.map.dies.is_empty()

  svg: Html = """
    <svg xmlns="http://www.w3.org/2000/svg" width="1080" height="800" viewBox="0 0 1080 800">
    <title>Wafer {chart.map.number}</title>
    <rect width="1080" height="800" fill="#fff"/>
    {wafer(process.geometry, chart)}
    {legend(process, chart)}
    </svg>

    """
  svg.xml()
}
