// Draws a wafer map as SVG.
import markup
import ./bins { Bin }
import ./geometry { Geometry, Millimeters, short_text }
import ./inking { Ink, inked_mark }
import ./maps { Die, Process, WaferMap }
import ./tallies { ZoneTallies }

// Passing dies are quiet, and the failures stay distinct to the color-blind.
table color(bin: Bin) -> Str {
  :pass    => "#bfe3cb"
  :open    => "#0072b2"
  :short   => "#56b4e9"
  :leakage => "#e69f00"
  :speed   => "#b5509c"
  :crack   => "#7f1010"
}

const ink_color = "#000000"
const partial_color = "#e9ecef"
const rim_color = "#aab2bb"

// In pixels.
const center = 400
const wafer_radius = 370
const legend_left = 810

// Lines between dies that are smaller than this, in pixels, would hide them.
const smallest_outlined_die = 4.0

// The size in pixels of a length in micrometers.
fn pixels(geometry: Geometry, length: Int) -> F64 {
  F64(2 * wafer_radius) * F64(length) / F64(geometry.diameter.units)
}

// Returns a path for each bin, and one for any ink, on a grid where a die is 1 by 1. Neighbors in a
// row share a rectangle.
fn bin_paths(dies: [Die], ink: read Ink?) -> List<Html> {
  var outlines = List.filled(inked_mark, Text()), start = 0
  for end in 1..dies.size + 1 {
    first = dies[start].site
    mark = inking.mark(dies, ink, start)
    if end < dies.size and dies[end].site.row == first.row and inking.mark(dies, ink, end) == mark {
      continue
    }

    outlines[mark - 1].add("M{first.column} {first.row}h{end - start}v1h-{end - start}z")
    start = end
  }

  var fills = Bin.all.map(bin => color(bin))
  if ink is not none { fills.push(ink_color) }
  List.filled_by(fills.size, at => """
    <path id="bin-{at + 1}" fill="{fills[at]}" d="{outlines[at]}"/>

    """)
}

// The lines between dies, out to the wafer's edge, so that partial dies show too.
fn scribe_lines(width: F64, height: F64) -> Text {
  var path = ""
  if min(width, height) < smallest_outlined_die { return path }
  for (pitch, is_vertical) in [(width, true), (height, false)] {
    var offset = pitch / 2.0
    while offset < F64(wafer_radius) {
      reach = (F64(wafer_radius * wafer_radius) - offset * offset).sqrt().to_fixed(2)
      for at in [offset.to_fixed(2), (-offset).to_fixed(2)] {
        path.add(if is_vertical { "M{at} -{reach}V{reach}" } else { "M-{reach} {at}H{reach}" })
      }

      offset += pitch
    }
  }

  path
}

fn wafer(geometry: Geometry, dies: [Die], ink: read Ink? = none) -> Html {
  width = pixels(geometry, geometry.die.width.units)
  height = pixels(geometry, geometry.die.height.units)
  usable = pixels(geometry, geometry.usable_radius()) / 2.0
  """
    <g transform="translate({center} {center})">
    <circle r="{wafer_radius}" fill="{rim_color}"/>
    <circle r="{usable.to_fixed(2)}" fill="{partial_color}"/>
    <g transform="scale({width} {height}) translate(-0.5 -0.5)" shape-rendering="crispEdges">
    {bin_paths(dies, ink)}</g>
    <g fill="none" stroke="#495057">
    <path d="{scribe_lines(width, height)}" stroke="#fff" stroke-opacity="0.7" stroke-width="0.8"/>
    <circle r="{(usable / 3.0).to_fixed(2)}" stroke-dasharray="2 5"/>
    <circle r="{(2.0 * usable / 3.0).to_fixed(2)}" stroke-dasharray="2 5"/>
    <circle r="{usable.to_fixed(2)}" stroke-width="0.6"/>
    <circle r="{wafer_radius}" stroke-width="1.5"/>
    </g>
    </g>
    """
}

fn legend_row(y: Int, fill: Str, label: Str, value: Str) -> Html {
  """
    <rect y="{y - 14}" width="18" height="18" rx="3" fill="{fill}"/>
    <text x="28" y="{y}">{label}</text><text x="240" y="{y}" text-anchor="end">{value}</text>

    """
}

// Rounds down, so that only a wafer with no failures shows 100%.
fn yield_text(passed: Int, total: Int) -> Text {
  tenths = 1000 * passed / total
  "{tenths / 10}.{tenths % 10}%"
}

fn legend(process: Process, map: WaferMap, ink: read Ink?) -> Html {
  geometry = process.geometry
  tally = ZoneTallies.of(map.dies)
  inked = ink?.reasons.count(reason => reason is not none) else 0
  passing = tally.count(none, :pass) - inked
  after = if ink is not none { " after inking" } else { "" }
  var rows: List<Html> = Bin.all.map(
    bin => legend_row(
      190 + 30 * Int(bin),
      color(bin),
      "{bin.number} {bin.name}",
      (if bin is :pass { passing } else { tally.count(none, bin) }).with_commas(),
    )
  )
  if ink is not none {
    rows.push(legend_row(370, ink_color, "{inked_mark} inked", inked.with_commas()))
  }

  """
    <g transform="translate({legend_left} 0)" font-family="sans-serif" font-size="16" fill="#212529">
    <text y="70" font-size="28" font-weight="bold">Wafer {map.number}</text>
    <text y="104" font-size="20">{yield_text(passing, map.dies.size)} yield{after}</text>
    <text y="132">{map.dies.size.with_noun("whole die", "whole dies")}</text>
    {rows}{legend_row(400, partial_color, "partial dies", "no bin")}{legend_row(430, rim_color, "excluded edge", "")}<g font-size="14" fill="#5c636a">
    <text y="660">Dotted rings divide the zones.</text>
    <text y="700">Diameter {short_text(geometry.diameter)} mm</text>
    <text y="720">Die {geometry.die.text()} mm</text>
    <text y="740">Edge exclusion {short_text(geometry.edge_exclusion)} mm</text>
    <text y="760">Seed {process.seed}</text>
    </g>
    </g>
    """
}

pub fn render(process: Process, map: WaferMap, ink: read Ink? = none) -> Text uses nothing {
  require not map.dies.is_empty()

  svg: Html = """
    <svg xmlns="http://www.w3.org/2000/svg" width="1080" height="800" viewBox="0 0 1080 800">
    <title>Wafer {map.number}</title>
    <rect width="1080" height="800" fill="#fff"/>
    {wafer(process.geometry, map.dies, ink)}
    {legend(process, map, ink)}
    </svg>

    """
  svg.xml()
}
