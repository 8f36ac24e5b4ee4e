import ./geometry { DieSize, Millimeters }

type Side = Int where 1 <= it <= 200

const center = Site { column: 0, row: 0 }

fn wafer(width: Side, height: Side) -> Geometry {
  die = DieSize { width: Millimeters(width), height: Millimeters(height) }
  Geometry { diameter: 300, die, edge_exclusion: 3 }
}

fn touches(a: Site, b: Site) -> Bool { (a.column - b.column).abs() + (a.row - b.row).abs() == 1 }

test "a trail is unbroken, and stays on whole dies" (seed: u64, width: Side, height: Side) {
  geometry = wafer(width, height)
  var rng = random.new(seed)
  origin = rng.choice(geometry.sites()) else panic("a die of 200 by 200 fits")
  trail = trace(geometry, origin, edit rng).keys()
  expect trail[0] == origin
  for i, site in trail {
    expect geometry.is_whole(site)
    expect i == 0 or trail[..i].any(earlier => touches(site, earlier))
  }
}

test "a trail is long and thin" {
  var rng = random.new(each(0..200))
  trail = trace(wafer(3, 3), center, edit rng).keys()
  span = trail.map(site => Int(max(site.column.abs(), site.row.abs()))).max() else 0
  expect span >= 10
  expect trail.size <= 9 * span
}
