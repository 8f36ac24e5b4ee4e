type Small = Int where 1 <= it <= 40

fn wafer(diameter: Length, width: Length, height: Length, edge_exclusion: Margin) -> Geometry {
  Geometry { diameter, die: DieSize { width, height }, edge_exclusion }
}

// A die of 6 by 8 has a diagonal of 10.
test "a corner on the usable radius is inside, and one a micrometer beyond it isn't" {
  expect wafer(10, 6, 8, 0).sites() == [Site { column: 0, row: 0 }]
  expect wafer(16, 6, 8, 3).sites().size == 1
  expect wafer(9.999, 6, 8, 0).sites().is_empty()
  expect wafer(16, 6, 8, 3.001).sites().is_empty()
}

test "a die whose center and three corners are inside isn't whole" (is_left: Bool, is_above: Bool) {
  site = Site { column: if is_left { -1 } else { 1 }, row: if is_above { -1 } else { 1 } }
  expect not wafer(42.426, 10, 10, 0).is_whole(site)
  expect wafer(42.427, 10, 10, 0).is_whole(site)
}

test "the largest lengths don't overflow" {
  expect wafer(1_000_000, 1_000_000, 1_000_000, 0).sites().is_empty()
  expect wafer(1_000_000, 600_000, 800_000, 0).sites().size == 1
  expect not wafer(1_000_000, 1_000_000, 1_000_000, 0)
    .is_whole(Site { column: -2_147_483_648, row: 9 })
  expect wafer(1_000_000, 0.001, 0.001, 0).is_whole(Site { column: 499_999_999, row: 0 })
}

test "the sites are those whose four corners pass a plain test in floats" (
  usable: Small,
  width: Small,
  height: Small,
  margin: Small,
) {
  // Quarters and eighths of a millimeter are exact in floats.
  die_width = F64(width) / 4.0
  die_height = F64(height) / 4.0
  radius = F64(usable) / 4.0
  var expected = List<Site>()
  for row in -41..=41 {
    for column in -41..=41 {
      is_inside = [(-0.5, -0.5), (-0.5, 0.5), (0.5, -0.5), (0.5, 0.5)].all(((dx, dy)) => {
        x = (F64(column) + dx) * die_width
        y = (F64(row) + dy) * die_height
        x * x + y * y <= radius * radius
      })

      if is_inside { expected.push(Site { column: i32(column), row: i32(row) }) }
    }
  }

  geometry = wafer(
    Millimeters.units(500 * (usable + margin)),
    Millimeters.units(250 * width),
    Millimeters.units(250 * height),
    Millimeters.units(250 * margin),
  )
  expect geometry.sites() == expected
}

test "a die on the line between two zones is in the outer one" {
  zones =
    [0, 1, 2, 3, 4, 5].map(row => wafer(66, 1, 5, 3).zone_of(Site { column: 0, row: i32(-row) }))
  expect zones == [:center, :center, :middle, :middle, :edge, :edge]
  expect wafer(1_000_000, 0.001, 0.001, 0).zone_of(Site { column: 499_999_999, row: 0 }) == :edge
}
