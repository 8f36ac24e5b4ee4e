import ./bins { Bin }
import ./geometry { DieSize }

// Its map is 7 by 5.
const small = Geometry { diameter: 50, die: DieSize { width: 6.5, height: 8 }, edge_exclusion: 1 }

const off = Rules { crack: none, neighbors: none, edge: none }

// Takes a map's rows, with spaces between them, and gives each inked die its reason's initial.
fn inked(rules: Rules, map: Str, geometry: Geometry = small) -> Text {
  var marks = copy map.bytes
  positions = List.filled_by(map.size, at => at).filter(at => map[at].is_digit())
  sites = geometry.sites()
  expect positions.size == sites.size

  dies = List.filled_by(sites.size, i => Die {
    site: sites[i],
    zone: geometry.zone_of(sites[i]),
    bin: Bin.all[Int(map[positions[i]] - '1')],
  })

  for i, reason in rules.apply(geometry, dies).reasons {
    if reason is some(why) { marks[positions[i]] = why.name[0] }
  }

  marks.utf8_lossy()
}

test "a crack inks the passing dies in a square around it, and no other failure does" {
  map = "..111.. .12111. 1611111 .11151. ..111.."
  expect inked(Rules { ..off, crack: 1 }, map) == "..111.. .c2111. c6c1111 .cc151. ..111.."
  expect inked(Rules { ..off, crack: 2 }, map) == "..cc1.. .c2c11. c6cc111 .ccc51. ..cc1.."
  expect inked(Rules { ..off, crack: 10 }, map) == map.replace("1", "c")
}

test "nothing reaches from the end of one row to the start of the next" {
  map = "..111.. .11111. 1111116 .11111. ..111.."
  expect inked(Rules { ..off, crack: 2 }, map) == "..11c.. .111cc. 1111cc6 .111cc. ..11c.."
  expect inked(Rules { ..off, neighbors: 1 }, map) == "..111.. .1111n. 11111n6 .1111n. ..111.."
}

test "neighbors of any failing bin count, but empty sites and inked dies don't" {
  map = "..234.. .15161. 1123411 .11111. ..111.."
  expect inked(Rules { ..off, neighbors: 8 }, map) == "..234.. .15n61. 1123411 .11111. ..111.."
  expect inked(Rules { ..off, neighbors: 3 }, map) == "..234.. .n5n6n. 1123411 .11n11. ..111.."
}

// The center die's corners are exactly 5 mm out, and those of the dies above and below it are not
// quite 12.37.
test "a corner exactly on the smaller radius is safe, and with no radius nothing is" {
  geometry = Geometry { diameter: 26, die: DieSize { width: 6, height: 8 }, edge_exclusion: 0.5 }
  map = ".1. 112 .1."
  expect inked(Rules { ..off, edge: 0.13 }, map, geometry) == map
  expect inked(Rules { ..off, edge: 0.131 }, map, geometry) == ".e. 112 .e."
  expect inked(Rules { ..off, edge: 7.5 }, map, geometry) == ".e. e12 .e."
  widths: List<Length> = [7.501, 12.499, 12.5, 12.501, 25, 1_000_000]
  for width in widths {
    expect inked(Rules { ..off, edge: width }, map, geometry) == ".e. ee2 .e."
  }
}

test "a die's reason is the first that applies" {
  expect inked(
    Rules { crack: 1, neighbors: 1, edge: 99 },
    "..111.. .11111. 1611121 .11111. ..111..",
  ) == "..eee.. .ccenn. c6cen2n .ccenn. ..eee.."
}
