// Traces scratch-like trails of cracked dies.
//
// The plane is split into irregular grains, which are the cells of cellular noise, and a large
// circle is drawn across them. The border between the grains that are centered inside the circle
// and the rest is one jagged arc. A crack is a stretch of that border, laid on the wafer.
import random
import extra/perlin
import ./geometry { Geometry, Site }

// A border in a plane of its own, whose circle is centered on the top left corner of site (0, 0).
// Lengths are in usable radii.
type Border { grains: perlin.CellularNoise, radius: F64, die_width: F64, die_height: F64 }

const grain_size = 0.075

// Whether the grain under a site's top left corner is centered inside the circle.
fn Border.encloses(self, column: i32, row: i32) -> Bool {
  (x, y, _) = @grains.sample(F64(column) * @die_width, F64(row) * @die_height).point
  x * x + y * y < @radius * @radius
}

// Whether the border runs between two of this site's corners.
fn Border.crosses(self, site: Site) -> Bool {
  inside = [(0, 0), (1, 0), (0, 1), (1, 1)].count(
    ((right, down)) => @encloses(site.column + i32(right), site.row + i32(down))
  )
  0 < inside < 4
}

// Walks out from the circle's center to the first site that the border crosses. Each site shares a
// corner with the last, so the walk can't step over it.
fn Border.first_site_toward(self, direction: (F64, F64)) -> Site {
  across = direction.0 / @die_width
  down = direction.1 / @die_height
  longer = max(across.abs(), down.abs())
  var steps = 0.0
  loop {
    site = Site {
      column: nearest(steps * (across / longer)),
      row: nearest(steps * (down / longer)),
    }

    if @crosses(site) { return site }
    steps += 1.0
  }
}

fn nearest(index: F64) -> i32 {
  i32(index.round().to_int() else panic("the circle is finite"))
}

// Returns a point in a ring around the origin, so that each direction is equally likely.
fn draw_direction(edit rng: random.Rng) -> (F64, F64) {
  loop {
    x = 2.0 * rng.float() - 1.0
    y = 2.0 * rng.float() - 1.0
    if 0.01 < x * x + y * y <= 1.0 { return (x, y) }
  }
}

fn neighbors(site: Site) -> [Site; 4] {
  [
    Site { ..site, column: site.column - 1 },
    Site { ..site, column: site.column + 1 },
    Site { ..site, row: site.row - 1 },
    Site { ..site, row: site.row + 1 },
  ]
}

spec fn share_a_side(a: Site, b: Site) -> Bool {
  (a.row == b.row and (a.column == b.column - 1 or a.column == b.column + 1))
    or (a.column == b.column and (a.row == b.row - 1 or a.row == b.row + 1))
}

// Whether each site but the first shares a side with an earlier one, so that they're all joined.
spec fn is_unbroken(sites: [Site]) -> Bool {
  every i in 1..sites.size {
    any j in 0..i { share_a_side(sites[j], sites[i]) }
  }
}

proof fn stays_unbroken(sites: [Site], tip: Site, next: Site) {
  require is_unbroken(sites), sites.has(tip), share_a_side(tip, next)
  claim is_unbroken(sites + [next])
}

// Whether these are one or more whole dies, in one piece.
pub spec fn is_trail(geometry: Geometry, trail: Set<Site>) -> Bool {
  trail.size > 0
    and is_unbroken(trail.keys())
    and every site in trail { geometry.has_all_corners_inside(site) }
}

// Returns one unbroken trail of whole dies, which runs both ways from `origin` until it reaches its
// length or the wafer's edge.
pub fn trace(geometry: Geometry, origin: Site, edit rng: random.Rng) -> Set<Site> {
  require geometry.is_whole(origin)
  claim result.has(origin) and is_trail(geometry, result)

  die_width = geometry.in_radii(2 * geometry.die.width.units)
  die_height = geometry.in_radii(2 * geometry.die.height.units)
  border = Border {
    grains: perlin.CellularNoise { grid_spacing: grain_size, seed: rng.next() },
    radius: 0.8 + 1.7 * rng.float(),
    die_width,
    die_height,
  }

  reach = 0.3 + 0.4 * rng.float()
  start = border.first_site_toward(draw_direction(edit rng))

  // The border is moved so that `start` lies on `origin`.
  var trail = Set.of([origin]), tips: List<Site> = [origin]
  while tips.pop() is some(tip) {
    invariant trail.has(origin) and is_trail(geometry, trail)
    invariant every each in tips { trail.has(each) }

    for site in neighbors(tip) {
      invariant trail.has(origin) and trail.has(tip) and is_trail(geometry, trail)
      invariant every each in tips { trail.has(each) }

      if trail.has(site) or not geometry.is_whole(site) { continue }
      offset = Site { column: site.column - origin.column, row: site.row - origin.row }
      x = F64(offset.column) * die_width
      y = F64(offset.row) * die_height
      on_border = Site { column: start.column + offset.column, row: start.row + offset.row }
      if x * x + y * y <= reach * reach and border.crosses(on_border) {
        proof stays_unbroken(trail.keys(), tip, site)
        spec before = trail.keys()
        trail.add(site)
        prove trail.keys() == before + [site]
        tips.push(site)
      }
    }
  }

  trail
}
