// Checks the finished shards. Cutting rounds, votes and joins in ways that aren't proved, so these
// checks run for every sheet, and what's proved is that they pass nothing wrong.
import ./crayons { Crayon }
import ./geometry { Edge, Point, Rect, mm }
import ./outlines
import ./picture { FramedPicture }
import ./shards { Shard }

// Colors aren't compared this close to a shape's edge.
const leeway = mm / 2

// A cut can move an outline by half a unit, but few cuts move the same part of it, so it stays
// within this.
const drift = mm / 5

// The picture is checked in tiles up to this size, each against just the shapes and shards near it.
const max_tile = 25 * mm

// The picture has the shard's crayon all over it, except within half a millimeter of a shape's
// edge.
pub spec fn is_faithful(shard: Shard, picture: FramedPicture) -> Bool {
  is_faithful_in(picture.frame, shard, picture)
}

spec fn is_faithful_in(area: Rect, shard: Shard, picture: FramedPicture) -> Bool {
  every point: Point {
    if outlines.is_in(point, area)
        and outlines.encloses(shard.region, point)
        and picture.is_plain(Rect.around(point, 50, 50)) {
      picture.color_at(point) == shard.crayon
    }
  }
}

pub fn colors_match(pieces: [Shard], picture: FramedPicture) -> Bool {
  claim if result {
    every shard in pieces { is_faithful(shard, picture) }
  }

  colors_match_in(picture.frame, pieces, picture)
}

fn colors_match_in(area: Rect, pieces: [Shard], picture: FramedPicture) -> Bool {
  claim if result {
    every shard in pieces { is_faithful_in(area, shard, picture) }
  }

  here = pieces.filter(shard => outlines.bounds_of(shard.region).overlaps(area))
  nearby = picture.near(area.grown(drift))
  if max(area.width(), area.height()) <= max_tile {
    return colors_match_in_tile(area, here, nearby)
  }

  (first, second) = area.halves()
  colors_match_in(first, here, nearby) and colors_match_in(second, here, nearby)
}

fn colors_match_in_tile(tile: Rect, pieces: [Shard], picture: FramedPicture) -> Bool {
  require tile.left <= tile.right and tile.top <= tile.bottom
  claim if result {
    every shard in pieces { is_faithful_in(tile, shard, picture) }
  }

  rects = outlines.clearings(tile, picture.shape_edges(), drift, leeway)
  clearings = rects.map(rect => Clearing { rect, crayon: picture.crayon_over(rect) })
  pieces.all(shard => agrees(shard, clearings))
}

// A rectangle that no shape's edge comes near, so the picture is all one color there.
type Clearing { rect: Rect, crayon: Crayon }

fn agrees(shard: Shard, clearings: [Clearing]) -> Bool {
  proved require every clearing in clearings {
    clearing.rect.left <= clearing.rect.right and clearing.rect.top <= clearing.rect.bottom
  }

  claim if result {
    every clearing in clearings {
      every point: Point {
        if outlines.is_in(point, clearing.rect) and outlines.encloses(shard.region, point) {
          clearing.crayon == shard.crayon
        }
      }
    }
  }

  bounds = outlines.bounds_of(shard.region)
  clearings.all(
    clearing => not clearing.rect.overlaps(bounds)
      or clearing.crayon == shard.crayon
      or outlines.is_outside(clearing.rect, shard.region)
  )
}

// Each point inside the frame's sides is in some shard.
pub spec fn has_no_gaps(pieces: [Shard], frame: Rect) -> Bool {
  every point: Point {
    if frame.left < point.x < frame.right and frame.top < point.y < frame.bottom {
      any shard in pieces { outlines.encloses(shard.region, point) }
    }
  }
}

// Every edge has a shard on both sides, apart from those that run once around the frame.
pub fn fill_frame(pieces: [Shard], frame: Rect) -> Bool {
  claim if result { has_no_gaps(pieces, frame) }

  inside = frame.grown(-1)
  if inside.left > inside.right or inside.top > inside.bottom { return true }

  edges = pieces.flat_map(shard => shard.region.edges)
  if not winds_once(edges, inside) { return false }

  prove every point: Point {
    if outlines.is_in(point, inside) {
      any shard in pieces { outlines.encloses(shard.region, point) }
    }
  } by {
    some_shard_winds(pieces, point)
  }

  true
}

fn winds_once(edges: [Edge], area: Rect) -> Bool {
  proved require area.left <= area.right and area.top <= area.bottom
  claim if result {
    every point: Point {
      if outlines.is_in(point, area) { outlines.turns(edges, point) == 1 }
    }
  }

  rim = edges.filter(edge => outlines.misses(edge, area))
  seams = edges.filter(edge => not outlines.misses(edge, area))
  if seams.sorted() != seams.map(edge => edge.reversed()).sorted() { return false }
  if not geometry.closes(rim) { return false }

  prove rim == edges.filter(edge => outlines.never_touches(edge, area))
  prove seams == edges.filter(edge => not outlines.never_touches(edge, area))
  center = area.center()
  proof outlines.turns_alike(rim, area, center)
  prove every point: Point { outlines.turns(edges, point) == outlines.turns(rim, point) } by {
    outlines.pairs_cancel(seams, point)
    outlines.turns_split(edges, edge => outlines.never_touches(edge, area), point)
  }

  geometry.winding(rim, center) == 1
}

proof fn some_shard_winds(pieces: [Shard], point: Point) {
  claim outlines.turns(pieces.flat_map(shard => shard.region.edges), point) == 0
    or any shard in pieces { outlines.encloses(shard.region, point) }
}

// The shard shares no edge with one of its color, but for those under a millimeter long, as the
// line across a neck is. A long border of short edges passes this, and is left to borders.tests.
pub spec fn stands_alone(shard: Shard, pieces: [Shard]) -> Bool {
  every other in pieces {
    other.crayon != shard.crayon or every edge in shard.region.edges {
      is_under_a_millimeter(edge)
        or not other.region.edges.has(Edge { start: edge.end, end: edge.start })
    }
  }
}

spec fn is_under_a_millimeter(edge: Edge) -> Bool {
  (dx, dy) = (edge.end.x - edge.start.x, edge.end.y - edge.start.y)
  dx * dx + dy * dy < 100 * 100
}

pub fn stand_alone(filled: [Shard], pieces: [Shard]) -> Bool {
  claim if result {
    every shard in filled { stands_alone(shard, pieces) }
  }

  taken = Set.of(pieces.flat_map(shard => shard.region.edges.map(edge => (shard.crayon, edge))))
  filled.all(
    shard => shard.region.edges.all(
      edge => edge.squared_length() < mm * mm or not taken.has((shard.crayon, edge.reversed()))
    )
  )
}
