// Checks the finished shards. Cutting rounds, votes and joins in ways that aren't proved, so these
// checks run for every sheet, and what's proved is that they pass nothing wrong.
import ./crayons { Crayon }
import ./geometry { Point, Rect, mm }
import ./outlines
import ./picture { FramedPicture }
import ./shards { Shard }

// Colors aren't compared this close to a shape's edge.
const leeway = mm / 2

// Each of the cutting's rounds can move an outline by half a unit, and all of them by less than
// this.
const drift = mm / 5

// The picture is checked in tiles up to this size, each against just the shapes and shards near it.
const max_tile = 25 * mm

// The picture has the shard's crayon all over it, except within half a millimeter of a shape's
// edge.
pub spec fn is_faithful(shard: Shard, picture: FramedPicture) -> Bool {
  is_faithful_in(picture.frame, shard, picture)
}

spec fn is_faithful_in(area: Rect, shard: Shard, picture: FramedPicture) -> Bool {
  every point: Point {
    if outlines.is_in(point, area)
        and outlines.encloses(shard.region, point)
        and picture.is_plain(Rect.around(point, 50, 50)) {
      picture.color_at(point) == shard.crayon
    }
  }
}

pub fn colors_match(pieces: [Shard], picture: FramedPicture) -> Bool {
  claim if result {
    every shard in pieces { is_faithful(shard, picture) }
  }

  colors_match_in(picture.frame, pieces, picture)
}

fn colors_match_in(area: Rect, pieces: [Shard], picture: FramedPicture) -> Bool {
  claim if result {
    every shard in pieces { is_faithful_in(area, shard, picture) }
  }

  here = pieces.filter(shard => outlines.bounds_of(shard.region).overlaps(area))
  nearby = picture.near(area.grown(drift))
  if max(area.width(), area.height()) <= max_tile {
    return colors_match_in_tile(area, here, nearby)
  }

  (first, second) = area.halves()
  colors_match_in(first, here, nearby) and colors_match_in(second, here, nearby)
}

fn colors_match_in_tile(tile: Rect, pieces: [Shard], picture: FramedPicture) -> Bool {
  require tile.left <= tile.right and tile.top <= tile.bottom
  claim if result {
    every shard in pieces { is_faithful_in(tile, shard, picture) }
  }

  rects = outlines.clearings(tile, picture.shape_edges(), drift, leeway)
  patches = rects.map(rect => Patch { rect, crayon: picture.crayon_over(rect) })
  pieces.all(shard => agrees(shard, patches))
}

// A part of the picture that's all one color.
type Patch { rect: Rect, crayon: Crayon }

fn agrees(shard: Shard, patches: [Patch]) -> Bool {
  proved require every patch in patches {
    patch.rect.left <= patch.rect.right and patch.rect.top <= patch.rect.bottom
  }

  claim if result {
    every patch in patches {
      every point: Point {
        if outlines.is_in(point, patch.rect) and outlines.encloses(shard.region, point) {
          patch.crayon == shard.crayon
        }
      }
    }
  }

  bounds = outlines.bounds_of(shard.region)
  patches.all(
    patch => not patch.rect.overlaps(bounds)
      or patch.crayon == shard.crayon
      or outlines.is_outside(patch.rect, shard.region)
  )
}
