// Measures the borders that a printed sheet's filled shards share with others of their color. Like
// printout, it uses none of the program's own geometry.
import ./printout { Piece, Printout, Spot, sides }

// A closed opening has at most 0.52 mm of blank paper, and rounding its ends may add a little.
const max_closed_blank = 54.0

// A shard only comes filled if it has no neighbor of its color, but through a closed opening.
pub fn expect_filled_shards_alone(sheet: Printout, key: Printout) {
  expect open_borders(sheet, key) == []
}

// An opening runs from one jamb to the next, in however many sides. A jamb is a corner that's on
// the frame or on a shard of another color.
data Opening { start: Spot, end: Spot, length: F64 }

fn open_borders(sheet: Printout, key: Printout) -> List<Opening> {
  key.shards
    .filter(shard => shard.words.is_empty())
    .flat_map(shard => openings(shard, key))
    .filter(
      each => each.length - ink_at(each.start, sheet) - ink_at(each.end, sheet) > max_closed_blank
    )
}

// Returns the shard's openings to others of its color.
fn openings(shard: Piece, key: Printout) -> List<Opening> {
  var alike_sides = Set<Text>(), other_corners = Set<Text>()
  for other in key.shards {
    for (a, b) in sides(other.rings) {
      if other.fill == shard.fill { alike_sides.add("{a} {b}") } else { other_corners.add("{a}") }
    }
  }

  shard.rings
    .flat_map(
      ring => split_at(ring, spot => other_corners.has("{spot}") or to_frame(spot, key) == 0.0)
    )
    .map(run => run.filter(((a, b)) => alike_sides.has("{b} {a}")))
    .filter(run => not run.is_empty())
    .map(run => Opening {
      start: run[0].0,
      end: run[run.size - 1].1,
      length: run.sum(((a, b)) => ((b.0 - a.0).powi(2) + (b.1 - a.1).powi(2)).sqrt()),
    })
}

// Returns the ring's sides in runs from each jamb to the next, or in one run if it has no jamb.
fn split_at(ring: [Spot], is_jamb: fn(Spot) -> Bool) -> List<List<(Spot, Spot)>> {
  first = ring.find_where(is_jamb) else 0
  var runs = List<List<(Spot, Spot)>>()
  for side in sides([ring[first..] + ring[..first]]) {
    if runs.is_empty() or is_jamb(side.0) { runs.push([]) }
    runs[runs.size - 1].push(side)
  }

  runs
}

// How far the ink spreads from a spot on a line.
fn ink_at(spot: Spot, sheet: Printout) -> F64 {
  max(sheet.shards[0].stroke / 2.0, sheet.frame_stroke / 2.0 - to_frame(spot, sheet))
}

fn to_frame(spot: Spot, page: Printout) -> F64 {
  [left, top, width, height] = page.frame else panic("the page has a frame")
  (x, y) = spot
  min(min(x - left, left + width - x), min(y - top, top + height - y))
}

fn filled(fill: Str, take ring: List<Spot>) -> Piece { Piece { rings: [ring], fill, stroke: 28.0 } }

// Two filled red shards on white, which meet in this many sides of 0.6 mm.
fn red_pair(side_count: Int) -> Printout {
  border: List<Spot> = List.filled_by(side_count + 1, i => (0.0, 60.0 * F64(i)))
  var ground =
    filled("white", [(-5000.0, -5000.0), (5000.0, -5000.0), (5000.0, 5000.0), (-5000.0, 5000.0)])
  ground.rings.push([border[0], (-300.0, 0.0), border[side_count], (300.0, 0.0)])
  Printout {
    frame: [-5000.0, -5000.0, 10_000.0, 10_000.0],
    frame_stroke: 50.0,
    shards: [
      filled("red", border + [(-300.0, 0.0)]),
      filled("red", border.reversed() + [(300.0, 0.0)]),
      ground,
    ],
  }
}

test "a long border is caught however short its sides are, and one short side isn't" {
  (side_count, lengths): (Int, List<F64>) =
    each((1, []), (2, [120.0, 120.0]), (50, [3000.0, 3000.0]))
  page = red_pair(side_count)
  expect open_borders(page, page).map(opening => opening.length) == lengths
}

test "two closed openings may share the tip of another color" {
  var page = red_pair(2)
  page.shards.push(filled("blue", [(0.0, 60.0), (90.0, 30.0), (90.0, 60.0)]))
  expect_filled_shards_alone(page, page)
}

test "a shard that's all within its own color is caught" {
  var page = red_pair(1)
  island: List<Spot> = [(20.0, 10.0), (80.0, 10.0), (20.0, 40.0)]
  page.shards[1].rings.push(island.reversed())
  page.shards.push(filled("red", island))
  expect open_borders(page, page).size == 2
}
