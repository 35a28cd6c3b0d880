// Finds the places where lines come close to each other.
import vectors { Vec2 }
import ./geometry { Edge, Point, Rect, mm }

// An area is halved until it has this few points, which are tried against each edge near it.
const max_points = 16

// The tip of an ordinary corner is thin for less than this length.
const min_wedge = 0.5 * F64(mm)

// A wedge's end is rounded to the grid, so it may be a little farther from the other side than was
// asked. Its chord may be longer by up to this much, or it wouldn't be found.
const rounding_slack = 2

// A chord that meets one side squarely may be about 18 degrees off at the other.
const slanted_share = 0.95

// Returns short lines that cross from a corner to the nearest point of another edge. Wherever a
// disc that's `width` across can't pass between the edges, some of these bar its way.
pub fn chords(edges: [Edge], width: Int) -> List<Edge> {
  chords_from(edges.map(edge => edge.start), edges, width)
}

// Returns lines across the long, thin wedges between edges, where they've grown to `width`.
pub fn wedge_ends(edges: [Edge], width: Int) -> List<Edge> {
  ends = around(edges.map(edge => edge.start), edges, width, (corner, near) => {
    sides = near.flat_map(edge => [edge, edge.reversed()]).filter(side => side.start == corner)
    sides.flat_map(side => near.filter_map(other => wedge_end(side, other, width)))
  })

  chords_from(ends, edges, width + rounding_slack)
}

// Returns where the side, as it heads away from the other edge's line, is `width` from it.
fn wedge_end(side: Edge, other: Edge, width: Int) -> Point? {
  toward = other.side(side.end).sign()
  (first, last) = (toward * other.side(side.start), toward * other.side(side.end))
  goal = geometry.whole(F64(width) * other.length())
  if not 0 <= first < goal < last { return none }

  end = side.point_at(goal - first, last - first)
  if Edge { start: side.start, end }.length() < min_wedge { none } else { end }
}

fn chords_from(points: [Point], edges: [Edge], width: Int) -> List<Edge> {
  around(points, edges, width, (point, near) => {
    // A corner's own edges rule out most chords, so they're tried first.
    others = near.filter(edge => edge.start == point or edge.end == point) + near
    near.filter_map(edge => chord(point, edge, others, width))
  })
}

// Calls `find` for each point, with at least the edges that are within `reach` of it.
fn around<T: Owned>(
  points: [Point],
  edges: [Edge],
  reach: Int,
  find: fn(Point, [Edge]) -> List<T>,
) -> List<T> {
  around_in(geometry.bounds(edges), Set.of(points).keys(), edges, reach, find)
}

fn around_in<T: Owned>(
  area: Rect,
  points: [Point],
  edges: [Edge],
  reach: Int,
  find: fn(Point, [Edge]) -> List<T>,
) -> List<T> {
  if points.size <= max_points {
    return points.flat_map(point => find(point, touching(edges, Rect.around(point, reach, reach))))
  }

  (first, second) = area.halves()
  [first, second].flat_map(half => {
    around_in(
      half,
      points.filter(point => half.has(point)),
      touching(edges, half.grown(reach)),
      reach,
      find,
    )
  })
}

fn touching(edges: [Edge], area: Rect) -> List<Edge> {
  edges.filter(edge => edge.bounds().overlaps(area))
}

// A place is only the narrowest if no other line comes into the circle around its chord.
fn chord(corner: Point, edge: Edge, near: [Edge], width: Int) -> Edge? {
  start = spot(corner)
  end = nearest(edge, start)
  length = (end - start).length()
  if length == 0.0 or length >= F64(width) { return none }

  along = edge.dx() * (corner.x - edge.start.x) + edge.dy() * (corner.y - edge.start.y)
  whole = edge.squared_length()
  radius = length / 2.0 * if 0 <= along <= whole { slanted_share } else { 1.0 - 1e-9 }
  middle = start.mix(end, 0.5)
  if near.any(other => distance(other, middle) < radius) { return none }

  Edge { start: corner, end: edge.point_at(along.clamp(0, whole), whole) }
}

fn spot(point: Point) -> Vec2<F64> { Vec2 { x: F64(point.x), y: F64(point.y) } }

fn distance(edge: Edge, from: Vec2<F64>) -> F64 { (nearest(edge, from) - from).length() }

fn nearest(edge: Edge, from: Vec2<F64>) -> Vec2<F64> {
  (start, step) = (spot(edge.start), spot(edge.end) - spot(edge.start))
  start + step * ((from - start).dot(step) / step.dot(step)).clamp(0.0, 1.0)
}
