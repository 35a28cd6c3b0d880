// Finds the places where lines come close to each other.
import vectors { Vec2 }
import ./geometry { Edge, Point, Rect }

// An area is halved until it has this few corners, which are tried against each edge near it.
const max_corners = 16

// A chord that meets one side squarely may be about 18 degrees off at the other.
const slanted_share = 0.95

// Returns short lines that cross from a corner to the nearest point of another edge. Wherever a
// disc that's `width` across can't pass between the edges, some of these bar its way.
pub fn chords(edges: [Edge], width: Int) -> List<Edge> {
  chords_from(Set.of(edges.map(edge => edge.start)).keys(), geometry.bounds(edges), edges, width)
}

fn chords_from(corners: [Point], area: Rect, edges: [Edge], width: Int) -> List<Edge> {
  wider = area.grown(width)
  near = edges.filter(edge => edge.bounds().overlaps(wider))
  if corners.size <= max_corners {
    return corners.flat_map(corner => near.filter_map(edge => chord(corner, edge, near, width)))
  }

  (first, second) = area.halves()
  [first, second].flat_map(half => {
    chords_from(corners.filter(corner => half.has(corner)), half, near, width)
  })
}

// A place is only the narrowest if no other line comes into the circle around its chord.
fn chord(corner: Point, edge: Edge, near: [Edge], width: Int) -> Edge? {
  start = spot(corner)
  end = nearest(edge, start)
  length = (end - start).length()
  if length == 0.0 or length >= F64(width) { return none }

  along = edge.dx() * (corner.x - edge.start.x) + edge.dy() * (corner.y - edge.start.y)
  whole = edge.squared_length()
  radius = length / 2.0 * if 0 <= along <= whole { slanted_share } else { 1.0 - 1e-9 }
  middle = start.mix(end, 0.5)
  if near.any(other => (nearest(other, middle) - middle).length() < radius) { return none }

  Edge { start: corner, end: edge.point_at(along.clamp(0, whole), whole) }
}

fn spot(point: Point) -> Vec2<F64> { Vec2 { x: F64(point.x), y: F64(point.y) } }

fn nearest(edge: Edge, from: Vec2<F64>) -> Vec2<F64> {
  (start, step) = (spot(edge.start), spot(edge.end) - spot(edge.start))
  start + step * ((from - start).dot(step) / step.dot(step)).clamp(0.0, 1.0)
}
