// Why a few exact tests at corners and centers settle what holds for every point.
part of outlines

spec fn side_of(edge: Edge, x: Int, y: Int) -> Int {
  (edge.end.x - edge.start.x) * (y - edge.start.y)
    - (edge.end.y - edge.start.y) * (x - edge.start.x)
}

// The rectangle is wholly beside, above or below the edge, or on one side of its line.
spec fn is_apart(edge: Edge, rect: Rect) -> Bool {
  (a, b) = (side_of(edge, rect.left, rect.top), side_of(edge, rect.right, rect.top))
  (c, d) = (side_of(edge, rect.left, rect.bottom), side_of(edge, rect.right, rect.bottom))
  max(edge.start.x, edge.end.x) < rect.left
    or rect.right < min(edge.start.x, edge.end.x)
    or max(edge.start.y, edge.end.y) < rect.top
    or rect.bottom < min(edge.start.y, edge.end.y)
    or (a > 0 and b > 0 and c > 0 and d > 0)
    or (a < 0 and b < 0 and c < 0 and d < 0)
}

// An edge that meets a rectangle starts in it, or comes in through the side that faces its start.
proof fn apart_or_touching(edge: Edge, rect: Rect) {
  require rect.left <= rect.right and rect.top <= rect.bottom
  claim is_apart(edge, rect) or not never_touches(edge, rect)

  if is_apart(edge, rect) { return }
  (dx, near_x, far_x) = ahead(edge.start.x, edge.end.x, rect.left, rect.right)
  (dy, near_y, far_y) = ahead(edge.start.y, edge.end.y, rect.top, rect.bottom)
  mul_monotonic(near_x, far_x, dy)
  mul_monotonic(near_y, far_y, dx)
  prove near_x * dy <= far_y * dx and near_y * dx <= far_x * dy

  if near_x <= 0 and near_y <= 0 {
    prove is_in_at(edge, rect, 0, 1)
  } else if near_x > 0 and near_x * dy >= near_y * dx {
    prove is_in_at(edge, rect, near_x, dx)
  } else {
    prove is_in_at(edge, rect, near_y, dy)
  }
}

// Along one axis, the distances from an edge's start to its end, and to a rectangle's nearer and
// farther sides.
spec fn ahead(start: Int, end: Int, low: Int, high: Int) -> (Int, Int, Int) {
  if start <= end {
    (end - start, low - start, high - start)
  } else {
    (start - end, start - high, start - low)
  }
}

// Closed rings wind the same way around all of a rectangle that they don't touch.
pub proof fn turns_alike(edges: [Edge], rect: Rect, point: Point) {
  require geometry.is_closed(edges), is_in(point, rect)
  claim every other: Point {
    if is_clear(rect, edges) and is_in(other, rect) { turns(edges, other) == turns(edges, point) }
  } by {
    turns_as_at_corner(edges, rect, other)
  }
}

// Between the top left corner and the point, an edge's count only changes by what its ends add and
// take away. In closed rings, those cancel.
proof fn turns_as_at_corner(edges: [Edge], rect: Rect, point: Point) {
  require geometry.is_closed(edges), is_clear(rect, edges), is_in(point, rect)
  claim turns(edges, point) == edges.sum(edge => crossings(edge, rect.left, rect.top))

  (x, y) = (point.x, point.y)
  prove every edge in edges {
    crossings(edge, x, y) + passed(edge.start, rect, y)
      == crossings(edge, rect.left, rect.top) + passed(edge.end, rect, y)
  } by {
    crossings_alike(edge, rect, x, y)
  }

  sums_alike(
    edges,
    edge => crossings(edge, x, y),
    edge => passed(edge.start, rect, y),
    edge => crossings(edge, rect.left, rect.top),
    edge => passed(edge.end, rect, y),
  )
  permutation_sum(
    edges.map(edge => edge.start),
    edges.map(edge => edge.end),
    corner => passed(corner, rect, y),
  )
  prove edges.sum(edge => passed(edge.start, rect, y))
    == edges.sum(edge => passed(edge.end, rect, y))
}

proof fn sums_alike(
  edges: [Edge],
  a: fn(Edge) -> Int,
  b: fn(Edge) -> Int,
  c: fn(Edge) -> Int,
  d: fn(Edge) -> Int,
) {
  require every edge in edges { a(edge) + b(edge) == c(edge) + d(edge) }
  claim edges.sum(a) + edges.sum(b) == edges.sum(c) + edges.sum(d)
}

// 1 if a ray from the rectangle sweeps over the corner as it moves from the top down to `y`.
spec fn passed(corner: Point, rect: Rect, y: Int) -> Int {
  if corner.x < rect.left and rect.top < corner.y <= y { 1 } else { 0 }
}

proof fn crossings_alike(edge: Edge, rect: Rect, x: Int, y: Int) {
  require never_touches(edge, rect), rect.left <= x <= rect.right, rect.top <= y <= rect.bottom
  claim crossings(edge, x, y) + passed(edge.start, rect, y)
    == crossings(edge, rect.left, rect.top) + passed(edge.end, rect, y)

  apart_or_touching(edge, rect)
  crossings_by_side(edge, x, y)
  crossings_by_side(edge, rect.left, rect.top)
  side_within(edge, rect, x, y)
  side_within(edge, rect, rect.left, edge.start.y)
  side_within(edge, rect, rect.left, edge.end.y)
}

// A ray crosses an edge that's level with the point if the point is on the edge's far side.
proof fn crossings_by_side(edge: Edge, x: Int, y: Int) {
  claim rises_left_of(edge.start, edge.end, x, y)
    == (edge.end.y <= y < edge.start.y and side_of(edge, x, y) > 0)
  claim rises_left_of(edge.end, edge.start, x, y)
    == (edge.start.y <= y < edge.end.y and side_of(edge, x, y) < 0)
  claim if edge.end.y <= y < edge.start.y and x > max(edge.start.x, edge.end.x) {
    side_of(edge, x, y) > 0
  }

  claim if edge.end.y <= y < edge.start.y and x < min(edge.start.x, edge.end.x) {
    side_of(edge, x, y) < 0
  }

  claim if edge.start.y <= y < edge.end.y and x > max(edge.start.x, edge.end.x) {
    side_of(edge, x, y) < 0
  }

  claim if edge.start.y <= y < edge.end.y and x < min(edge.start.x, edge.end.x) {
    side_of(edge, x, y) > 0
  }
}

// No point of a rectangle is farther to one side of a line than its corners are.
proof fn side_within(edge: Edge, rect: Rect, x: Int, y: Int) {
  claim if rect.left <= x <= rect.right and rect.top <= y <= rect.bottom {
    (a, b) = (side_of(edge, rect.left, rect.top), side_of(edge, rect.right, rect.top))
    (c, d) = (side_of(edge, rect.left, rect.bottom), side_of(edge, rect.right, rect.bottom))
    min(min(a, b), min(c, d)) <= side_of(edge, x, y) <= max(max(a, b), max(c, d))
  }
}

// Closed rings wind around no point outside their bounds.
pub proof fn none_outside(edges: [Edge], bounds: Rect, point: Point) {
  require geometry.is_closed(edges)
  require every edge in edges { is_in(edge.start, bounds) and is_in(edge.end, bounds) }
  claim is_in(point, bounds) or turns(edges, point) == 0

  if is_in(point, bounds) { return }
  if point.y < bounds.top or point.y > bounds.bottom { return }

  // This line comes down to the point from above all the rings.
  line = Rect { left: point.x, top: -1_000_001, right: point.x, bottom: point.y }
  turns_as_at_corner(edges, line, point)
}

pub proof fn smaller_fits(inner: Rect, outer: Rect, region: Region) {
  require outer.left <= inner.left, inner.right <= outer.right
  require outer.top <= inner.top, inner.bottom <= outer.bottom
  claim if is_inside(outer, region) { is_inside(inner, region) }
}

proof fn clear_of_the_rest(inner: Rect, outer: Rect, edges: [Edge], near: [Edge]) {
  require is_within(inner, outer), is_clear(inner, near)
  require every edge in edges { never_touches(edge, outer) or near.has(edge) }
  claim is_clear(inner, edges)
}

// Edges that are all there in both directions wind around nothing.
pub proof fn pairs_cancel(edges: [Edge], point: Point) {
  require is_permutation(edges, edges.map(edge => edge.reversed()))
  claim turns(edges, point) == 0

  prove every edge in edges {
    crossings(edge.reversed(), point.x, point.y) == -crossings(edge, point.x, point.y)
  }

  prove edges.sum(edge => crossings(edge.reversed(), point.x, point.y)) == -turns(edges, point)
}

pub proof fn turns_split(edges: [Edge], is_chosen: fn(Edge) -> Bool, point: Point) {
  claim turns(edges, point)
    == turns(edges.filter(is_chosen), point)
      + turns(edges.filter(edge => not is_chosen(edge)), point)
}
