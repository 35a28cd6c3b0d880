part of outlines

spec fn side_of(edge: Edge, x: Int, y: Int) -> Int {
  (edge.end.x - edge.start.x) * (y - edge.start.y)
    - (edge.end.y - edge.start.y) * (x - edge.start.x)
}

// The rectangle is wholly beside, above or below the edge, or on one side of its line.
spec fn is_apart(edge: Edge, rect: Rect) -> Bool {
  (a, b) = (side_of(edge, rect.left, rect.top), side_of(edge, rect.right, rect.top))
  (c, d) = (side_of(edge, rect.left, rect.bottom), side_of(edge, rect.right, rect.bottom))
  max(edge.start.x, edge.end.x) < rect.left
    or rect.right < min(edge.start.x, edge.end.x)
    or max(edge.start.y, edge.end.y) < rect.top
    or rect.bottom < min(edge.start.y, edge.end.y)
    or (a > 0 and b > 0 and c > 0 and d > 0)
    or (a < 0 and b < 0 and c < 0 and d < 0)
}

// An edge that meets a rectangle starts in it, or comes in through the side that faces its start.
proof fn apart_or_touching(edge: Edge, rect: Rect) {
  require rect.left <= rect.right and rect.top <= rect.bottom
  claim is_apart(edge, rect) or not never_touches(edge, rect)

  if is_apart(edge, rect) { return }
  (dx, near_x, far_x) = ahead(edge.start.x, edge.end.x, rect.left, rect.right)
  (dy, near_y, far_y) = ahead(edge.start.y, edge.end.y, rect.top, rect.bottom)
  mul_monotonic(near_x, far_x, dy)
  mul_monotonic(near_y, far_y, dx)
  prove near_x * dy <= far_y * dx and near_y * dx <= far_x * dy by {
    cases edge.start.x <= edge.end.x
    cases edge.start.y <= edge.end.y
  }

  if near_x <= 0 and near_y <= 0 {
    prove is_in_at(edge, rect, 0, 1)
  } else if near_x > 0 and near_x * dy >= near_y * dx {
    prove is_in_at(edge, rect, near_x, dx)
  } else {
    prove near_y > 0 and near_y * dx >= near_x * dy
    prove is_in_at(edge, rect, near_y, dy)
  }
}

// Along one axis, the distances from an edge's start to its end, and to a rectangle's nearer and
// farther sides.
spec fn ahead(start: Int, end: Int, low: Int, high: Int) -> (Int, Int, Int) {
  if start <= end {
    (end - start, low - start, high - start)
  } else {
    (start - end, start - high, start - low)
  }
}
