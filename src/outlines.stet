// What it means for a rectangle to lie inside an outline, and exact tests of that.
part proofs/outlines

import ./geometry { Edge, Point, Rect, Region }

// Whether the point that's `part / whole` of the way along the edge is in the rectangle.
pub spec fn is_in_at(edge: Edge, rect: Rect, part: Int, whole: Int) -> Bool {
  x = edge.start.x * whole + (edge.end.x - edge.start.x) * part
  y = edge.start.y * whole + (edge.end.y - edge.start.y) * part
  rect.left * whole <= x <= rect.right * whole and rect.top * whole <= y <= rect.bottom * whole
}

pub spec fn never_touches(edge: Edge, rect: Rect) -> Bool {
  every whole: Int {
    every part in 0..=whole { whole == 0 or not is_in_at(edge, rect, part, whole) }
  }
}

// Whether the edge runs upward, and passes to the left of the point.
pub spec fn rises_left_of(start: Point, end: Point, x: Int, y: Int) -> Bool {
  end.y <= y < start.y and (x - start.x) * (start.y - end.y) > (end.x - start.x) * (start.y - y)
}

spec fn crossings(edge: Edge, x: Int, y: Int) -> Int {
  if rises_left_of(edge.start, edge.end, x, y) {
    1
  } else if rises_left_of(edge.end, edge.start, x, y) {
    -1
  } else {
    0
  }
}

// How many more rising edges than falling ones a ray from the point to the left crosses.
pub spec fn turns(edges: [Edge], point: Point) -> Int {
  edges.sum(edge => crossings(edge, point.x, point.y))
}

pub spec fn encloses(region: Region, point: Point) -> Bool { turns(region.edges, point) != 0 }

pub spec fn is_in(point: Point, rect: Rect) -> Bool {
  rect.left <= point.x <= rect.right and rect.top <= point.y <= rect.bottom
}

// `inner` has some points, and all of them are in `outer`.
pub spec fn is_within(inner: Rect, outer: Rect) -> Bool {
  outer.left <= inner.left <= inner.right <= outer.right
    and outer.top <= inner.top <= inner.bottom <= outer.bottom
}

pub spec fn is_clear(rect: Rect, edges: [Edge]) -> Bool {
  every edge in edges { never_touches(edge, rect) }
}

// All of the rectangle is in the region, and no point of the region's outline is in the rectangle.
pub spec fn is_inside(rect: Rect, region: Region) -> Bool {
  is_clear(rect, region.edges) and every point: Point {
    if is_in(point, rect) { encloses(region, point) }
  }
}

pub fn fits(rect: Rect, region: Region) -> Bool {
  proved require rect.left <= rect.right and rect.top <= rect.bottom
  claim result == is_inside(rect, region)

  center = rect.center()
  proof turns_alike(region.edges, rect, center)
  region.has(center) and all_miss(region.edges, rect)
}

// Whether the rectangle is wholly outside the region, and doesn't touch it.
pub fn is_outside(rect: Rect, region: Region) -> Bool {
  proved require rect.left <= rect.right and rect.top <= rect.bottom
  claim if result {
    every point: Point {
      if is_in(point, rect) { not encloses(region, point) }
    }
  }

  center = rect.center()
  proof turns_alike(region.edges, rect, center)
  not region.has(center) and all_miss(region.edges, rect)
}

pub fn all_miss(edges: [Edge], rect: Rect) -> Bool {
  proved require rect.left <= rect.right and rect.top <= rect.bottom
  claim result == is_clear(rect, edges)

  edges.all(edge => misses(edge, rect))
}

pub fn misses(edge: Edge, rect: Rect) -> Bool {
  proved require rect.left <= rect.right and rect.top <= rect.bottom
  claim result == never_touches(edge, rect)

  span = edge.bounds()
  if span.right < rect.left or rect.right < span.left { return true }
  if span.bottom < rect.top or rect.bottom < span.top { return true }

  proof apart_or_touching(edge, rect)
  corners = rect.corners()
  corners.all(corner => edge.side(corner) > 0) or corners.all(corner => edge.side(corner) < 0)
}

pub fn bounds_of(region: Region) -> Rect {
  claim result.left <= result.right and result.top <= result.bottom
  claim every point: Point {
    if encloses(region, point) { is_in(point, result) }
  } by {
    none_outside(region.edges, result, point)
  }

  geometry.bounds(region.edges)
}

// Half of a box's width or height.
pub type Reach = Int where 0 <= it <= 100_000

// The rectangle is in the region, and none of the obstacles touches it.
pub spec fn is_free(rect: Rect, region: Region, obstacles: [Edge]) -> Bool {
  is_inside(rect, region) and is_clear(rect, obstacles)
}

// Whether an upright square that reaches this far from its center fits somewhere in the region.
pub fn holds_square(region: Region, reach: Reach) -> Bool {
  find_place(region, [], reach, reach) is not none
}

// Returns a center at which the box is free. It looks everywhere, and takes the first.
pub fn find_place(region: Region, obstacles: [Edge], across: Reach, down: Reach) -> Point? {
  claim match result {
    some(center) => is_free(Rect.around(center, across, down), region, obstacles)
    none => every center: Point {
      not is_free(Rect.around(center, across, down), region, obstacles)
    }
  }

  find_place_among(bounds_of(region), region, obstacles, across, down)
}

fn find_place_among(
  centers: Rect,
  region: Region,
  obstacles: [Edge],
  across: Reach,
  down: Reach,
) -> Point? {
  proved require centers.left <= centers.right and centers.top <= centers.bottom
  claim if result is some(center) { is_in(center, centers) }
  claim match result {
    some(center) => is_free(Rect.around(center, across, down), region, obstacles)
    none => every center: Point {
      if is_in(center, centers) {
        not is_free(Rect.around(center, across, down), region, obstacles)
      }
    }
  }

  if blocks_all(region.edges, centers, across, down) { return none }

  middle = centers.center()
  box = Rect.around(middle, across, down)
  if fits(box, region) and all_miss(obstacles, box) { return middle }
  if centers.width() == 0 and centers.height() == 0 { return none }
  if is_outside(centers, region) { return none }
  if blocks_all(obstacles, centers, across, down) { return none }

  wider = centers.grown(max(across, down))
  near = obstacles.filter(edge => not misses(edge, wider))
  prove every center: Point {
    if is_in(center, centers) {
      is_clear(Rect.around(center, across, down), near)
        == is_clear(Rect.around(center, across, down), obstacles)
    }
  } by {
    if is_clear(Rect.around(center, across, down), near) {
      clear_of_the_rest(Rect.around(center, across, down), wider, obstacles, near)
    }
  }

  (first, second) = centers.halves()
  find_place_among(first, region, near, across, down)
    else find_place_among(second, region, near, across, down)
}

// Whether an edge touches the part that the boxes around all of these centers have in common.
fn blocks_all(edges: [Edge], centers: Rect, across: Reach, down: Reach) -> Bool {
  claim if result {
    every center: Point {
      if is_in(center, centers) { not is_clear(Rect.around(center, across, down), edges) }
    }
  }

  common = Rect {
    left: centers.right - across,
    top: centers.bottom - down,
    right: centers.left + across,
    bottom: centers.top + down,
  }

  common.left <= common.right and common.top <= common.bottom and not all_miss(edges, common)
}

// Returns rectangles that keep `margin` away from the edges. Between them, they have each point of
// the area that's more than `reach` from every edge.
pub fn clearings(area: Rect, edges: [Edge], margin: Reach, reach: Reach) -> List<Rect> {
  proved require area.left <= area.right and area.top <= area.bottom and margin <= reach
  claim every rect in result { is_within(rect, area) and is_clear(rect, edges) }
  claim every point: Point {
    if is_in(point, area) and is_clear(Rect.around(point, reach, reach), edges) {
      any rect in result { is_in(point, rect) }
    }
  }

  wider = area.grown(margin)
  near = edges.filter(edge => not misses(edge, wider))
  prove every rect: Rect {
    if is_within(rect, area) and is_clear(rect, near) { is_clear(rect, edges) }
  } by {
    clear_of_the_rest(rect, wider, edges, near)
  }

  prove every rect: Rect {
    if is_clear(rect, edges) { is_clear(rect, near) }
  }

  if near.is_empty() { return [area] }
  if blocks_all(near, area, reach, reach) { return [] }
  if area.width() == 0 and area.height() == 0 { return [] }

  (first, second) = area.halves()
  in_first = clearings(first, near, margin, reach)
  in_second = clearings(second, near, margin, reach)

  // A point is in one half or the other. Without this step, the proof takes a long search.
  prove every point: Point {
    if is_in(point, area) and is_clear(Rect.around(point, reach, reach), edges) {
      any rect in in_first + in_second { is_in(point, rect) }
    }
  } by {
    prove is_clear(Rect.around(point, reach, reach), near)
    if is_in(point, first) {
      prove any rect in in_first { is_in(point, rect) }
    } else {
      prove any rect in in_second { is_in(point, rect) }
    }
  }

  in_first + in_second
}
