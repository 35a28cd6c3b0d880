// What it means for a rectangle to lie inside an outline, and exact tests of that.
part proofs/outlines

import ./geometry { Edge, Point, Rect, Region }

// Whether the point that's `part / whole` of the way along the edge is in the rectangle.
pub spec fn is_in_at(edge: Edge, rect: Rect, part: Int, whole: Int) -> Bool {
  x = edge.start.x * whole + (edge.end.x - edge.start.x) * part
  y = edge.start.y * whole + (edge.end.y - edge.start.y) * part
  rect.left * whole <= x <= rect.right * whole and rect.top * whole <= y <= rect.bottom * whole
}

pub spec fn never_touches(edge: Edge, rect: Rect) -> Bool {
  every whole: Int {
    every part in 0..=whole { whole == 0 or not is_in_at(edge, rect, part, whole) }
  }
}

// Whether the edge runs upward, and passes to the left of the point.
pub spec fn rises_left_of(start: Point, end: Point, x: Int, y: Int) -> Bool {
  end.y <= y < start.y and (x - start.x) * (start.y - end.y) > (end.x - start.x) * (start.y - y)
}

spec fn crossings(edge: Edge, x: Int, y: Int) -> Int {
  if rises_left_of(edge.start, edge.end, x, y) {
    1
  } else if rises_left_of(edge.end, edge.start, x, y) {
    -1
  } else {
    0
  }
}

// How many more rising edges than falling ones a ray from the point to the left crosses.
pub spec fn turns(edges: [Edge], point: Point) -> Int {
  edges.sum(edge => crossings(edge, point.x, point.y))
}

pub spec fn encloses(region: Region, point: Point) -> Bool { turns(region.edges, point) != 0 }

pub spec fn is_in(point: Point, rect: Rect) -> Bool {
  rect.left <= point.x <= rect.right and rect.top <= point.y <= rect.bottom
}

pub spec fn is_clear(rect: Rect, edges: [Edge]) -> Bool {
  every edge in edges { never_touches(edge, rect) }
}

// All of the rectangle is in the region, and no point of the region's outline is in the rectangle.
pub spec fn is_inside(rect: Rect, region: Region) -> Bool {
  is_clear(rect, region.edges) and every point: Point {
    if is_in(point, rect) { encloses(region, point) }
  }
}

pub fn fits(rect: Rect, region: Region) -> Bool {
  proved require rect.left <= rect.right and rect.top <= rect.bottom
  claim result == is_inside(rect, region)

  center = rect.center()
  proof turns_alike(region.edges, rect, center)
  region.has(center) and all_miss(region.edges, rect)
}

pub fn is_outside(rect: Rect, region: Region) -> Bool {
  proved require rect.left <= rect.right and rect.top <= rect.bottom
  claim if result {
    every point: Point {
      if is_in(point, rect) { not encloses(region, point) }
    }
  }

  center = rect.center()
  proof turns_alike(region.edges, rect, center)
  not region.has(center) and all_miss(region.edges, rect)
}

pub fn all_miss(edges: [Edge], rect: Rect) -> Bool {
  proved require rect.left <= rect.right and rect.top <= rect.bottom
  claim result == is_clear(rect, edges)

  edges.all(edge => misses(edge, rect))
}

pub fn misses(edge: Edge, rect: Rect) -> Bool {
  proved require rect.left <= rect.right and rect.top <= rect.bottom
  claim result == never_touches(edge, rect)

  span = edge.bounds()
  if span.right < rect.left or rect.right < span.left { return true }
  if span.bottom < rect.top or rect.bottom < span.top { return true }

  proof apart_or_touching(edge, rect)
  corners = rect.corners()
  corners.all(corner => edge.side(corner) > 0) or corners.all(corner => edge.side(corner) < 0)
}

// Half of a box's width or height.
pub type Reach = Int where 0 <= it <= 100_000

// Returns a center at which the box fits in the region. It looks everywhere, and takes the first.
pub fn find_place(region: Region, across: Reach, down: Reach) -> Point? {
  claim match result {
    some(center) => is_inside(Rect.around(center, across, down), region)
    none => every center: Point { not is_inside(Rect.around(center, across, down), region) }
  }

  bounds = geometry.bounds(region.edges)
  prove every center: Point {
    if is_inside(Rect.around(center, across, down), region) { is_in(center, bounds) }
  } by {
    none_outside(region.edges, bounds, center)
  }

  find_place_among(bounds, region, across, down)
}

fn find_place_among(centers: Rect, region: Region, across: Reach, down: Reach) -> Point? {
  proved require centers.left <= centers.right and centers.top <= centers.bottom
  claim match result {
    some(center) => is_inside(Rect.around(center, across, down), region)
    none => every center: Point {
      if is_in(center, centers) { not is_inside(Rect.around(center, across, down), region) }
    }
  }

  // Every one of these boxes has this part, so an edge there rules them all out.
  common = Rect {
    left: centers.right - across,
    top: centers.bottom - down,
    right: centers.left + across,
    bottom: centers.top + down,
  }

  if common.left <= common.right
      and common.top <= common.bottom
      and not all_miss(region.edges, common) {
    return none
  }

  middle = centers.center()
  if fits(Rect.around(middle, across, down), region) { return middle }
  if centers.width() == 0 and centers.height() == 0 { return none }
  if is_outside(centers, region) { return none }

  (first, second) = centers.halves()
  find_place_among(first, region, across, down) else find_place_among(second, region, across, down)
}
