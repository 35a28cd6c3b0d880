// Exact geometry on the page. Lengths are whole hundredths of a millimeter, and y runs downward.
import ./outlines

pub const mm = 100

// A region is sampled along rows that are this far apart, or closer if it's small.
const row_spacing = 2 * mm
const min_rows = 5

// Ten meters each way, which is far beyond any page.
type Coordinate = Int where -1_000_000 <= it <= 1_000_000

pub data Point { x: Coordinate, y: Coordinate }

pub Point is Ordered

pub data Edge { start: Point, end: Point }

pub Edge is Ordered

// A rectangle, including its sides.
pub data Rect { left: Int, top: Int, right: Int, bottom: Int }

// The part of the page that some closed rings of edges enclose. Its outer rings run clockwise, and
// its holes counterclockwise, so it always lies to the right of its edges.
pub data Region { edges: List<Edge> } where closes(edges)

// As many edges leave each corner as arrive there.
pub spec fn is_closed(edges: [Edge]) -> Bool {
  is_permutation(edges.map(edge => edge.start), edges.map(edge => edge.end))
}

pub fn closes(edges: [Edge]) -> Bool {
  claim if result { is_closed(edges) }

  edges.map(edge => edge.start).sorted() == edges.map(edge => edge.end).sorted()
}

pub fn whole(length: F64) -> Int {
  length.round().to_int() else panic("a length on a page is finite")
}

pub fn Edge.dx(self) -> Int { @end.x - @start.x }
pub fn Edge.dy(self) -> Int { @end.y - @start.y }
pub fn Edge.squared_length(self) -> Int { @dx() * @dx() + @dy() * @dy() }
pub fn Edge.length(self) -> F64 { F64(@squared_length()).sqrt() }
pub fn Edge.reversed(self) -> Edge { Edge { start: @end, end: @start } }

// Positive if the point is to the right of the edge's line, negative if it's to the left, and zero
// if it's on it.
pub fn Edge.side(self, point: Point) -> Int {
  @dx() * (point.y - @start.y) - @dy() * (point.x - @start.x)
}

pub fn Edge.bounds(self) -> Rect {
  Rect {
    left: min(@start.x, @end.x),
    top: min(@start.y, @end.y),
    right: max(@start.x, @end.x),
    bottom: max(@start.y, @end.y),
  }
}

// Returns the point that's `part / parts` of the way along the edge, with halves rounded up.
pub fn Edge.point_at(self, part: Int, parts: Int) -> Point {
  require parts > 0

  Point {
    x: @start.x + (2 * @dx() * part + parts).floor_div(2 * parts),
    y: @start.y + (2 * @dy() * part + parts).floor_div(2 * parts),
  }
}

// Returns the point nearest to where the edges cross or touch, or none if they don't or are
// parallel.
pub fn Edge.crossing(self, other: Edge) -> Point? {
  before = other.side(@start)
  after = other.side(@end)
  if before.sign() == after.sign() { return none }
  if @side(other.start).sign() == @side(other.end).sign() { return none }

  @point_at(before.abs(), (before - after).abs())
}

pub fn Rect.width(self) -> Int { @right - @left }
pub fn Rect.height(self) -> Int { @bottom - @top }
pub fn Rect.center(self) -> Point { Point { x: (@left + @right) / 2, y: (@top + @bottom) / 2 } }

pub fn Rect.has(self, point: Point) -> Bool {
  @left <= point.x <= @right and @top <= point.y <= @bottom
}

pub fn Rect.overlaps(self, other: Rect) -> Bool {
  @left <= other.right and other.left <= @right and @top <= other.bottom and other.top <= @bottom
}

pub fn Rect.grown(self, margin: Int) -> Rect {
  Rect {
    left: @left - margin,
    top: @top - margin,
    right: @right + margin,
    bottom: @bottom + margin,
  }
}

pub fn Rect.around(center: Point, half_width: Int, half_height: Int) -> Rect {
  Rect {
    left: center.x - half_width,
    top: center.y - half_height,
    right: center.x + half_width,
    bottom: center.y + half_height,
  }
}

// Splits the rectangle's points across its longer side. A single point can't be split.
pub fn Rect.halves(self) -> (Rect, Rect) {
  if @width() > @height() {
    middle = @left + @width() / 2
    (Rect { ..self, right: middle }, Rect { ..self, left: middle + 1 })
  } else {
    middle = @top + @height() / 2
    (Rect { ..self, bottom: middle }, Rect { ..self, top: middle + 1 })
  }
}

// In clockwise order.
pub fn Rect.corners(self) -> [Point; 4] {
  [
    Point { x: @left, y: @top },
    Point { x: @right, y: @top },
    Point { x: @right, y: @bottom },
    Point { x: @left, y: @bottom },
  ]
}

// Returns the edges that join the corners in order, and the last to the first.
pub fn ring_through(corners: [Point]) -> List<Edge> {
  List.filled_by(corners.size, i => Edge {
    start: corners[i],
    end: corners[(i + 1) % corners.size],
  })
}

pub fn bounds(edges: [Edge]) -> Rect {
  require edges.size > 0
  claim every edge in edges {
    outlines.is_in(edge.start, result) and outlines.is_in(edge.end, result)
  }

  var all = edges[0].bounds()
  for edge in edges {
    one = edge.bounds()
    all.left = min(all.left, one.left)
    all.top = min(all.top, one.top)
    all.right = max(all.right, one.right)
    all.bottom = max(all.bottom, one.bottom)
  }

  all
}

// Returns the area that closed rings enclose, where a counterclockwise ring counts as negative.
pub fn area(edges: [Edge]) -> F64 {
  F64(edges.sum(edge => edge.start.x * edge.end.y - edge.end.x * edge.start.y)) / 2.0
}

// Returns how many times closed rings wind clockwise around the point. It counts the edges that
// pass strictly to the left of it.
pub fn winding(edges: [Edge], point: Point) -> Int {
  claim result == outlines.turns(edges, point)

  edges.sum(edge => {
    if edge.end.y <= point.y < edge.start.y and edge.side(point) > 0 { return 1 }
    if edge.start.y <= point.y < edge.end.y and edge.side(point) < 0 { return -1 }
    0
  })
}

pub fn Region.area(self) -> F64 { area(@edges) }
pub fn Region.perimeter(self) -> F64 { @edges.sum(edge => edge.length()) }
pub fn Region.has(self, point: Point) -> Bool { winding(@edges, point) != 0 }

// Returns the stretches where some evenly spaced rows run through the region, leaving out those too
// short to have a whole point between their ends.
pub fn Region.stretches(self) -> List<Edge> {
  box = bounds(@edges)
  rows = max(min_rows, box.height() / row_spacing)
  var found = List<Edge>()
  for row in 0..rows {
    y = box.top + box.height() * (2 * row + 1) / (2 * rows)
    crossings = @edges
      .filter(edge => (edge.start.y <= y) != (edge.end.y <= y))
      .map(edge => edge.point_at((y - edge.start.y).abs(), edge.dy().abs()))
    for pair in crossings.sorted().chunks(2) {
      if pair[1].x - pair[0].x >= 2 { found.push(Edge { start: pair[0], end: pair[1] }) }
    }
  }

  found
}

// Leaves out any edge that's there in both directions, since it has the region on both sides. So
// the edges of two neighbors make the region that covers both.
pub fn Region.enclosed_by(edges: [Edge]) -> Region {
  all = Set.of(edges)
  Region { edges: edges.filter(edge => not all.has(edge.reversed())) }
}

// Links edges that don't cross into rings, by taking the sharpest right turn at each corner. As
// many edges have to leave each corner as arrive there.
pub fn rings(edges: [Edge]) -> List<List<Edge>> {
  leaving = edges.group_by(edge => edge.start)
  var found = List<List<Edge>>(), used = Set<Edge>()
  for first in edges {
    var ring = List<Edge>(), edge = first
    while used.add(edge) {
      ring.push(edge)
      edge = sharpest_right(edge, leaving.get(edge.end) else panic("the rings are closed"))
    }

    if not ring.is_empty() { found.push(ring) }
  }

  found
}

fn sharpest_right(arrival: Edge, choices: [Edge]) -> Edge {
  var best = choices[0]
  for choice in choices[1..] {
    (turn, best_turn) = (turn_rank(arrival, choice), turn_rank(arrival, best))
    if turn > best_turn or (turn == best_turn and best.side(choice.end) > 0) { best = choice }
  }

  best
}

// Ranks turning back, to the left, straight on and to the right, in that order.
fn turn_rank(arrival: Edge, next: Edge) -> Int {
  side = arrival.side(next.end).sign()
  if side == 0 and arrival.dx() * next.dx() + arrival.dy() * next.dy() < 0 { -2 } else { side }
}
