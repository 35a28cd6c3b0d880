// Finds room inside a region. A search proposes a point, and an exact test decides what fits there.
import ./geometry { Edge, Point, Rect, Region, mm }

const guess_spacing = 10 * mm

// How many of the best first guesses are improved.
const climbers = 3

// This is just enough to break the ties between parallel sides.
const pull_to_middle = 0.0005

// Whether the point that's `part / whole` of the way along the edge is in the rectangle.
pub spec fn is_in_at(edge: Edge, rect: Rect, part: Int, whole: Int) -> Bool {
  x = edge.start.x * whole + (edge.end.x - edge.start.x) * part
  y = edge.start.y * whole + (edge.end.y - edge.start.y) * part
  rect.left * whole <= x <= rect.right * whole and rect.top * whole <= y <= rect.bottom * whole
}

pub spec fn never_touches(edge: Edge, rect: Rect) -> Bool {
  every whole: Int {
    every part in 0..=whole { whole == 0 or not is_in_at(edge, rect, part, whole) }
  }
}

// Whether the edge runs upward, and passes to the left of the point.
pub spec fn rises_left_of(start: Point, end: Point, x: Int, y: Int) -> Bool {
  end.y <= y < start.y and (x - start.x) * (start.y - end.y) > (end.x - start.x) * (start.y - y)
}

// A ray from the point to the left crosses more rising edges than falling ones, or fewer.
pub spec fn encloses(region: Region, x: Int, y: Int) -> Bool {
  region.edges.sum(edge => {
    if rises_left_of(edge.start, edge.end, x, y) {
      1
    } else if rises_left_of(edge.end, edge.start, x, y) {
      -1
    } else {
      0
    }
  }) != 0
}

// The rectangle's center is in the region, and no point of the region's outline is in the
// rectangle.
pub spec fn is_inside(rect: Rect, region: Region) -> Bool {
  encloses(region, (rect.left + rect.right) / 2, (rect.top + rect.bottom) / 2)
    and every edge in region.edges { never_touches(edge, rect) }
}

pub fn fits(rect: Rect, region: Region) -> Bool {
  claim if result { is_inside(rect, region) }

  region.has(rect.center()) and region.edges.all(edge => misses(edge, rect))
}

fn misses(edge: Edge, rect: Rect) -> Bool {
  claim if result { never_touches(edge, rect) }

  span = edge.bounds()
  if span.right < rect.left or rect.right < span.left { return true }
  if span.bottom < rect.top or rect.bottom < span.top { return true }

  corners = rect.corners()
  corners.all(corner => edge.side(corner) > 0) or corners.all(corner => edge.side(corner) < 0)
}

// Looks for the center of the largest rectangle in the region that's `aspect` times as wide as it's
// high. Returns none if it finds no whole point in the region, as in a hairline.
pub fn roomiest(region: Region, aspect: F64) -> Point? {
  search = Search { region, aspect, middle: geometry.bounds(region.edges).center() }
  guesses = region.stretches().flat_map(stretch => {
    count = stretch.dx().ceil_div(guess_spacing)
    List.filled_by(count, i => search.rate(stretch.point_at(2 * i + 1, 2 * count)))
  })

  best_guesses =
    guesses.sorted_by(guess => -guess.score).first_items(climbers).map(guess => search.climb(guess))
  best_guesses.max_by(guess => guess.score)?.point
}

type Search { region: read Region, aspect: F64, middle: Point }
type Guess { point: Point, score: F64 }

fn Search.rate(self, point: Point) -> Guess {
  offset = Edge { start: @middle, end: point }.length()
  Guess { point, score: clearance(@region, point, @aspect) - pull_to_middle * offset }
}

// Moves the guess for as long as that improves it, in ever smaller steps.
fn Search.climb(self, start: Guess) -> Guess {
  var best = start, step = 4 * mm
  while step >= mm / 10 {
    before = best.point
    for (dx, dy) in [(1, 0), (-1, 0), (0, 1), (0, -1), (1, 1), (1, -1), (-1, 1), (-1, -1)] {
      guess = @rate(Point { x: best.point.x + dx * step, y: best.point.y + dy * step })
      if guess.score > best.score and @region.has(guess.point) { best = guess }
    }

    if best.point == before { step /= 2 }
  }

  best
}

// Returns half the height that a rectangle can grow to around the point, before it meets an edge.
fn clearance(region: Region, point: Point, aspect: F64) -> F64 {
  var least = F64.infinity()
  for edge in region.edges {
    span = edge.bounds()
    across = F64(max(span.left - point.x, point.x - span.right)) / aspect
    down = F64(max(span.top - point.y, point.y - span.bottom))
    if across >= least or down >= least { continue }

    to_line = F64(edge.side(point).abs()) / (F64(edge.dx().abs()) + F64(edge.dy().abs()) * aspect)
    least = min(least, max(to_line, max(across, down)))
  }

  least
}
