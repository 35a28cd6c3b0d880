// Finds room inside a region.
import ./geometry { Edge, Point, Rect, Region, mm }

const guess_spacing = 10 * mm

// How many of the best first guesses are improved.
const climbers = 3

// This is just enough to break the ties between parallel sides.
const pull_to_middle = 0.0005

// Looks for the center of the largest rectangle in the region that's `aspect` times as wide as it's
// high. Returns none if it finds no whole point in the region, as in a hairline.
pub fn roomiest(region: Region, aspect: F64) -> Point? {
  search = Search { region, aspect, middle: geometry.bounds(region.edges).center() }
  guesses = region.stretches().flat_map(stretch => {
    count = stretch.dx().ceil_div(guess_spacing)
    List.filled_by(count, i => search.rate(stretch.point_at(2 * i + 1, 2 * count)))
  })

  best_guesses =
    guesses.sorted_by(guess => -guess.score).first_items(climbers).map(guess => search.climb(guess))
  best_guesses.max_by(guess => guess.score)?.point
}

type Search { region: read Region, aspect: F64, middle: Point }
type Guess { point: Point, score: F64 }

fn Search.rate(self, point: Point) -> Guess {
  offset = Edge { start: @middle, end: point }.length()
  Guess { point, score: clearance(@region, point, @aspect) - pull_to_middle * offset }
}

// Moves the guess for as long as that improves it, in ever smaller steps.
fn Search.climb(self, start: Guess) -> Guess {
  var best = start, step = 4 * mm
  while step >= mm / 10 {
    before = best.point
    for (dx, dy) in [(1, 0), (-1, 0), (0, 1), (0, -1), (1, 1), (1, -1), (-1, 1), (-1, -1)] {
      guess = @rate(Point { x: best.point.x + dx * step, y: best.point.y + dy * step })
      if guess.score > best.score and @region.has(guess.point) { best = guess }
    }

    if best.point == before { step /= 2 }
  }

  best
}

// Returns half the height that a rectangle can grow to around the point, before it meets an edge.
fn clearance(region: Region, point: Point, aspect: F64) -> F64 {
  var least = F64.infinity()
  for edge in region.edges {
    span = edge.bounds()
    across = F64(max(span.left - point.x, point.x - span.right)) / aspect
    down = F64(max(span.top - point.y, point.y - span.bottom))
    if across >= least or down >= least { continue }

    to_line = F64(edge.side(point).abs()) / (F64(edge.dx().abs()) + F64(edge.dy().abs()) * aspect)
    least = min(least, max(to_line, max(across, down)))
  }

  least
}
