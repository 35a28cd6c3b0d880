import ./outlines
import ./sketch { at, line, rectangle }

fn areas(lines: [Edge]) -> List<F64> { regions(lines).map(region => region.area()).sorted() }

test "crossing lines divide a square, and a loose end doesn't" {
  square = rectangle(0, 0, 10, 10)
  expect areas(square + [line(0, 0, 10, 10), line(0, 10, 10, 0)]) == [25.0, 25.0, 25.0, 25.0]
  expect areas(square + [line(4, -3, 4, 20), line(4, 2, 4, 5)]) == [40.0, 60.0]
  expect regions(square + [line(2, 2, 5, 5)]).map(region => region.edges.size) == [4]
  expect areas([]) == []
}

test "each island is a hole in the region just around it" {
  lines = rectangle(0, 0, 20, 20) + rectangle(2, 2, 12, 12) + rectangle(4, 4, 6, 6)
  expect areas(lines) == [4.0, 96.0, 300.0]
  expect areas(lines + [line(0, 3, 2, 3)]) == [4.0, 96.0, 300.0]
}

// On so small a grid, most lines nearly touch, which is where rounding goes wrong.
type Coordinate = Int where 0 <= it <= 12

test "any lines divide a square with no gap or overlap" (
  ends: List<(Coordinate, Coordinate, Coordinate, Coordinate)>,
) {
  found = regions(rectangle(0, 0, 12, 12) + ends.map(((a, b, c, d)) => line(a, b, c, d)))
  expect found.sum(region => region.area()) == 144.0
  expect found.all(region => region.area() > 0.0)

  edges = found.flat_map(region => region.edges)
  for a in edges {
    expect not edges.any(b => {
      a.side(b.start) * a.side(b.end) < 0 and b.side(a.start) * b.side(a.end) < 0
    })
  }

  // The regions are enlarged, so that these points fall between the grid's lines and off any edge.
  enlarged = found.map(region => Region {
    edges: region.edges.map(
      e => line(e.start.x * 997, e.start.y * 997, e.end.x * 997, e.end.y * 997)
    ),
  })

  for i in 0..144 {
    expect enlarged.count(region => region.has(at(i % 12 * 997 + 401, i / 12 * 997 + 613))) == 1
  }
}

test "a cut leaves out what's around a region and in its holes" {
  frame = Region {
    edges: rectangle(0, 0, 9, 9) + rectangle(3, 3, 6, 6).map(edge => edge.reversed()),
  }

  pieces = cut([frame], rectangle(4, -2, 20, 20) + rectangle(1, 1, 2, 2))
  expect pieces.map(piece => piece.region.area()).sorted() == [1.0, 32.0, 39.0]
}

test "any cut keeps each piece within rounding of its source, and loses none" (
  borders: List<(Coordinate, Coordinate, Coordinate, Coordinate)>,
  cuts: List<(Coordinate, Coordinate, Coordinate, Coordinate)>,
) {
  wholes = regions(rectangle(0, 0, 12, 12) + borders.map(((a, b, c, d)) => line(a, b, c, d)))
  pieces = cut(wholes, cuts.map(((a, b, c, d)) => line(a, b, c, d)))
  expect pieces.sum(piece => piece.region.area()) == 144.0
  for piece in pieces {
    source = wholes[piece.source]
    for edge in piece.region.edges {
      around = geometry.Rect.around(edge.start, 1, 1)
      expect source.has(edge.start) or not outlines.all_miss(source.edges, around)
    }
  }
}
