import ./sketch { at, rectangle, ring_with_hole }

test "the roomiest point avoids a hole, and suits the label's shape" {
  expect roomiest(ring_with_hole(), 1.0) is some(point)
    and (point.x - 4000).abs() <= 20
    and (point.y - 1000).abs() <= 20

  // A square, with a long and lower wing to its right.
  corners = [at(0, 0), at(1000, 0), at(1000, 400), at(5000, 400), at(5000, 1000), at(0, 1000)]
  winged = Region { edges: geometry.ring_through(corners) }
  expect roomiest(winged, 1.0) is some(square) and square.x < 600
  expect roomiest(winged, 4.0) is some(wide) and wide.x >= 1100 and (wide.y - 700).abs() <= 20
}

test "a hairline has no room" {
  expect roomiest(Region { edges: rectangle(0, 0, 1, 900) }, 1.0) is none
}

test "between parallel sides, the roomiest point is near the middle" {
  expect roomiest(Region { edges: rectangle(0, 0, 1000, 3000) }, 3.0) is some(point)
    and (point.y - 1500).abs() <= 20
}
