import ./sketch { at, line, rectangle }

fn ring_with_hole() -> Region {
  Region {
    edges: rectangle(0, 0, 5000, 2000)
      + rectangle(100, 100, 3000, 1900).map(edge => edge.reversed()),
  }
}

test "a rectangle fits only if it's clear of the outline and the holes" {
  region = ring_with_hole()
  expect fits(Rect { left: 3001, top: 1, right: 4999, bottom: 1999 }, region)
  expect not fits(
    each(
      Rect { left: 3000, top: 1, right: 4999, bottom: 1999 },   // It touches the hole.
      Rect { left: 200, top: 200, right: 300, bottom: 300 },    // It's in the hole.
      Rect { left: 6000, top: 200, right: 6300, bottom: 300 },  // It's outside.
      Rect { left: 50, top: 50, right: 6000, bottom: 1950 },    // It's around the hole.
    ),
    region,
  )
}

test "a slanted edge can pass close by a corner" {
  rect = Rect { left: 0, top: 0, right: 10, bottom: 10 }
  expect misses(line(0, 21, 21, 0), rect)
  expect not misses(each(line(0, 20, 20, 0), line(-5, 5, 15, 6), line(4, 4, 5, 5)), rect)
}

test "the roomiest point avoids a hole, and suits the label's shape" {
  expect roomiest(ring_with_hole(), 1.0) is some(point)
    and (point.x - 4000).abs() <= 20
    and (point.y - 1000).abs() <= 20

  // A square, with a long and lower wing to its right.
  corners = [at(0, 0), at(1000, 0), at(1000, 400), at(5000, 400), at(5000, 1000), at(0, 1000)]
  winged = Region { edges: geometry.ring_through(corners) }
  expect roomiest(winged, 1.0) is some(square) and square.x < 600
  expect roomiest(winged, 4.0) is some(wide) and wide.x >= 1100 and (wide.y - 700).abs() <= 20
}

test "a hairline has no room" {
  expect roomiest(Region { edges: rectangle(0, 0, 1, 900) }, 1.0) is none
}

test "between parallel sides, the roomiest point is near the middle" {
  expect roomiest(Region { edges: rectangle(0, 0, 1000, 3000) }, 3.0) is some(point)
    and (point.y - 1500).abs() <= 20
}
