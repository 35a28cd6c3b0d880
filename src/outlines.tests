import ./sketch { line, ring_with_hole }

test "a rectangle fits only if it's clear of the outline and the holes" {
  region = ring_with_hole()
  expect fits(Rect { left: 3001, top: 1, right: 4999, bottom: 1999 }, region)
  expect not fits(
    each(
      Rect { left: 3000, top: 1, right: 4999, bottom: 1999 },   // It touches the hole.
      Rect { left: 200, top: 200, right: 300, bottom: 300 },    // It's in the hole.
      Rect { left: 6000, top: 200, right: 6300, bottom: 300 },  // It's outside.
      Rect { left: 50, top: 50, right: 6000, bottom: 1950 },    // It's around the hole.
    ),
    region,
  )
}

test "a slanted edge can pass close by a corner" {
  rect = Rect { left: 0, top: 0, right: 10, bottom: 10 }
  expect misses(line(0, 21, 21, 0), rect)
  expect not misses(each(line(0, 20, 20, 0), line(-5, 5, 15, 6), line(4, 4, 5, 5)), rect)
}
