import ./sketch { at, line, rectangle }

test "edges cross at the nearest whole point" {
  expect line(0, 0, 10, 10).crossing(line(0, 10, 10, 0)) == at(5, 5)
  expect line(0, 0, 3, 3).crossing(line(0, 3, 3, 0)) == at(2, 2)
  expect line(3, 3, 0, 0).crossing(line(0, 3, 3, 0)) == at(2, 2)
  expect line(0, 0, 10, 0).crossing(line(4, 0, 4, 9)) == at(4, 0)
  expect line(0, 0, 10, 0).crossing(line(4, 1, 4, 9)) is none
  expect line(0, 0, 10, 0).crossing(line(11, -1, 11, 1)) is none
  expect line(0, 0, 10, 0).crossing(line(5, 0, 15, 0)) is none
}

test "a hole isn't part of its region" {
  hole = rectangle(2, 2, 4, 4).map(edge => edge.reversed())
  region = Region { edges: rectangle(0, 0, 10, 10) + hole }
  expect region.area() == 96.0
  expect region.has(at(7, 2)) and region.has(at(1, 4))
  expect not region.has(each(at(3, 3), at(11, 0), at(-1, 5), at(12, 10)))
  expect rings(region.edges).map(ring => area(ring)) == [100.0, -4.0]
}

test "neighbors lose the edge between them" {
  region = Region.enclosed_by(rectangle(0, 0, 5, 5) + rectangle(5, 0, 10, 5))
  expect region.edges.size == 6 and region.area() == 50.0
}

test "rings that touch at a corner stay apart" {
  expect rings(rectangle(0, 0, 5, 5) + rectangle(5, 5, 7, 7)).map(ring => area(ring)) == [25.0, 4.0]
}

test "only closed rings make a region" {
  square = rectangle(0, 0, 5, 5)
  expect closes(square) and closes(square + rectangle(5, 5, 7, 7))
  expect not closes(square[1..]) and not closes(square + [square[0]])
}
