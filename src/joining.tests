import ./patches
import ./shards { describe }
import ./sketch { at, framed, line, rectangle }

const frame = Rect { left: 0, top: 0, right: 1000, bottom: 1000 }

test "a small shard joins its own color, and stays if it has no such neighbor" {
  picture = framed(
    frame,
    "<rect width='4' height='10' fill='red'/><rect x='4' width='1' height='10' fill='blue'/>",
  )
  pieces = shards.cut(patches.find(picture), [
    line(300, 0, 300, 1000),
    line(400, 500, 500, 500),
    line(700, 0, 700, 1000),
  ])
  expect describe(pieces) == "blue 5, blue 5, red 10, red 30, white 20, white 30"
  expect describe(join_small(pieces, frame, region => region.area() < 150_000.0))
    == "blue 10, red 40, white 20, white 30"
}

test "shards that only share a corner don't join" {
  picture = framed(frame, "<rect width='5' height='5'/><rect x='5' y='5' width='5' height='5'/>")
  expect describe(join_small(patches.find(picture), frame, _ => true))
    == "black 25, black 25, white 25, white 25"
}

test "a crumb with no neighbor of its color joins another" {
  crumb = Region { edges: geometry.ring_through([at(500, 500), at(501, 500), at(500, 501)]) }
  around = Region { edges: rectangle(0, 0, 1000, 1000) + crumb.edges.map(edge => edge.reversed()) }
  pieces = [Shard { crayon: :red, region: crumb }, Shard { crayon: :blue, region: around }]
  expect describe(join_small(pieces, frame, _ => true)) == "blue 100"
}

test "a pocket whose mouth two shards share joins them, and not the one behind a neck" {
  page = Rect { left: -9000, top: -9000, right: 9000, bottom: 9000 }
  pocket =
    geometry.ring_through([at(0, 0), at(400, 0), at(400, 75), at(400, 150), at(0, 150), at(0, 75)])
  upper = geometry.ring_through([at(-900, -900), at(0, -900), at(0, 0), at(0, 75), at(-900, 75)])
  lower = geometry.ring_through([at(-900, 75), at(0, 75), at(0, 150), at(0, 970), at(-900, 970)])
  behind =
    geometry.ring_through([at(400, 0), at(400, -500), at(900, -500), at(900, 75), at(400, 75)])
  pieces = [pocket, upper, lower, behind].map(edges => Shard {
    crayon: :red,
    region: Region { edges },
    patch: 0,
  })

  expect describe(join_small(pieces, page, region => region.area() < 100_000.0))
    == "red 174.3, red 28.75"
}
