import random
import ./coloring { crayon_of }
import ./joining { join_small }
import ./patches
import ./picture { FramedPicture }
import ./sketch { at, line, rectangle }
import ./svg_reader

const frame = Rect { left: 0, top: 0, right: 1000, bottom: 1000 }

// A unit of the picture is 100 on the page.
fn framed(body: Str) -> FramedPicture {
  svg_reader.read_picture("<svg viewBox='0 0 10 10'>{body}</svg>").framed(frame)
}

fn describe(shards: [Shard]) -> Text {
  shards.map(shard => "{shard.crayon.name} {shard.region.area() / 10_000.0}").sorted().join(", ")
}

test "covered edges, and edges within one color, leave no border" {
  picture = framed("""
    <rect x='1' y='1' width='2' height='2' fill='blue'/>
    <rect width='4' height='10' fill='red'/><rect x='3' width='2' height='10' fill='#f00'/>
    <rect x='7' y='7' width='1' height='2' fill='green'/>
    """)
  expect describe(patches.find(picture)) == "green 2, red 50, white 48"
}

test "a small shard joins its own color, and stays if it has no such neighbor" {
  picture = framed(
    "<rect width='4' height='10' fill='red'/><rect x='4' width='1' height='10' fill='blue'/>"
  )
  shards = cut(patches.find(picture), [
    line(300, 0, 300, 1000),
    line(400, 500, 500, 500),
    line(700, 0, 700, 1000),
  ])
  expect describe(shards) == "blue 5, blue 5, red 10, red 30, white 20, white 30"
  expect describe(join_small(shards, frame, region => region.area() < 150_000.0))
    == "blue 10, red 40, white 20, white 30"
}

test "shards that only share a corner don't join" {
  picture = framed("<rect width='5' height='5'/><rect x='5' y='5' width='5' height='5'/>")
  expect describe(join_small(patches.find(picture), frame, _ => true))
    == "black 25, black 25, white 25, white 25"
}

test "a hairline through the middle of a shard doesn't decide its color" {
  picture = framed("<polygon points='5,1 5,5 5.01,9' fill='red'/>")
  expect patches.find(picture).max_by(shard => shard.region.area())?.crayon == :white
}

type Spacing = Int where 20 <= it <= 500
type Thickness = Int where 1 <= it <= 3

test "a grid of hairlines never decides a shard's color, however fine it is" (
  spacing: Spacing,
  thickness: Thickness,
  seed: Int,
) {
  var rng = random.new(seed), body = "<rect width='10' height='10' fill='red'/>"
  width = F64(thickness) / 100.0
  for place in 500 % spacing..1000 by spacing {
    start = F64(place - 1) / 100.0
    body.add("<rect x='{start}' width='{width}' height='10' fill='blue'/>")
    body.add("<rect y='{start}' width='10' height='{width}' fill='blue'/>")
  }

  // One shard has a hairline along its middle, and the other is anywhere.
  (left, top) = (rng.between(0, 450), rng.between(0, 450))
  (right, bottom) =
    each((1000 - left, 1000 - top), (rng.between(550, 1000), rng.between(550, 1000)))
  expect crayon_of(Region { edges: rectangle(left, top, right, bottom) }, framed(body)) == :red
}

test "a hairline at the frame has the picture's color, and not the paper's" {
  picture = framed("<rect width='10' height='10' fill='red'/>")
  hairline = geometry.ring_through(
    each(
      [at(0, 0), at(1, 0), at(0, 1000)],
      [at(501, 1000), at(500, 1000), at(500, 200)],
      [at(1000, 1000), at(0, 1000), at(1000, 999)],
    )
  )
  expect crayon_of(Region { edges: hairline }, picture) == :red
}

type Offset = Int where -3 <= it <= 3

test "cutting never moves any area to another crayon, however thin the pieces" (
  offsets: List<(Offset, Bool)>,
) {
  picture = framed("<rect width='5' height='10' fill='red'/><rect y='5' width='10' height='5'/>")
  cuts = offsets.map(((offset, is_level)) => {
    if is_level {
      line(0, 500 + offset, 1000, 500 + offset)
    } else {
      line(500 + offset, 0, 500 + offset, 1000)
    }
  })

  expect describe(join_small(cut(patches.find(picture), cuts), frame, _ => true))
    == "black 50, red 25, white 25"
}

test "a crumb with no neighbor of its color joins another" {
  crumb = Region { edges: geometry.ring_through([at(500, 500), at(501, 500), at(500, 501)]) }
  around = Region { edges: rectangle(0, 0, 1000, 1000) + crumb.edges.map(edge => edge.reversed()) }
  pieces = [Shard { crayon: :red, region: crumb }, Shard { crayon: :blue, region: around }]
  expect describe(join_small(pieces, frame, _ => true)) == "blue 100"
}

test "a pocket whose mouth two shards share joins them, and not the one behind a neck" {
  page = Rect { left: -9000, top: -9000, right: 9000, bottom: 9000 }
  pocket =
    geometry.ring_through([at(0, 0), at(400, 0), at(400, 75), at(400, 150), at(0, 150), at(0, 75)])
  upper = geometry.ring_through([at(-900, -900), at(0, -900), at(0, 0), at(0, 75), at(-900, 75)])
  lower = geometry.ring_through([at(-900, 75), at(0, 75), at(0, 150), at(0, 970), at(-900, 970)])
  behind =
    geometry.ring_through([at(400, 0), at(400, -500), at(900, -500), at(900, 75), at(400, 75)])
  pieces = [pocket, upper, lower, behind].map(edges => Shard {
    crayon: :red,
    region: Region { edges },
    patch: 0,
  })

  expect describe(join_small(pieces, page, region => region.area() < 100_000.0))
    == "red 174.3, red 28.75"
}
