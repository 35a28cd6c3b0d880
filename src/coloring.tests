import random
import ./sketch { at, framed, rectangle }

const frame = Rect { left: 0, top: 0, right: 1000, bottom: 1000 }

type Spacing = Int where 20 <= it <= 500
type Thickness = Int where 1 <= it <= 3

test "a grid of hairlines never decides a shard's color, however fine it is" (
  spacing: Spacing,
  thickness: Thickness,
  seed: Int,
) {
  var rng = random.new(seed), body = "<rect width='10' height='10' fill='red'/>"
  width = F64(thickness) / 100.0
  for place in 500 % spacing..1000 by spacing {
    start = F64(place - 1) / 100.0
    body.add("<rect x='{start}' width='{width}' height='10' fill='blue'/>")
    body.add("<rect y='{start}' width='10' height='{width}' fill='blue'/>")
  }

  // One shard has a hairline along its middle, and the other is anywhere.
  (left, top) = (rng.between(0, 450), rng.between(0, 450))
  (right, bottom) =
    each((1000 - left, 1000 - top), (rng.between(550, 1000), rng.between(550, 1000)))
  expect crayon_of(Region { edges: rectangle(left, top, right, bottom) }, framed(frame, body))
    == :red
}

test "a hairline at the frame has the picture's color, and not the paper's" {
  picture = framed(frame, "<rect width='10' height='10' fill='red'/>")
  hairline = geometry.ring_through(
    each(
      [at(0, 0), at(1, 0), at(0, 1000)],
      [at(501, 1000), at(500, 1000), at(500, 200)],
      [at(1000, 1000), at(0, 1000), at(1000, 999)],
    )
  )
  expect crayon_of(Region { edges: hairline }, picture) == :red
}
