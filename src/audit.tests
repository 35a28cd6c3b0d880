import ./geometry { Region }
import ./sketch { framed, rectangle }

const frame = Rect { left: 0, top: 0, right: 100 * mm, bottom: 100 * mm }
const left_half = "<rect width='50' height='100' fill='red'/>"

fn stripe(crayon: Crayon, left: Int, right: Int) -> Shard {
  Shard { crayon, region: Region { edges: rectangle(left, 0, right, frame.bottom) } }
}

fn split_at(x: Int) -> List<Shard> { [stripe(:red, 0, x), stripe(:white, x, frame.right)] }

test "a border may drift by a tenth of a millimeter, but not by more than a half" {
  expect colors_match(split_at(each(4990, 5000, 5010)), framed(frame, left_half))
  expect not colors_match(split_at(each(4945, 5055)), framed(frame, left_half))
}

test "a shard of the wrong color is caught" {
  expect not colors_match(
    [stripe(each(Crayon.white, :dark_red), 0, 5000), stripe(:white, 5000, frame.right)],
    framed(frame, left_half),
  )
}

type Place = Int where 0 <= it <= 98

test "a lost speck is caught wherever it is, unless a shape covers it" (x: Place, y: Place) {
  speck = "<rect x='{x}' y='{y}' width='1.1' height='1.1' fill='blue'/>"
  cover = "<rect width='100' height='100' fill='red'/>"
  whole = stripe(:red, 0, frame.right)
  expect not colors_match([whole], framed(frame, "{cover}{speck}"))
  expect colors_match([whole], framed(frame, "{speck}{cover}"))
}

test "a gap or an overlap is caught, however thin" {
  expect fill_frame(split_at(5000), frame)
  expect not fill_frame(
    [stripe(:red, 0, 5000), stripe(:white, each(4999, 5001), frame.right)],
    frame,
  )
  expect not fill_frame([stripe(:red, 0, frame.right - 1)], frame)
  expect not fill_frame(split_at(5000) + split_at(5000), frame)
  expect not fill_frame([], frame)
}

test "a filled shard beside one of its own color is caught" {
  pieces = [
    stripe(:red, 0, 100),
    stripe(:red, 100, 200),
    stripe(:blue, 200, 300),
    stripe(:red, 300, 400),
  ]
  expect stand_alone(pieces[2..], pieces)
  expect not stand_alone([pieces[each(0, 1)], pieces[2]], pieces)
}

test "a filled shard may meet one of its color at a neck, but not along a millimeter" {
  side = each(99, 100)
  pieces = [0, side].map(left => {
    Shard { crayon: :red, region: Region { edges: rectangle(left, 0, left + side, side) } }
  })

  expect stand_alone(pieces, pieces) == (side == 99)
}
