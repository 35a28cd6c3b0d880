import ./geometry { whole }
import ./sketch { at }

const frame = Rect { left: 0, top: 0, right: 9000, bottom: 9000 }

// A tooth comes down toward the floor, and leaves `gap` between their middles. The room on its left
// is `room` wide and high. `turn` is in degrees, around the floor's left end at `origin`.
fn two_rooms(gap: Int, room: Int, origin: Point, turn: Int = 0) -> Region {
  (sin, cos) = (F64(turn).to_radians().sin(), F64(turn).to_radians().cos())
  plan = [
    (0, 0),
    (0, -room),
    (room, -room),
    (room, -gap),
    (room + 300, -2000),
    (3000, -2000),
    (3000, 0),
  ]
  corners = plan.map(((x, y)) => {
    at(origin.x + whole(F64(x) * cos - F64(y) * sin), origin.y + whole(F64(x) * sin + F64(y) * cos))
  })

  Region { edges: geometry.ring_through(corners) }
}

type Degrees = Int where 0 <= it < 360

test "an opening is closed just when it has under half a millimeter of blank paper" (
  turn: Degrees,
) {
  (blank, count) = each((2, 2), (25, 2), (49, 2), (55, 1), (100, 1))
  region = two_rooms(blank + 28, 1000, at(4500, 4500), turn)
  expect sever([region], frame).size == count
}

test "the frame's thicker line closes a wider neck" {
  (blank, count) = each((49, 2), (53, 1))
  region = two_rooms(blank + 14 + 25, 1000, at(4500, frame.bottom))
  expect is_pinched(region, frame, :exact) == (count == 2)
  expect sever([region], frame).size == count
}

test "a lobe that holds a 2 mm square is found at any angle" (turn: Degrees) {
  expect is_pinched(two_rooms(70, 228, at(4500, 4500), turn), frame, :exact)
}

test "a nook that's too small to color stays with its shard" {
  expect sever([two_rooms(40, 80, at(4500, 4500))], frame).size == 1
}
