import ./joining { join_small }
import ./patches
import ./sketch { framed, line }

const frame = Rect { left: 0, top: 0, right: 1000, bottom: 1000 }

// Lists each shard's crayon, and its area in square millimeters.
pub fn describe(shards: [Shard]) -> Text {
  shards.map(shard => "{shard.crayon.name} {shard.region.area() / 10_000.0}").sorted().join(", ")
}

type Offset = Int where -3 <= it <= 3

test "cutting never moves any area to another crayon, however thin the pieces" (
  offsets: List<(Offset, Bool)>,
) {
  picture =
    framed(frame, "<rect width='5' height='10' fill='red'/><rect y='5' width='10' height='5'/>")
  cuts = offsets.map(((offset, is_level)) => {
    if is_level {
      line(0, 500 + offset, 1000, 500 + offset)
    } else {
      line(500 + offset, 0, 500 + offset, 1000)
    }
  })

  expect describe(join_small(cut(patches.find(picture), cuts), frame, _ => true))
    == "black 50, red 25, white 25"
}
