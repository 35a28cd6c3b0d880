import ./geometry { Rect }
import ./shards { describe }
import ./sketch { framed }

const frame = Rect { left: 0, top: 0, right: 1000, bottom: 1000 }

test "covered edges, and edges within one color, leave no border" {
  picture = framed(frame, """
    <rect x='1' y='1' width='2' height='2' fill='blue'/>
    <rect width='4' height='10' fill='red'/><rect x='3' width='2' height='10' fill='#f00'/>
    <rect x='7' y='7' width='1' height='2' fill='green'/>
    """)
  expect describe(find(picture)) == "green 2, red 50, white 48"
}

test "a hairline through the middle of a shard doesn't decide its color" {
  picture = framed(frame, "<polygon points='5,1 5,5 5.01,9' fill='red'/>")
  expect find(picture).max_by(shard => shard.region.area())?.crayon == :white
}
