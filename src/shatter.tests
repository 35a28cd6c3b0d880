import ./geometry { mm }
import ./svg_reader

const fish: Str = embed "../pictures/fish.svg"
const frame = Rect { left: 0, top: 0, right: 190 * mm, bottom: 190 * mm }
const frame_area = F64(frame.right * frame.bottom)

fn shatter_into(count: Int, svg: Str, seed: Int) -> List<Shard> {
  var rng = random.new(seed)
  shatter(svg_reader.read_picture(svg).framed(frame), frame_area / F64(count), _ => true, edit rng)
}

test "shards are alike in size, and about as many as were asked for" {
  count = each(30, 80)
  found = shatter_into(count, each(fish, "<svg viewBox='0 0 1 1'/>"), each(0..3))
  expect found.sum(shard => shard.region.area()) == frame_area
  expect count * 8 <= found.size * 10 <= count * 13

  shares = found.map(shard => shard.region.area() / frame_area * F64(count))
  expect shares.all(share => share <= 2.0)
  expect shares.count(share => 0.4 <= share <= 1.5) * 10 >= found.size * 9
}

test "cracks copy the outline's headings, so a square hides among right angles" {
  square = "<svg viewBox='0 0 9 9'><rect x='3' y='3' width='2' height='3'/></svg>"
  edges = shatter_into(40, square, each(0..3)).flat_map(shard => shard.region.edges)
  slanted =
    edges.filter(edge => min(edge.dx().abs(), edge.dy().abs()) * 10 > geometry.whole(edge.length()))
  expect slanted.sum(edge => edge.length()) < 0.02 * edges.sum(edge => edge.length())
}

test "outlines that all run one way still give plump shards" {
  sliver = "<svg viewBox='0 0 9 536'><rect y='3' width='2' height='3'/></svg>"
  stripe = "<svg viewBox='0 0 9 9'><rect y='3' width='9' height='3'/></svg>"
  found = shatter_into(40, each(sliver, stripe), each(0..3))
  plump = found.count(
    shard => shard.region.edges.sum(edge => edge.length()).powi(2) < 30.0 * shard.region.area()
  )
  expect plump >= 32
}
