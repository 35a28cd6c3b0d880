import ./printout { Printout, expect_solvable, read_printout, sides, surround }
import ./svg_reader
import ./svg_writer

fn make_from(body: Str, kinds: Str = "add", view: Str = "0 0 100 100") -> Worksheet {
  picture = svg_reader.read_picture("<svg viewBox='{view}'>{body}</svg>")
  make(picture, Request { kinds: problems.parse_kinds(kinds) })
}

test "a speck comes filled, and its crayon stays out of the legend" {
  sheet = make_from(
    "<rect width='50' height='100' fill='red'/><rect x='70' y='70' width='2' height='2'/>"
  )
  expect sheet.cells.filter(cell => cell.label is none).map(cell => cell.shard.crayon) == [:black]
  expect sheet.legend.bands.map(band => band.crayon.name).sorted() == ["red", "white"]
}

test "a picture that's too thin for any problem is refused" {
  expect make_from("", view: each("0 0 1000 1", "0 0 1 1000", "0 0 1e300 1e-300")) fails NoRoom {}
}

test "the problems need an answer for each crayon" {
  expect make_from("<rect width='50' height='100'/>", "add:2") fails legend.TooFewAnswers {
    answer_count: 1,
    crayon_count: 2,
  }
}

// Corners lie on a coarse grid, some of it outside the picture, so that edges often overlap or
// meet.
type Step = Int where -2 <= it <= 12
type Corners = List<(Step, Step)> where 3 <= it.size <= 7
type Paint = red | blue | yellow | white
type Drawing = List<(Paint, Corners)> where it.size <= 6

// Checks the printed pages against the drawing itself. It returns the key.
fn expect_faithful(drawing: Drawing, request: Request) -> Printout {
  body = drawing.map(((paint, corners)) => {
    points = corners.map(((x, y)) => "{x},{y}").join(" ")
    "<polygon points='{points}' fill='{paint.name}' fill-rule='evenodd'/>"
  })

  made = make(svg_reader.read_picture("<svg viewBox='0 0 10 10'>{body.join("")}</svg>"), request)
  key = read_printout(svg_writer.draw(made, :key, 1))
  expect_solvable(read_printout(svg_writer.draw(made, :sheet, 1)), key)

  [left, top, width, height] = key.frame else panic("the key has a frame")
  layers = drawing.map(((paint, corners)) => {
    (paint, corners.map(((x, y)) => (left + F64(x) * width / 10.0, top + F64(y) * height / 10.0)))
  })

  for i in 0..300 {
    spot =
      (left + (F64(i % 20) + 0.377) * width / 20.0, top + (F64(i / 20) + 0.613) * height / 15.0)

    // Rounding may move a border by a tenth of a millimeter.
    nearby = [(-10.0, -10.0), (10.0, -10.0), (0.0, 0.0), (-10.0, 10.0), (10.0, 10.0)].map(
      ((x, y)) => {
        layers.last_where(layer => surround([layer.1], (spot.0 + x, spot.1 + y)))?.0 else :white
      }
    )
    covering = key.shards.filter(shard => surround(shard.rings, spot))
    expect covering.size == 1
    expect nearby.any(
      paint => covering[0].fill
        == "#{(Crayon.from_name(paint.name) else panic("a paint is a crayon")).wax.hex(6)}"
    )
  }

  key
}

test "any drawing gives a sheet that colors in as that drawing" (
  drawing: Drawing,
  shard_count: ShardCount,
  seed: Int,
) {
  set_time_limit(120s)
  key = expect_faithful(drawing, Request {
    kinds: problems.parse_kinds("add,divide"),
    shard_count,
    seed,
  })

  // A shard only comes filled if it has no neighbor of its color.
  for shard in key.shards.filter(each => each.words.is_empty()) {
    backward = Set.of(sides(shard.rings).map(((a, b)) => "{b} {a}"))
    expect not key.shards.any(
      other => other.fill == shard.fill
        and sides(other.rings).any(((a, b)) => backward.has("{a} {b}"))
    )
  }
}
