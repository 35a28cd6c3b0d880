import ./svg_reader

fn make_from(body: Str, kinds: Str = "add", view: Str = "0 0 100 100") -> Worksheet {
  picture = svg_reader.read_picture("<svg viewBox='{view}'>{body}</svg>")
  make(picture, Request { kinds: problems.parse_kinds(kinds) })
}

test "a speck comes filled, and its crayon stays out of the legend" {
  sheet = make_from(
    "<rect width='50' height='100' fill='red'/><rect x='70' y='70' width='2' height='2'/>"
  )
  expect sheet.cells.filter(cell => cell.label is none).map(cell => cell.shard.crayon) == [:black]
  expect sheet.legend.bands.map(band => band.crayon.name).sorted() == ["red", "white"]
}

test "a picture that's too thin for any problem is refused" {
  expect make_from("", view: each("0 0 1000 1", "0 0 1 1000", "0 0 1e300 1e-300")) fails NoRoom {}
}

test "the problems need an answer for each crayon" {
  expect make_from("<rect width='50' height='100'/>", "add:2") fails legend.TooFewAnswers {
    answer_count: 1,
    crayon_count: 2,
  }
}
