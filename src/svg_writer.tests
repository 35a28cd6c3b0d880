import ./choices { choose }
import ./printout { expect_solvable, read_printout }
import ./svg_reader

// Stripes that grow from too narrow for a label, through columns, to rows, around an island.
fn stripes(kinds: Str, seed: Int) -> Worksheet {
  var body = "", x = 0
  for width in 2..14 {
    body.add(
      "<rect x='{x}' width='{width}' height='120' fill='{["red", "navy", "gold"][width % 3]}'/>"
    )
    x += width
  }

  picture = svg_reader.read_picture(
    "<svg viewBox='0 0 120 120'>{body}<rect x='94' y='9' width='2' height='2'/></svg>"
  )
  worksheet.make(picture, worksheet.Request { choices: choose(kinds), shard_count: 12, seed })
}

test "working the printed sheet gives the printed key" (seed: Int) {
  made = stripes(each("add,subtract", "multiply:100,divide", "subtract:10000"), seed)
  sheet = read_printout(draw(made, :sheet, seed))
  expect_solvable(sheet, read_printout(draw(made, :key, seed)))

  // Some come filled, some have a row and some have a column.
  expect Set.of(sheet.shards.map(shard => shard.words.size)).keys().sorted() == [0, 1, 3]
}

test "the page has its real size, and names its crayons" {
  sheet = draw(stripes("add", 7), :sheet, 7)
  expect sheet.contains(
    each(`width="215.9mm" height="279.4mm"`, ">dark blue<", ">leave white<", ">No. 7<")
  )
}

test "a sideways sheet asks to be printed sideways, and at its real size" {
  picture = svg_reader.read_picture("<svg viewBox='0 0 2 1'><rect width='1' height='1'/></svg>")
  made = worksheet.make(picture, worksheet.Request { choices: choose("add") })
  expect draw(made, :sheet, 1).contains("<style>@page\{size:279.4mm 215.9mm;margin:0}</style>")
}
