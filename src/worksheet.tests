import ./blanks { expect_one_problem_per_shape }
import ./borders { expect_filled_shards_alone }
import ./choices { choose }
import ./drawings { Drawing }
import ./printout { Printout, Spot, Wax, expect_solvable, read_printout, sides }
import ./svg_reader
import ./svg_writer

fn draft_from(body: Str, kinds: Str = "add", view: Str = "0 0 100 100") -> Worksheet {
  picture = svg_reader.read_picture("<svg viewBox='{view}'>{body}</svg>")
  draft(picture, Request { choices: choose(kinds) })
}

test "a speck comes filled, and its crayon stays out of the legend" {
  sheet = draft_from(
    "<rect width='50' height='100' fill='red'/><rect x='70' y='70' width='2' height='2'/>"
  )
  expect sheet.cells.filter(cell => cell.label is none).map(cell => cell.shard.crayon) == [:black]
  expect sheet.legend.bands.map(band => band.crayon.name).sorted() == ["red", "white"]
}

test "a shard doesn't come filled if a label just fits at one end of it" {
  corridor = "1000,5000 9000,5000 9000,4990 10220,4990 10220,5370 1000,5370"
  sheet = draft_from("<polygon points='{corridor}' fill='red'/>", view: "0 0 19190 19190")
  expect sheet.cells.filter(cell => cell.shard.crayon == :red).map(cell => cell.label is none)
    == [false]
}

test "a thin line keeps its color when a hairline runs off from it" {
  line = each(
    "18000,1000 17999,9000 1000,9000 1000,9090 18000,9090 18000,9000",
    "17000,1000 17999,9150 1000,9150 1000,9210 18000,9210 18000,9150",
    "12000,1000 17999,9010 1000,9010 1000,9070 18000,9070 18000,9010",
  )
  sheet = draft_from("<polygon points='{line}' fill='red'/>", view: "0 0 19190 19190")
  red = sheet.cells.filter(cell => cell.shard.crayon == :red)
  expect red.sum(cell => cell.shard.region.area()) >= 16_900.0 * 60.0
}

test "tiles that are a hair apart keep their colors" {
  tiles = List.filled_by(144, i => {
    (column, row) = (i / 12, i % 12)
    fill = if (column + row) % 4 == 0 { "blue" } else { "red" }
    "<rect x='{column * 1599}' y='{row * 1599}' width='1598' height='1598' fill='{fill}'/>"
  })

  sheet = draft_from(tiles.join(""), view: "0 0 19190 19190")
  expect sheet.legend.bands.map(band => band.crayon.name).sorted() == ["blue", "red"]
}

test "a picture that's too thin for any problem is refused" {
  expect draft_from("", view: each("0 0 1000 1", "0 0 1 1000", "0 0 1e300 1e-300")) fails :no_room
}

test "the problems need an answer for each crayon" {
  expect draft_from("<rect width='50' height='100'/>", "add:2") fails :too_few_answers(
    TooFewAnswers { answer_count: 1, crayon_count: 2 }
  )
}

// Checks the printed pages against the drawing itself. It returns the sheet.
fn expect_faithful(drawing: Drawing, request: Request) -> Printout {
  made = draft(svg_reader.read_picture(drawing.svg()), request)
  sheet = read_printout(svg_writer.draw(made, :sheet, 1))
  key = read_printout(svg_writer.draw(made, :key, 1))
  expect_solvable(sheet, key)
  expect_one_problem_per_shape(sheet)
  expect_filled_shards_alone(sheet, key)
  drawing.expect_shown_by(key)

  sheet
}

// Corners lie on a coarse grid, some of it outside the picture, so that edges often overlap or
// meet. With few colors, neighbors often match.
type Step = Int where -2 <= it <= 12
type Corners = List<(Step, Step)> where 3 <= it.size <= 7

table Paint | wax: Wax {
  red       | :red
  blue      | :blue
  yellow    | :yellow
  white     | :white
}

type Polygons = List<(Paint, Corners, Bool)> where it.size <= 6

test "any polygons on a grid give a sheet that colors in as they do" (
  polygons: Polygons,
  shard_count: ShardCount,
  seed: Int,
) {
  set_time_limit(120s)
  figures = polygons.map(((paint, corners, is_even_odd)) => {
    drawings.polygon(corners.map(((x, y)) => (F64(x), F64(y))), paint.wax, is_even_odd)
  })

  _ = expect_faithful(
    Drawing { corner: (0.0, 0.0), size: (10.0, 10.0), figures },
    Request { choices: choose("add,divide"), shard_count, seed },
  )
}

// Each limit allows more answers than a drawing has crayons.
fn random_limits(edit rng: random.Rng) -> List<(Text, Int)> {
  var limits = List<(Text, Int)>()
  for (name, least, most) in [
    ("add", 20, 10_000),
    ("subtract", 20, 10_000),
    ("multiply", 6, 100),
    ("divide", 14, 100),
  ] {
    limits.push((name, [least, rng.between(least, most), most][rng.below(3)]))
  }

  rng.shuffle(edit limits)
  limits.truncate(rng.between(1, 4))
  limits
}

fn choose_within(limits: [(Text, Int)]) -> Choices {
  choose(limits.map(((name, limit)) => "{name}:{limit}").join(","))
}

fn expect_within(limits: [(Text, Int)], sheet: Printout) {
  for shard in sheet.shards.filter(each => not each.words.is_empty()) {
    (name, least_limit) = shard.kind()
    expect limits.any(asked => asked.0 == name and least_limit <= F64(asked.1))
  }
}

test "any drawing, on any paper and with any problems, gives a sheet that colors in as it does" (
  seed: Int,
) {
  set_time_limit(120s)
  var rng = random.new(seed)
  drawing = drawings.random_drawing(edit rng)
  limits = random_limits(edit rng)
  request = Request {
    choices: choose_within(limits),
    shard_count: rng.between(1, 100),
    paper: Paper.all[rng.below(Paper.all.size)],
    seed,
  }

  expect_within(limits, expect_faithful(drawing, request))
}

const hairline_at_frame: Str = embed "../test/drawings/hairline_at_frame.svg"

test "a hairline that ends at the frame doesn't take the paper's color" {
  limits: List<(Text, Int)> = [("subtract", 20), ("multiply", 15)]
  request = Request { choices: choose_within(limits), shard_count: 32, seed: 16_747_546 }
  expect_within(limits, expect_faithful(drawings.read_drawing(hairline_at_frame), request))
}

fn square(corner: F64, side: F64, wax: Wax) -> drawings.Figure {
  far = corner + side
  drawings.polygon([(corner, corner), (far, corner), (far, far), (corner, far)], wax, false)
}

test "ten nested squares give a sheet that colors in as they do" {
  figures = List.filled_by(10, i => {
    square(5.0 * F64(i), 100.0 - 10.0 * F64(i), if i % 2 == 0 { :red } else { :blue })
  })

  _ = expect_faithful(
    Drawing { corner: (0.0, 0.0), size: (100.0, 100.0), figures },
    Request { choices: choose("add,subtract"), shard_count: 200, seed: 13 },
  )
}

table Sample | svg: Str   | filled_count: Int {
  cat        | cat_svg    | 0
  fish       | fish_svg   | 1
  rocket     | rocket_svg | 0
}

const cat_svg: Str = embed "../pictures/cat.svg"
const fish_svg: Str = embed "../pictures/fish.svg"
const rocket_svg: Str = embed "../pictures/rocket.svg"

// Only the fish's eye is too small for a problem.
fn expect_no_empty_shape(sample: Sample, seed: Int) {
  request = Request { choices: choose("add,subtract"), seed }
  made = draft(svg_reader.read_picture(sample.svg), request)
  sheet = read_printout(svg_writer.draw(made, :sheet, seed))
  expect_one_problem_per_shape(sheet)
  expect_filled_shards_alone(sheet, read_printout(svg_writer.draw(made, :key, seed)))
  expect sheet.shards.count(shard => shard.words.is_empty()) == sample.filled_count
}

test "no sample has an empty shape, or a filled shard in place of one" (sample: Sample, seed: Int) {
  set_time_limit(120s)
  expect_no_empty_shape(sample, seed)
}

test "the sheets that were reported have no empty shape" {
  (sample, seed) = each((Sample.cat, 82), (Sample.fish, 1), (Sample.rocket, 11))
  expect_no_empty_shape(sample, seed)
}

// Squares or triangles that fill a view whose unit is a hundredth of a millimeter on the page.
// Their corners may be moved about, so that their sides slant.
fn random_tiles(edit rng: random.Rng) -> List<List<Spot>> {
  count = rng.between(2, 6)
  (side, sway) = (19_190.0 / F64(count), if rng.chance(0.5) { 0.0 } else { 0.3 })
  corners = List.filled_by((count + 1) * (count + 1), i => {
    [x, y] = [i % (count + 1), i / (count + 1)].map(step => {
      side * (F64(step) + if 0 < step < count { sway * (rng.float() - 0.5) } else { 0.0 })
    }) else panic("there are two")

    (x, y)
  })

  var tiles = List<List<Spot>>()
  for i in 0..count * count {
    first = i + i / count
    (a, b) = (corners[first], corners[first + 1])
    (c, d) = (corners[first + count + 2], corners[first + count + 1])
    if rng.chance(0.5) { tiles.push([a, b, c, d]) } else { tiles.extend([[a, b, c], [a, c, d]]) }
  }

  tiles
}

// Pulls each corner in by under a twentieth of a millimeter, so that gaps are under a tenth.
fn shrunk(tile: [Spot], edit rng: random.Rng) -> List<Spot> {
  size = F64(tile.size)
  middle = (tile.sum(spot => spot.0) / size, tile.sum(spot => spot.1) / size)
  tile.map(((x, y)) => {
    (dx, dy) = (middle.0 - x, middle.1 - y)
    part = [0.0, 4.9, 4.9 * rng.float()][rng.below(3)] / (dx * dx + dy * dy).sqrt()
    (x + part * dx, y + part * dy)
  })
}

fn crayons_and_fills(figures: [drawings.Figure], request: Request) -> List<(Text, Bool)> {
  drawing = Drawing { corner: (0.0, 0.0), size: (19_190.0, 19_190.0), figures: copy figures }
  made = draft(svg_reader.read_picture(drawing.svg()), request)
  made.cells.map(cell => ("{cell.shard.crayon.name}", cell.label is none)).sorted()
}

test "gaps under a tenth of a millimeter never keep tiles apart, or make a shard" (seed: Int) {
  set_time_limit(120s)
  var rng = random.new(seed)
  ground = [Wax.white, :blue, :green][rng.below(3)]
  var tight = if ground == :white {
    List<drawings.Figure>()
  } else {
    [square(0.0, 19_190.0, ground)]
  }

  var loose = copy tight
  for tile in random_tiles(edit rng) {
    wax = [Wax.red, :red, :blue][rng.below(3)]

    // Where a tile is left out, the gaps lead into a wide patch of their color.
    if rng.chance(0.2) { continue }
    tight.push(drawings.polygon(tile, wax, false))
    loose.push(drawings.polygon(shrunk(tile, edit rng), wax, false))
  }

  request = Request { choices: choose("add"), seed }
  uncut = Request { ..request, shard_count: 1 }
  expect crayons_and_fills(loose, uncut) == crayons_and_fills(tight, uncut)
  expect not crayons_and_fills(loose, request).any(((_, is_filled)) => is_filled)
}

test "no speck is left where six slanted gaps meet" {
  tiles = List.filled_by(6, i => {
    // Each triangle is moved out by just under a tenth of a millimeter, which is then each gap.
    corners = [(0.0, 0.0), (6000.0, -30.0), (6000.0, 30.0)].map(((radius, degrees)) => {
      (middle, angle) =
        ((60.0 * F64(i) + 15.0).to_radians(), (60.0 * F64(i) + 15.0 + degrees).to_radians())
      (
        9595.0 + 9.9 * middle.cos() + radius * angle.cos(),
        9595.0 + 9.9 * middle.sin() + radius * angle.sin(),
      )
    })

    drawings.polygon(corners, :red, false)
  })

  request = Request { choices: choose("add"), shard_count: 1 }
  expect crayons_and_fills(tiles, request) == [("red", false), ("white", false)]
}

test "stripes that are hairlines themselves still show, across thinner gaps" {
  stripes = List.filled_by(300, i => {
    (left, right) = (5000.0 + 10.0 * F64(i), 5008.0 + 10.0 * F64(i))
    drawings.polygon(
      [(left, 5000.0), (right, 5000.0), (right, 9000.0), (left, 9000.0)],
      :red,
      false,
    )
  })

  request = Request { choices: choose("add"), shard_count: 1 }
  expect crayons_and_fills(stripes, request) == [("red", false), ("white", false)]
}

test "the thin end of a widening gap keeps nothing apart, and a line of 0.2 mm still does" {
  (top, bottom, red_count) = each((5000.0, 5040.0, 1), (5020.0, 5020.0, 2))
  halves = [
    drawings.polygon([(0.0, 0.0), (5000.0, 0.0), (5000.0, 19_190.0), (0.0, 19_190.0)], :red, false),
    drawings.polygon(
      [(top, 0.0), (19_190.0, 0.0), (19_190.0, 19_190.0), (bottom, 19_190.0)],
      :red,
      false,
    ),
  ]

  request = Request { choices: choose("add"), shard_count: 1 }
  expect crayons_and_fills(halves, request).count(((name, _)) => name == "red") == red_count
}
