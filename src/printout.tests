// Reads a printed sheet and its key as a child and a teacher would. It uses none of the program's
// own geometry or arithmetic, so that it can't share their mistakes.
import html

pub type Spot = (F64, F64)

pub data Piece {
  rings: List<List<Spot>>,
  fill: Text,
  stroke: F64 = 0.0,
  words: List<Text> = [],
  ink: List<Spot> = [],
}

pub data Printout {
  size: Text = "",
  style: Text = "",
  frame: List<F64> = [],
  frame_stroke: F64 = 0.0,
  shards: List<Piece> = [],
  crayons: List<Piece> = [],
}

// How a picture asks for each crayon, what the legend calls it, and its swatch. These are written
// out, and each swatch was compared with its name by eye.
pub table Wax | css: Str     | caption: Str  | swatch: Str {
  red         | "red"        | "red"         | "#e5262b"
  dark_red    | "darkred"    | "dark red"    | "#8f1420"
  orange      | "orange"     | "orange"      | "#ff8c1a"
  yellow      | "yellow"     | "yellow"      | "#ffe330"
  light_green | "lightgreen" | "light green" | "#9be06a"
  green       | "green"      | "green"       | "#229c3a"
  dark_green  | "darkgreen"  | "dark green"  | "#0f5c28"
  turquoise   | "turquoise"  | "turquoise"   | "#25c4bc"
  light_blue  | "lightblue"  | "light blue"  | "#9bd4f5"
  blue        | "blue"       | "blue"        | "#2060e0"
  dark_blue   | "darkblue"   | "dark blue"   | "#14207d"
  purple      | "purple"     | "purple"      | "#7d2ca0"
  lavender    | "lavender"   | "lavender"    | "#c5a3e8"
  magenta     | "magenta"    | "magenta"     | "#e52cb0"
  pink        | "pink"       | "pink"        | "#ffa3c4"
  peach       | "peachpuff"  | "peach"       | "#ffd3ad"
  tan         | "tan"        | "tan"         | "#d2aa73"
  brown       | "brown"      | "brown"       | "#86502a"
  gray        | "gray"       | "gray"        | "#969696"
  black       | "black"      | "black"       | "#222222"
  white       | "white"      | "leave white" | "#ffffff"
}

pub fn number(text: Str?) -> F64 { text?.to_float() else panic("a number is missing") }

pub fn rings_of(path: Str) -> List<List<Spot>> {
  path.split('Z').filter(ring => not ring.is_empty()).map(ring => {
    ring.trim_prefix("M").split(' ').map(pair => (number(pair.cut(',').0), number(pair.cut(',').1)))
  })
}

pub fn read_printout(svg: Str) -> Printout {
  var printout = Printout {}, group = "", depth = 0, piece = Piece { rings: [], fill: "" }
  printout.style = svg.cut_text("<style>").1?.cut_text("</style>").0 else ""
  for token in html.tokens(svg) {
    match token {
      :start(tag) => match tag.name {
        "svg" => printout.size = "{tag.get("width") else ""} {tag.get("height") else ""}"
        "g" => {
          if depth == 0 { group = tag.get("class") else "" }
          depth += 1
        }
        "rect" => if tag.get("x") is not none {
          printout.frame = ["x", "y", "width", "height"].map(name => number(tag.get(name)))
          printout.frame_stroke = number(tag.get("stroke-width"))
        }
        "path" => piece = Piece {
          rings: if group == "shard" { rings_of(tag.get("d") else "") } else { [] },
          fill: tag.get("fill") else "",
          stroke: number(tag.get("stroke-width")),
        }
        "text" => if tag.get("textlength") is some(length) {
          (x, y, size) = (number(tag.get("x")), number(tag.get("y")), number(tag.get("font-size")))
          piece.ink.extend([(x, y - 0.8 * size), (x + number(length), y + 0.1 * size)])
        }
        "line" => piece.ink.push((number(tag.get("x2")), number(tag.get("y2")) + 10.0))
        else => {}
      }
      :text(words) => if depth > 0 { piece.words.push(words) }
      :end("g") => {
        depth -= 1
        if depth > 0 { continue }
        if group == "shard" { printout.shards.push(piece) } else { printout.crayons.push(piece) }
      }
      else => {}
    }
  }

  printout
}

pub fn sides(rings: [List<Spot>]) -> List<(Spot, Spot)> {
  rings.flat_map(ring => List.filled_by(ring.size, i => (ring[i], ring[(i + 1) % ring.size])))
}

// By the even-odd rule.
pub fn surround(rings: [List<Spot>], spot: Spot) -> Bool {
  sides(rings).count(((a, b)) => {
    (a.1 > spot.1) != (b.1 > spot.1) and spot.0 < a.0 + (spot.1 - a.1) / (b.1 - a.1) * (b.0 - a.0)
  }) % 2 == 1
}

pub fn Piece.area(self) -> F64 { sides(@rings).sum(((a, b)) => a.0 * b.1 - b.0 * a.1) / 2.0 }

// The top left and bottom right of all that's written in the shard.
pub fn Piece.ink_box(self) -> (Spot, Spot) {
  var (left, top) = @ink[0], (right, bottom) = @ink[0]
  for (x, y) in @ink {
    (left, top, right, bottom) = (min(left, x), min(top, y), max(right, x), max(bottom, y))
  }

  ((left, top), (right, bottom))
}

fn Piece.holds_its_ink(self) -> Bool {
  (low, high) = @ink_box()
  corners = [low, high, (low.0, high.1), (high.0, low.1)]
  corners.all(corner => surround(@rings, corner)) and sides(@rings).all(((a, b)) => {
    // This is the part of the side that's in the box, which has to be empty.
    var first = 0.0, last = 1.0
    for (start, step, least, most) in [
      (a.0, b.0 - a.0, low.0, high.0),
      (a.1, b.1 - a.1, low.1, high.1),
    ] {
      if step == 0.0 and not least <= start <= most { return true }
      if step == 0.0 { continue }
      first = max(first, min((least - start) / step, (most - start) / step))
      last = min(last, max((least - start) / step, (most - start) / step))
    }

    first > last
  })
}

pub fn Piece.problem(self) -> (F64, Text, F64) {
  words = @words.join(" ")
  [left, sign, right] = words.split(' ').list() else panic("\"{words}\" isn't a problem")
  (number(left), sign, number(right))
}

fn Piece.solve(self) -> F64 {
  (left, sign, right) = @problem()
  match sign {
    "+" => left + right
    "−" => left - right
    "×" => left * right
    "÷" => left / right
    else => panic("\"{sign}\" isn't a sign")
  }
}

// Returns what `--problems` calls the shard's problem, and the least limit that allows it.
pub fn Piece.kind(self) -> (Text, F64) {
  (left, sign, right) = @problem()
  match sign {
    "+" => ("add", left + right)
    "−" => ("subtract", left)
    "×" => ("multiply", max(left, right))
    "÷" => ("divide", max(left / right, right))
    else => panic("\"{sign}\" isn't a sign")
  }
}

fn Printout.colors_for(self, answer: F64) -> List<Text> {
  @crayons
    .filter(crayon => {
      (low, high) = crayon.words[0].cut_text(" to ")
      number(low) <= answer <= number(high else low)
    })
    .map(crayon => crayon.fill)
}

// The legend has the crayons that the problems need, once each. On a photocopy, a child only has
// their names to go by.
fn expect_clear_legend(key: Printout) {
  needed = Set.of(key.shards.filter(shard => not shard.words.is_empty()).map(shard => shard.fill))
  expect key.crayons.map(crayon => crayon.fill).sorted() == needed.keys().sorted()
  for crayon in key.crayons {
    expect Wax.all.first_where(wax => wax.caption == crayon.words[1])?.swatch == crayon.fill
  }
}

// A browser shrinks a page to fit its own paper and margins, unless it's given others.
fn expect_full_size(printout: Printout) {
  expect printout.style == "@page\{size:{printout.size};margin:0}"
}

// Works the whole sheet, and compares the result with the key.
pub fn expect_solvable(sheet: Printout, key: Printout) {
  expect_full_size(sheet)
  expect_full_size(key)
  expect sheet.shards.map(shard => shard.rings) == key.shards.map(shard => shard.rings)
  expect sheet.crayons == key.crayons
  expect_clear_legend(key)
  expect sheet.shards.sum(shard => shard.area()) == sheet.frame[2] * sheet.frame[3]
  for i, shard in sheet.shards {
    solved = key.shards[i]
    expect shard.fill == if shard.words.is_empty() { solved.fill } else { "none" }
    if shard.words.is_empty() { continue }

    expect solved.words == ["{shard.solve()}"]
    expect sheet.colors_for(shard.solve()) == [solved.fill]
    expect shard.holds_its_ink() and solved.holds_its_ink()
  }
}
