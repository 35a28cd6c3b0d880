// The small languages inside an SVG file's attributes.
import scan { Scanner }
import vectors { vec2 }
import ./picture { Spot }

const digits = ascii_set("0123456789")
const separators = ascii_set(", \t\r\n")

pub data Unreadable { reason: Text }

// An affine map, given by where it takes the two unit vectors and the origin.
pub type Transform { x_axis: Spot, y_axis: Spot, origin: Spot }

pub fn Transform.scale(x: F64, y: F64) -> Transform { matrix(x, 0.0, 0.0, y, 0.0, 0.0) }
pub fn Transform.shift(x: F64, y: F64) -> Transform { matrix(1.0, 0.0, 0.0, 1.0, x, y) }

fn matrix(a: F64, b: F64, c: F64, d: F64, e: F64, f: F64) -> Transform {
  Transform { x_axis: vec2(a, b), y_axis: vec2(c, d), origin: vec2(e, f) }
}

pub fn Transform.apply(self, spot: Spot) -> Spot { @origin + @stretch(spot) }

fn Transform.stretch(self, spot: Spot) -> Spot { @x_axis * spot.x + @y_axis * spot.y }

pub fn Transform.after(self, first: Transform) -> Transform {
  Transform {
    x_axis: @stretch(first.x_axis),
    y_axis: @stretch(first.y_axis),
    origin: @apply(first.origin),
  }
}

// Reads a list such as "translate(5 5) rotate(30)", whose last item is applied first.
pub fn transform(text: Str) -> Transform {
  var input = scan.new(text), all = Transform.scale(1.0, 1.0)
  while has_more(edit input) {
    start = input.offset()
    name = input.eat_until('(').trim()
    _ = input.eat("(")
    arguments = input.eat_until(')')
    is_closed = input.eat(")")
    step = (if is_closed { named_transform(name, numbers(arguments)) } else { none })
      else fail Unreadable { reason: "\"{input.text_since(start)}\" isn't a transform" }
    all = all.after(step)
  }

  all
}

fn named_transform(name: Str, arguments: [F64]) -> Transform? {
  match (name, arguments) {
    ("matrix", [a, b, c, d, e, f]) => matrix(a, b, c, d, e, f)
    ("translate", [x]) => Transform.shift(x, 0.0)
    ("translate", [x, y]) => Transform.shift(x, y)
    ("scale", [both]) => Transform.scale(both, both)
    ("scale", [x, y]) => Transform.scale(x, y)
    ("rotate", [degrees]) => rotation(degrees)
    ("rotate", [degrees, x, y]) =>
      Transform.shift(x, y).after(rotation(degrees)).after(Transform.shift(-x, -y))
    ("skewX", [degrees]) => matrix(1.0, 0.0, degrees.to_radians().tan(), 1.0, 0.0, 0.0)
    ("skewY", [degrees]) => matrix(1.0, degrees.to_radians().tan(), 0.0, 1.0, 0.0, 0.0)
    else => none
  }
}

fn rotation(degrees: F64) -> Transform {
  (sin, cos) = (degrees.to_radians().sin(), degrees.to_radians().cos())
  matrix(cos, sin, -sin, cos, 0.0, 0.0)
}

// Returns the polygons of a path that's made of straight lines.
pub fn path(text: Str) -> List<List<Spot>> {
  var input = scan.new(text), polygons = List<List<Spot>>(), corners = List<Spot>()
  var pen = vec2(0.0, 0.0), repeated: u8? = none
  while has_more(edit input) {
    letter = eat_letter(edit input)
      else repeated
      else fail Unreadable { reason: "a path's command is missing" }
    base = if letter is 'a'..='z' { pen } else { vec2(0.0, 0.0) }
    pen = match letter.lower_ascii() {
      'm' | 'l' => base + eat_spot(edit input)
      'h' => vec2(base.x + eat_number(edit input), pen.y)
      'v' => vec2(pen.x, base.y + eat_number(edit input))
      'z' => corners.first() else pen
      else => fail Unreadable {
        reason: "a path may only have straight lines (M, L, H, V and Z), and not {Char(letter)}",
      }
    }

    if letter.lower_ascii() is 'm' | 'z' { polygons.push(replace(edit corners, [])) }
    corners.push(pen)

    // More numbers repeat the command, except that those after a move draw lines.
    repeated = match letter {
      'M' => 'L'
      'm' => 'l'
      'Z' | 'z' => none
      else => letter
    }
  }

  polygons.push(corners)
  polygons.filter(polygon => polygon.size >= 3)
}

fn eat_letter(edit input: Scanner) -> u8? {
  letter = try input.peek_byte()
  if not letter.is_letter() { return none }

  _ = input.next()
  letter
}

pub fn number(text: Str) -> F64 {
  if text.to_float() is some(value) and vectors.is_finite(value) { return value }
  fail Unreadable { reason: "\"{text}\" isn't a plain number" }
}

pub fn numbers(text: Str) -> List<F64> {
  var input = scan.new(text), found = List<F64>()
  while has_more(edit input) { found.push(eat_number(edit input)) }
  found
}

pub fn points(text: Str) -> List<Spot> {
  var input = scan.new(text), found = List<Spot>()
  while has_more(edit input) { found.push(eat_spot(edit input)) }
  found
}

fn has_more(edit input: Scanner) -> Bool {
  input.skip_while(separators)
  not input.is_at_end()
}

fn eat_spot(edit input: Scanner) -> Spot {
  x = eat_number(edit input)
  vec2(x, eat_number(edit input))
}

// Numbers need no separator where the next can't be part of the last, as in "1-2.5.5".
fn eat_number(edit input: Scanner) -> F64 {
  input.skip_while(separators)
  start = input.offset()
  eat_integer(edit input)
  if input.eat(".") { input.skip_while(digits) }
  if input.eat("e") or input.eat("E") { eat_integer(edit input) }
  if input.offset() == start { fail Unreadable { reason: "a number is missing" } }

  number(input.text_since(start))
}

fn eat_integer(edit input: Scanner) {
  _ = input.eat("-") or input.eat("+")
  input.skip_while(digits)
}

// Returns a style's last value for the property, or its last that's marked important.
pub fn style_value(text: Str, name: Str) -> Text? {
  style = without_comments(text)
  var plain: Str? = none, important: Str? = none
  for declaration in style.split(';') {
    (key, some(rest)) = declaration.cut(':') else continue
    if key.trim().lower_ascii().trim_prefix("-webkit-") != name { continue }

    (value, mark) = rest.cut('!')
    if mark is none { plain = value }
    if mark?.trim().lower_ascii() == "important" { important = value }
  }

  (try (important else plain)).trim()
}

// As in CSS, a comment counts as a space, and one that's left open runs to the end.
fn without_comments(style: Str) -> Text {
  var kept = "", rest = style
  while rest.cut_text("/*") is (before, some(comment)) {
    kept.add("{before} ")
    rest = comment.cut_text("*/").1 else ""
  }

  kept + rest
}
