// The small languages inside an SVG file's attributes.
import scan { Scanner }
import vectors { vec2 }
import ./picture { Spot }

const digits = ascii_set("0123456789")
const separators = ascii_set(", \t\r\n")

pub data Unreadable { reason: Text }

// An affine map, given by where it takes the two unit vectors and the origin.
pub type Transform { x_axis: Spot, y_axis: Spot, origin: Spot }

pub fn Transform.scale(x: F64, y: F64) -> Transform { matrix(x, 0.0, 0.0, y, 0.0, 0.0) }
pub fn Transform.shift(x: F64, y: F64) -> Transform { matrix(1.0, 0.0, 0.0, 1.0, x, y) }

fn matrix(a: F64, b: F64, c: F64, d: F64, e: F64, f: F64) -> Transform {
  Transform { x_axis: vec2(a, b), y_axis: vec2(c, d), origin: vec2(e, f) }
}

pub fn Transform.apply(self, spot: Spot) -> Spot { @origin + @stretch(spot) }

fn Transform.stretch(self, spot: Spot) -> Spot { @x_axis * spot.x + @y_axis * spot.y }

pub fn Transform.after(self, first: Transform) -> Transform {
  Transform {
    x_axis: @stretch(first.x_axis),
    y_axis: @stretch(first.y_axis),
    origin: @apply(first.origin),
  }
}

pub fn number(text: Str) -> F64 {
  if text.to_float() is some(value) and vectors.is_finite(value) { return value }
  fail Unreadable { reason: "\"{text}\" isn't a plain number" }
}

pub fn numbers(text: Str) -> List<F64> {
  var input = scan.new(text), found = List<F64>()
  while has_more(edit input) { found.push(eat_number(edit input)) }
  found
}

pub fn points(text: Str) -> List<Spot> {
  var input = scan.new(text), found = List<Spot>()
  while has_more(edit input) { found.push(eat_spot(edit input)) }
  found
}

fn has_more(edit input: Scanner) -> Bool {
  input.skip_while(separators)
  not input.is_at_end()
}

fn eat_spot(edit input: Scanner) -> Spot {
  x = eat_number(edit input)
  vec2(x, eat_number(edit input))
}

// Numbers need no separator where the next can't be part of the last, as in "1-2.5.5".
fn eat_number(edit input: Scanner) -> F64 {
  input.skip_while(separators)
  start = input.offset()
  eat_integer(edit input)
  if input.eat(".") { input.skip_while(digits) }
  if input.eat("e") or input.eat("E") { eat_integer(edit input) }
  if input.offset() == start { fail Unreadable { reason: "a number is missing" } }

  number(input.text_since(start))
}

fn eat_integer(edit input: Scanner) {
  _ = input.eat("-") or input.eat("+")
  input.skip_while(digits)
}
