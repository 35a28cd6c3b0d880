// The box of crayons that a sheet may ask for, and which of them the class has.
import colors

// A color's spread is the largest of its red, green and blue values, less the smallest.
const max_gray_spread = 16
const min_strong_spread = 80

// `wax` is how the crayon looks on paper.
pub table Crayon | title: Str    | wax: u32 {
  red            | "red"         | 0xe5262b
  dark_red       | "dark red"    | 0x8f1420
  orange         | "orange"      | 0xff8c1a
  yellow         | "yellow"      | 0xffe330
  light_green    | "light green" | 0x9be06a
  green          | "green"       | 0x229c3a
  dark_green     | "dark green"  | 0x0f5c28
  turquoise      | "turquoise"   | 0x25c4bc
  light_blue     | "light blue"  | 0x9bd4f5
  blue           | "blue"        | 0x2060e0
  dark_blue      | "dark blue"   | 0x14207d
  purple         | "purple"      | 0x7d2ca0
  lavender       | "lavender"    | 0xc5a3e8
  magenta        | "magenta"     | 0xe52cb0
  pink           | "pink"        | 0xffa3c4
  peach          | "peach"       | 0xffd3ad
  tan            | "tan"         | 0xd2aa73
  brown          | "brown"       | 0x86502a
  gray           | "gray"        | 0x969696
  black          | "black"       | 0x222222
  white          | "white"       | 0xffffff
}

pub fn Crayon.color(self) -> colors.Color {
  colors.rgb(u8.wrap(@wax >> 16), u8.wrap(@wax >> 8), u8.wrap(@wax))
}

// The legend says "leave white", since that's bare paper.
pub fn Crayon.caption(self) -> Str {
  if self == :white { "leave white" } else { @title }
}

fn Crayon.is_called(self, name: Str) -> Bool {
  lower = name.lower_ascii()
  lower == @title or lower == @title.replace(" ", "") or lower == @caption()
}

// The classroom's crayons.
pub data Tub { missing: List<Crayon> = [] }

// White is bare paper, so no class lacks it.
pub fn Tub.has(self, crayon: Crayon) -> Bool { crayon == :white or not @missing.has(crayon) }

pub spec fn Tub.lacks(self, crayon: Crayon) -> Bool { @missing.has(crayon) and crayon != :white }

spec fn Tub.lacks_every_color(self) -> Bool {
  every crayon: Crayon { crayon is :black | :gray | :white or @lacks(crayon) }
}

pub data UnknownCrayon { name: Text }

pub fn UnknownCrayon.message(self) -> Text {
  titles = Crayon.all.map(crayon => crayon.title).sorted().join(", ")
  "\"{@name}\" isn't one of the crayons, which are {titles}"
}

// Reads lists of the missing crayons, such as "peach,dark green".
pub fn Tub.without(lists: [Text]) -> Tub {
  var tub = Tub {}
  for list in lists {
    for word in list.split(',') {
      name = word.trim()
      missing = Crayon.all.first_where(crayon => crayon.is_called(name))
        else fail UnknownCrayon { name }
      tub.missing.push_unique(missing)
    }
  }

  tub
}

// One of a picture's colors, and the crayon that stands for it.
pub type Paint { pub readonly color: colors.Color, pub readonly crayon: Crayon }
  // A gray is never given a color, and a strong color never loses its own.
  claim if is_gray(@color) { @crayon is :black | :gray | :white }
  claim if is_strong(@color) { @crayon is not :black | :gray | :white }

spec fn is_gray(color: colors.Color) -> Bool { not has_channels_apart(color, 17) }
spec fn is_strong(color: colors.Color) -> Bool { has_channels_apart(color, 80) }

// Two of the color's red, green and blue values differ by `gap` or more.
spec fn has_channels_apart(color: colors.Color, gap: Int) -> Bool {
  (red, green, blue) = (Int(color.red()), Int(color.green()), Int(color.blue()))
  (red - green).abs() >= gap or (green - blue).abs() >= gap or (blue - red).abs() >= gap
}

// Returns none if the text isn't a CSS color.
pub fn Paint.from_css(text: Str) -> Paint? {
  claim result?.color == colors.parse(text)
  claim if result is some(paint) and is_gray(paint.color) {
    total = Int(paint.color.red()) + paint.color.green() + paint.color.blue()
    (paint.crayon == :black) == (total < 3 * 80) and (paint.crayon == :white) == (total >= 3 * 224)
  }

  color = try colors.parse(text)
  choices = crayons_for(color)

  // A name is taken at its word, since CSS's "brown", for one, is nearer to a red crayon.
  name = text.lower_ascii()
  named = choices.first_where(crayon => crayon.title.replace(" ", "") == name)
  Paint { color, crayon: named else nearest(color, choices) }
}

pub const black_paint = Paint { color: colors.rgb(0, 0, 0), crayon: :black }

// The nearest crayon to a pale one is often of another hue, such as green for the sky.
table first_choice(missing: Crayon) -> Crayon? {
  :light_blue or :turquoise => :blue
  :light_green              => :green
  :lavender                 => :purple
  :pink                     => :red
  :peach                    => :orange
  :tan                      => :brown
  else                      => none
}

// Swaps a missing crayon for one in the tub that suits the color: its first choice, or else the
// nearest. If none suits, it stays.
pub fn Paint.with_stand_in(self, tub: Tub) -> Paint {
  claim result.color == @color
  claim if not tub.lacks(@crayon) { result.crayon == @crayon }
  claim tub.lacks(result.crayon) == (is_strong(@color) and tub.lacks_every_color())

  if tub.has(@crayon) { return self }

  choices = Crayon.all.filter(crayon => tub.has(crayon) and crayon.suits(@color))
  if choices.is_empty() { return self }

  first = choices.first_where(crayon => crayon == first_choice(@crayon))
  Paint { color: @color, crayon: first else nearest(@color, choices) }
}

// Returns the crayons that the color may get when none is missing.
fn crayons_for(color: colors.Color) -> List<Crayon> {
  if spread_of(color) <= max_gray_spread {
    return [shade_of_gray((Int(color.red()) + color.green() + color.blue()) / 3)]
  }

  Crayon.all.filter(crayon => crayon.suits(color))
}

// Nearness alone would mix up grays and colors, since a pale blue crayon is nearer to a pale gray
// than the gray crayon is.
fn Crayon.suits(self, color: colors.Color) -> Bool {
  spread = spread_of(color)
  if self is :black | :gray | :white {
    spread < min_strong_spread
  } else {
    spread > max_gray_spread
  }
}

fn spread_of(color: colors.Color) -> Int {
  (red, green, blue) = (Int(color.red()), Int(color.green()), Int(color.blue()))
  max(red, max(green, blue)) - min(red, min(green, blue))
}

table shade_of_gray(average: Int) -> Crayon {
  0..=79   => :black
  80..=223 => :gray
  else     => :white
}

fn nearest(color: colors.Color, choices: [Crayon]) -> Crayon {
  choices.min_by(crayon => difference(crayon.color(), color)) else panic("every color has a crayon")
}

// Lightness counts for less than hue, since a child can press harder or more softly.
fn difference(first: colors.Color, second: colors.Color) -> F64 {
  (l1, a1, b1) = first.to_oklab()
  (l2, a2, b2) = second.to_oklab()
  0.25 * (l1 - l2).powi(2) + (a1 - a2).powi(2) + (b1 - b2).powi(2)
}
