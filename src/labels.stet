// Decides how large a problem is written in a shard, and where.
import ./geometry { Point, Rect, Region }
import ./problems { Operands, Problem }
import ./room
import ./outlines

// From about 12 points down to about 9, which a young child can still read.
type FontSize = Int where 320 <= it <= 440
const font_sizes: [FontSize; 4] = [440, 400, 360, 320]

// These lengths are in hundredths of the font's size. Text is squeezed or spread to these widths,
// whatever font the printer has.
pub const glyph_width = 58
pub const space_width = 22
pub const digit_height = 74
const margin = 22

// A problem is written on one line, or with one number above the other and a rule below them.
pub table Layout | height: Int {
  row            | digit_height
  column         | 192
}

table digit_count(number: Int) -> Int {
  ..=9        => 1
  10..=99     => 2
  100..=999   => 3
  1000..=9999 => 4
  else        => 5
}

pub fn number_width(number: Int) -> Int { digit_count(number) * glyph_width }

fn Layout.width(self, left: Int, right: Int) -> Int {
  match self {
    :row => number_width(left) + glyph_width + 2 * space_width + number_width(right)
    :column => max(number_width(left), number_width(right)) + glyph_width + space_width
  }
}

// In shards much smaller than this, few labels would fit.
pub fn least_usual_area(largest: Operands) -> F64 {
  smallest = Setting {
    center: Point { x: 0, y: 0 },
    layout: :row,
    font_size: font_sizes[font_sizes.size - 1],
  }

  box = smallest.box(largest.left, largest.right)
  F64(4 * box.width() * box.height())
}

// How a problem is set in its shard.
pub data Setting { center: Point, layout: Layout, font_size: FontSize }

// The space that a problem with these numbers takes, with its margin.
pub fn Setting.box(self, left: Int, right: Int) -> Rect {
  Rect.around(
    @center,
    @scaled(@layout.width(left, right) / 2 + margin),
    @scaled(@layout.height / 2 + margin),
  )
}

pub fn Setting.scaled(self, hundredths: Int) -> Int { hundredths * @font_size / 100 }

// Returns a setting at which any problem within `largest` fits in the region, or none if no room is
// found. The largest print wins, and then a row.
pub fn find_setting(region: Region, largest: Operands) -> Setting? {
  claim if result is some(setting) {
    outlines.is_inside(setting.box(largest.left, largest.right), region)
  }

  var best: Setting? = none
  for layout in Layout.all {
    width = layout.width(largest.left, largest.right)

    // A label looks best with even space around it, so only a tight one is fitted to its own shape.
    for aspect in [1.3, F64(width + 2 * margin) / F64(layout.height + 2 * margin)] {
      center = room.roomiest(region, aspect) else continue
      for font_size in font_sizes {
        if best is some(found) and found.font_size >= font_size { break }
        setting = Setting { center, layout, font_size }
        if outlines.fits(setting.box(largest.left, largest.right), region) { best = setting }
      }

      if best?.font_size == font_sizes[0] { return best }
    }
  }

  best
}

pub data Label { problem: Problem, setting: Setting }

// In hundredths of the font's size, with no margin.
pub fn Label.width(self) -> Int { @setting.layout.width(@problem.left, @problem.right) }

pub fn Label.box(self) -> Rect { @setting.box(@problem.left, @problem.right) }

// A problem with smaller numbers fits wherever one with the largest does.
pub proof fn shorter_fits(label: Label, largest: Operands, region: Region) {
  require largest.cover(label.problem)
  require outlines.is_inside(label.setting.box(largest.left, largest.right), region)
  claim outlines.is_inside(label.box(), region)
}
