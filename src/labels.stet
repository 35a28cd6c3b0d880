// Decides how large a problem is written in a shard, and where.
import ./geometry { Point, Rect, Region }
import ./outlines { Reach }
import ./problems { Operands, Problem }
import ./room

// From about 12 points down to about 9, which a young child can still read.
type FontSize = Int where 320 <= it <= 440
const smallest_font_size: FontSize = 320
const font_sizes: [FontSize; 4] = [440, 400, 360, smallest_font_size]

// These lengths are in hundredths of the font's size. Text is squeezed or spread to these widths,
// whatever font the printer has.
pub const glyph_width = 58
pub const space_width = 22
pub const digit_height = 74
const margin = 22

// A problem is written on one line, or with one number above the other and a rule below them.
pub table Layout | height: Int {
  row            | digit_height
  column         | 192
}

table digit_count(number: Int) -> Int {
  ..=9        => 1
  10..=99     => 2
  100..=999   => 3
  1000..=9999 => 4
  else        => 5
}

pub fn number_width(number: Int) -> Int { digit_count(number) * glyph_width }

fn Layout.width(self, left: Int, right: Int) -> Int {
  match self {
    :row => number_width(left) + glyph_width + 2 * space_width + number_width(right)
    :column => max(number_width(left), number_width(right)) + glyph_width + space_width
  }
}

// In shards much smaller than this, few labels would fit.
pub fn least_usual_area(largest: Operands) -> F64 {
  smallest = Setting { center: Point { x: 0, y: 0 }, layout: :row, font_size: smallest_font_size }

  box = smallest.box(largest.left, largest.right)
  F64(4 * box.width() * box.height())
}

// How a problem is set in its shard.
pub data Setting { center: Point, layout: Layout, font_size: FontSize }

// The space that a problem with these numbers takes, with its margin.
pub fn Setting.box(self, left: Int, right: Int) -> Rect {
  (across, down) = @layout.reach(@font_size, left, right)
  Rect.around(@center, across, down)
}

fn Layout.reach(self, font_size: FontSize, left: Int, right: Int) -> (Reach, Reach) {
  ((@width(left, right) / 2 + margin) * font_size / 100, (@height / 2 + margin) * font_size / 100)
}

pub fn Setting.scaled(self, hundredths: Int) -> Int { hundredths * @font_size / 100 }

// There's no place, layout or size of print at which a problem with these numbers fits.
pub spec fn lacks_room(region: Region, largest: Operands) -> Bool {
  every setting: Setting {
    not outlines.is_inside(setting.box(largest.left, largest.right), region)
  }
}

// Returns a setting at which any problem within `largest` fits in the region, if there is one.
pub fn find_setting(region: Region, largest: Operands) -> Setting? {
  claim match result {
    some(setting) => outlines.is_inside(setting.box(largest.left, largest.right), region)
    none => lacks_room(region, largest)
  }

  roomy_setting(region, largest)
    else tight_setting(region, largest, :row)
    else tight_setting(region, largest, :column)
}

fn tight_setting(region: Region, largest: Operands, layout: Layout) -> Setting? {
  claim match result {
    some(setting) => outlines.is_inside(setting.box(largest.left, largest.right), region)
    none => every setting: Setting {
      if setting.layout == layout {
        not outlines.is_inside(setting.box(largest.left, largest.right), region)
      }
    }
  }

  (across, down) = layout.reach(smallest_font_size, largest.left, largest.right)
  prove every setting: Setting {
    if setting.layout == layout
        and outlines.is_inside(setting.box(largest.left, largest.right), region) {
      outlines.is_inside(Rect.around(setting.center, across, down), region)
    }
  } by {
    smallest_print_fits(setting, largest, region)
  }

  center = try outlines.find_place(region, [], across, down)
  Setting { center, layout, font_size: smallest_font_size }
}

// Only tries the places that look roomiest, so it may miss a tight one. The largest print wins, and
// then a row.
pub fn roomy_setting(region: Region, largest: Operands) -> Setting? {
  claim if result is some(setting) {
    outlines.is_inside(setting.box(largest.left, largest.right), region)
  }

  var best: Setting? = none
  for layout in Layout.all {
    width = layout.width(largest.left, largest.right)

    // A label looks best with even space around it, so only a tight one is fitted to its own shape.
    for aspect in [1.3, F64(width + 2 * margin) / F64(layout.height + 2 * margin)] {
      center = room.roomiest(region, aspect) else continue
      for font_size in font_sizes {
        if best is some(found) and found.font_size >= font_size { break }
        setting = Setting { center, layout, font_size }
        if outlines.fits(setting.box(largest.left, largest.right), region) { best = setting }
      }

      if best?.font_size == font_sizes[0] { return best }
    }
  }

  best
}

pub data Label { problem: Problem, setting: Setting }

// In hundredths of the font's size, with no margin.
pub fn Label.width(self) -> Int { @setting.layout.width(@problem.left, @problem.right) }

pub fn Label.box(self) -> Rect { @setting.box(@problem.left, @problem.right) }

// A problem with smaller numbers fits wherever one with the largest does.
pub proof fn shorter_fits(label: Label, largest: Operands, region: Region) {
  require largest.cover(label.problem)
  require outlines.is_inside(label.setting.box(largest.left, largest.right), region)
  claim outlines.is_inside(label.box(), region)
}

proof fn smallest_print_fits(setting: Setting, largest: Operands, region: Region) {
  require outlines.is_inside(setting.box(largest.left, largest.right), region)
  claim outlines.is_inside(
    Setting { ..setting, font_size: smallest_font_size }.box(largest.left, largest.right),
    region,
  )

  smallest = Setting { ..setting, font_size: smallest_font_size }
  outlines.smaller_fits(
    smallest.box(largest.left, largest.right),
    setting.box(largest.left, largest.right),
    region,
  )
}
