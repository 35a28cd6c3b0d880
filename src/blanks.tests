// Finds the closed shapes on a printed sheet as a child sees them, with its lines at their printed
// width. Like printout, it uses none of the program's own geometry.
import ./printout { Printout, Spot, sides, surround }

// The page is looked at in dots that are a tenth of a millimeter apart.
const pitch = 10.0

// A tip that's half a millimeter wide may pass this far from the nearest dot.
const slack = 7.1

// The blank paper around a dot, which is enough for that tip, or for a 2 mm square at some angle.
const tip_radius = 25.0 - slack
const square_radius = 100.0

// For each dot in the frame, row by row, how far it is to the nearest ink.
type Blanks { corner: Spot, columns: Int, rows: Int, to_ink: List<F32> }

fn Blanks.new(sheet: Printout) -> Blanks {
  [left, top, width, height] = sheet.frame else panic("the sheet has a frame")
  (columns, rows) = (dot(width) + 1, dot(height) + 1)
  var blanks = Blanks {
    corner: (left, top),
    columns,
    rows,
    to_ink: List.filled(columns * rows, F32(square_radius)),
  }

  (right, bottom) = (left + width, top + height)
  for (a, b) in sides([[(left, top), (right, top), (right, bottom), (left, bottom)]]) {
    blanks.draw(a, b, sheet.frame_stroke)
  }

  for shard in sheet.shards {
    for (a, b) in sides(shard.rings) {
      if a < b { blanks.draw(a, b, shard.stroke) }
    }
  }

  blanks
}

fn dot(length: F64) -> Int { (length / pitch).floor().to_int() else panic("it's finite") }

fn Blanks.spot(self, index: Int) -> Spot {
  (@corner.0 + pitch * F64(index % @columns), @corner.1 + pitch * F64(index / @columns))
}

fn Blanks.draw(edit self, a: Spot, b: Spot, stroke: F64) {
  (dx, dy) = (b.0 - a.0, b.1 - a.1)
  squared = dx * dx + dy * dy
  if squared > 600.0 * 600.0 {
    middle = (a.0 + dx / 2.0, a.1 + dy / 2.0)
    @draw(a, middle, stroke)
    @draw(middle, b, stroke)
    return
  }

  (x, y, reach) = (a.0 - @corner.0, a.1 - @corner.1, square_radius + stroke)
  (left, right) = (dot(x + min(dx, 0.0) - reach), dot(x + max(dx, 0.0) + reach))
  (top, bottom) = (dot(y + min(dy, 0.0) - reach), dot(y + max(dy, 0.0) + reach))
  for row in max(top, 0)..min(bottom + 1, @rows) {
    for column in max(left, 0)..min(right + 1, @columns) {
      (across, down) = (pitch * F64(column) - x, pitch * F64(row) - y)
      part = ((across * dx + down * dy) / squared).clamp(0.0, 1.0)
      distance = ((across - part * dx).powi(2) + (down - part * dy).powi(2)).sqrt()
      edit least = @to_ink[row * @columns + column]
      least = min(least, F32(distance - stroke / 2.0))
    }
  }
}

// Inks every dot that the tip can reach from this one. The frame's ink keeps it on the page.
fn Blanks.color_from(edit self, start: Int) {
  var waiting: List<Int> = [start]
  while waiting.pop() is some(index) {
    for middle in [index - @columns, index, index + @columns] {
      for next in middle - 1..=middle + 1 {
        if @to_ink[next] < F32(tip_radius) { continue }
        @to_ink[next] = 0.0
        waiting.push(next)
      }
    }
  }
}

// Colors in from each problem, and expects to meet no other, and to leave no room for a 2 mm square
// outside the filled shards.
pub fn expect_one_problem_per_shape(sheet: Printout) {
  var blanks = Blanks(sheet)
  for shard in sheet.shards.filter(each => not each.words.is_empty()) {
    (low, high) = shard.ink_box()
    (x, y) = ((low.0 + high.0) / 2.0 - blanks.corner.0, (low.1 + high.1) / 2.0 - blanks.corner.1)
    start = dot(y) * blanks.columns + dot(x)
    expect blanks.to_ink[start] >= F32(square_radius)
    blanks.color_from(start)
  }

  filled = sheet.shards.filter(shard => shard.fill != "none")
  var empty_shapes = List<Spot>()
  for index in 0..blanks.to_ink.size {
    if blanks.to_ink[index] < F32(square_radius) { continue }
    spot = blanks.spot(index)
    if not filled.any(shard => surround(shard.rings, spot)) { empty_shapes.push(spot) }
    blanks.color_from(index)
  }

  expect empty_shapes == []
}
