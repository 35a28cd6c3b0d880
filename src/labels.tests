import ./choices { choose }
import ./sketch { at, rectangle }

fn setting_in(width: Int, height: Int, kinds: Str = "add:20") -> (Layout, Int)? {
  largest = choose(kinds).largest_operands()
  setting = try find_setting(Region { edges: rectangle(0, 0, width, height) }, largest)
  (setting.layout, setting.font_size)
}

test setting_in {
  3000, 3000 => (:row, 440)
  1400, 500  => (:row, 360)
  800, 3000  => (:column, 320)
  1400, 1400 => (:column, 440)
  700, 3000  => none
  9000, 350  => none
}

test "longer numbers need more room" {
  expect setting_in(1000, 400, "add:10") == (:row, 320)
  expect setting_in(1000, 400, "add:10,divide") is none
}

// The corridor is a hair too low for a label, but has all the points that look roomiest.
fn corridor_with_pocket(pocket_width: Int) -> Region {
  (left, right) = (9000, 9000 + pocket_width)
  corners = [at(0, 0), at(left, 0), at(left, -10), at(right, -10), at(right, 370), at(0, 370)]
  Region { edges: geometry.ring_through(corners) }
}

test "a shard has room if a label only just fits in one corner of it" {
  largest = choose("add:20").largest_operands()
  expect roomy_setting(corridor_with_pocket(1210), largest) is none
  expect find_setting(corridor_with_pocket(1210), largest)?.center.x == 9605
  expect find_setting(corridor_with_pocket(1209), largest) is none
}
