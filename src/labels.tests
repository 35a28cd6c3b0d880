import ./problems
import ./sketch { rectangle }

fn setting_in(width: Int, height: Int, kinds: Str = "add:20") -> (Layout, Int)? {
  largest = problems.largest_operands(problems.parse_kinds(kinds))
  setting = try find_setting(Region { edges: rectangle(0, 0, width, height) }, largest)
  (setting.layout, setting.font_size)
}

test setting_in {
  3000, 3000 => (:row, 440)
  1400, 500  => (:row, 360)
  800, 3000  => (:column, 320)
  1400, 1400 => (:column, 440)
  700, 3000  => none
  9000, 350  => none
}

test "longer numbers need more room" {
  expect setting_in(1000, 400, "add:10") == (:row, 320)
  expect setting_in(1000, 400, "add:10,divide") is none
}
