import ./problems { Operation }

fn Focus.takes(self, left: Int, operation: Operation, right: Int) -> Bool {
  @problem(Kind { operation, limit: operation.max_limit }, left, right) is not none
}

test "a table is on either side of a multiplication, and is what a division divides by" {
  sevens = Focus { tables: [7] }
  expect sevens.takes(7, :multiply, 8) and sevens.takes(8, :multiply, 7)
  expect not sevens.takes(14, :multiply, 2)
  expect sevens.takes(56, :divide, 7)
  expect not sevens.takes(56, :divide, 8) and not sevens.takes(7, :divide, 1)
  expect sevens.takes(3, each(Operation.add, :subtract), 2)
}

test "a problem regroups if any of its columns does" {
  (left, operation, right, regroups) = each(
    (7, Operation.add, 3, true),
    (7, Operation.add, 2, false),
    (172, Operation.add, 31, true),
    (5000, Operation.add, 5000, true),
    (4999, Operation.add, 5000, false),
    (10, Operation.subtract, 3, true),
    (13, Operation.subtract, 3, false),
    (919, Operation.subtract, 21, true),
    (10_000, Operation.subtract, 1000, true),
  )
  expect Focus { regroup: :always }.takes(left, operation, right) == regroups
  expect Focus { regroup: :never }.takes(left, operation, right) != regroups
}

test "regrouping leaves multiplications and divisions alone" {
  expect Focus { regroup: each(Regroup.all) }.takes(18, each(Operation.multiply, :divide), 9)
}

test "the smallest number is for both sides of the sign, and for a division's answer" {
  twos = Focus { smallest: 2 }
  expect not twos.takes(7, each(Operation.all), 1)
  expect not twos.takes(1, :multiply, 7) and not twos.takes(7, :divide, 7)
  expect twos.takes(3, :subtract, 2) and twos.takes(4, :divide, 2)
}

test "tables are read singly or as ranges, in any order" {
  expect parse_tables("2,5,7-9") == [2, 5, 7, 8, 9]
  expect parse_tables("100, 4-5,5,1-1") == [1, 4, 5, 100]
}

test "a malformed list of tables is refused" {
  word = each("", "0", "101", "9-6", "0-3", "99-101", "7-", "-7", "+7", "1-2-3", "x", "2 3", "1.5")
  expect parse_tables("2,{word}") fails BadTable { word }
}
