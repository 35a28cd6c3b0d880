fn all_drawn(kind: Str) -> List<Text> {
  var rng = random.new(1), seen = Set<Text>()
  for _ in 0..200 {
    problem = parse_kind(kind).draw(edit rng)
    seen.add("{problem.text()} = {problem.answer}")
  }

  seen.keys().sorted()
}

test "a small kind gives each of its problems, and no others" {
  expect all_drawn("add:3") == ["1 + 1 = 2", "1 + 2 = 3", "2 + 1 = 3"]
  expect all_drawn("subtract:3") == ["2 − 1 = 1", "3 − 1 = 2", "3 − 2 = 1"]
  expect all_drawn("multiply:2") == ["1 × 1 = 1", "1 × 2 = 2", "2 × 1 = 2", "2 × 2 = 4"]
  expect all_drawn("divide:2") == ["1 ÷ 1 = 1", "2 ÷ 1 = 2", "2 ÷ 2 = 1", "4 ÷ 2 = 2"]
}

test "any kind can be drawn from" (kind: Kind, seed: Int) {
  var rng = random.new(seed)
  expect kind.draw(edit rng).operation == kind.operation
}

test "kinds are read with their limits" {
  expect parse_kinds("add:100, divide,add:100")
    == [Kind { operation: :add, limit: 100 }, Kind { operation: :divide, limit: 10 }]
  expect parse_kinds("") fails :unknown("")
  expect parse_kinds("add,roots") fails :unknown("roots")
  expect parse_kinds(each("add:", "add:1", "add:10001", "add:x")) fails :bad_limit(:add)
  expect parse_kinds("multiply:101") fails :bad_limit(:multiply)
}
