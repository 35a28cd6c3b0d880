import random
import ./problems
import ./workbook

// The kinds are written as for --problems.
pub fn choose(kinds: Str, focus: Focus = Focus {}) -> Choices {
  Choices(problems.parse_kinds(kinds), focus)
}

test "a problem or an answer that two kinds allow counts once" {
  choices = choose("multiply:12,multiply:5,divide", Focus { tables: [4, 5, 12], smallest: 2 })
  expect (choices.problem_count(), choices.answer_count()) == (75, 34)
}

test "an option needs a kind that it's for" {
  expect choose("add,subtract", Focus { tables: [7] }) fails :unused_tables
  expect choose("multiply,divide", Focus { regroup: :never }) fails :unused_regroup
}

test "choices are refused just when an option, a table or a kind has no problems" (seed: Int) {
  var rng = random.new(seed)
  (kinds, focus) = (workbook.random_kinds(edit rng), workbook.random_focus(edit rng))
  is_usable = kinds.all(kind => workbook.all_allowed(kind, focus).size > 0)
    and (focus.regroup is none or kinds.any(kind => kind.operation is :add | :subtract))
    and focus.tables.all(table => kinds.any(kind => {
      kind.operation is :multiply | :divide
        and workbook.all_allowed(kind, Focus { ..focus, tables: [table] }).size > 0
    }))

  if is_usable {
    expect Choices(kinds, focus) succeeds
  } else {
    expect Choices(kinds, focus) fails _
  }
}

test "the counts are those of a plain list of the problems" (seed: Int) {
  var rng = random.new(seed)
  choices = workbook.random_choices(edit rng)
  listed = workbook.all_chosen(choices)
  expect choices.problem_count() == listed.size
  expect choices.answer_count() == Set.of(listed.map(sum => sum.answer)).size
}

// Larger numbers than these would have shards come filled that have room.
test "the room that's asked for is for the largest numbers that can come up" {
  kinds =
    problems.parse_kinds(each("add:10", "subtract:10", "multiply:4", "divide:4", "add:10,divide:4"))
  var rng = random.new(1), drawn = List<Problem>()
  for i in 0..1000 { drawn.push(kinds[i % kinds.size].draw(edit rng)) }

  largest = Choices(kinds).largest_operands()
  expect drawn.map(problem => Int(problem.left)).max() == largest.left
  expect drawn.map(problem => Int(problem.right)).max() == largest.right
}

test "narrower choices only ask for room for the numbers that are left" (seed: Int) {
  var rng = random.new(seed)
  choices = workbook.random_choices(edit rng)
  (listed, largest) = (workbook.all_chosen(choices), choices.largest_operands())
  expect listed.map(sum => sum.left).max() == largest.left
  expect listed.map(sum => sum.right).max() == largest.right
}

test "a sheet only misses a fact if it has problems enough for them all" {
  nines = choose("multiply", Focus { tables: [9], smallest: 9 })
  (factors, misses) =
    each(([(9, 9), (9, 10)], false), ([(10, 9), (9, 9)], false), ([(10, 9), (9, 10)], true))
  dealt = factors.filter_map(((left, right)) => nines.kinds[0].problem(left, right))
  expect nines.misses_a_fact(dealt) == misses
  expect not nines.misses_a_fact(dealt[..1])
}
