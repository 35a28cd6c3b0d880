import random
import ./problems
import ./workbook

fn choose(kinds: Str, focus: Focus = Focus {}) -> Choices {
  Choices(problems.parse_kinds(kinds), focus)
}

test "a problem or an answer that two kinds allow counts once" {
  choices = choose("multiply:12,multiply:5,divide", Focus { tables: [4, 5, 12], smallest: 2 })
  expect (choices.problem_count(), choices.answer_count()) == (75, 34)
}

test "an option needs a kind that it's for" {
  expect choose("add,subtract", Focus { tables: [7] }) fails :unused_tables
  expect choose("multiply,divide", Focus { regroup: :never }) fails :unused_regroup
}

test "choices are refused just when an option, a table or a kind has no problems" (seed: Int) {
  var rng = random.new(seed)
  (kinds, focus) = (workbook.random_kinds(edit rng), workbook.random_focus(edit rng))
  is_usable = kinds.all(kind => workbook.all_allowed(kind, focus).size > 0)
    and (focus.regroup is none or kinds.any(kind => kind.operation is :add | :subtract))
    and focus.tables.all(table => kinds.any(kind => {
      kind.operation is :multiply | :divide
        and workbook.all_allowed(kind, Focus { ..focus, tables: [table] }).size > 0
    }))

  if is_usable {
    expect Choices(kinds, focus) succeeds
  } else {
    expect Choices(kinds, focus) fails _
  }
}

test "the counts are those of a plain list of the problems" (seed: Int) {
  var rng = random.new(seed)
  choices = workbook.random_choices(edit rng)
  listed = workbook.all_chosen(choices)
  expect choices.problem_count() == listed.size
  expect choices.answer_count() == Set.of(listed.map(sum => sum.answer)).size
}
