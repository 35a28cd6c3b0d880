import ./focus { Regroup }
import ./problems { Operation }
import ./workbook

fn expect_as_listed(pool: Pool, edit rng: random.Rng) {
  listed = workbook.all_allowed(pool.kind, pool.focus)
  expect pool.problem_count() == listed.size
  expect pool.answers() == Set.of(listed.map(sum => sum.answer)).keys().sorted()
  expect pool.is_empty() == listed.is_empty()
  if not listed.is_empty() {
    expect pool.draw(20, edit rng).all(problem => listed.has(workbook.sum_of(problem)))
  }
}

test "a pool agrees with a plain list of its problems" (operation: Operation, seed: Int) {
  var rng = random.new(seed)
  kind = Kind { operation, limit: rng.between(2, 40) }
  expect_as_listed(Pool { kind, focus: workbook.random_focus(edit rng) }, edit rng)
}

// The limit is just above what the smallest number needs, so that the list stays short.
test "a pool of large numbers agrees with a plain list too" (regroup: Regroup, seed: Int) {
  var rng = random.new(seed)
  limit = each(rng.between(100, 10_000), 1000 * rng.between(1, 10))
  room = limit - rng.below(60)
  (operation, smallest) = each((Operation.add, room / 2), (Operation.subtract, room))
  pool = Pool { kind: Kind { operation, limit }, focus: Focus { regroup, smallest } }
  expect_as_listed(pool, edit rng)
}

test "each problem is about as likely as any other" {
  var rng = random.new(1), times = Map<Problem, Int>()
  pool = Pool { kind: Kind { operation: :add, limit: 12 }, focus: Focus { regroup: :never } }
  for problem in pool.draw(42 * 200, edit rng) { times.increment(problem) }
  expect times.size == 42
  expect times.values().all(count => 150 <= count <= 250)
}
