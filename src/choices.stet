// All that the teacher chose about the problems: their kinds, and the focus that narrows them.
import ./focus { Focus, Table }
import ./pool { Pool }
import ./problems { Kind, Kinds, Operands, Operation, Problem }

// Each kind has at least one allowed problem, and so does each table.
pub type Choices { pub readonly kinds: Kinds, pub readonly focus: Focus }

pub fn Choices.new(take kinds: Kinds, take focus: Focus = Focus {}) -> Choices {
  with_tables = kinds.filter(kind => kind.operation.has_tables)
  if not focus.tables.is_empty() and with_tables.is_empty() { fail Conflict.unused_tables }
  if focus.regroup is not none and with_tables.size == kinds.size { fail Conflict.unused_regroup }

  empty_tables =
    focus.tables.filter(table => not with_tables.any(kind => focus.least() <= table <= kind.limit))
  empty_kinds = kinds.filter(kind => Pool { kind, focus }.is_empty())
  if not empty_tables.is_empty() or not empty_kinds.is_empty() {
    fail Conflict.no_problems(empty_tables, empty_kinds)
  }

  Choices { kinds, focus }
}

pub type Conflict = unused_tables | unused_regroup | no_problems(List<Table>, List<Kind>)

pub fn Conflict.message(self) -> Text {
  match self {
    :unused_tables => "--tables needs multiply or divide in --problems"
    :unused_regroup => "--regroup needs add or subtract in --problems"
    :no_problems(tables, kinds) => {
      names = tables.map(table => "table {table}")
        + kinds.map(kind => "{kind.operation.name}:{kind.limit}")
      "these choices allow no problem for {names.join(" or ")}"
    }
  }
}

pub spec fn Choices.allows(self, problem: Problem) -> Bool {
  @focus.allows(problem) and any kind in @kinds { kind.allows(problem) }
}

// Each allowed problem is in just one of these, since a higher limit allows all that a lower does.
pub fn Choices.pools(self) -> List<Pool> {
  claim result.size > 0
  claim every problem: Problem {
    @allows(problem) == any pool in result { pool.has(problem) }
  }

  var pools = List<Pool>()
  for operation in Operation.all {
    alike = @kinds.filter(kind => kind.operation == operation)
    widest = alike.max_by(kind => kind.limit) else continue
    pools.push(Pool { kind: widest, focus: @focus })
  }

  pools
}

pub fn Choices.problem_count(self) -> Int { @pools().sum(pool => pool.problem_count()) }

pub fn Choices.answer_count(self) -> Int { Set.of(@pools().flat_map(pool => pool.answers())).size }

// There's one table, and it's only multiplied or only divided by. So each answer has one fact.
pub fn Choices.is_one_table(self) -> Bool {
  @focus.tables.size == 1
    and (@kinds.all(kind => kind.operation == :multiply)
      or @kinds.all(kind => kind.operation == :divide))
}

// Returns one problem for each allowed fact of the table.
pub fn Choices.facts(self) -> List<Problem> {
  require @is_one_table()
  claim every fact in result { @allows(fact) }
  claim every later in 0..result.size {
    every earlier in 0..later { not result[earlier].is_same_fact(result[later]) }
  }

  claim every problem: Problem {
    if @allows(problem) {
      any fact in result { fact.is_same_fact(problem) }
    }
  }

  table = @focus.tables[0]
  kind = @kinds.max_by(each => each.limit) else panic("there's a kind")
  prove every problem: Problem {
    if @allows(problem) { kind.allows(problem) }
  }

  var facts = List<Problem>()
  for times in 1..kind.limit + 1 {
    invariant every fact in facts {
      @allows(fact) and fact.right == table and times_taken(fact, table) < times
    }

    invariant every later in 0..facts.size {
      every earlier in 0..later { not facts[earlier].is_same_fact(facts[later]) }
    }

    invariant every problem: Problem {
      if @allows(problem) and times_taken(problem, table) < times {
        any fact in facts { fact.is_same_fact(problem) }
      }
    }

    left = if kind.operation == :divide { times * table } else { times }
    found = @focus.problem(kind, left, table)
    prove every problem: Problem {
      if @allows(problem) and times_taken(problem, table) == times {
        found is some(fact) and fact.is_same_fact(problem)
      }
    }

    if found is some(fact) { facts.push(fact) }
  }

  facts
}

// In the table of 7, this is 8 for 7 × 8, 8 × 7 and 56 ÷ 7.
spec fn times_taken(problem: Problem, table: Int) -> Int {
  if problem.operation == :divide { return problem.answer }
  if problem.right == table { problem.left } else { problem.right }
}

// What a sheet does about the facts of a single table.
pub type TableRule =
  | not_one_table    // The sheet isn't for one table and one kind.
  | new_facts_first  // It has too few problems for them all, and prefers the least used.
  | every_fact       // It prefers the least used too, and has to have them all.

pub fn Choices.table_rule(self, problem_count: Int) -> TableRule {
  if not @is_one_table() { return :not_one_table }
  if @facts().size <= problem_count { :every_fact } else { :new_facts_first }
}

pub spec fn Choices.is_covered_by(self, problems: [Problem]) -> Bool {
  every allowed: Problem {
    if @allows(allowed) {
      any problem in problems { problem.is_same_fact(allowed) }
    }
  }
}

// Whether a sheet with these problems leaves out a fact that it has to have.
pub fn Choices.misses_a_fact(self, problems: [Problem]) -> Bool {
  claim if not result and @is_one_table() and @facts().size <= problems.size {
    @is_covered_by(problems)
  }

  @table_rule(problems.size) == :every_fact
    and not @facts().all(fact => problems.any(problem => problem.is_same_fact(fact)))
}

// Some allowed problem has numbers that are at least this large.
spec fn Choices.reach(self, left: Int, right: Int) -> Bool {
  any problem: Problem {
    @allows(problem) and problem.left >= left and problem.right >= right
  }
}

pub fn Choices.largest_operands(self) -> Operands {
  claim every problem: Problem {
    if @allows(problem) { result.cover(problem) }
  }

  // Neither is larger than it has to be, or shards that have room would come filled.
  claim @reach(result.left, 1) and @reach(1, result.right)

  pools = @pools()
  var largest = Operands { left: 1, right: 1 }
  for i, pool in pools {
    invariant if i == 0 {
      largest.left == 1 and largest.right == 1
    } else {
      @reach(largest.left, 1) and @reach(1, largest.right)
    }

    invariant every problem: Problem {
      every j in 0..i {
        if pools[j].has(problem) { largest.cover(problem) }
      }
    }

    (by_left, by_right) = (pool.with_largest_left(), pool.with_largest_right())
    largest.left = max(largest.left, by_left.left)
    largest.right = max(largest.right, by_right.right)
  }

  largest
}
