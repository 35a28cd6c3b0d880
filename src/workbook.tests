// A slow, plain model of which problems are allowed. It uses none of the program's own arithmetic.
import random
import ./choices { Choices }
import ./focus { Focus, Regroup, Table }
import ./problems { Kind, Kinds, Operation, Problem }

pub data Sum { left: Int, operation: Operation, right: Int, answer: Int }

pub fn sum_of(problem: Problem) -> Sum {
  Sum {
    left: problem.left,
    operation: problem.operation,
    right: problem.right,
    answer: problem.answer,
  }
}

// This is the same for 7 × 8 and 8 × 7.
pub fn Sum.fact(self) -> (Int, Int) { (min(@left, @right), max(@left, @right)) }

fn Sum.regroups(self) -> Bool {
  (upper, lower) = (@left.zero_pad(5), @right.zero_pad(5))
  [0, 1, 2, 3, 4].any(i => {
    (above, below) = (Int(upper[i] - '0'), Int(lower[i] - '0'))
    if @operation == :add { above + below >= 10 } else { below > above }
  })
}

pub fn Sum.suits(self, focus: Focus) -> Bool {
  if focus.smallest is some(smallest) {
    if @left < smallest or @right < smallest { return false }
    if @operation == :divide and @answer < smallest { return false }
  }

  if @operation is :add | :subtract {
    return focus.regroup is none or @regroups() == (focus.regroup == :always)
  }

  focus.tables.is_empty()
    or focus.tables.any(table => table == @right or (@operation == :multiply and table == @left))
}

pub fn all_allowed(kind: Kind, focus: Focus) -> List<Sum> {
  var sums = List<Sum>()
  operation = kind.operation
  for a in 1..=kind.limit {
    for b in (focus.smallest else 1)..=kind.limit {
      if operation is :add | :subtract and a + b > kind.limit { break }
      if operation == :add and a < (focus.smallest else 1) { break }
      sums.push(match operation {
        :add => Sum { left: a, operation, right: b, answer: a + b }
        :subtract => Sum { left: a + b, operation, right: b, answer: a }
        :multiply => Sum { left: a, operation, right: b, answer: a * b }
        :divide => Sum { left: a * b, operation, right: b, answer: a }
      })
    }
  }

  sums.filter(sum => sum.suits(focus))
}

pub fn all_chosen(choices: Choices) -> Set<Sum> {
  Set.of(choices.kinds.flat_map(kind => all_allowed(kind, choices.focus)))
}

pub fn random_focus(edit rng: random.Rng) -> Focus {
  var focus = Focus {}
  for _ in 0..rng.below(3) { focus.tables.push_unique(rng.between(1, 12)) }
  if rng.chance(0.7) { focus.regroup = Regroup.all[rng.below(2)] }
  if rng.chance(0.6) { focus.smallest = rng.between(1, 9) }
  focus
}

pub fn random_kinds(edit rng: random.Rng) -> Kinds {
  List.filled_by(rng.between(1, 3), _ => {
    Kind { operation: Operation.all[rng.below(4)], limit: rng.between(2, 24) }
  })
}

pub fn random_choices(edit rng: random.Rng) -> Choices {
  loop {
    return Choices(random_kinds(edit rng), random_focus(edit rng)) catch _ { continue }
  }
}
