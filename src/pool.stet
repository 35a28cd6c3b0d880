// Counts the problems of one kind that a focus allows, and draws from them. There may be two, or
// tens of millions, so they're counted answer by answer and never listed.
import random
import ./columns
import ./focus { Focus }
import ./problems { Kind, Number, Problem }

pub data Pool { kind: Kind, focus: read Focus }

pub spec fn Pool.has(self, problem: Problem) -> Bool {
  @kind.allows(problem) and @focus.allows(problem)
}

pub fn Pool.problem_count(self) -> Int { @counts().sum() }

pub fn Pool.answers(self) -> List<Int> {
  List.filled_by(@answer_limit(), i => i + 1).filter(answer => @count_with(answer) > 0)
}

pub fn Pool.is_empty(self) -> Bool {
  for answer in 1..=@answer_limit() {
    if @count_with(answer) > 0 { return false }
  }

  true
}

fn Pool.answer_limit(self) -> Number {
  if @kind.operation == :multiply { @kind.limit * @kind.limit } else { @kind.limit }
}

// Item `i` is the number of problems whose answer is `i + 1`.
fn Pool.counts(self) -> List<Int> { List.filled_by(@answer_limit(), i => @count_with(i + 1)) }

fn Pool.count_with(self, answer: Number) -> Int {
  (low, high) = @right_range(answer)
  if low > high { return 0 }

  match @kind.operation {
    :add => @count_taken_from(answer, low, high)

    // Adding back to the answer carries just when a digit is larger than the room that's left to 9.
    :subtract => @count_taken_from(99_999 - answer, low, high)
    :multiply | :divide => {
      var count = 0
      for right in low..high + 1 {
        if @problem_with(answer, right) is not none { count += 1 }
      }

      count
    }
  }
}

// Counts the numbers from `low` to `high` that regroup as the focus asks, when taken from `top`.
fn Pool.count_taken_from(self, top: Size, low: Size, high: Size) -> Int {
  regroup = @focus.regroup else return high + 1 - low
  easy = columns.count_not_borrowing(top, high + 1) - columns.count_not_borrowing(top, low)
  if regroup == :never { easy } else { high + 1 - low - easy }
}

// In a problem with this answer, the number right of the sign is within these, including both.
fn Pool.right_range(self, answer: Number) -> (Int, Int) {
  (least, limit) = (@focus.least(), @kind.limit)
  match @kind.operation {
    :add => (least, answer - least)
    :subtract => (least, limit - answer)
    :multiply | :divide => (least, limit)
  }
}

fn Pool.problem_with(self, answer: Number, right: Number) -> Problem? {
  left = match @kind.operation {
    :add => answer - right
    :subtract => answer + right
    :multiply => if answer % right == 0 { answer / right } else { return none }
    :divide => answer * right
  }

  @focus.problem(@kind, left, right)
}

// Each problem is equally likely. The pool can't be empty.
pub fn Pool.draw(self, count: Size, edit rng: random.Rng) -> List<Problem> {
  claim every problem in result { @has(problem) }

  var total = 0, totals = List<Int>()
  for each in @counts() {
    total += each
    totals.push(total)
  }

  var drawn = List<Problem>()
  for _ in 0..count {
    rank = rng.below(total)
    drawn.push(@draw_with(totals.partition_point(each => each <= rank) + 1, edit rng))
  }

  drawn
}

// An answer with few problems takes many tries, but is seldom asked for.
pub fn Pool.draw_with(self, answer: Number, edit rng: random.Rng) -> Problem {
  require answer <= @answer_limit() and @count_with(answer) > 0
  claim @has(result) and result.answer == answer

  (low, high) = @right_range(answer)
  loop {
    if @problem_with(answer, rng.between(low, high)) is some(problem) { return problem }
  }
}

// This search and the next start from the top, where a number has few partners to try. The pool
// can't be empty.
pub fn Pool.with_largest_left(self) -> Problem {
  claim @has(result)
  claim every problem: Problem {
    if @has(problem) { problem.left <= result.left }
  }

  (least, limit) = (@focus.least(), @kind.limit)
  highest_left = if @kind.operation == :divide { limit * limit } else { limit }
  for left in reverse least..highest_left + 1 {
    highest_right = if @kind.operation == :add { limit - left } else { limit }
    for right in least..highest_right + 1 {
      invariant every other: Problem {
        if @has(other) and other.left == left { other.right >= right }
      }

      if @focus.problem(@kind, left, right) is some(problem) { return problem }
    }
  }

  panic("the pool isn't empty")
}

pub fn Pool.with_largest_right(self) -> Problem {
  claim @has(result)
  claim every problem: Problem {
    if @has(problem) { problem.right <= result.right }
  }

  (least, limit) = (@focus.least(), @kind.limit)
  for right in reverse least..limit + 1 {
    (low, high) = match @kind.operation {
      :add => (least, limit - right)
      :subtract => (right + 1, limit)
      :multiply => (least, limit)
      :divide => (right, limit * right)
    }

    for left in low..high + 1 {
      invariant every other: Problem {
        if @has(other) and other.right == right { other.left >= left }
      }

      if @focus.problem(@kind, left, right) is some(problem) { return problem }
    }
  }

  panic("the pool isn't empty")
}
