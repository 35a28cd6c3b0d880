// Arithmetic problems, and the kinds of them that a teacher can ask for.
import random

// No number on a sheet is larger than this, so that a problem can fit in a shard.
pub type Number = Int where 1 <= it <= 10_000

pub table Operation | sign: Str | usual_limit: Int | max_limit: Int | has_tables: Bool {
  add               | "+"       | 20               | 10_000         | false
  subtract          | "−"       | 20               | 10_000         | false
  multiply          | "×"       | 10               | 100            | true
  divide            | "÷"       | 10               | 100            | true
}

pub type Problem {
  pub readonly left: Number,
  pub readonly operation: Operation,
  pub readonly right: Number,
  pub readonly answer: Number,
}
  // The answer is right, and a division leaves no remainder.
  claim match @operation {
    :add => @left + @right == @answer
    :subtract => @left - @right == @answer
    :multiply => @left * @right == @answer
    :divide => @left == @answer * @right
  }

pub fn Problem.text(self) -> Text { "{@left} {@operation.sign} {@right}" }

// 7 × 8 and 8 × 7 are one fact.
pub fn Problem.is_same_fact(self, other: Problem) -> Bool {
  is_turned_around = @left == other.right and @right == other.left
  self == other or (is_turned_around and @operation == :multiply and other.operation == :multiply)
}

// Sums and differences within `limit`, or the times tables up to `limit` times `limit`.
pub data Kind { operation: Operation, limit: Int } where 2 <= limit <= operation.max_limit

pub type Kinds = List<Kind> where it.size > 0

pub spec fn Kind.allows(self, problem: Problem) -> Bool {
  problem.operation == @operation and match @operation {
    :add => problem.answer <= @limit
    :subtract => problem.left <= @limit
    :multiply => problem.left <= @limit and problem.right <= @limit
    :divide => problem.right <= @limit and problem.answer <= @limit
  }
}

// Returns the problem of this kind that has these numbers beside its sign, if there is one.
pub fn Kind.problem(self, left: Int, right: Int) -> Problem? {
  claim if result is some(found) {
    @allows(found) and found.left == left and found.right == right
  }

  claim every problem: Problem {
    if @allows(problem) and problem.left == left and problem.right == right { result == problem }
  }

  (a, b) = (try Number.of(left), try Number.of(right))
  (answer, least_limit) = match @operation {
    :add => (a + b, a + b)
    :subtract => (a - b, a)
    :multiply => (a * b, max(a, b))
    :divide => if a % b == 0 { (a / b, max(a / b, b)) } else { return none }
  }

  if answer < 1 or least_limit > @limit { return none }
  Problem { left: a, operation: @operation, right: b, answer }
}

// The largest numbers that may stand to the left and to the right of the sign.
pub data Operands { left: Int, right: Int }

pub fn Operands.cover(self, problem: Problem) -> Bool {
  problem.left <= @left and problem.right <= @right
}

pub fn Kind.draw(self, edit rng: random.Rng) -> Problem {
  claim @allows(result)

  operation = @operation
  (a, b) = match operation {
    :add | :subtract => draw_addends(@limit, edit rng)
    :multiply | :divide => (rng.between(1, @limit), rng.between(1, @limit))
  }

  match operation {
    :add => Problem { left: a, operation, right: b, answer: a + b }
    :subtract => Problem { left: a + b, operation, right: b, answer: a }
    :multiply => Problem { left: a, operation, right: b, answer: a * b }
    :divide => Problem { left: a * b, operation, right: b, answer: a }
  }
}

// Returns two numbers above zero whose sum is at most `limit`. Every such pair is equally likely.
fn draw_addends(limit: Int, edit rng: random.Rng) -> (Int, Int) {
  a = rng.between(1, limit)
  b = rng.between(1, limit - 1)
  if a + b <= limit { (a, b) } else { (limit + 1 - a, limit - b) }
}

pub type KindError = unknown(Text) | bad_limit(Operation)

pub fn KindError.message(self) -> Text {
  match self {
    :unknown(name) => "\"{name}\" isn't add, subtract, multiply or divide"
    :bad_limit(operation) =>
      "the limit for {operation.name} is a number from 2 to {operation.max_limit}"
  }
}

// Reads a list such as "add:100,multiply".
pub fn parse_kinds(text: Str) -> Kinds {
  var kinds = List<Kind>()
  for word in text.split(',') { kinds.push_unique(parse_kind(word.trim())) }
  kinds
}

fn parse_kind(word: Str) -> Kind {
  (name, after) = word.cut(':')
  operation = Operation.from_name(name) else fail KindError.unknown(name)
  digits = after else return Kind { operation, limit: operation.usual_limit }
  limit = digits.to_int() else fail KindError.bad_limit(operation)
  if not 2 <= limit <= operation.max_limit { fail KindError.bad_limit(operation) }

  Kind { operation, limit }
}
