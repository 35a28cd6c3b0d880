// What the class is practicing: the options that narrow the kinds of problems.
import ./columns
import ./problems { Kind, Number, Problem }

pub type Table = Int where 1 <= it <= 100
pub type Regroup = never | always

// An option that wasn't given is empty or none.
pub data Focus { tables: List<Table> = [], regroup: Regroup? = none, smallest: Number? = none }

pub spec fn Focus.allows(self, problem: Problem) -> Bool {
  (left, right, least) = (problem.left, problem.right, @smallest else 1)
  left >= least and right >= least and match problem.operation {
    :add => @regroup is none or (@regroup == :always) == columns.some_total_ten(left, right)
    :subtract => @regroup is none or (@regroup == :always) == columns.some_larger_below(left, right)
    :multiply => @tables.is_empty() or any table in @tables { table == left or table == right }
    :divide =>
      problem.answer >= least and (@tables.is_empty() or any table in @tables { table == right })
  }
}

// Returns the problem of this kind that has these numbers beside its sign, if it's allowed.
pub fn Focus.problem(self, kind: Kind, left: Int, right: Int) -> Problem? {
  claim if result is some(found) {
    kind.allows(found) and @allows(found) and found.left == left and found.right == right
  }

  claim every other: Problem {
    if kind.allows(other) and @allows(other) and other.left == left and other.right == right {
      result == other
    }
  }

  problem = try kind.problem(left, right)
  if @accepts(problem) { problem } else { none }
}

fn Focus.accepts(self, problem: Problem) -> Bool {
  claim result == @allows(problem)

  min(problem.left, problem.right) >= @least() and match problem.operation {
    // An addition carries just when undoing it borrows.
    :add => @accepts_taking(problem.answer, problem.right)
    :subtract => @accepts_taking(problem.left, problem.right)
    :multiply => @accepts_table(problem.left) or @accepts_table(problem.right)
    :divide => @accepts_table(problem.right) and problem.answer >= @least()
  }
}

pub fn Focus.is_given(self) -> Bool { self != Focus {} }

pub fn Focus.least(self) -> Number { @smallest else 1 }

fn Focus.accepts_taking(self, top: Number, bottom: Number) -> Bool {
  regroup = @regroup else return true
  columns.borrows(top, bottom) == (regroup == :always)
}

fn Focus.accepts_table(self, number: Int) -> Bool {
  @tables.is_empty() or @tables.any(table => table == number)
}

// Tells the teacher how to allow more problems.
pub fn Focus.advice(self) -> Text {
  var options = List<Text>()
  if not @tables.is_empty() { options.push("--tables") }
  if @regroup is not none { options.push("--regroup") }
  if @smallest is not none { options.push("--smallest") }

  raise = "raise a limit in --problems"
  if options.is_empty() { raise } else { "{raise}, or loosen {options.join(" or ")}" }
}

pub data BadTable { word: Text }

pub fn BadTable.message(self) -> Text {
  "\"{@word}\" isn't a number from 1 to 100, or a rising range of them such as 7-9"
}

// Reads a list such as "2,5,7-9". The result is in order, with no repeats.
pub fn parse_tables(text: Str) -> List<Table> {
  var tables = List<Table>()
  for word in text.split(',') {
    (low, high) = parse_range(word.trim()) else fail BadTable { word: word.trim() }
    for table in low..=high { tables.push_unique(table) }
  }

  tables.sorted()
}

fn parse_range(word: Str) -> (Table, Table)? {
  (first, last) = word.cut('-')
  low = try Table.of(try first.parse_digits(10))
  high = try Table.of(try (last else first).parse_digits(10))
  if low <= high { (low, high) } else { none }
}
