// Gives each crayon a range of answers, and deals out problems whose answers select the right one.
import random
import ./choices { Choices, TableRule }
import ./crayons { Crayon }
import ./problems { Problem }
import ./sampling

const legend_tries = 16

// The answers from `low` to `high`, including both, select `crayon`.
pub data Band { crayon: Crayon, low: Int, high: Int }

pub fn Band.has(self, answer: Int) -> Bool { @low <= answer <= @high }

pub type Legend { pub readonly bands: List<Band> }
  // The ranges rise, and never overlap.
  claim every later in 0..@bands.size {
    every earlier in 0..later { @bands[earlier].high < @bands[later].low }
  }

  // No range is empty, and each starts right after the one before it.
  claim every band in @bands { band.low <= band.high }
  claim every i in 1..@bands.size { @bands[i].low == @bands[i - 1].high + 1 }

  // No crayon has two ranges.
  claim every later in 0..@bands.size {
    every earlier in 0..later { @bands[earlier].crayon != @bands[later].crayon }
  }

// The answer is in exactly one of the legend's ranges, and that range is the crayon's.
pub spec fn Legend.selects(self, answer: Int, crayon: Crayon) -> Bool {
  any i in 0..@bands.size {
    @bands[i].crayon == crayon
      and every j in 0..@bands.size { (@bands[j].low <= answer <= @bands[j].high) == (j == i) }
  }
}

spec fn Legend.only_lists(self, crayons: [Crayon]) -> Bool {
  every band in @bands { crayons.has(band.crayon) }
}

pub data Deal { legend: Legend, problems: List<Problem> }

pub data TooFewAnswers { answer_count: Int, crayon_count: Int }

// Returns a legend, and a problem for each item of `wanted` whose answer selects that crayon.
pub fn deal(wanted: [Crayon], choices: Choices, edit rng: random.Rng) -> Deal {
  claim if succeeds {
    result.problems.size == wanted.size
      and every i in 0..wanted.size { result.legend.selects(result.problems[i].answer, wanted[i]) }
  }

  claim if succeeds {
    every problem in result.problems { choices.allows(problem) }
  }

  // The class isn't asked for a crayon that no problem needs.
  claim if succeeds { result.legend.only_lists(wanted) }

  sample = sampling.draw(wanted, choices, edit rng)
  rule = choices.table_rule(wanted.size)
  legend = choose_legend(sample, wanted, rule, edit rng)
  var problems = List<Problem>(), uses = Uses {}
  for crayon in wanted {
    problem = least_used(sample, legend, crayon, uses, rule)
    uses.add(problem)
    problems.push(problem)
  }

  Deal { legend, problems }
}

// How often each problem and each answer has been dealt.
type Uses { by_problem: Map<Problem, Int> = Map(), by_answer: Map<Int, Int> = Map() }

fn Uses.add(edit self, problem: Problem) {
  @by_problem.increment(problem)
  @by_answer.increment(problem.answer)
}

// The lowest rank is dealt first. In one table each answer has one fact, so a tie goes to a new
// fact before 8 × 7 follows 7 × 8.
fn Uses.rank(self, problem: Problem, rule: TableRule) -> (Int, Int) {
  fact_uses = match rule {
    :not_one_table => 0
    :new_facts_first | :every_fact => @by_answer.get(problem.answer) else 0
  }

  (@by_problem.get(problem) else 0, fact_uses)
}

// A problem only comes up twice once all of its crayon's problems have been used.
fn least_used(
  sample: [Problem],
  legend: Legend,
  crayon: Crayon,
  uses: Uses,
  rule: TableRule,
) -> Problem {
  claim sample.has(result) and legend.selects(result.answer, crayon)

  band = legend.bands.first_where(each => each.crayon == crayon)
    else panic("every wanted crayon has a range")
  sample.filter(problem => band.has(problem.answer)).min_by(problem => uses.rank(problem, rule))
    else panic("every range has an answer from the sample")
}

// Returns the one of a few random legends that needs the fewest problems repeated. With sums to 10,
// say, a sky that got the answers 2 to 4 would have only six problems to share.
fn choose_legend(
  sample: [Problem],
  wanted: [Crayon],
  rule: TableRule,
  edit rng: random.Rng,
) -> Legend {
  claim if succeeds { result.only_lists(wanted) }

  answers = sample.map(problem => Int(problem.answer)).sorted()
  different = Set.of(sample).keys()
  var legends = List<Legend>()

  // Extra weight keeps a rare crayon's range from shrinking to one telltale answer, so it wins a
  // tie. Where answers are scarce, the busy crayons need them more.
  for extra_weight in [4, 0] {
    for _ in 0..legend_tries {
      legends.push(divide_answers(answers, wanted, extra_weight, rule, edit rng))
    }
  }

  legends.min_by(legend => legend.bands.sum(band => {
    needed = wanted.count(crayon => crayon == band.crayon)
    max(0, needed - different.count(problem => band.has(problem.answer)))
  })) else panic("some were tried")
}

// Splits the sample's sorted answers among the crayons, in a random order. A crayon that has more
// shards gets more of the sample, so that its problems repeat less.
fn divide_answers(
  answers: [Int],
  wanted: [Crayon],
  extra_weight: Size,
  rule: TableRule,
  edit rng: random.Rng,
) -> Legend {
  claim if succeeds { result.only_lists(wanted) }

  var crayons = Crayon.all.filter(crayon => wanted.has(crayon))
  rng.shuffle(edit crayons)
  distinct = Set.of(answers).keys()
  if distinct.size < crayons.size {
    fail TooFewAnswers { answer_count: distinct.size, crayon_count: crayons.size }
  }

  shard_counts = crayons.map(crayon => wanted.count(each => each == crayon))
  weights = shard_counts.map(count => count + extra_weight)
  var legend = Legend { bands: [] }, taken = 0
  for i, crayon in crayons {
    fair_high = answers[(answers.size * weights[..i + 1].sum()).ceil_div(weights.sum()) - 1]

    // It takes at least one answer, and leaves at least one for each crayon after it.
    var least = taken + 1, most = distinct.size - (crayons.size - 1 - i)
    if rule == :every_fact {
      // Each answer is a fact that needs a shard. So neither this crayon nor those after it can
      // have more answers than shards.
      least = max(least, distinct.size - shard_counts[i + 1..].sum())
      most = min(most, taken + shard_counts[i])
    }

    taken = distinct.partition_point(answer => answer <= fair_high).clamp(least, most)
    low = if legend.bands.last() is some(before) { before.high + 1 } else { distinct[0] }

    // allow(slow-guard): there are only as many bands as crayons.
    legend.add(Band { crayon, low, high: distinct[taken - 1] })
  }

  legend
}

fn Legend.add(edit self, band: Band) {
  require band.low <= band.high
  require if @bands.last() is some(before) { band.low == before.high + 1 } else { true }
  require @bands.all(earlier => earlier.crayon != band.crayon)

  @bands.push(band)
}
