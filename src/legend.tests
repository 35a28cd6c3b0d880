import ./choices { choose }
import ./focus { Focus }
import ./workbook

pub fn deal_for(wanted: [Crayon], kinds: Str, seed: Int = 1, focus: Focus = Focus {}) -> Deal {
  var rng = random.new(seed)
  deal(wanted, choose(kinds, focus), edit rng)
}

fn crayons_for(legend: Legend, answer: Int) -> List<Crayon> {
  legend.bands.filter(band => band.low <= answer and answer <= band.high).map(band => band.crayon)
}

test "each answer selects its own crayon and no other" (wanted: List<Crayon>, seed: Int) {
  dealt = deal_for(wanted, each("add:30", "multiply:12,divide", "subtract:10000"), seed)
  for i, crayon in wanted {
    expect crayons_for(dealt.legend, dealt.problems[i].answer) == [crayon]
  }

  expect dealt.legend.bands.size == Set.of(wanted).size
  for i in 1..dealt.legend.bands.size {
    expect dealt.legend.bands[i].low == dealt.legend.bands[i - 1].high + 1
  }
}

test "there can be as many crayons as answers, but no more" {
  wanted = List.filled(50, Crayon.blue) + [Crayon.red, :green]
  expect deal_for(wanted, "add:4", each(0..6)).legend.bands.map(band => (band.low, band.high))
    == [(2, 2), (3, 3), (4, 4)]
  expect deal_for(wanted, "add:3") fails TooFewAnswers { answer_count: 2, crayon_count: 3 }
}

test "no problem repeats while there are others, and the kinds are mixed" {
  dealt = deal_for(List.filled(60, Crayon.blue) + List.filled(20, Crayon.red), "add:100,multiply")
  expect Set.of(dealt.problems).size == 80
  expect 25 <= dealt.problems.count(problem => problem.operation == :multiply) <= 55
}

test "the busiest crayon gets answers that have many problems" {
  wanted = List.filled(20, Crayon.blue) + [Crayon.red, :green, :gray, :pink, :tan, :yellow]
  expect Set.of(deal_for(wanted, "add:10", each(0..10)).problems[..20]).size >= 15
}

test "a deal keeps to the choices, and only fails if they truly have too few answers" (
  wanted: List<Crayon>,
  seed: Int,
) {
  var rng = random.new(seed)
  choices = workbook.random_choices(edit rng)
  listed = workbook.all_chosen(choices)
  (answer_count, crayon_count) = (Set.of(listed.map(sum => sum.answer)).size, Set.of(wanted).size)
  if answer_count < crayon_count {
    expect deal(wanted, choices, edit rng) fails TooFewAnswers { answer_count, crayon_count }
    return
  }

  dealt = deal(wanted, choices, edit rng)
  for i, problem in dealt.problems {
    expect listed.has(workbook.sum_of(problem))
    expect crayons_for(dealt.legend, problem.answer) == [wanted[i]]
  }
}

test "a kind with few problems is mixed evenly with one that has millions" {
  dealt = deal_for(List.filled(60, Crayon.blue), "add:10000,multiply", focus: Focus { smallest: 2 })
  expect 20 <= dealt.problems.count(problem => problem.operation == :multiply) <= 40
}

// Some crayons have one shard and others have most, and often there's no problem to spare.
test "one table of one kind has all its facts dealt, if there are that many problems" (seed: Int) {
  var rng = random.new(seed)
  (name, limit) = (each("multiply", "divide"), rng.between(2, 24))
  table = rng.between(1, limit)
  choices = choose("{name}:{max(table, 2)},{name}:{limit}", Focus {
    tables: [table],
    smallest: rng.between(1, table),
  })

  facts = Set.of(workbook.all_chosen(choices).map(sum => sum.fact()))
  var wanted = rng.sample(Crayon.all, rng.between(1, min(facts.size, Crayon.all.size)))
  size = facts.size + [0, 0, 1, 30][rng.below(4)]
  while wanted.size < size { wanted.push(wanted[rng.below(wanted.size)]) }

  dealt = deal(wanted, choices, edit rng)
  expect Set.of(dealt.problems.map(problem => workbook.sum_of(problem).fact())) == facts
}

test "the longest table fits in just as many shards, however its crayons are shared" {
  wanted = List.filled(79, Crayon.blue) + Crayon.all.map(crayon => crayon)
  dealt = deal_for(wanted, "divide:100", each(0..3), Focus { tables: [2] })
  expect Set.of(dealt.problems).size == 100
}

test "a table's facts come up both ways around before a problem repeats" {
  dealt = deal_for(List.filled(19, Crayon.blue), "multiply", each(0..3), Focus { tables: [7] })
  expect Set.of(dealt.problems).size == 19
}
