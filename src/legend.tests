import ./focus { Focus }
import ./problems
import ./workbook

fn deal_for(wanted: [Crayon], kinds: Str, seed: Int = 1, focus: Focus = Focus {}) -> Deal {
  var rng = random.new(seed)
  deal(wanted, Choices(problems.parse_kinds(kinds), focus), edit rng)
}

fn crayons_for(legend: Legend, answer: Int) -> List<Crayon> {
  legend.bands.filter(band => band.low <= answer and answer <= band.high).map(band => band.crayon)
}

test "each answer selects its own crayon and no other" (wanted: List<Crayon>, seed: Int) {
  dealt = deal_for(wanted, each("add:30", "multiply:12,divide", "subtract:10000"), seed)
  for i, crayon in wanted {
    expect crayons_for(dealt.legend, dealt.problems[i].answer) == [crayon]
  }

  expect dealt.legend.bands.size == Set.of(wanted).size
  for i in 1..dealt.legend.bands.size {
    expect dealt.legend.bands[i].low == dealt.legend.bands[i - 1].high + 1
  }
}

test "there can be as many crayons as answers, but no more" {
  wanted = List.filled(50, Crayon.blue) + [Crayon.red, :green]
  expect deal_for(wanted, "add:4", each(0..6)).legend.bands.map(band => (band.low, band.high))
    == [(2, 2), (3, 3), (4, 4)]
  expect deal_for(wanted, "add:3") fails TooFewAnswers { answer_count: 2, crayon_count: 3 }
}

test "no problem repeats while there are others, and the kinds are mixed" {
  dealt = deal_for(List.filled(60, Crayon.blue) + List.filled(20, Crayon.red), "add:100,multiply")
  expect Set.of(dealt.problems).size == 80
  expect 25 <= dealt.problems.count(problem => problem.operation == :multiply) <= 55
}

test "the busiest crayon gets answers that have many problems" {
  wanted = List.filled(20, Crayon.blue) + [Crayon.red, :green, :gray, :pink, :tan, :yellow]
  expect Set.of(deal_for(wanted, "add:10", each(0..10)).problems[..20]).size >= 15
}

test "a rare answer counts, even if the first sample misses it" {
  kinds = problems.parse_kinds("add:22")
  seed = List.filled_by(1000, i => i).first_where(seed => {
    var rng = random.new(seed)
    not draw_sample(kinds, sample_size, edit rng).any(problem => problem.answer == 2)
  }) else panic("about one sample in 80 has no 1 + 1")

  expect deal_for(Crayon.all, "add:22", seed).legend.bands.size == 21
}

test "a deal keeps to the choices, and only fails if they truly have too few answers" (
  wanted: List<Crayon>,
  seed: Int,
) {
  var rng = random.new(seed)
  choices = workbook.random_choices(edit rng)
  listed = workbook.all_chosen(choices)
  (answer_count, crayon_count) = (Set.of(listed.map(sum => sum.answer)).size, Set.of(wanted).size)
  if answer_count < crayon_count {
    expect deal(wanted, choices, edit rng) fails TooFewAnswers { answer_count, crayon_count }
    return
  }

  dealt = deal(wanted, choices, edit rng)
  for i, problem in dealt.problems {
    expect listed.has(workbook.sum_of(problem))
    expect crayons_for(dealt.legend, problem.answer) == [wanted[i]]
  }
}

test "a kind with few problems is mixed evenly with one that has millions" {
  dealt = deal_for(List.filled(60, Crayon.blue), "add:10000,multiply", focus: Focus { smallest: 2 })
  expect 20 <= dealt.problems.count(problem => problem.operation == :multiply) <= 40
}
