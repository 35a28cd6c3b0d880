import ./problems

fn deal_for(wanted: [Crayon], kinds: Str, seed: Int = 1) -> Deal {
  var rng = random.new(seed)
  deal(wanted, problems.parse_kinds(kinds), edit rng)
}

fn crayons_for(legend: Legend, answer: Int) -> List<Crayon> {
  legend.bands.filter(band => band.low <= answer and answer <= band.high).map(band => band.crayon)
}

test "each answer selects its own crayon and no other" (wanted: List<Crayon>, seed: Int) {
  dealt = deal_for(wanted, each("add:30", "multiply:12,divide", "subtract:10000"), seed)
  for i, crayon in wanted {
    expect crayons_for(dealt.legend, dealt.problems[i].answer) == [crayon]
  }

  expect dealt.legend.bands.size == Set.of(wanted).size
  for i in 1..dealt.legend.bands.size {
    expect dealt.legend.bands[i].low == dealt.legend.bands[i - 1].high + 1
  }
}

test "there can be as many crayons as answers, but no more" {
  wanted = List.filled(50, Crayon.blue) + [Crayon.red, :green]
  expect deal_for(wanted, "add:4", each(0..6)).legend.bands.map(band => (band.low, band.high))
    == [(2, 2), (3, 3), (4, 4)]
  expect deal_for(wanted, "add:3") fails TooFewAnswers { answer_count: 2, crayon_count: 3 }
}

test "no problem repeats while there are others, and the kinds are mixed" {
  dealt = deal_for(List.filled(60, Crayon.blue) + List.filled(20, Crayon.red), "add:100,multiply")
  expect Set.of(dealt.problems).size == 80
  expect 25 <= dealt.problems.count(problem => problem.operation == :multiply) <= 55
}

test "the busiest crayon gets answers that have many problems" {
  wanted = List.filled(20, Crayon.blue) + [Crayon.red, :green, :gray, :pink, :tan, :yellow]
  expect Set.of(deal_for(wanted, "add:10", each(0..10)).problems[..20]).size >= 15
}

test "a rare answer counts, even if the first sample misses it" {
  kinds = problems.parse_kinds("add:22")
  seed = List.filled_by(1000, i => i).first_where(seed => {
    var rng = random.new(seed)
    not draw_sample(kinds, sample_size, edit rng).any(problem => problem.answer == 2)
  }) else panic("about one sample in 80 has no 1 + 1")

  expect deal_for(Crayon.all, "add:22", seed).legend.bands.size == 21
}
