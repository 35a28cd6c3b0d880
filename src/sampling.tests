import ./choices { choose }
import ./focus { Focus }
import ./legend { deal_for }

test "a sample has as many answers as are asked for, or all that there are" {
  var rng = random.new(1)
  (asked, found) = each((10, 10), (19, 19), (50, 19))
  sample = draw_focused(choose("add:22", Focus { smallest: 2 }), 1, asked, edit rng)
  expect Set.of(sample.map(problem => problem.answer)).size == found
}

test "a rare answer counts, even if the first sample misses it" {
  kinds = problems.parse_kinds("add:22")
  seed = List.filled_by(1000, i => i).first_where(seed => {
    var rng = random.new(seed)
    not draw_unfocused(kinds, size_per_kind, edit rng).any(problem => problem.answer == 2)
  }) else panic("about one sample in 80 has no 1 + 1")

  expect deal_for(Crayon.all, "add:22", seed).legend.bands.size == 21
}
