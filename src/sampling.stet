// Draws the sample of problems that a legend is fitted to, and that a sheet is dealt from.
import random
import ./choices { Choices }
import ./crayons { Crayon }
import ./pool { Pool }
import ./problems { Kinds, Problem }

// With no focus, there are about this many problems of each kind, so that they're evenly mixed.
const size_per_kind = 1000

// With a focus, the kinds share this many, so that a long list of kinds isn't slow to deal from.
const focused_size = 4000

// Each kind takes a while to count, and a sheet has fewer problems than this.
const max_sampled_kinds = 1000

// `wanted` has the crayon of each shard that needs a problem. `draw_focused` could serve any
// choices, but both ways have to stay, or a teacher's seed would give another sheet.
pub fn draw(wanted: [Crayon], choices: Choices, edit rng: random.Rng) -> List<Problem> {
  claim every problem in result { choices.allows(problem) }

  if choices.focus.is_given() {
    return draw_focused(choices, focused_size, wanted.size, edit rng)
  }

  sample = draw_unfocused(choices.kinds, size_per_kind, edit rng)

  // A sample can miss a rare answer, such as 2 among the sums to 22, when every answer is needed.
  if Set.of(sample.map(problem => problem.answer)).size < Set.of(wanted).size {
    return draw_unfocused(choices.kinds, 20 * size_per_kind, edit rng)
  }

  sample
}

// Returns about `size` problems of each kind.
fn draw_unfocused(kinds: Kinds, size: Int, edit rng: random.Rng) -> List<Problem> {
  claim every problem in result {
    any kind in kinds { kind.allows(problem) }
  }

  var sample = List<Problem>()
  for _ in 0..size * kinds.size { sample.push(kinds[rng.below(kinds.size)].draw(edit rng)) }
  sample
}

// Returns about `size` allowed problems, shared evenly among the kinds. However rare some answers
// are, they have `answer_count` different ones, or else all that there are.
fn draw_focused(
  choices: Choices,
  size: Size,
  answer_count: Size,
  edit rng: random.Rng,
) -> List<Problem> {
  claim every problem in result { choices.allows(problem) }

  var sample = List<Problem>()
  kinds = rng.sample(choices.kinds, max_sampled_kinds)
  for kind in kinds {
    sample.extend(Pool { kind, focus: choices.focus }.draw(size.ceil_div(kinds.size), edit rng))
  }

  var answers = Set.of(sample.map(problem => Int(problem.answer)))
  for pool in choices.pools() {
    for answer in pool.answers() {
      if answers.size >= answer_count or answers.has(answer) { continue }
      answers.add(answer)
      sample.push(pool.draw_with(answer, edit rng))
    }
  }

  rng.shuffle(edit sample)
  sample
}
