import ./sketch { line }

test "one long line outvotes two short ones, and a line may abstain" {
  lines = [line(0, 0, 0, 2), line(1, 0, 1, 2), line(2, 0, 2, 5), line(3, 0, 3, 90)]
  choices: List<Crayon?> = [:red, :red, :blue, none]
  votes = Votes.among(lines, voter => choices[voter.start.x])
  expect votes.winner() == :blue
  expect votes.total_length() == 9.0
}
