// Chooses a crayon for a region that's too thin to have a clear one, by a vote among some lines.
import ./crayons { Crayon }
import ./geometry { Edge }

// How long the lines that voted for each crayon are.
pub type Votes { lengths: Map<Crayon, F64> }

// A line for which `choice` returns none doesn't vote.
pub fn Votes.among(lines: [Edge], choice: fn(Edge) -> Crayon?) -> Votes {
  var lengths = Map<Crayon, F64>()
  for line in lines {
    if choice(line) is some(crayon) { lengths.get_or_insert(crayon, 0.0) += line.length() }
  }

  Votes { lengths }
}

pub fn Votes.total_length(self) -> F64 { @lengths.values().sum() }

pub fn Votes.winner(self) -> Crayon {
  @lengths.entry_list().max_by(entry => entry.value)?.key else panic("some line has voted")
}
