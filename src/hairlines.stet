// Hairlines, which are parts of the picture too thin to see, such as the gaps that rounded numbers
// leave between shapes.
import ./crayons { Crayon }
import ./geometry { Edge, Region, mm }
import ./narrows
import ./outlines { holds_square }
import ./planar
import ./shards { Shard }
import ./votes { Votes }

const max_width = mm / 10

// Rounding to the page's grid may widen a gap by over a unit.
const max_rounded_width = max_width + 2

// A junction is under about 0.3 mm wide, and 1.5 mm long.
const max_junction_reach = 15
const max_junction_outline = 3.0 * F64(mm)

// Returns lines that cut the region's hairlines into simple strips, and off its wider parts.
pub fn cuts(region: Region) -> List<Edge> {
  narrows.chords(region.edges, max_rounded_width) + narrows.wedge_ends(region.edges, max_width)
}

// Gives each hairline the crayon that most of its outline lies along. The widest go first, and the
// thinner ones beside them have no say. So stripes that are hairlines themselves keep their crayon,
// and pass it to the gaps between them. Junctions go last, once the gaps that meet there are gone.
pub fn absorbed(pieces: [Shard]) -> List<Crayon> {
  beyond = planar.neighbors(pieces.map(piece => piece.region))
  var crayons = List<Crayon?>(), strips = List<Int>(), junctions = List<Int>()
  for index, piece in pieces {
    if not holds_square(piece.region, max_rounded_width / 2) {
      strips.push(index)
      crayons.push(none)
    } else if is_junction(piece, pieces, beyond) {
      junctions.push(index)
      crayons.push(none)
    } else {
      crayons.push(piece.crayon)
    }
  }

  strips.sort_by(index => -pieces[index].region.area() / pieces[index].region.perimeter())
  for index in strips + junctions {
    crayons[index] = elected(pieces[index], edge => crayons[try beyond.get(edge)])
  }

  crayons.map(crayon => crayon else panic("each hairline has had its turn"))
}

// Where three or more gaps meet, they leave a hole that's wider than any of them. It's been cut
// from each, and they still have its crayon.
fn is_junction(piece: Shard, pieces: [Shard], beyond: Map<Edge, Int>) -> Bool {
  if piece.region.perimeter() >= max_junction_outline { return false }

  gaps = piece.region.edges
    .filter_map(edge => beyond.get(edge))
    .filter(other => pieces[other].crayon == piece.crayon)
  Set.of(gaps).size >= 3 and not holds_square(piece.region, max_junction_reach)
}

// The piece keeps its crayon unless the voters line over a third of its outline.
fn elected(piece: Shard, voter_beyond: fn(Edge) -> Crayon?) -> Crayon {
  votes = Votes.among(piece.region.edges, voter_beyond)
  if votes.total_length() > piece.region.perimeter() / 3.0 { votes.winner() } else { piece.crayon }
}
