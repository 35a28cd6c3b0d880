// Shards, which are regions of one color, and how they're cut.
import ./crayons { Crayon }
import ./geometry { Edge, Rect, Region }
import ./necks
import ./planar

// `patch` numbers the closed shape of the uncut picture that the shard is part of. It's none while
// those shapes are still being found.
pub data Shard { crayon: Crayon, region: Region, patch: Int? = none }

pub fn Shard.shares_patch(self, other: Shard) -> Bool {
  @patch is not none and @patch == other.patch
}

// Each piece keeps its shard's crayon. The picture isn't asked again, since a sliver may be too
// thin to have a point of its own.
pub fn cut(shards: [Shard], lines: [Edge]) -> List<Shard> {
  pieces_of(shards, planar.cut(shards.map(shard => shard.region), lines))
}

pub fn cut_at_necks(shards: [Shard], frame: Rect) -> List<Shard> {
  pieces_of(shards, necks.sever(shards.map(shard => shard.region), frame))
}

fn pieces_of(shards: [Shard], pieces: [planar.Piece]) -> List<Shard> {
  pieces.map(piece => Shard { ..shards[piece.source], region: piece.region })
}
