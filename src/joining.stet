// Joins small shards to their neighbors.
import ./geometry { Edge, Rect, Region, mm }
import ./necks
import ./shards { Shard }

// The line across a neck is shorter than this, even beside the frame and after rounding.
const max_neck = F64(mm)

// Rounding can pinch a crumb off a sharp tip. It's too small to see, so any crayon will do for it.
const max_crumb_outline = 0.4 * F64(mm)

// Joins each shard that's too small to its neighbors, until it's large enough or has none left. A
// join that makes a neck is a last resort, and more follow until the neck is gone. At worst that
// takes the whole patch, which has none.
pub fn join_small(pieces: [Shard], frame: Rect, is_too_small: fn(Region) -> Bool) -> List<Shard> {
  var mosaic = Mosaic(shards.cut_at_necks(pieces, frame).sorted_by(shard => shard.region.area()))
  for id in 0..mosaic.shards.size {
    while mosaic.neighbors(id) is [best, ..] {
      region = mosaic.shard(id).region
      if not is_too_small(region) and not necks.is_pinched(region, frame, :exact) { break }

      mosaic.join(id, mosaic.open_neighbor(id, frame) else best)
    }
  }

  mosaic.shards.values()
}

// Shards by their ids, and the shard that each edge belongs to.
type Mosaic { shards: Map<Int, Shard> = Map(), owners: Map<Edge, Int> = Map() }

fn Mosaic.new(pieces: [Shard]) -> Mosaic {
  var mosaic = Mosaic {}
  for id, shard in pieces { mosaic.put(id, shard) }
  mosaic
}

fn Mosaic.put(edit self, id: Int, take shard: Shard) {
  for edge in shard.region.edges { @owners[edge] = id }
  @shards[id] = shard
}

fn Mosaic.shard(self, id: Int) -> read Shard {
  @shards.get(id) else panic("an edge's owner hasn't been joined to another shard")
}

// The best come first. A shard that's already been joined to another has no neighbors.
fn Mosaic.neighbors(self, id: Int) -> List<Int> {
  shard = @shards.get(id) else return []
  alike = @beside(shard, (other, edge) => can_join(shard, other, edge))
  if alike.is_empty() and shard.region.perimeter() < max_crumb_outline {
    return @beside(shard, (_, _) => true)
  }

  alike
}

// Prefers a long common border and a small neighbor, which keep shards compact and alike in size.
fn Mosaic.beside(self, shard: Shard, counts: fn(Shard, Edge) -> Bool) -> List<Int> {
  var shared = Map<Int, F64>()
  for edge in shard.region.edges {
    if @owners.get(edge.reversed()) is some(other) and counts(@shard(other), edge) {
      shared.get_or_insert(other, 0.0) += edge.length()
    }
  }

  shared.entry_list()
    .sorted_by(entry => -entry.value / @shard(entry.key).region.area().sqrt())
    .map(entry => entry.key)
}

// Two patches of one crayon only meet at necks, unless rounding has closed a gap between them.
fn can_join(shard: Shard, other: Shard, common: Edge) -> Bool {
  shard.crayon == other.crayon and (shard.shares_patch(other) or common.length() >= max_neck)
}

// Returns the best neighbor that the shard can join without a neck. Failing that, it's one whose
// neck a third shard would open, as when two shards share the mouth of a pocket.
fn Mosaic.open_neighbor(self, id: Int, frame: Rect) -> Int? {
  near = @neighbors(id)
  near.first_where(other => @is_open([id, other], frame)) else near.first_where(other => {
    thirds = [id, other].flat_map(each => @neighbors(each))
    thirds.any(third => third != id and third != other and @is_open([id, other, third], frame))
  })
}

fn Mosaic.is_open(self, ids: [Int], frame: Rect) -> Bool {
  not necks.is_pinched(@union(ids), frame, :cautious)
}

fn Mosaic.union(self, ids: [Int]) -> Region {
  Region.enclosed_by(ids.flat_map(id => @shard(id).region.edges))
}

fn Mosaic.join(edit self, id: Int, neighbor: Int) {
  region = @union([id, neighbor])
  gone = @shards.swap_remove(neighbor) else panic("the neighbor was just found")
  @put(id, Shard { ..gone, region })
}
