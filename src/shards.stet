// Shards, which are regions of one color, and how the small ones join their neighbors.
import ./crayons { Crayon }
import ./geometry { Edge, Point, Rect, Region, mm }
import ./hairlines
import ./necks
import ./outlines
import ./picture { FramedPicture }
import ./planar
import ./votes { Votes }

// Rounding seldom moves an edge this far.
const hair = mm / 20

// The line across a neck is shorter than this, even beside the frame and after rounding.
const max_neck = F64(mm)

// Rounding can pinch a crumb off a sharp tip. It's too small to see, so any crayon will do for it.
const max_crumb_outline = 0.4 * F64(mm)

// A region with fewer edges is quick to search, whatever its shape.
const min_mesh_edges = 100

// One pass removes gaps. Where hairlines lie side by side, each pass leaves under half of them.
const max_passes = 12

// `patch` numbers the closed shape of the uncut picture that the shard is part of.
pub data Shard { crayon: Crayon, region: Region, patch: Int = 0 }

// Returns the picture's patches of one crayon, which fill its frame. Each would print as one closed
// shape.
pub fn patches(picture: FramedPicture) -> List<Shard> {
  found = severed(without_hairlines(merged(colored(picture))), picture.frame)
  List.filled_by(found.size, patch => Shard { ..found[patch], patch })
}

// Returns the regions between the shapes' edges. A mesh of gaps is cut up first, since it would
// take minutes to search as a whole.
fn colored(picture: FramedPicture) -> List<Shard> {
  var regions = planar.regions(picture.lines())
  cuts = regions.filter(region => region.edges.size >= min_mesh_edges).flat_map(hairlines.cuts)
  if not cuts.is_empty() {
    regions = planar.cut(regions, cuts).map(piece => piece.region)
  }

  regions.map(region => Shard { crayon: crayon_of(region, picture), region })
}

fn without_hairlines(take start: List<Shard>) -> List<Shard> {
  var found = start
  for _ in 0..max_passes {
    pieces = cut(found, found.flat_map(shard => hairlines.cuts(shard.region)))
    crayons = hairlines.absorbed(pieces)
    if crayons == pieces.map(piece => piece.crayon) { break }

    found = merged(List.filled_by(pieces.size, i => Shard { ..pieces[i], crayon: crayons[i] }))
  }

  found
}

// Joins all the neighbors that have the same crayon.
fn merged(shards: [Shard]) -> List<Shard> {
  by_crayon = shards.group_by(shard => shard.crayon).map((crayon, alike) => {
    Shard { crayon, region: Region.enclosed_by(alike.flat_map(shard => shard.region.edges)) }
  })

  cut(by_crayon, [])
}

// Each piece keeps its shard's crayon. The picture isn't asked again, since a sliver may be too
// thin to have a point of its own.
pub fn cut(shards: [Shard], lines: [Edge]) -> List<Shard> {
  pieces_of(shards, planar.cut(shards.map(shard => shard.region), lines))
}

fn severed(shards: [Shard], frame: Rect) -> List<Shard> {
  pieces_of(shards, necks.sever(shards.map(shard => shard.region), frame))
}

fn pieces_of(shards: [Shard], pieces: [planar.Piece]) -> List<Shard> {
  pieces.map(piece => Shard { ..shards[piece.source], region: piece.region })
}

// The point is in the region, and over a hair away from its outline and from every shape's edge.
spec fn is_safe_sample(point: Point, region: Region, picture: FramedPicture) -> Bool {
  outlines.is_inside(Rect.around(point, 5, 5), region)
    and picture.is_plain(Rect.around(point, 5, 5))
}

// Rounding moves edges by a hair, and may leave a hairline out of the borders, so a point near
// either kind of line could give the wrong color.
fn crayon_of(region: Region, picture: FramedPicture) -> Crayon {
  // A hairline never decides the color of a region that has more than hairlines in it.
  claim (every point: Point { not is_safe_sample(point, region, picture) }) or any point: Point {
    is_safe_sample(point, region, picture) and picture.color_at(point) == result
  }

  // The first search is quicker at ruling out a hairline that has many others beside it.
  if outlines.find_place(region, [], hair, hair) is not none {
    nearby = picture.near(outlines.bounds_of(region).grown(hair))
    if outlines.find_place(region, nearby.shape_edges(), hair, hair) is some(point) {
      return picture.crayon_at(point)
    }
  }

  // The region, or each patch of color in it, is thinner than the line around it. So a color along
  // it will do.
  stretches = region.stretches()
  voters = if stretches.is_empty() { region.edges[..] } else { stretches[..] }
  Votes.among(voters, line => picture.crayon_at(picture.within(line.point_at(1, 2)))).winner()
}

// Joins each shard that's too small to its neighbors, until it's large enough or has none left. A
// join that makes a neck is a last resort, and more follow until the neck is gone. At worst that
// takes the whole patch, which has none.
pub fn join_small(shards: [Shard], frame: Rect, is_too_small: fn(Region) -> Bool) -> List<Shard> {
  var mosaic = Mosaic(severed(shards, frame).sorted_by(shard => shard.region.area()))
  for id in 0..mosaic.shards.size {
    while mosaic.neighbors(id) is [best, ..] {
      region = mosaic.shard(id).region
      if not is_too_small(region) and not necks.is_pinched(region, frame, :exact) { break }

      mosaic.join(id, mosaic.open_neighbor(id, frame) else best)
    }
  }

  mosaic.shards.values()
}

// Shards by their ids, and the shard that each edge belongs to.
type Mosaic { shards: Map<Int, Shard> = Map(), owners: Map<Edge, Int> = Map() }

fn Mosaic.new(shards: [Shard]) -> Mosaic {
  var mosaic = Mosaic {}
  for id, shard in shards { mosaic.put(id, shard) }
  mosaic
}

fn Mosaic.put(edit self, id: Int, take shard: Shard) {
  for edge in shard.region.edges { @owners[edge] = id }
  @shards[id] = shard
}

fn Mosaic.shard(self, id: Int) -> read Shard {
  @shards.get(id) else panic("an edge's owner hasn't been joined to another shard")
}

// The best come first. A shard that's already been joined to another has no neighbors.
fn Mosaic.neighbors(self, id: Int) -> List<Int> {
  shard = @shards.get(id) else return []
  alike = @beside(shard, (other, edge) => shard.can_join(other, edge))
  if alike.is_empty() and shard.region.perimeter() < max_crumb_outline {
    return @beside(shard, (_, _) => true)
  }

  alike
}

// Prefers a long common border and a small neighbor, which keep shards compact and alike in size.
fn Mosaic.beside(self, shard: Shard, counts: fn(Shard, Edge) -> Bool) -> List<Int> {
  var shared = Map<Int, F64>()
  for edge in shard.region.edges {
    if @owners.get(edge.reversed()) is some(other) and counts(@shard(other), edge) {
      shared.get_or_insert(other, 0.0) += edge.length()
    }
  }

  shared.entry_list()
    .sorted_by(entry => -entry.value / @shard(entry.key).region.area().sqrt())
    .map(entry => entry.key)
}

// Two patches of one crayon only meet at necks, unless rounding has closed a gap between them.
fn Shard.can_join(self, other: Shard, common: Edge) -> Bool {
  @crayon == other.crayon and (@patch == other.patch or common.length() >= max_neck)
}

// Returns the best neighbor that the shard can join without a neck. Failing that, it's one whose
// neck a third shard would open, as when two shards share the mouth of a pocket.
fn Mosaic.open_neighbor(self, id: Int, frame: Rect) -> Int? {
  near = @neighbors(id)
  near.first_where(other => @is_open([id, other], frame)) else near.first_where(other => {
    thirds = [id, other].flat_map(each => @neighbors(each))
    thirds.any(third => third != id and third != other and @is_open([id, other, third], frame))
  })
}

fn Mosaic.is_open(self, ids: [Int], frame: Rect) -> Bool {
  not necks.is_pinched(@union(ids), frame, :cautious)
}

fn Mosaic.union(self, ids: [Int]) -> Region {
  Region.enclosed_by(ids.flat_map(id => @shard(id).region.edges))
}

fn Mosaic.join(edit self, id: Int, neighbor: Int) {
  region = @union([id, neighbor])
  gone = @shards.swap_remove(neighbor) else panic("the neighbor was just found")
  @put(id, Shard { ..gone, region })
}
