// Divides a picture into patches, which are the shards that it has before any cracks are made.
import ./coloring { crayon_of }
import ./geometry { Region }
import ./hairlines
import ./picture { FramedPicture }
import ./planar
import ./shards { Shard }

// A region with fewer edges is quick to search, whatever its shape.
const min_mesh_edges = 100

// One pass removes gaps. Where hairlines lie side by side, each pass leaves under half of them.
const max_passes = 12

// Returns the picture's patches of one crayon, which fill its frame. Each would print as one closed
// shape.
pub fn find(picture: FramedPicture) -> List<Shard> {
  found = shards.cut_at_necks(without_hairlines(merged(colored(picture))), picture.frame)
  List.filled_by(found.size, patch => Shard { ..found[patch], patch })
}

// Returns the regions between the shapes' edges. A mesh of gaps is cut up first, since it would
// take minutes to search as a whole.
fn colored(picture: FramedPicture) -> List<Shard> {
  var regions = planar.regions(picture.lines())
  cuts = regions.filter(region => region.edges.size >= min_mesh_edges).flat_map(hairlines.cuts)
  if not cuts.is_empty() {
    regions = planar.cut(regions, cuts).map(piece => piece.region)
  }

  regions.map(region => Shard { crayon: crayon_of(region, picture), region })
}

fn without_hairlines(take start: List<Shard>) -> List<Shard> {
  var found = start
  for _ in 0..max_passes {
    pieces = shards.cut(found, found.flat_map(shard => hairlines.cuts(shard.region)))
    crayons = hairlines.absorbed(pieces)
    if crayons == pieces.map(piece => piece.crayon) { break }

    found = merged(List.filled_by(pieces.size, i => Shard { ..pieces[i], crayon: crayons[i] }))
  }

  found
}

// Joins all the neighbors that have the same crayon.
fn merged(pieces: [Shard]) -> List<Shard> {
  by_crayon = pieces.group_by(shard => shard.crayon).map((crayon, alike) => {
    Shard { crayon, region: Region.enclosed_by(alike.flat_map(shard => shard.region.edges)) }
  })

  shards.cut(by_crayon, [])
}
