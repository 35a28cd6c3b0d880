// Breaks a picture and its background into shards of a similar size, which hide its subject.
import math { pi }
import random
import ./cracks { Gait, Start, heading_of, turn_between }
import ./geometry { Edge, Rect, Region }
import ./joining
import ./patches
import ./picture { FramedPicture }
import ./shards { Shard }
import ./splitting { Splitter }

// A shard is joined or split if its area is outside these multiples of the usual one.
const min_share = 0.4
const max_share = 1.5

// Each round tries to split every shard that's too large, and few pictures need half this many.
const max_rounds = 24

// Faults start about this many shards apart, along each side of the frame.
const fault_spacing = 4.0
const tries_per_fault = 20

pub fn shatter(
  picture: FramedPicture,
  usual_area: F64,
  has_room: fn(Region) -> Bool,
  edit rng: random.Rng,
) -> List<Shard> {
  uncut = patches.find(picture)
  gait = Gait.of(outlines(uncut.flat_map(patch => patch.region.edges), picture.frame))
  slabs = shards.cut(uncut, faults(picture.frame, usual_area, gait, edit rng))
  joined = join_small(slabs, picture.frame, usual_area, has_room)
  join_small(split_large(joined, usual_area, gait, edit rng), picture.frame, usual_area, has_room)
}

fn join_small(
  pieces: [Shard],
  frame: Rect,
  usual_area: F64,
  has_room: fn(Region) -> Bool,
) -> List<Shard> {
  joining.join_small(
    pieces,
    frame,
    region => region.area() < min_share * usual_area or not has_room(region),
  )
}

fn split_large(
  take start: List<Shard>,
  usual_area: F64,
  gait: Gait,
  edit rng: random.Rng,
) -> List<Shard> {
  var pieces = start
  for _ in 0..max_rounds {
    large = pieces.filter(shard => shard.region.area() > max_share * usual_area)
    if large.is_empty() { break }

    arriving = pieces.flat_map(shard => shard.region.edges).group_by(edge => edge.end)
    splitter = Splitter { gait, usual_area, arriving }
    var lines = List<Edge>()
    for shard in large {
      if splitter.split(shard.region, edit rng) is some(crack) { lines.extend(crack.edges) }
    }

    pieces = shards.cut(pieces, lines)
  }

  pieces
}

// Returns the runs of the borders that aren't along the frame.
fn outlines(borders: [Edge], frame: Rect) -> List<List<Edge>> {
  var runs = List<List<Edge>>()
  for ring in geometry.rings(borders) {
    for run in ring.split_where(edge => is_along(edge, frame)) {
      if not run.is_empty() { runs.push(copy run) }
    }
  }

  runs
}

fn is_along(edge: Edge, frame: Rect) -> Bool {
  box = edge.bounds()
  box.right == frame.left
    or box.left == frame.right
    or box.bottom == frame.top
    or box.top == frame.bottom
}

// Returns long cracks from one side of the frame to another, which cross the subject as if it
// weren't there.
fn faults(frame: Rect, usual_area: F64, gait: Gait, edit rng: random.Rng) -> List<Edge> {
  ring = geometry.ring_through(frame.corners())
  var edges = List<Edge>()
  for index, side in ring {
    count = geometry.whole(side.length() / usual_area.sqrt() / fault_spacing)
    for i in 0..count {
      point = side.point_at(100 * i + rng.between(20, 80), 100 * count)
      for _ in 0..tries_per_fault {
        heading = gait.heading(edit rng)
        if not 0.25 * pi <= turn_between(heading_of(side), heading) <= 0.75 * pi { continue }

        fault = gait.crack(ring, Start { index, point, heading }, edit rng) else continue
        edges.extend(fault.edges)
        break
      }
    }
  }

  edges
}
