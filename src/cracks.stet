// Cracks, which wander the way that the picture's own outlines do, so that nobody can tell the two
// apart.
import math { pi, tau }
import random
import ./geometry { Edge, Point, mm, whole }

// Finer detail than this is smoothed over.
const min_stride = 2.5 * F64(mm)

// A sharper turn isn't copied in full, since it would leave a needle between two shards.
const max_turn = 0.6 * pi

// Just under a right angle. Every stride then gains ground, so a crack ends and never crosses
// itself.
const max_veer = 0.497 * pi

// A straight stretch, and the clockwise turn that follows it. Angles are in radians.
type Stride { heading: F64, length: F64, turn: F64 }

// The strides of a picture's outlines, in order.
pub type Gait { strides: List<Stride> } where strides.size > 0

// A picture with no outlines to copy gets these.
const plain_strides = [
  Stride { heading: 0.4, length: 1500.0, turn: 0.5 },
  Stride { heading: 1.5, length: 2200.0, turn: -0.7 },
  Stride { heading: 2.5, length: 1800.0, turn: 0.3 },
]

pub fn heading_of(edge: Edge) -> F64 { F64(edge.dy()).atan2(F64(edge.dx())) }

// Returns the clockwise turn from one heading to another, from -pi to pi.
pub fn turn_between(first: F64, second: F64) -> F64 {
  turn = second - first
  turn - tau * (turn / tau).round()
}

// Each outline is a list of edges, and each of those starts where the one before it ends.
pub fn Gait.of(outlines: [List<Edge>]) -> Gait {
  var strides = List<Stride>()
  for outline in outlines {
    steps = smoothed(outline)
    for i, step in steps {
      heading = heading_of(step)
      turn = if steps.get(i + 1) is some(next) {
        turn_between(heading, heading_of(next))
      } else {
        0.0
      }

      strides.push(Stride { heading, length: step.length(), turn: turn.clamp(-max_turn, max_turn) })
    }
  }

  Gait { strides: if strides.is_empty() { copy plain_strides[..] } else { strides } }
}

fn smoothed(outline: [Edge]) -> List<Edge> {
  var steps = List<Edge>(), start = outline[0].start
  for edge in outline {
    step = Edge { start, end: edge.end }
    if step.length() >= min_stride {
      steps.push(step)
      start = edge.end
    }
  }

  steps
}

// Returns the heading of some part of an outline, in either direction. Some are across it instead,
// or a picture of stripes could only be cut into thinner stripes.
pub fn Gait.heading(self, edit rng: random.Rng) -> F64 {
  across = if rng.chance(0.3) { pi / 2.0 } else { 0.0 }
  @strides[rng.below(@strides.size)].heading + across + pi * F64(rng.below(2))
}

// A point on the edge of a ring at `index`, and a heading into the ring.
pub data Start { index: Int, point: Point, heading: F64 }

// It ends on the ring's edge at `end_index`.
pub data Crack { start: Start, edges: List<Edge>, end_index: Int }

pub fn Crack.last_edge(self) -> Edge { @edges[@edges.size - 1] }

// Runs a crack across a clockwise ring. Returns none if it heads outside.
pub fn Gait.crack(self, ring: [Edge], start: Start, edit rng: random.Rng) -> Crack? {
  bounds = geometry.bounds(ring)
  first_stride = rng.below(@strides.size)
  var edges = List<Edge>(), point = start.point, veer = 0.0
  while bounds.has(point) {
    stride = @strides[(first_stride + edges.size) % @strides.size]
    step = Edge { start: point, end: moved(point, start.heading + veer, stride.length) }
    if first_hit(ring, step, start, is_first: edges.is_empty()) is some((end_index, end)) {
      if ring[end_index].side(point) <= 0 { return none }
      edges.push(Edge { start: point, end })
      return Crack { start, edges, end_index }
    }

    edges.push(step)
    point = step.end
    veer = next_veer(veer, stride.turn)
  }

  none
}

// A turn that would head back is mirrored. A right angle, give or take rounding, isn't.
fn next_veer(veer: F64, turn: F64) -> F64 {
  next = if (veer + turn).abs() <= 0.51 * pi { veer + turn } else { veer - turn }
  next.clamp(-max_veer, max_veer)
}

fn moved(point: Point, heading: F64, distance: F64) -> Point {
  Point {
    x: point.x + whole(distance * heading.cos()),
    y: point.y + whole(distance * heading.sin()),
  }
}

// Returns the index of the first of the ring's edges that the step meets, and where.
fn first_hit(ring: [Edge], step: Edge, start: Start, is_first: Bool) -> (Int, Point)? {
  var hits = List<(Int, Point)>()
  for index, edge in ring {
    if is_first and index == start.index { continue }
    if step.crossing(edge) is some(point) and point != start.point { hits.push((index, point)) }
  }

  hits.min_by(hit => Edge { start: step.start, end: hit.1 }.length())
}
