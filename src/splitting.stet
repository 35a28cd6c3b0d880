// Chooses the crack that splits a large region in two.
import math { pi }
import random
import ./cracks { Crack, Gait, Start, heading_of, turn_between }
import ./geometry { Edge, Point, Region }

const tries = 48

// A sharper corner makes a point that's hard to color.
const min_angle = pi / 5.0

// These weigh a crack's faults against its length, which costs about 1.4 across a square.
const misfit_cost = 1.5
const sharp_end_cost = 1.0

// The eye follows a line that others stop at, so an outline hides best when lines run on through it
// and past its corners.
const dead_end_cost = 0.6

// `arriving` has the edges that end at each corner on the page.
pub data Splitter { gait: read Gait, usual_area: F64, arriving: Map<Point, List<Edge>> }

// Returns the best of some random cracks. They take no notice of holes, and may run through them.
pub fn Splitter.split(self, region: Region, edit rng: random.Rng) -> Crack? {
  ring = geometry.rings(region.edges).max_by(each => geometry.area(each))
    else panic("a region has an outline")
  onward = @onward_starts(ring)
  var options = List<(Crack, F64)>()
  for i in 0..tries {
    is_onward = i % 2 == 0 and not onward.is_empty()
    start =
      (if is_onward { rng.choice(onward) } else { @random_start(ring, edit rng) }) else continue
    crack = @gait.crack(ring, start, edit rng) else continue
    cost = @cost(crack, ring, region.area()) else continue
    options.push((crack, if is_onward { cost } else { cost + dead_end_cost }))
  }

  options.min_by(option => option.1)?.0
}

// Returns the starts from which a crack carries on a line that ends at one of the ring's corners.
fn Splitter.onward_starts(self, ring: [Edge]) -> List<Start> {
  var starts = List<Start>()
  for index, edge in ring {
    before = ring[(index + ring.size - 1) % ring.size]
    opening = pi - turn_between(heading_of(before), heading_of(edge))
    for line in @arriving.get(edge.start) else panic("an edge of the ring arrives at each corner") {
      heading = heading_of(line)
      angle = pi + turn_between(heading_of(edge) + pi, heading)  // This runs from 0 to 2 pi.
      if min_angle <= angle <= opening - min_angle {
        starts.push(Start { index, point: edge.start, heading })
      }
    }
  }

  starts
}

fn Splitter.random_start(self, ring: [Edge], edit rng: random.Rng) -> Start? {
  index = rng.weighted(ring.map(edge => edge.length())) else panic("a ring has some length")
  heading = @gait.heading(edit rng)
  angle = turn_between(heading_of(ring[index]), heading)
  if is_sharp(angle) { return none }

  point = ring[index].point_at(rng.between(1, 99), 100)
  Start { index, point, heading: if angle > 0.0 { heading } else { heading + pi } }
}

fn is_sharp(angle: F64) -> Bool { not min_angle <= angle.abs() <= pi - min_angle }

// A good crack is short for the area that it cuts off, and leaves a whole number of shards on each
// side. Returns none for one that cuts nothing off.
fn Splitter.cost(self, crack: Crack, ring: [Edge], area: F64) -> F64? {
  if crack.end_index == crack.start.index { return none }

  share = geometry.area(right_side(crack, ring)) / geometry.area(ring)
  if not 0.0 < share < 1.0 { return none }

  misfit = [share, 1.0 - share].sum(part => {
    shard_count = part * area / @usual_area
    (shard_count / max(1.0, shard_count.round())).ln().abs()
  })

  length = crack.edges.sum(edge => edge.length()) / (min(share, 1.0 - share) * area).sqrt()
  end_angle = turn_between(heading_of(crack.last_edge()), heading_of(ring[crack.end_index]))
  length + misfit_cost * misfit + if is_sharp(end_angle) { sharp_end_cost } else { 0.0 }
}

// Returns the ring that follows the crack, and then comes back along the outline.
fn right_side(crack: Crack, ring: [Edge]) -> List<Edge> {
  var corners = crack.edges.map(edge => edge.start) + [crack.last_edge().end]
  var index = crack.end_index
  while index != crack.start.index {
    corners.push(ring[index].end)
    index = (index + 1) % ring.size
  }

  geometry.ring_through(corners)
}
