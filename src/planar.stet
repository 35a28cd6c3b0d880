// Finds the regions into which a tangle of lines divides the page.
import ./geometry { Edge, Point, Region }

// Returns the enclosed regions. Neighbors share their edges exactly, so there are no gaps or
// overlaps. A line with a loose end divides nothing, and is left out.
pub fn regions(lines: [Edge]) -> List<Region> { enclosed(untangle(lines)) }

// `source` is the index of the region that it was cut from.
pub data Piece { source: Int, region: Region }

// Cuts regions that don't overlap along some lines. A piece's source is traced from the outlines
// as they're rounded, so it's right however thin the piece is.
pub fn cut(wholes: [Region], lines: [Edge]) -> List<Piece> {
  paths = untangle(wholes.flat_map(whole => whole.edges) + lines)
  var owners = Map<Edge, Int>()
  for source, whole in wholes {
    for edge in rounded_outline(whole, paths) { owners[edge] = source }
  }

  found = enclosed(paths)
  var on_outlines = Map<Int, Int>()
  for index, region in found {
    if region.edges.filter_map(edge => owners.get(edge)).first() is some(source) {
      on_outlines[index] = source
    }
  }

  spread(found, on_outlines, edge => not owners.has(edge))
    .map((index, source) => Piece { source, region: found[index] })
}

// Passes some regions' marks on to all the unmarked ones that they can reach. Both maps are keyed
// by a region's index, and a later mark spreads before an earlier one.
pub fn spread(
  tiles: [Region],
  take first_marks: Map<Int, Int>,
  can_cross: fn(Edge) -> Bool,
) -> Map<Int, Int> {
  beyond = neighbors(tiles)
  var marks = first_marks
  var waiting = marks.map((index, mark) => (index, mark))
  while waiting.pop() is some((index, mark)) {
    for edge in tiles[index].edges {
      if can_cross(edge) and beyond.get(edge) is some(other) and not marks.has(other) {
        marks[other] = mark
        waiting.push((other, mark))
      }
    }
  }

  marks
}

// Returns the index of the region that's on the far side of each edge.
pub fn neighbors(tiles: [Region]) -> Map<Edge, Int> {
  var beyond = Map<Edge, Int>()
  for index, tile in tiles {
    for edge in tile.edges { beyond[edge.reversed()] = index }
  }

  beyond
}

// The edges that each undirected line is cut into, in order.
type Paths = Map<Edge, List<Edge>>

// Where rounding leaves the region no width, its two sides cancel.
fn rounded_outline(region: Region, paths: Paths) -> List<Edge> {
  var counts = Map<Edge, Int>()
  for line in region.edges {
    for edge in paths.get(undirected(line)) else panic("the outline was untangled") {
      counts.increment(if line == undirected(line) { edge } else { edge.reversed() })
    }
  }

  counts.keys().filter(edge => (counts.get(edge) else 0) > (counts.get(edge.reversed()) else 0))
}

fn enclosed(paths: Paths) -> List<Region> {
  distinct = Set.of(paths.values().flat_map(path => path.map(undirected))).keys()
  rings = geometry.rings(distinct.flat_map(edge => [edge, edge.reversed()]))

  // The smallest come first, so that a hole goes to the innermost ring around it.
  var outer = rings.filter(ring => geometry.area(ring) > 0.0).sorted_by(ring => geometry.area(ring))
  boxes = outer.map(ring => geometry.bounds(ring))
  for hole in rings.filter(ring => geometry.area(ring) < 0.0) {
    // No edge that's connected to the hole passes left of this point, so only other rings count.
    leftmost = hole.map(edge => edge.start).min() else panic("a ring has edges")
    for i, box in boxes {
      if box.has(leftmost) and geometry.winding(outer[i], leftmost) != 0 {
        outer[i].extend(hole)
        break
      }
    }
  }

  outer.map(edges => Region.enclosed_by(edges))
}

// Cuts lines into edges that meet only at their ends, by snap rounding. Moving a crossing to a
// whole point could make new crossings, so every line that passes through the unit square around
// such a point is bent through it.
fn untangle(lines: [Edge]) -> Paths {
  distinct = Set.of(lines.filter(line => line.start != line.end).map(undirected)).keys()
  corners = find_corners(distinct)
  var paths = Map<Edge, List<Edge>>()
  for line in distinct {
    box = line.bounds()
    first = corners.partition_point(corner => corner.x < box.left)
    end = corners.partition_point(corner => corner.x <= box.right)
    stops = corners[first..end]
      .filter(corner => box.has(corner) and passes_through(line, corner))
      .sorted_by(corner => corner.x * line.dx() + corner.y * line.dy())
    paths[line] = List.filled_by(stops.size - 1, i => Edge { start: stops[i], end: stops[i + 1] })
  }

  paths
}

// Returns the edge running from left to right, or downward.
fn undirected(edge: Edge) -> Edge {
  if edge.start < edge.end { edge } else { edge.reversed() }
}

// Returns all the ends and crossings of undirected lines, from left to right.
fn find_corners(lines: [Edge]) -> List<Point> {
  var corners = Set<Point>()
  sorted = lines.sorted_by(line => line.start.x)
  for i, line in sorted {
    corners.add(line.start)
    corners.add(line.end)
    for other in sorted[i + 1..] {
      if other.start.x > line.end.x { break }
      if line.crossing(other) is some(point) { corners.add(point) }
    }
  }

  corners.keys().sorted()
}

// Whether the line has a point that rounds to `corner`. Halves round up, so of the square's four
// vertices, only the top left one belongs to it.
fn passes_through(line: Edge, corner: Point) -> Bool {
  twice_side = 2 * line.side(corner)
  twice_side.abs() < line.dx().abs() + line.dy().abs() or twice_side == line.dx() - line.dy()
}
