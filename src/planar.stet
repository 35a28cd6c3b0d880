// Finds the regions into which a tangle of lines divides the page.
import ./geometry { Edge, Point, Region }

// Returns the enclosed regions. Neighbors share their edges exactly, so there are no gaps or
// overlaps. A line with a loose end divides nothing, and is left out.
pub fn regions(lines: [Edge]) -> List<Region> {
  rings = geometry.rings(untangle(lines).flat_map(edge => [edge, edge.reversed()]))

  // The smallest come first, so that a hole goes to the innermost ring around it.
  var outer = rings.filter(ring => geometry.area(ring) > 0.0).sorted_by(ring => geometry.area(ring))
  boxes = outer.map(ring => geometry.bounds(ring))
  for hole in rings.filter(ring => geometry.area(ring) < 0.0) {
    // No edge that's connected to the hole passes left of this point, so only other rings count.
    leftmost = hole.map(edge => edge.start).min() else panic("a ring has edges")
    for i, box in boxes {
      if box.has(leftmost) and geometry.winding(outer[i], leftmost) != 0 {
        outer[i].extend(hole)
        break
      }
    }
  }

  outer.map(edges => Region.enclosed_by(edges))
}

// Cuts lines into edges that meet only at their ends, by snap rounding. Moving a crossing to a
// whole point could make new crossings, so every line that passes through the unit square around
// such a point is bent through it.
fn untangle(lines: [Edge]) -> List<Edge> {
  distinct = Set.of(lines.filter(line => line.start != line.end).map(undirected)).keys()
  corners = find_corners(distinct)
  var edges = Set<Edge>()
  for line in distinct {
    box = line.bounds()
    first = corners.partition_point(corner => corner.x < box.left)
    end = corners.partition_point(corner => corner.x <= box.right)
    stops = corners[first..end]
      .filter(corner => box.has(corner) and passes_through(line, corner))
      .sorted_by(corner => corner.x * line.dx() + corner.y * line.dy())
    for i in 1..stops.size {
      edges.add(undirected(Edge { start: stops[i - 1], end: stops[i] }))
    }
  }

  edges.keys()
}

// Returns the edge running from left to right, or downward.
fn undirected(edge: Edge) -> Edge {
  if edge.start < edge.end { edge } else { edge.reversed() }
}

// Returns all the ends and crossings of undirected lines, from left to right.
fn find_corners(lines: [Edge]) -> List<Point> {
  var corners = Set<Point>()
  sorted = lines.sorted_by(line => line.start.x)
  for i, line in sorted {
    corners.add(line.start)
    corners.add(line.end)
    for other in sorted[i + 1..] {
      if other.start.x > line.end.x { break }
      if line.crossing(other) is some(point) { corners.add(point) }
    }
  }

  corners.keys().sorted()
}

// Whether the line has a point that rounds to `corner`. Halves round up, so of the square's four
// vertices, only the top left one belongs to it.
fn passes_through(line: Edge, corner: Point) -> Bool {
  twice_side = 2 * line.side(corner)
  twice_side.abs() < line.dx().abs() + line.dy().abs() or twice_side == line.dx() - line.dy()
}
