// Necks, where the printed lines shut one part of a region off from another.
import ./geometry { Edge, Point, Rect, Region }
import ./narrows
import ./outlines { Reach, holds_square }
import ./page { frame_line_width, line_width }
import ./planar { Piece }

// A neck has less blank paper than `opening`, and a lobe behind it holds a square that reaches
// `reach` from its center. The `exact` gauge finds every lobe that could hold a 2 mm square at any
// angle. What passes the `cautious` one still passes that after cutting has rounded its outline.
pub table Gauge | opening: Int | reach: Reach {
  exact         | 50           | 70
  cautious      | 52           | 45
}

// Whether the region would print as more than one closed shape.
pub fn is_pinched(region: Region, frame: Rect, gauge: Gauge) -> Bool {
  bars = closed_openings(region, frame, gauge)
  not bars.is_empty()
    and planar.cut([region], bars).count(piece => holds_square(piece.region, gauge.reach)) > 1
}

// Cuts the regions at their necks, so that each piece prints as one closed shape.
pub fn sever(regions: [Region], frame: Rect) -> List<Piece> {
  bars = regions
    .filter(region => is_pinched(region, frame, :cautious))
    .flat_map(region => closed_openings(region, frame, :cautious))
  var severed = List<Piece>()
  for source, pieces in planar.cut(regions, bars).group_by(piece => piece.source) {
    for region in gathered(pieces.map(piece => piece.region)) {
      severed.push(Piece { source, region })
    }
  }

  severed
}

fn closed_openings(region: Region, frame: Rect, gauge: Gauge) -> List<Edge> {
  narrows.chords(region.edges, gauge.opening + frame_line_width).filter(chord => {
    chord.length() < F64(gauge.opening + ink_at(chord.start, frame) + ink_at(chord.end, frame))
  })
}

// How far the ink spreads from a point on a line. The frame is drawn more thickly.
fn ink_at(point: Point, frame: Rect) -> Int {
  across = min(point.x - frame.left, frame.right - point.x)
  down = min(point.y - frame.top, frame.bottom - point.y)
  max(line_width / 2, frame_line_width / 2 - min(across, down))
}

// Gives the scraps between lobes, and at their ends, to the largest lobe that they lead to.
fn gathered(pieces: [Region]) -> List<Region> {
  if pieces.size == 1 { return copy pieces }

  sorted = pieces.sorted_by(piece => piece.area())

  // Each lobe is marked with its own index, and the last and largest spreads its mark first.
  var lobes = Map<Int, Int>()
  for index, piece in sorted {
    if holds_square(piece, Gauge.cautious.reach) { lobes[index] = index }
  }

  // A thin region can come apart into nothing but scraps. The first then counts as a lobe, so that
  // the others have something to gather around.
  if lobes.is_empty() { lobes[0] = 0 }

  marks = planar.spread(sorted, lobes, _ => true)
  var groups = Map<Int, List<Edge>>()
  for index, piece in sorted {
    groups.get_or_insert(marks.get(index) else index, []).extend(piece.edges)
  }

  groups.values().map(edges => Region.enclosed_by(edges))
}
