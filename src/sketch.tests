// Short ways for tests to write shapes.
import ./geometry { Edge, Point, Rect, Region, mm }
import ./picture { FramedPicture }
import ./svg_reader

pub fn at(x: Int, y: Int) -> Point { Point { x, y } }

pub fn line(x1: Int, y1: Int, x2: Int, y2: Int) -> Edge {
  Edge { start: at(x1, y1), end: at(x2, y2) }
}

pub fn rectangle(left: Int, top: Int, right: Int, bottom: Int) -> List<Edge> {
  geometry.ring_through(Rect { left, top, right, bottom }.corners())
}

pub fn ring_with_hole() -> Region {
  Region {
    edges: rectangle(0, 0, 5000, 2000)
      + rectangle(100, 100, 3000, 1900).map(edge => edge.reversed()),
  }
}

// Reads SVG shapes into the frame. A unit of theirs is a millimeter.
pub fn framed(frame: Rect, body: Str) -> FramedPicture {
  view = "0 0 {frame.width() / mm} {frame.height() / mm}"
  svg_reader.read_picture("<svg viewBox='{view}'>{body}</svg>").framed(frame)
}
