// Short ways for tests to write shapes.
import ./geometry { Edge, Point, Rect, Region }

pub fn at(x: Int, y: Int) -> Point { Point { x, y } }

pub fn line(x1: Int, y1: Int, x2: Int, y2: Int) -> Edge {
  Edge { start: at(x1, y1), end: at(x2, y2) }
}

pub fn rectangle(left: Int, top: Int, right: Int, bottom: Int) -> List<Edge> {
  geometry.ring_through(Rect { left, top, right, bottom }.corners())
}

pub fn ring_with_hole() -> Region {
  Region {
    edges: rectangle(0, 0, 5000, 2000)
      + rectangle(100, 100, 3000, 1900).map(edge => edge.reversed()),
  }
}
