// A picture made of colored polygons, and the same picture fitted into a frame on the page.
import vectors { Vec2 }
import ./crayons { Crayon, Paint, Tub }
import ./geometry { Edge, Point, Rect, mm }
import ./outlines

const paper_rgba: u32 = 0xffff_ffff

pub type Spot = Vec2<F64>

// How a shape that overlaps itself is filled, as in SVG.
pub type FillRule = nonzero | evenodd

pub data Shape { paint: Paint, fill_rule: FillRule, polygons: List<List<Spot>> }

// The visible part runs from (0, 0) to (1, 1), and `aspect` is its width over its height. Later
// shapes cover earlier ones.
pub data Picture { aspect: F64, shapes: List<Shape> }

type Layer { crayon: Crayon, fill_rule: FillRule, edges: List<Edge>, bounds: Rect }
  where geometry.closes(edges)
  claim every edge in @edges {
    outlines.is_in(edge.start, @bounds) and outlines.is_in(edge.end, @bounds)
  }

pub type FramedPicture { pub readonly frame: Rect, layers: List<Layer> }

pub fn Picture.with_stand_ins(self, tub: Tub) -> Picture {
  claim result.shapes.size == @shapes.size
  claim every i in 0..@shapes.size {
    identical(result.shapes[i], Shape { ..@shapes[i], paint: @shapes[i].paint.with_stand_in(tub) })
  }

  shapes = @shapes.map(shape => Shape { ..shape, paint: shape.paint.with_stand_in(tub) })
  Picture { aspect: @aspect, shapes }
}

// Returns the crayons that stand for more than one of the picture's colors, once it has its
// stand-ins. The paper's is one of those colors, if it shows in the frame.
pub fn Picture.shared_crayons(self, tub: Tub, frame: Rect) -> List<Crayon> {
  paints = Set.of(@shapes.map(shape => shape.paint)).map(paint => paint.with_stand_in(tub))
  Crayon.all.filter(crayon => {
    used = Set.of(paints.filter(paint => paint.crayon == crayon).map(paint => paint.color.rgba))
    is_off_white = crayon == :white and not used.is_empty() and not used.has(paper_rgba)
    used.size > 1 or (is_off_white and @framed(frame).shows_paper())
  })
}

// Stretches the picture over the frame, and cuts off whatever lies outside.
pub fn Picture.framed(self, frame: Rect) -> FramedPicture {
  layers = @shapes.filter_map(shape => {
    edges = shape.polygons.flat_map(polygon => {
      geometry.ring_through(crop(polygon).map(spot => place(spot, frame)))
    })

    if edges.is_empty() { return none }
    Layer {
      crayon: shape.paint.crayon,
      fill_rule: shape.fill_rule,
      edges,
      bounds: geometry.bounds(edges),
    }
  })

  FramedPicture { frame, layers }
}

// SVG's two fill rules.
spec fn Layer.paints(self, point: Point) -> Bool {
  turns = outlines.turns(@edges, point)
  if @fill_rule == :evenodd { turns % 2 != 0 } else { turns != 0 }
}

// The color of the topmost shape at the point. Where there's none, the paper shows.
pub spec fn FramedPicture.color_at(self, point: Point) -> Crayon {
  @layers.filter(layer => layer.paints(point)).last()?.crayon else :white
}

// No shape's edge touches the rectangle, even under another shape.
pub spec fn FramedPicture.is_plain(self, rect: Rect) -> Bool {
  every layer in @layers { outlines.is_clear(rect, layer.edges) }
}

// Returns the crayon of a rectangle that no edge touches.
pub fn FramedPicture.crayon_over(self, rect: Rect) -> Crayon {
  proved require rect.left <= rect.right and rect.top <= rect.bottom and @is_plain(rect)
  claim every point: Point {
    if outlines.is_in(point, rect) { result == @color_at(point) }
  }

  center = rect.center()
  prove every layer in @layers {
    every point: Point {
      if outlines.is_in(point, rect) { layer.paints(point) == layer.paints(center) }
    }
  } by {
    outlines.turns_alike(layer.edges, rect, center)
  }

  @crayon_at(center)
}

pub fn FramedPicture.crayon_at(self, point: Point) -> Crayon {
  claim result == @color_at(point)

  @layers.last_where(layer => layer.covers(point))?.crayon else :white
}

// Leaves out the shapes that are nowhere near the area.
pub fn FramedPicture.near(self, area: Rect) -> FramedPicture {
  claim every point: Point {
    if outlines.is_in(point, area) { result.color_at(point) == @color_at(point) }
  }

  claim every rect: Rect {
    if @is_plain(rect) { result.is_plain(rect) }
  }

  claim every rect: Rect {
    if outlines.is_within(rect, area) and result.is_plain(rect) { @is_plain(rect) }
  }

  prove every layer in @layers {
    every point: Point {
      if outlines.is_in(point, area) and layer.paints(point) { layer.bounds.overlaps(area) }
    }
  } by {
    outlines.none_outside(layer.edges, layer.bounds, point)
  }

  FramedPicture { frame: @frame, layers: @layers.filter(layer => layer.bounds.overlaps(area)) }
}

// Whether any shape is in view. This may miss one that's under a millimeter wide.
pub fn FramedPicture.shows_paint(self) -> Bool { @sample_points().any(point => @is_painted(point)) }

// Whether any bare paper is in view. This too may miss what's under a millimeter wide.
pub fn FramedPicture.shows_paper(self) -> Bool {
  @sample_points().any(point => not @is_painted(point))
}

fn FramedPicture.is_painted(self, point: Point) -> Bool {
  @layers.any(layer => layer.covers(point))
}

// Returns a point in each part of the picture that's over a millimeter wide.
fn FramedPicture.sample_points(self) -> List<Point> {
  require @frame.left <= @frame.right and @frame.top <= @frame.bottom

  outlines.clearings(@frame, @shape_edges(), mm / 5, mm / 2).map(rect => rect.center())
}

// Moves a point off the frame's left or bottom side, which no shape counts as covering.
pub fn FramedPicture.within(self, point: Point) -> Point {
  Point { x: max(point.x, @frame.left + 1), y: min(point.y, @frame.bottom - 1) }
}

// The frame's sides and every shape's edges, even those that are covered up.
pub fn FramedPicture.lines(self) -> List<Edge> {
  geometry.ring_through(@frame.corners()) + @shape_edges()
}

pub fn FramedPicture.shape_edges(self) -> List<Edge> {
  claim every rect: Rect { outlines.is_clear(rect, result) == @is_plain(rect) }

  @layers.flat_map(layer => layer.edges)
}

fn Layer.covers(self, point: Point) -> Bool {
  claim result == @paints(point)

  proof outlines.none_outside(@edges, @bounds, point)
  if not @bounds.has(point) { return false }

  turns = geometry.winding(@edges, point)
  match @fill_rule {
    :nonzero => turns != 0
    :evenodd => turns % 2 != 0
  }
}

fn place(spot: Spot, frame: Rect) -> Point {
  Point {
    x: frame.left + portion(spot.x, frame.width()),
    y: frame.top + portion(spot.y, frame.height()),
  }
}

fn portion(fraction: F64, whole: Int) -> Int {
  (fraction * F64(whole)).round().to_int(0, whole) else panic("the polygon was cropped")
}

fn crop(polygon: [Spot]) -> List<Spot> {
  left = keep_where(polygon, spot => spot.x)
  top = keep_where(left, spot => spot.y)
  right = keep_where(top, spot => 1.0 - spot.x)
  keep_where(right, spot => 1.0 - spot.y)
}

// Cuts a polygon along a line, and keeps the side where `depth` isn't negative.
fn keep_where(polygon: [Spot], depth: fn(Spot) -> F64) -> List<Spot> {
  var kept = List<Spot>()
  for i, spot in polygon {
    next = polygon[(i + 1) % polygon.size]
    (here, there) = (depth(spot), depth(next))
    if here >= 0.0 { kept.push(spot) }
    if (here >= 0.0) != (there >= 0.0) { kept.push(spot.mix(next, here / (here - there))) }
  }

  kept
}
