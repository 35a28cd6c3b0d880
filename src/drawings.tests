// Makes up SVG pictures, and says what color they have where. Like printout, it uses none of the
// program's own geometry.
import html
import math { tau }
import random
import ./printout { Printout, Spot, Wax, number, rings_of, sides, surround }

// The rings are in the units of the drawing's view, after any transform.
pub data Figure { wax: Wax, is_even_odd: Bool, rings: List<List<Spot>>, markup: Text }

pub data Drawing { corner: Spot, size: Spot, figures: List<Figure> }

pub fn Drawing.svg(self) -> Text {
  body = @figures.map(figure => figure.markup).join("\n")
  "<svg viewBox='{@corner.0} {@corner.1} {@size.0} {@size.1}'>\n{body}\n</svg>"
}

fn points(ring: [Spot]) -> Text { ring.map(((x, y)) => "{x},{y}").join(" ") }

fn figure(element: Str, take rings: List<List<Spot>>, wax: Wax, is_even_odd: Bool) -> Figure {
  rule = if is_even_odd { " fill-rule='evenodd'" } else { "" }
  Figure { wax, is_even_odd, rings, markup: "<{element} fill='{wax.css}'{rule}/>" }
}

pub fn polygon(ring: [Spot], wax: Wax, is_even_odd: Bool) -> Figure {
  figure("polygon points='{points(ring)}'", [copy ring], wax, is_even_odd)
}

// Reads one of the generated drawings that are kept in test/drawings/. Each figure there is a path.
pub fn read_drawing(svg: Str) -> Drawing {
  var view = List<F64>(), figures = List<Figure>()
  for token in html.tokens(svg) {
    :start(tag) = token else continue
    if tag.get("viewbox") is some(box) {
      view = box.words().map(word => number(word))
      continue
    }

    path = tag.get("d") else panic("each figure is a path")
    wax = Wax.all.first_where(each => each.css == tag.get("fill"))
      else panic("each fill is a crayon")
    figures.push(figure("path d='{path}'", rings_of(path), wax, tag.get("fill-rule") == "evenodd"))
  }

  [left, top, width, height] = view else panic("the drawing has a viewBox")
  Drawing { corner: (left, top), size: (width, height), figures }
}

fn between(low: F64, high: F64, edit rng: random.Rng) -> F64 { low + (high - low) * rng.float() }

// The view is from a third to three times as wide as it's high, and needn't start at the origin.
pub fn random_drawing(edit rng: random.Rng) -> Drawing {
  height = F64(10).pow(between(-1.0, 3.0, edit rng))
  width = height * F64(3).pow(between(-1.0, 1.0, edit rng))
  corner = (between(-width, width, edit rng), between(-height, height, edit rng))
  var drawing = Drawing { corner, size: (width, height), figures: [] }
  for _ in 0..rng.between(1, 12) {
    plain = drawing.random_figure(edit rng)
    drawing.figures.push(if rng.chance(0.3) { drawing.turned(plain, edit rng) } else { plain })
  }

  drawing
}

// Some are outside the view.
fn Drawing.random_spot(self, edit rng: random.Rng) -> Spot {
  x = @corner.0 + @size.0 * between(-0.1, 1.1, edit rng)
  (x, @corner.1 + @size.1 * between(-0.1, 1.1, edit rng))
}

// Sizes run from a hairline to the whole view, and a ring may cross itself.
fn Drawing.random_figure(self, edit rng: random.Rng) -> Figure {
  (wax, is_even_odd) = (Wax.all[rng.below(Wax.all.size)], rng.chance(0.5))
  (x, y) = @random_spot(edit rng)
  (a, b) = (@size.0 * rng.float().powi(2), @size.1 * rng.float().powi(2))
  var rings = List<List<Spot>>()
  for _ in 0..2 {
    var ring = List<Spot>()
    for _ in 0..rng.between(3, 7) {
      ring.push((x + between(-a, a, edit rng), y + between(-b, b, edit rng)))
    }

    rings.push(ring)
  }

  match rng.below(4) {
    0 => polygon(rings[0], wax, is_even_odd)
    1 => figure("path d='M{points(rings[0])}Z M{points(rings[1])}Z'", rings, wax, is_even_odd)
    2 => {
      box: List<Spot> = [(x, y), (x + a, y), (x + a, y + b), (x, y + b)]
      figure("rect x='{x}' y='{y}' width='{a}' height='{b}'", [box], wax, is_even_odd)
    }
    else => {
      angles = List.filled_by(12, i => tau * F64(i) / 12.0)
      rim = angles.map(angle => (x + a * angle.cos(), y + b * angle.sin()))
      figure("ellipse cx='{x}' cy='{y}' rx='{a}' ry='{b}'", [rim], wax, is_even_odd)
    }
  }
}

// Puts the figure in a group that turns it around some spot, and may mirror it first.
fn Drawing.turned(self, plain: Figure, edit rng: random.Rng) -> Figure {
  (x, y) = @random_spot(edit rng)
  degrees = between(-180.0, 180.0, edit rng)
  flip = if rng.chance(0.5) { -1.0 } else { 1.0 }
  (sin, cos) = (degrees.to_radians().sin(), degrees.to_radians().cos())
  rings = plain.rings.map(ring => ring.map(spot => {
    (across, down) = (flip * (spot.0 - x), spot.1 - y)
    (x + across * cos - down * sin, y + across * sin + down * cos)
  }))

  transform = "translate({x} {y}) rotate({degrees}) scale({flip} 1) translate({-x} {-y})"
  Figure { ..plain, rings, markup: "<g transform='{transform}'>{plain.markup}</g>" }
}

fn Figure.covers(self, spot: Spot) -> Bool {
  if @is_even_odd { return surround(@rings, spot) }

  // The angles that the sides span, seen from the spot, add up to some whole turns.
  sides(@rings)
      .sum(((start, end)) => {
        a = (start.0 - spot.0, start.1 - spot.1)
        b = (end.0 - spot.0, end.1 - spot.1)
        (a.0 * b.1 - a.1 * b.0).atan2(a.0 * b.0 + a.1 * b.1)
      })
      .abs()
    > tau / 2.0
}

// The spot is on the key's page.
fn Drawing.swatch_at(self, key: Printout, spot: Spot) -> Str {
  [left, top, width, height] = key.frame else panic("the key has a frame")
  in_view =
    (@corner.0 + (spot.0 - left) / width * @size.0, @corner.1 + (spot.1 - top) / height * @size.1)
  (@figures.last_where(each => each.covers(in_view))?.wax else Wax.white).swatch
}

// Rounding may move a border by a tenth of a millimeter. The steps are fine enough to find a
// hairline, since that can be a shard too.
fn Drawing.has_near(self, key: Printout, spot: Spot, swatch: Str) -> Bool {
  for step in 0..=100 {
    reach = F64(step) / 10.0
    for (x, y) in [(-reach, -reach), (reach, -reach), (-reach, reach), (reach, reach)] {
      if @swatch_at(key, (spot.0 + x, spot.1 + y)) == swatch { return true }
    }
  }

  // Both diagonals can miss a hairline's tip, but it's wider where it leaves the square.
  for step in -100..=100 {
    along = F64(step) / 10.0
    for (x, y) in [(along, -10.0), (along, 10.0), (-10.0, along), (10.0, along)] {
      if @swatch_at(key, (spot.0 + x, spot.1 + y)) == swatch { return true }
    }
  }

  false
}

// Whether the spot's color is under 0.17 mm wide there, and so may be left out. Where several such
// lines lie side by side, the crayon that they get can come from further than a tenth away.
fn Drawing.is_hairline_at(self, key: Printout, spot: Spot) -> Bool {
  swatch = @swatch_at(key, spot)
  List.filled_by(16, i => tau * F64(i) / 32.0).any(angle => {
    is_alike = List.filled_by(35, i => {
      step = F64(i - 17)
      @swatch_at(key, (spot.0 + step * angle.cos(), spot.1 + step * angle.sin())) == swatch
    })

    is_alike[17..].find(false) is some(ahead)
      and is_alike[..18].reversed().find(false) is some(behind)
      and ahead + behind <= 18
  })
}

// Returns a grid over the frame, the middle of each label, and a spot half a millimeter inside each
// side of each shard, so that small shards are looked at too.
fn spots_to_try(key: Printout) -> List<Spot> {
  [left, top, width, height] = key.frame else panic("the key has a frame")
  var spots = List.filled_by(300, i => {
    (left + (F64(i % 20) + 0.377) * width / 20.0, top + (F64(i / 20) + 0.613) * height / 15.0)
  })

  for shard in key.shards {
    if not shard.words.is_empty() {
      (low, high) = shard.ink_box()
      spots.push(((low.0 + high.0) / 2.0, (low.1 + high.1) / 2.0))
    }

    for (a, b) in sides(shard.rings) {
      (dx, dy) = (b.0 - a.0, b.1 - a.1)
      inward = 50.0137 / (dx * dx + dy * dy).sqrt()
      spots.push((a.0 + 0.4771 * dx - inward * dy, a.1 + 0.4771 * dy + inward * dx))
    }
  }

  spots.filter(((x, y)) => left < x < left + width and top < y < top + height)
}

// Each spot is in exactly one of the key's shards, which has the drawing's color there, unless
// that's a hairline.
pub fn Drawing.expect_shown_by(self, key: Printout) {
  expect (key.frame[2] - key.frame[3] * @size.0 / @size.1).abs() <= 2.0

  for spot in spots_to_try(key) {
    covering = key.shards.filter(shard => surround(shard.rings, spot))
    expect covering.size == 1
    expect @has_near(key, spot, covering[0].fill) or @is_hairline_at(key, spot)
  }
}
