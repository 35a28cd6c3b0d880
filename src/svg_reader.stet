// Reads a picture from an SVG file. What would change the picture and can't be read is refused.
import html { Tag }
import math { tau }
import scan
import vectors { vec2 }
import ./crayons { Paint }
import ./picture { FillRule, Picture, Shape, Spot }
import ./svg_properties { property }
import ./svg_syntax { Transform, Unreadable }

// A corner may be this many times the picture's size away from it. Any farther, and cropping its
// polygon would lose too much precision.
const max_distance = 1e6

// A smooth curve would stand out among the shards.
const ellipse_sides = 12

pub data BadPicture { line: Int, reason: Text }

// What an element passes down to those inside it.
type Style {
  transform: Transform,
  fill: Paint? = crayons.black_paint,
  fill_rule: FillRule = :nonzero,
  // Nothing inside an element that isn't drawn can be. But it can undo the next two.
  is_drawn: Bool = true,
  is_hidden: Bool = false,
  is_clear: Bool = false,
  // What couldn't be read is only refused once it affects something that's seen.
  fault: Unreadable? = none,
}

type Element { name: Text, style: Style }

// The tags are split as HTML's are, so the reader keeps track of what only XML has.
type Reader {
  entities: List<Text>,
  svg_prefixes: Set<Text> = Set(),
  picture: Picture? = none,
  open: List<Element> = [],
}

pub fn read_picture(text: Str) -> Picture {
  var reader = Reader { entities: entity_references(text) }
  var tokens = html.tokenizer(text)
  var offset = tokens.position
  {
    while tokens.next() is some(token) {
      source = text[offset..tokens.position]
      match token {
        :start(tag) => reader.start(tag, source)
        :end(name) => reader.end(name)
        :text(_) => if reader.open.last()?.style.is_drawn == true { reader.refuse_entities(source) }
        :comment(_) => if source.starts_with("<?xml-stylesheet") { fail style_sheet() }
      }

      offset = tokens.position
    }

    reader.finish()
  } catch Unreadable { reason } {
    fail BadPicture { line: scan.position(text, offset).line, reason }
  }
}

fn style_sheet() -> Unreadable {
  Unreadable { reason: "style sheets aren't supported, so give each shape its own fill" }
}

// Returns a reference, such as "&st0;", for each entity that the file declares.
fn entity_references(text: Str) -> List<Text> {
  text.split_text("<!ENTITY").list()[1..].filter_map(rest => "&{try rest.words().first()};")
}

// This looks at the source, since an entity with a name from HTML, such as &star;, has already been
// replaced in a token. One that names a namespace, as Illustrator's do, is harmless.
fn Reader.refuse_entities(self, source: Str) {
  for entity in @entities {
    var rest = source
    while rest.cut_text(entity) is (before, some(after)) {
      if not (before.words().last() else "").starts_with("xmlns") {
        fail Unreadable { reason: "entities such as {entity} aren't supported" }
      }

      rest = after
    }
  }
}

// Notes the prefixes that the tag gives to SVG's own namespace, and drops one from its name.
fn Reader.without_svg_prefix(edit self, tag: Tag) -> Tag {
  for (name, value) in tag.attributes {
    if name.strip_prefix("xmlns:") is some(prefix) and value == "http://www.w3.org/2000/svg" {
      _ = @svg_prefixes.add(prefix)
    }
  }

  match tag.name.cut(':') {
    (prefix, some(name)) if @svg_prefixes.has(prefix) => Tag { ..tag, name }
    else => tag
  }
}

fn Reader.start(edit self, written: Tag, source: Str) {
  tag = @without_svg_prefix(written)
  if tag.name == "style" { fail style_sheet() }

  inherited = if @open.last() is some(parent) { parent.style } else { @start_picture(tag) }
  var style = copy inherited
  style.read_visibility(tag)
  if style.is_drawn { @refuse_entities(source) }
  style = restyle(style, tag) catch Unreadable(fault) { Style { ..style, fault } }
  if style.shows(tag.name) {
    if style.fault is some(fault) { fail fault }
    if tag.name != "g" and not @open.is_empty() { @add_shape(tag, style) }
  }

  if @open.is_empty() {
    if style.is_drawn { @add_background(tag) }
  } else if tag.name != "g" {
    style.fault = Unreadable { reason: "what's inside <{tag.name}> isn't supported" }
  }

  if not tag.is_self_closing { @open.push(Element { name: written.name, style }) }
}

fn Reader.end(edit self, name: Str) {
  if @open.pop()?.name != name {
    fail Unreadable { reason: "</{name}> doesn't match its start" }
  }
}

fn Reader.finish(self) -> Picture {
  if @open.last() is some(element) { fail Unreadable { reason: "<{element.name}> isn't closed" } }
  @picture else fail Unreadable { reason: "this isn't an SVG file" }
}

fn Reader.start_picture(edit self, tag: Tag) -> Style {
  if tag.name != "svg" or @picture is not none {
    fail Unreadable { reason: "this isn't an SVG file" }
  }

  view: List<F64> = if tag.get("viewbox") is some(box) {
    svg_syntax.numbers(box)
  } else {
    [0.0, 0.0, length(tag, "width"), length(tag, "height")]
  }

  no_size = Unreadable { reason: "<svg> needs a viewBox, or a width and a height" }
  [left, top, width, height] = view else fail no_size
  if width <= 0.0 or height <= 0.0 { fail no_size }

  @picture = Picture { aspect: width / height, shapes: [] }
  Style {
    transform: Transform.scale(1.0 / width, 1.0 / height).after(Transform.shift(-left, -top)),
  }
}

fn Reader.add_shape(edit self, tag: Tag, style: Style) {
  figure = Figure.from_name(tag.name)
    else fail Unreadable { reason: "<{tag.name}> isn't supported, so redraw it as polygons" }
  paint = style.fill else return
  svg_properties.refuse_styled_geometry(tag)

  polygons = figure.polygons(tag).map(corners => corners.map(spot => style.transform.apply(spot)))
  if not polygons.all(corners => corners.all(is_near)) {
    fail Unreadable { reason: "<{tag.name}> reaches too far outside the picture" }
  }

  @push(Shape { paint, fill_rule: style.fill_rule, polygons })
}

fn Reader.add_background(edit self, tag: Tag) {
  paints = ["background", "background-color"]
    .filter_map(name => property(tag, name))
    .map(fill => read_fill(fill))
  if paints.any(paint => paint?.color != paints[0]?.color) {
    fail Unreadable { reason: "<svg> has two backgrounds" }
  }

  if paints.first() is some(some(paint)) {
    whole: List<Spot> = [vec2(0.0, 0.0), vec2(1.0, 0.0), vec2(1.0, 1.0), vec2(0.0, 1.0)]
    @push(Shape { paint, fill_rule: :nonzero, polygons: [whole] })
  }
}

fn Reader.push(edit self, take shape: Shape) {
  edit picture = @picture else panic("a shape is inside <svg>")
  picture.shapes.push(shape)
}

fn is_near(spot: Spot) -> Bool {
  spot.x.abs() <= max_distance and spot.y.abs() <= max_distance
}

// These hold descriptions, definitions or a drawing program's own settings, or have nothing to
// fill.
fn never_drawn(name: Str) -> Bool {
  name is "title" | "desc" | "metadata" | "defs" | "line" or name.contains(":")
}

// What <use> refers to may undo its hiding, and an image has no fill to make clear.
fn Style.shows(self, name: Str) -> Bool {
  @is_drawn and match name {
    "use" => true
    "image" | "foreignobject" => not @is_hidden
    else => not @is_hidden and not @is_clear
  }
}

fn Style.read_visibility(edit self, tag: Tag) {
  if never_drawn(tag.name) or property(tag, "display")?.lower_ascii() == "none" {
    @is_drawn = false
  }

  if property(tag, "opacity") is some(opacity) and is_zero(opacity) { @is_drawn = false }
  if property(tag, "fill-opacity") is some(opacity) { @is_clear = is_zero(opacity) }
  if property(tag, "visibility") is some(visibility) {
    match visibility.lower_ascii() {
      "hidden" | "collapse" => @is_hidden = true
      "visible" | "initial" => @is_hidden = false
      else => {}
    }
  }
}

// As in CSS, an opacity may be a percentage, and one below zero counts as zero.
fn is_zero(opacity: Str) -> Bool {
  opacity.trim_suffix("%").to_float() is some(amount) and amount <= 0.0
}

fn restyle(inherited: Style, tag: Tag) -> Style {
  svg_properties.refuse_unread(tag)

  var style = inherited
  if property(tag, "transform") is some(text) and text != "none" {
    transform = svg_syntax.transform(text)
    if transform != Transform.scale(1.0, 1.0) { svg_properties.refuse_other_origin(tag) }
    style.transform = inherited.transform.after(transform)
  }

  if property(tag, "fill") is some(fill) { style.fill = read_fill(fill) }
  if property(tag, "fill-rule") is some(rule) {
    style.fill_rule = FillRule.from_name(rule.lower_ascii())
      else fail Unreadable { reason: "\"{rule}\" isn't a fill rule" }
  }

  style
}

fn read_fill(fill: Str) -> Paint? {
  if fill.equals_no_case_ascii("none") { return none }

  paint = Paint.from_css(fill)
    else fail Unreadable { reason: "the fill \"{fill}\" isn't a plain color" }
  if paint.color.alpha() == 0 { none } else { paint }
}

// The elements that can be read as polygons.
type Figure = polygon | polyline | path | rect | circle | ellipse

fn Figure.polygons(self, tag: Tag) -> List<List<Spot>> {
  match self {
    :polygon | :polyline => [svg_syntax.points(tag.get("points") else "")]
    :path => svg_syntax.path(tag.get("d") else "")
    :rect => [rectangle(tag)]
    :circle => [ellipse(tag, size(tag, "r"), size(tag, "r"))]
    :ellipse => [ellipse(tag, radius(tag, "rx", "ry"), radius(tag, "ry", "rx"))]
  }
}

fn rectangle(tag: Tag) -> List<Spot> {
  (left, top) = (length(tag, "x"), length(tag, "y"))
  (right, bottom) = (left + size(tag, "width"), top + size(tag, "height"))
  [vec2(left, top), vec2(right, top), vec2(right, bottom), vec2(left, bottom)]
}

fn ellipse(tag: Tag, half_width: F64, half_height: F64) -> List<Spot> {
  center = vec2(length(tag, "cx"), length(tag, "cy"))
  List.filled_by(ellipse_sides, i => {
    angle = tau * F64(i) / F64(ellipse_sides)
    center + vec2(half_width * angle.cos(), half_height * angle.sin())
  })
}

// As in SVG, an ellipse's radius that's left out is the same as its other one.
fn radius(tag: Tag, name: Str, other: Str) -> F64 {
  size(tag, if tag.get(name) is none { other } else { name })
}

fn size(tag: Tag, name: Str) -> F64 {
  value = length(tag, name)
  if value < 0.0 { fail Unreadable { reason: "{name} can't be negative" } }
  value
}

// As in SVG, a length that's left out is zero.
fn length(tag: Tag, name: Str) -> F64 {
  text = tag.get(name) else return 0.0
  svg_syntax.number(text.trim().trim_suffix("px"))
}
