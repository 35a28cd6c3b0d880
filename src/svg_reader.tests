import random
import ./drawings
import ./geometry { Rect }
import ./sketch { at }

fn svg(body: Str) -> Text { "<svg viewBox='0 0 4 4'>\n{body}\n</svg>" }

// Returns the first letter of the color in each square of a 4 by 4 grid, with a dot for white.
fn sampled(text: Str) -> Text {
  framed = read_picture(text).framed(Rect { left: 0, top: 0, right: 400, bottom: 400 })
  var letters = ""
  for i in 0..16 {
    if i > 0 and i % 4 == 0 { letters.add(" ") }
    crayon = framed.crayon_at(at(i % 4 * 100 + 50, i / 4 * 100 + 50))
    letters.add(if crayon == :white { "." } else { crayon.name[..1] })
  }

  letters
}

fn drawn(body: Str) -> Text { sampled(svg(body)) }

fn refusal(text: Str) -> Text {
  _ = read_picture(text) catch e { return "{e.line}: {e.reason}" }
  "accepted"
}

test "later shapes cover earlier ones, and what's outside is cropped" {
  expect drawn(
    "<rect width='3' height='2px' fill='red'/><polygon points='2-9,99-9 99,3 2,3' fill='green'/>"
  ) == "rrgg rrgg ..gg ...."
  expect sampled("<svg viewBox='-8 2 8 4'><rect x='-4' y='5' width='2' height='1'/></svg>")
    == ".... .... .... ..b."
  expect sampled(
    "<?xml version='1.0'?><svg width='8' height='8'><rect width='2' height='4'/></svg>"
  ) == "b... b... .... ...."
}

test "a fill is inherited, and the style attribute wins" {
  expect drawn("""
    <g fill='red'><rect width='1' height='1'/>
      <rect x='1' width='1' height='1' fill='pink' style='stroke: red; fill: #ff0'></rect>
      <rect x='2' width='1' height='1' fill='inherit'/></g>
    <rect x='3' width='1' height='1'/>
    """)
    == "ryrb .... .... ...."
}

fn styled(style: Str) -> Text { drawn("<rect width='1' height='1' style='{style}'/>") }

test "a red fill is red in capitals or beside a comment" {
  expect styled(each("FILL:red", "/* roof */ fill:red", "fill:red;/* was; fill:gray; */"))
    == "r... .... .... ...."
}

test "an unfinished style leaves the fill as it is" {
  style = each("fill", "/* a; fill:gray")
  expect drawn("<rect width='1' height='1' fill='red' style='{style}'/>") == "r... .... .... ...."
}

// What CSS allows between the parts of a style.
table Gap   | written: Str {
  nothing   | ""
  space     | " \n"
  comment   | "/**/"
  old_style | "/* a; fill:gray; display:none; */"
}

test "a style means what its attribute does, whatever its capitals, spaces and comments" (
  gaps: [Gap; 5],
  capitals: [Bool; 16],
) {
  (name, value) = each(
    ("fill", "red"),
    ("fill", "none"),
    ("display", "none"),
    ("fill-opacity", "0"),
    ("visibility", "hidden"),
  )
  spelled = List.filled_by(name.size, i => {
    if capitals[i] { name[i..i + 1].upper_ascii() } else { name[i..i + 1].lower_ascii() }
  })

  [a, b, c, d, e] = gaps.map(gap => gap.written) else panic("there are five gaps")
  expect styled("{a}{spelled.join("")}{b}:{c}{value}{d};{e}")
    == drawn("<rect width='1' height='1' {name}='{value}'/>")
}

test "what SVG wouldn't fill is left out" {
  square = "<rect width='4' height='4'/>"
  expect drawn(
    each(
      "<defs>{square}</defs>",
      "<g display='none'>{square}</g>",
      "<g style='opacity:0'>{square}</g>",
      "<g visibility='hidden'>{square}</g>",
      "<g fill='none'>{square}</g>",
      "<g fill='transparent'>{square}</g>",
      "<title>Cat</title><sodipodi:namedview/><line x2='4'/><!-- {square} -->",
    )
  ) == ".... .... .... ...."
}

// In this test and the next, what's expected is what Chromium draws.
test "a shape is hidden however that's written" {
  expect styled(
    each(
      "display:NONE",
      "display:none !important",
      "display:none!IMPORTANT;display:inline",
      "visibility:HIDDEN",
      "visibility:collapse",
      "opacity:0%",
      "opacity:-1",
      "fill-opacity:0%",
      "fill:NONE",
    )
  ) == ".... .... .... ...."
  expect styled(each("fill:red !important;fill:gray", "fill:red;opacity:1%;fill-rule:EVENODD"))
    == "r... .... .... ...."
}

fn in_group(outer: Str, inner: Str) -> Text {
  drawn("<g style='{outer}'><rect width='1' height='1' style='{inner}'/></g>")[..1]
}

test in_group {
  "visibility:hidden", "visibility:visible"          => "b"
  "visibility:hidden", "visibility:INHERIT"          => "."
  "visibility:hidden;fill:red", "visibility:visible" => "r"
  "fill-opacity:0", "fill-opacity:1"                 => "b"
  "fill-opacity:0", ""                               => "."
  "visibility:hidden", "visibility:initial"          => "b"
  "fill-opacity:0", "fill-opacity:unset"             => "."
  "opacity:0", "opacity:1"                           => "."
  "display:none", "display:inline"                   => "."
}

test "what can't be read is only refused if it's seen" {
  expect in_group("visibility:hidden;mask:url(#a)", "fill:url(#b)") == "."
  expect refusal(svg("<g visibility='hidden' mask='url(#a)'><rect visibility='visible'/></g>"))
    == "2: mask isn't supported"
}

test "the fill rule decides whether a doubled loop is a hole" {
  loops = "points='0,0 4,0 4,4 0,4 0,0 1,1 3,1 3,3 1,3 1,1' fill='red'"
  expect drawn("<polygon {loops}/>").contains(" rrrr rrrr ")
  expect drawn("<polygon {loops} fill-rule='evenodd'/>").contains(" r..r r..r ")
}

test "circles, ellipses and straight paths are polygons too" {
  expect drawn("<circle cx='2' cy='2' r='2'/>") == ".bb. bbbb bbbb .bb."
  expect drawn("<ellipse cx='2' cy='1' rx='3' ry='1'/>") == "bbbb bbbb .... ...."
  expect drawn("<path d='M0 0H2V1L0 1Zm1 2 2 0v2h-1-1z'/>") == "bb.. .... .bb. .bb."
  expect drawn("<path d='M0 0 4 0 4 4 0 4M1 1v2h2V1'/>") == "bbbb b..b b..b bbbb"
}

fn moved(transform: Str) -> Text {
  drawn("<rect width='2' height='1' transform='{transform}'/>")
}

test moved {
  "translate(1,2)"           => ".... .... .bb. ...."
  "translate(1) scale(.5 3)" => ".b.. .b.. .b.. ...."
  "scale(2)"                 => "bbbb bbbb .... ...."
  "rotate(90 2 2)"           => "...b ...b .... ...."
  "matrix(0 1 1 0 2 1)"      => ".... ..b. ..b. ...."
  "translate(3) rotate(90)"  => "..b. ..b. .... ...."
  "skewX(63.4)"              => ".bb. .... .... ...."
  "skewY(63.4)"              => ".... b... .... .b.."
}

test "a group's transform comes after its shapes' own" {
  expect drawn("<g transform='scale(2)'><rect width='1' height='1' transform='translate(1)'/></g>")
    == "..bb ..bb .... ...."
}

test refusal {
  svg("<path d='M0 0C1 1 2 2 3 0'/>")  => "2: a path may only have straight lines (M, L, H, V and Z), and not C"
  svg("<path d='M0 0h1v1z 5'/>")       => "2: a path's command is missing"
  svg("<g transform='scale(1 2 3)'/>") => "2: \"scale(1 2 3)\" isn't a transform"
  svg("<g transform='scale(1'/>")      => "2: \"scale(1\" isn't a transform"
  "a cat"                              => "1: this isn't an SVG file"
  "<svg/>"                             => "1: <svg> needs a viewBox, or a width and a height"
  "<svg viewBox='0 0 4 4'>\n<rect"     => "2: <svg> isn't closed"
  svg("<g>")                           => "3: </svg> doesn't match its start"
  svg("<text>Hi</text>")               => "2: <text> isn't supported, so redraw it as polygons"
  svg("<use fill='none'/>")            => "2: <use> isn't supported, so redraw it as polygons"
  svg("<defs><style/></defs>")         => "2: style sheets aren't supported, so give each shape its own fill"
  svg("<g mask='url(#a)'/>")           => "2: mask isn't supported"
  svg("<rect fill='url(#a)'/>")        => "2: the fill \"url(#a)\" isn't a plain color"
  svg("<rect width='-1'/>")            => "2: width can't be negative"
  svg("<rect width='nan'/>")           => "2: \"nan\" isn't a plain number"
  svg("<polygon points='1 2 3'/>")     => "2: a number is missing"
  svg("<polygon points='1e300 0'/>")   => "2: <polygon> reaches too far outside the picture"
}

// A browser would draw these somewhere other than where their attributes say.
test refusal {
  svg("<g transform='scale(-1)' transform-origin='2 2'/>")        => "2: transform-origin isn't supported"
  svg("<g transform='scale(2)' style='transform-box:fill-box'/>") => "2: transform-box isn't supported"
  svg("<g style='translate:1px'/>")                               => "2: translate isn't supported"
  svg("<rect style='width:1px'/>")                                => "2: width isn't supported in a style, so make it an attribute"
  "<svg viewBox='0 0 4 4' transform='scale(-1 1)'/>"              => "1: <svg> can't have a transform, so put it on a <g>"
}

test "an origin that changes nothing is accepted" {
  expect refusal(
    each(
      svg("<g transform-origin='2 2'/>"),
      svg("<g transform='scale(2)' transform-origin='0 0'/>"),
      "<svg viewBox='0 0 4 4' transform='rotate(0)'/>",
    )
  ) == "accepted"
}

test "the background of <svg> is behind its shapes" {
  expect sampled(
    "<svg viewBox='0 0 4 4' style='background:green'><rect width='1' height='1'/></svg>"
  ) == "bggg gggg gggg gggg"
}

test "a filter is refused, since it can change any color" {
  expect refusal(svg("<rect style='filter:invert(1)'/>")) == "2: filter isn't supported"
}

// Puts the style on <svg>, on a group or on a shape.
fn styled_at(level: Int, style: Str) -> Text {
  [root, group, shape] = List.filled_by(3, i => if i == level { "style='{style}'" } else { "" })
    else panic("there are three levels")
  "<svg viewBox='0 0 4 4' {root}><g {group}><rect width='1' height='1' {shape}/></g></svg>"
}

// Each of Chromium's 742 properties was tried with many values. These changed the shapes or their
// colors, as did the ones that are read. The rest only add lines or space around something.
test "a style that changes the picture in a way that isn't read is refused" {
  style = each(
    "all:initial",
    "background:linear-gradient(red,red)",
    "background-image:linear-gradient(red,red)",
    "clip-path:circle(10%)",
    "content-visibility:hidden",
    "filter:invert(1)",
    "mask:url(#a)",
    "mask-image:url(#a)",
    "mix-blend-mode:multiply",
    "offset:circle(10%)",
    "offset-path:circle(10%)",
    "opacity:calc(0)",
    "fill-opacity:var(--none)",
    "rotate:45deg",
    "scale:2",
    "translate:1px",
    "transform:translate(1px)",
    "transform:translate(1)",
    "transform:inherit",
    "-webkit-clip-path:circle(10%)",
    "-webkit-filter:invert(1)",
    "-webkit-mask-image:url(#a)",
    "-webkit-transform:scale(2)",
  )
  level = if style.starts_with("background") { 0 } else { each(0..3) }
  expect refusal(styled_at(level, style)) != "accepted"
}

test "a shape that's sized by CSS, or that only some browsers show, is refused" {
  attribute = each(
    "style='inline-size:0'",
    "style='block-size:0'",
    "systemLanguage='fr'",
    "requiredExtensions='urn:a'",
  )
  expect refusal(svg("<rect width='1' height='1' {attribute}/>")) != "accepted"
}

test "the styles that drawing programs write, and that change nothing, are accepted" {
  style = each(
    "filter:none;mix-blend-mode:normal;isolation:auto;marker:none;transform:none;opacity:null",
    "enable-background:new 0 0 4 4;-inkscape-stroke:none;stroke:red;paint-order:stroke",
    "background:none;background-color:transparent;background-image:none",
  )
  expect sampled(styled_at(each(0..3), style)) == "b... .... .... ...."
}

test "a background is the same as a rectangle under everything" (color: [u8; 3]) {
  (name, fill) = (each("background", "background-color"), "rgb({color[0]},{color[1]},{color[2]})")
  expect sampled(styled_at(0, "{name}:{fill}"))
    == drawn("<rect width='4' height='4' fill='{fill}'/><rect width='1' height='1'/>")
  expect sampled(styled_at(each(1, 2), "{name}:{fill}")) == "b... .... .... ...."
}

test "a shape with a prefix for SVG's namespace is drawn" {
  expect drawn("<s:rect xmlns:s='http://www.w3.org/2000/svg' width='1' height='1'/>")
    == "b... .... .... ...."
}

test "fills that come from an entity or a linked style sheet are refused" {
  expect refusal("<!DOCTYPE svg [<!ENTITY st0 'fill:red;'>]>" + svg("<rect style='&st0;'/>"))
    == "2: entities such as &st0; aren't supported"
  expect refusal("<?xml-stylesheet href='a.css'?>" + svg("<rect/>"))
    == "1: style sheets aren't supported, so give each shape its own fill"
}

const svg_namespace = "http://www.w3.org/2000/svg"

test "any drawing means the same when its elements have a prefix" (seed: Int) {
  var rng = random.new(seed)
  plain = drawings.random_drawing(edit rng).svg()
  prefixed = plain
    .replace("<", "<Art:")
    .replace("<Art:/", "</Art:")
    .replace("<Art:svg", "<Art:svg xmlns:Art='{svg_namespace}'")
  expect read_picture(prefixed) == read_picture(plain)
}

test "no part of a drawing goes missing by being moved into an entity" (seed: Int) {
  var rng = random.new(seed)
  drawing = drawings.random_drawing(edit rng)
  figure = drawing.figures[rng.below(drawing.figures.size)]
  (part, value, stand_in) = each(
    (figure.markup, figure.markup, "&part;"),
    ("fill='{figure.wax.css}'", "fill:{figure.wax.css}", "style='&part;'"),
    ("'{figure.wax.css}'", figure.wax.css, "'&part;'"),
  )
  body = drawing.svg().replace(part, stand_in)
  expect refusal("<!DOCTYPE svg [\n<!ENTITY part \"{value}\">\n]>{body}") != "accepted"
}

test "a drawing program's own namespaces and entities are accepted" {
  expect sampled("""
    <?xml version="1.0"?><!-- <?xml-stylesheet href='old.css'?> -->
    <!DOCTYPE svg [<!ENTITY ns_svg "{svg_namespace}"><!ENTITY ns_ai "urn:ai">]>
    <svg viewBox='0 0 4 4' xmlns='&ns_svg;' xmlns:i='&ns_ai;' xmlns:svg='{svg_namespace}'>
    <metadata>&ns_ai;</metadata><i:rect width='4' height='4'/><rect id='a&amp;b' width='1' height='1'/></svg>
    """)
    == "b... .... .... ...."
}

test "an image isn't hidden by fill-opacity, so it's still refused" {
  expect refusal(svg("<g fill-opacity='0'><image href='cat.png'/></g>"))
    == "2: <image> isn't supported, so redraw it as polygons"
}

// In Chromium, each of these holders moves the shape in it or keeps it from being drawn, and <use>
// shows it again.
test "a shape that undoes its hiding is refused unless only groups hold it" {
  (hide, show) =
    each(("fill-opacity='0'", "fill-opacity='1'"), ("visibility='hidden'", "visibility='visible'"))
  shape = "<rect id='a' width='1' height='1' {show}/>"
  holder = each("svg", "clipPath", "mask", "marker", "pattern", "symbol", "text", "rect")
  expect refusal(svg("<g {hide}><{holder}>{shape}</{holder}></g>")) != "accepted"
  expect refusal(svg("<defs>{shape}</defs><use href='#a' {hide}/>")) != "accepted"
  expect refusal(svg("<rect>{shape}</rect>")) != "accepted"
  expect drawn("<g {hide}><g>{shape}</g></g>") == "b... .... .... ...."
}

test "an element that isn't supported is left out if it's really hidden" {
  expect drawn(
    each(
      "<text fill-opacity='0'><tspan>Hi</tspan></text>",
      "<image visibility='hidden'/>",
      "<use display='none'/>",
      "<svg visibility='hidden'><rect width='4' height='4'/></svg>",
      "<rect fill='none'><title>Sky</title></rect>",
    )
  ) == ".... .... .... ...."
}

test "an ellipse with one radius is a circle" {
  expect drawn("<ellipse cx='2' cy='2' rx='2'/>") == ".bb. bbbb bbbb .bb."
}

test "each length that's left out has the value that SVG gives it" {
  (element, written, missing) = each(
    ("rect", "y='1' width='2' height='2'", "x='0'"),
    ("rect", "x='1' width='2' height='2'", "y='0'"),
    ("rect", "height='2'", "width='0'"),
    ("rect", "width='2'", "height='0'"),
    ("circle", "r='2'", "cx='0' cy='0'"),
    ("circle", "cx='2' cy='2'", "r='0'"),
    ("ellipse", "rx='3' ry='2'", "cx='0' cy='0'"),
    ("ellipse", "rx='3'", "ry='3'"),
    ("ellipse", "ry='3'", "rx='3'"),
    ("ellipse", "cx='2' cy='2'", "rx='0' ry='0'"),
  )
  expect read_picture(svg("<{element} {written}/>"))
    == read_picture(svg("<{element} {written} {missing}/>"))
}
