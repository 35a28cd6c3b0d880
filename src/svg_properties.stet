// Looks up an SVG element's properties, and refuses those that would change the picture in a way
// that isn't read.
import html { Tag }
import ./svg_syntax { Unreadable }

// Properties that aren't read, each with the value at which it changes nothing.
const unread_properties: List<(Text, Text)> = [
  ("all", ""),
  ("background-image", "none"),
  ("clip-path", "none"),
  ("content-visibility", "visible"),
  ("filter", "none"),
  ("mask", "none"),
  ("mask-image", "none"),
  ("mix-blend-mode", "normal"),
  ("offset", "none"),
  ("offset-path", "none"),
  ("requiredExtensions", ""),
  ("rotate", "none"),
  ("scale", "none"),
  ("systemLanguage", ""),
  ("translate", "none"),
]

// Properties that can hide a shape. They're read, but not if they call calc(), var() or the like.
const hiding_properties: List<Text> = ["opacity", "fill-opacity", "visibility", "display"]

// Properties that would place or size a shape from its style. Only attributes are read for that.
const geometry_properties: List<Text> = [
  "x", "y", "width", "height", "cx", "cy", "r", "rx", "ry", "d", "inline-size", "block-size",
]

// The style attribute wins over an attribute with the property's name.
pub fn property(tag: Tag, name: Str) -> Text? {
  value = declared(tag, name) else (try tag.get(name.lower_ascii())).trim()
  if value.lower_ascii() is "inherit" | "unset" { none } else { value }
}

// Only looks in the style attribute.
fn declared(tag: Tag, name: Str) -> Text? { svg_syntax.style_value(try tag.get("style"), name) }

// This is for every element.
pub fn refuse_unread(tag: Tag) {
  for (name, harmless) in unread_properties {
    if property(tag, name) is some(value) and not value.equals_no_case_ascii(harmless) {
      fail Unreadable { reason: "{name} isn't supported" }
    }
  }

  for name in hiding_properties {
    if property(tag, name) is some(value) and value.contains("(") {
      fail Unreadable { reason: "the {name} \"{value}\" isn't a plain value" }
    }
  }

  // CSS has its own way to write a transform, and a browser ignores the attribute's way there.
  if declared(tag, "transform") is some(text) and text != "none" { fail in_style("transform") }
}

// This is for a shape that's filled.
pub fn refuse_styled_geometry(tag: Tag) {
  for name in geometry_properties {
    if declared(tag, name) is not none { fail in_style(name) }
  }
}

fn in_style(name: Str) -> Unreadable {
  Unreadable { reason: "{name} isn't supported in a style, so make it an attribute" }
}

// A transform is only read as working around (0, 0). That of <svg> works around its middle.
pub fn refuse_other_origin(tag: Tag) {
  if tag.name == "svg" {
    fail Unreadable { reason: "<svg> can't have a transform, so put it on a <g>" }
  }

  if (property(tag, "transform-origin") else "0 0") is not "0 0" | "0px 0px" {
    fail Unreadable { reason: "transform-origin isn't supported" }
  }

  if (declared(tag, "transform-box") else "view-box") != "view-box" {
    fail Unreadable { reason: "transform-box isn't supported" }
  }
}
