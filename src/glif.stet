// Reads a .glif file, of format 1 or 2. Notes, guidelines, colors, identifiers and the editor's own
// data don't show in text, so they're left out.
import ./element { Element, Malformed }
import ./glyph { Anchor, Contour, Glyph, Length, Part, Point, PointKind, per_unit, unscaled }

pub fn parse(contents: [u8]) -> Glyph {
  root = element.parse(contents)
  if root.name != "glyph" { fail Malformed { why: "it isn't a glyph" } }

  var drawn = Glyph {}
  for child in root.children {
    match child.name {
      "advance" => {
        drawn.width = length(child, "width")
        drawn.height = length(child, "height")
      }
      "unicode" => drawn.characters.push(character(child.required("hex")))
      "anchor" => if child.attribute("name") is some(name) {
        drawn.anchors.push(Anchor { name, x: length(child, "x"), y: length(child, "y") })
      }
      "outline" => for item in child.children { add_to_outline(edit drawn, item) }
      else => {}
    }
  }

  drawn.normalize()
  drawn
}

fn add_to_outline(edit drawn: Glyph, item: Element) {
  if item.name == "component" { drawn.parts.push(part(item)) }
  if item.name != "contour" { return }

  var contour = Contour()
  for child in item.children {
    if child.name == "point" { contour.push(point(child)) }
  }

  // Format 1 writes an anchor as a contour of one named point.
  if contour is [only] and only.kind is :move and item.children[0].attribute("name") is some(name) {
    drawn.anchors.push(Anchor { name, x: only.x, y: only.y })
  } else {
    drawn.contours.push(contour)
  }
}

fn point(item: Element) -> Point {
  word = item.attribute("type") else "offcurve"
  kind = PointKind.from_name(word) else fail Malformed { why: "\"{word}\" isn't a kind of point" }
  Point { x: fixed(item.required("x"), per_unit), y: fixed(item.required("y"), per_unit), kind }
}

fn part(item: Element) -> Part {
  Part {
    base: item.required("base"),
    x_scale: fixed(item.attribute("xScale") else "1", unscaled),
    xy_scale: fixed(item.attribute("xyScale") else "0", unscaled),
    yx_scale: fixed(item.attribute("yxScale") else "0", unscaled),
    y_scale: fixed(item.attribute("yScale") else "1", unscaled),
    x: length(item, "xOffset"),
    y: length(item, "yOffset"),
  }
}

fn character(hex: Str) -> Char {
  if hex.parse_digits(16) is some(number) and u32.of(number) is some(code) {
    if Char.of(code) is some(found) { return found }
  }

  fail Malformed { why: "\"{hex}\" isn't a Unicode character" }
}

fn length(item: Element, name: Str) -> Length { fixed(item.attribute(name) else "0", per_unit) }

// Reads a decimal number, as the nearest whole count of steps of 1/`steps`.
pub fn fixed(text: Str, steps: Int) -> Int {
  number = text.trim().to_float() else fail Malformed { why: "\"{text}\" isn't a number" }
  (number * F64(steps)).round().to_int() else fail Malformed { why: "{text} is out of range" }
}
