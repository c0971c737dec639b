// Turns a glyph's contours into SVG path data, in font units with y upward.
import ./assembly { Spot }
import ./glyph { Contour, Length, Part, Point, per_unit, ratio, units }
import ./impact { Version }

// Where a part lies in the glyph that's being drawn, through all the parts between them.
data Placement {
  x_axis: Spot = Spot { x: 1.0, y: 0.0 },
  y_axis: Spot = Spot { x: 0.0, y: 1.0 },
  origin: Spot = Spot { x: 0.0, y: 0.0 },
}

fn Placement.stretch(self, x: F64, y: F64) -> Spot {
  Spot { x: @x_axis.x * x + @y_axis.x * y, y: @x_axis.y * x + @y_axis.y * y }
}

fn Placement.locate(self, x: Length, y: Length) -> Spot {
  offset = @stretch(units(x), units(y))
  Spot { x: @origin.x + offset.x, y: @origin.y + offset.y }
}

fn Placement.of_inner(self, part: Part) -> Placement {
  Placement {
    x_axis: @stretch(ratio(part.x_scale), ratio(part.xy_scale)),
    y_axis: @stretch(ratio(part.yx_scale), ratio(part.y_scale)),
    origin: @locate(part.x, part.y),
  }
}

fn Placement.is_mirrored(self) -> Bool { @x_axis.x * @y_axis.y < @x_axis.y * @y_axis.x }

// Returns one path for the glyph's contours and those of its parts, so that a part can cut a hole.
// The work goes by the glyph's `borrowed_size`, which can be vast.
pub fn merged_path_data(version: Version, name: Str) -> Text {
  var path = "", waiting: List<(Str, Placement)> = [(name, Placement {})]
  while waiting.pop() is some((base, placement)) {
    for contour in version.font.glyphs[base].contours {
      // A mirror turns a contour the other way, which would make ink of a hole.
      path.add(
        if placement.is_mirrored() {
          contour_data(reversed(contour), placement)
        } else {
          contour_data(contour, placement)
        }
      )
    }

    for part in reverse version.assembly.glyphs[base].parts {
      waiting.push((part.base, placement.of_inner(part)))
    }
  }

  path
}

// Returns the same curves, drawn the other way. A point's kind is that of the curve that ends at
// it, so each kind moves to the point where its curve used to begin.
fn reversed(contour: Contour) -> Contour {
  var ring = contour.reversed()
  var kind = contour.first_where(point => point.kind is not :offcurve)?.kind else return ring
  for edit point in ring {
    if point.kind is not :offcurve { swap(edit point.kind, edit kind) }
  }

  ring
}

pub fn path_data(contours: [Contour]) -> Text {
  contours.map(contour => contour_data(contour, Placement {})).join("")
}

fn contour_data(contour: Contour, placement: Placement) -> Text {
  start = contour.find_where(point => point.kind is not :offcurve) else {
    // TrueType allows a contour of nothing but control points.
    controls = contour.map(point => spot_of(point, placement))
    [first, ..] = controls else return ""
    begin = halfway(controls[controls.size - 1], first)
    return "M{pair(begin)}{quadratics(controls, begin)}Z"
  }

  var path = "M{pair(spot_of(contour[start], placement))}", controls = List<Spot>()
  for point in contour[start + 1..] + contour[..start + 1] {
    here = spot_of(point, placement)
    if point.kind is :offcurve {
      controls.push(here)
      continue
    }

    path.add(match controls {
      [] => "L{pair(here)}"
      [a, b] if point.kind is :curve => "C{pair(a)} {pair(b)} {pair(here)}"
      else => quadratics(controls, here)
    })

    controls.clear()
  }

  path + "Z"
}

// The curve passes halfway between each control point and the next.
fn quadratics(controls: [Spot], end: Spot) -> Text {
  var path = ""
  for at, control in controls {
    through = if controls.get(at + 1) is some(next) { halfway(control, next) } else { end }
    path.add("Q{pair(control)} {pair(through)}")
  }

  path
}

fn spot_of(point: Point, placement: Placement) -> Spot {
  exact = placement.locate(point.x, point.y)
  Spot { x: rounded(exact.x), y: rounded(exact.y) }
}

// Keeps the font's own precision, so that a scaled part doesn't fill the page with digits.
fn rounded(distance: F64) -> F64 { (distance * F64(per_unit)).round() / F64(per_unit) }

fn halfway(a: Spot, b: Spot) -> Spot { Spot { x: (a.x + b.x) / 2.0, y: (a.y + b.y) / 2.0 } }

fn pair(spot: Spot) -> Text { "{spot.x} {spot.y}" }
