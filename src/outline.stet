// Turns a glyph's contours into SVG path data, in font units with y upward.
import ./assembly { Spot }
import ./glyph { Contour, Point, units }

pub fn path_data(contours: [Contour]) -> Text { contours.map(contour_data).join("") }

fn contour_data(contour: Contour) -> Text {
  start = contour.find_where(point => point.kind is not :offcurve) else {
    // TrueType allows a contour of nothing but control points.
    controls = contour.map(spot_of)
    [first, ..] = controls else return ""
    begin = halfway(controls[controls.size - 1], first)
    return "M{pair(begin)}{quadratics(controls, begin)}Z"
  }

  var path = "M{pair(spot_of(contour[start]))}", controls = List<Spot>()
  for point in contour[start + 1..] + contour[..start + 1] {
    here = spot_of(point)
    if point.kind is :offcurve {
      controls.push(here)
      continue
    }

    path.add(match controls {
      [] => "L{pair(here)}"
      [a, b] if point.kind is :curve => "C{pair(a)} {pair(b)} {pair(here)}"
      else => quadratics(controls, here)
    })

    controls.clear()
  }

  path + "Z"
}

// The curve passes halfway between each control point and the next.
fn quadratics(controls: [Spot], end: Spot) -> Text {
  var path = ""
  for at, control in controls {
    through = if controls.get(at + 1) is some(next) { halfway(control, next) } else { end }
    path.add("Q{pair(control)} {pair(through)}")
  }

  path
}

fn spot_of(point: Point) -> Spot { Spot { x: units(point.x), y: units(point.y) } }

fn halfway(a: Spot, b: Spot) -> Spot { Spot { x: (a.x + b.x) / 2.0, y: (a.y + b.y) / 2.0 } }

fn pair(spot: Spot) -> Text { "{spot.x} {spot.y}" }
