import ./glyph { PointKind }

fn data_for(points: [(Int, Int, PointKind)]) -> Text {
  path_data([points.map(((x, y, kind)) => Point { x: x * 1000, y: y * 1000, kind })])
}

test "a cubic curve may straddle the start of its contour" {
  expect data_for([(0, 5, :offcurve), (0, 0, :curve), (9, 0, :line), (9, 5, :offcurve)])
    == "M0 0L9 0C9 5 0 5 0 0Z"
}

test "quadratic curves have implied points" {
  expect data_for([(0, 0, :line), (0, 4, :offcurve), (5, 4, :offcurve), (5, 0, :qcurve)])
    == "M0 0Q0 4 2.5 4Q5 4 5 0L0 0Z"
  expect data_for([(0, 0, :offcurve), (4, 0, :offcurve), (4, 4, :offcurve)])
    == "M2 2Q0 0 2 0Q4 0 4 2Q4 4 2 2Z"
}

test "any contour can be drawn" (contour: Contour) {
  expect path_data([contour]).is_empty() == contour.is_empty()
}

test "a reversed contour has the same curves, of the same kinds" {
  points: List<(Int, Int, PointKind)> = [
    (0, 0, :line),
    (1, 0, :offcurve),
    (2, 1, :offcurve),
    (2, 2, :curve),
    (2, 4, :offcurve),
    (0, 4, :offcurve),
    (0, 3, :qcurve),
  ]
  contour = points.map(((x, y, kind)) => Point { x: x * 1000, y: y * 1000, kind })
  expect path_data([contour]) == "M0 0C1 0 2 1 2 2Q2 4 1 4Q0 4 0 3L0 0Z"
  expect path_data([reversed(contour)]) == "M0 3Q0 4 1 4Q2 4 2 2C2 1 1 0 0 0L0 3Z"
}

test "a contour that's reversed twice is as it was" (contour: Contour) {
  expect reversed(reversed(contour)) == contour
}
