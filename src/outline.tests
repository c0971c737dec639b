import ./glyph { PointKind }

fn data_for(points: [(Int, Int, PointKind)]) -> Text {
  path_data([points.map(((x, y, kind)) => Point { x: x * 1000, y: y * 1000, kind })])
}

test "a cubic curve may straddle the start of its contour" {
  expect data_for([(0, 5, :offcurve), (0, 0, :curve), (9, 0, :line), (9, 5, :offcurve)])
    == "M0 0L9 0C9 5 0 5 0 0Z"
}

test "quadratic curves have implied points" {
  expect data_for([(0, 0, :line), (0, 4, :offcurve), (5, 4, :offcurve), (5, 0, :qcurve)])
    == "M0 0Q0 4 2.5 4Q5 4 5 0L0 0Z"
  expect data_for([(0, 0, :offcurve), (4, 0, :offcurve), (4, 4, :offcurve)])
    == "M2 2Q0 0 2 0Q4 0 4 2Q4 4 2 2Z"
}

test "any contour can be drawn" (contour: Contour) {
  expect path_data([contour]).is_empty() == contour.is_empty()
}
