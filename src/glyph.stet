// What a glyph looks like, with nothing of how its file was written.
import unicode

// A distance in thousandths of a font unit. Whole numbers make 10, 10.0 and 10.0000001 the same.
pub type Length = Int
pub const per_unit = 1000
pub fn units(length: Length) -> F64 { F64(length) / F64(per_unit) }

// A scale factor in millionths.
pub type Factor = Int
pub const unscaled = 1_000_000
pub fn ratio(factor: Factor) -> F64 { F64(factor) / F64(unscaled) }

pub type PointKind = move | line | offcurve | curve | qcurve
pub data Point { x: Length, y: Length, kind: PointKind }

// A contour is closed unless its first point is a `move`.
pub type Contour = List<Point>

// Another glyph, borrowed. UFO calls it a component.
pub data Part {
  base: Text,
  x_scale: Factor = unscaled,
  xy_scale: Factor = 0,
  yx_scale: Factor = 0,
  y_scale: Factor = unscaled,
  x: Length = 0,
  y: Length = 0,
}

// An attachment point. A mark's "_top" goes on the "top" of the glyph before it.
pub data Anchor { name: Text, x: Length, y: Length }

pub data Glyph {
  width: Length = 0,
  height: Length = 0,  // the advance in vertical text
  characters: List<Char> = [],
  contours: List<Contour> = [],
  parts: List<Part> = [],
  anchors: List<Anchor> = [],
}

Part is Ordered
Anchor is Ordered

fn Point.sort_key(self) -> (Length, Length, Int) { (@x, @y, Int(@kind)) }

pub fn Glyph.borrows(self, base: Str) -> Bool { @parts.any(part => part.base == base) }

// Whether it's typed as a combining mark. A vowel sign that takes up room isn't one.
pub fn Glyph.has_mark_character(self) -> Bool {
  @characters.any(c => unicode.category(c) is :nonspacing_mark | :enclosing_mark)
}

// Puts everything whose order doesn't show into one fixed order, so that `==` compares shapes.
pub fn Glyph.normalize(edit self) {
  @characters.sort()
  @characters.dedup()
  @contours.retain(contour => not contour.is_empty())
  for edit contour in @contours {
    if contour[0].kind is not :move { contour = least_rotation(contour) }
  }

  @contours.sort_by(contour => contour.map(Point.sort_key))
  @parts.sort()
  @anchors.sort()
}

// Returns the same ring of points, started wherever makes the list sort first. Two candidate starts
// are compared, and a mismatch rules out every start that the loser has passed, so it takes linear
// time even if many points are equal.
fn least_rotation(ring: [Point]) -> List<Point> {
  var first = 0, second = 1, matched = 0
  while max(first, second) < ring.size and matched < ring.size {
    a = ring[(first + matched) % ring.size]
    b = ring[(second + matched) % ring.size]
    if a == b {
      matched += 1
      continue
    }

    if a.sort_key() < b.sort_key() { second += matched + 1 } else { first += matched + 1 }
    if first == second { second += 1 }
    matched = 0
  }

  start = min(first, second)
  ring[start..] + ring[..start]
}
