// Puts each glyph together from what it borrows. A part that's missing, or that leads back to the
// glyph itself, is reported and left out, so every glyph can still be drawn and used in words.
import graph
import unicode
import ./borrowers { is_built_from }
import ./font { Font }
import ./glyph { Glyph, Part, ratio, units }
import ./problem { Problem }

// A position, in font units.
pub data Spot { x: F64, y: F64 }

pub data Assembled {
  parts: List<Part> = [],  // those that can be drawn
  anchors: Map<Text, Spot> = Map(),  // its own attachment points, and those it borrows
  is_incomplete: Bool = false,  // a part was left out, here or further down
  borrowed_size: Int = 0,  // the parts and their points, at any depth and each time they're used
}

pub data Assembly { glyphs: Map<Text, Assembled>, problems: List<Problem> }

pub fn assemble(typeface: Font) -> Assembly {
  // Every missing part is reported, and no other part is called missing.
  claim every name: Text, base: Text {
    result.problems.has(:missing_part(name, base)) == lacks(typeface, name, base)
  }

  var edges = List<(Text, Text)>(), problems = List<Problem>()
  for name, drawn in typeface.glyphs {
    invariant every user: Text, base: Text {
      problems.has(:missing_part(user, base))
        == (lacks(typeface, user, base) and not _rest.has(user))
    }

    spec earlier = problems
    bases = Set.of(drawn.parts.map(part => copy part.base))
    for base in bases {
      invariant every user: Text, other: Text {
        problems.has(:missing_part(user, other))
          == (earlier.has(:missing_part(user, other))
            or (user == name and lacks(typeface, name, other) and not _rest.has(other)))
      }

      if typeface.glyphs.has(base) {
        edges.push((name, base))
      } else {
        problems.push(:missing_part(name, base))
      }
    }
  }

  // Each circle comes after all that it borrows. A glyph on no circle is alone in its list.
  var glyphs = Map<Text, Assembled>()
  for circle in graph.strongly_connected_components(typeface.glyphs.keys(), edges) {
    if circle.size > 1 or typeface.glyphs[circle[0]].borrows(circle[0]) {
      problems.push(:circular(circle.sorted()))
    }

    // None is added until all are assembled, so that none finds another of its circle.
    members = circle.map(name => assemble_one(typeface.glyphs[name], typeface, glyphs))
    for at, member in take members { glyphs[circle[at]] = member }
  }

  Assembly { glyphs, problems }
}

spec fn lacks(typeface: Font, name: Str, base: Str) -> Bool {
  is_built_from(typeface, name, base) and not typeface.glyphs.has(base)
}

// A part that isn't ready has been left out, and only counts as a mark in a combining character.
spec fn counts_as_mark(part: Part, drawn: Glyph, ready: Map<Text, Assembled>) -> Bool {
  if ready.get(part.base) is some(base) { return base.can_attach() }
  any c in drawn.characters { unicode.category(c) is :nonspacing_mark | :enclosing_mark }
}

spec fn is_made_of_marks(drawn: Glyph, ready: Map<Text, Assembled>) -> Bool {
  drawn.contours.is_empty() and every part in drawn.parts { counts_as_mark(part, drawn, ready) }
}

fn assemble_one(drawn: Glyph, typeface: Font, ready: Map<Text, Assembled>) -> Assembled {
  // Only a glyph that's made wholly of marks borrows a point to attach by.
  claim every name, _ in result.anchors {
    if name.starts_with("_") {
      is_made_of_marks(drawn, ready) or any own in drawn.anchors { own.name == name }
    }
  }

  var whole = Assembled {}, is_all_marks = drawn.contours.is_empty()
  for at, part in drawn.parts {
    invariant if is_all_marks {
      drawn.contours.is_empty()
        and every done in 0..at { counts_as_mark(drawn.parts[done], drawn, ready) }
    }

    base = ready.get(part.base) else {
      whole.is_incomplete = true
      if not drawn.has_mark_character() { is_all_marks = false }
      continue
    }

    whole.parts.push(part)

    // This can double with each level of borrowing, so it stops at the largest Int.
    points = typeface.glyphs[part.base].contours.sum(contour => contour.size)
    whole.borrowed_size =
      whole.borrowed_size.saturating_add(base.borrowed_size).saturating_add(1 + points)
    if base.is_incomplete { whole.is_incomplete = true }
    if not base.can_attach() { is_all_marks = false }
    for name, spot in base.anchors { whole.borrow_anchor(name, transformed(spot, part)) }
  }

  // An accent's "_top" doesn't make the accented letter an accent.
  if not is_all_marks { whole.anchors.retain((name, _) => not is_mark_anchor(name)) }
  for own in drawn.anchors {
    whole.anchors[own.name] = Spot { x: units(own.x), y: units(own.y) }
  }

  whole
}

// If several parts offer the same point, marks have to stack: the next one goes on the point that's
// farthest from the baseline, and a stack of them attaches by the nearest.
fn Assembled.borrow_anchor(edit self, name: Str, offered: Spot) {
  if @anchors.get(name) is some(held) {
    is_farther = offered.y.abs() > held.y.abs()
    if is_farther == is_mark_anchor(name) { return }
  }

  @anchors[name] = offered
}

pub fn Assembled.can_attach(self) -> Bool { @anchors.any((name, _) => is_mark_anchor(name)) }

fn is_mark_anchor(name: Str) -> Bool { name.starts_with("_") }

fn transformed(spot: Spot, part: Part) -> Spot {
  Spot {
    x: ratio(part.x_scale) * spot.x + ratio(part.yx_scale) * spot.y + units(part.x),
    y: ratio(part.xy_scale) * spot.x + ratio(part.y_scale) * spot.y + units(part.y),
  }
}
