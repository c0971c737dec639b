import ./fixtures { anchor, built, sample_font }

test "a sound font has no problems" {
  whole = assemble(sample_font())
  expect whole.problems == [] and whole.glyphs.all((_, each_glyph) => not each_glyph.is_incomplete)
}

test "circles and missing parts are reported, and the rest of each glyph is kept" {
  var typeface = sample_font()
  typeface.glyphs["hen"] = built("", "egg a")
  typeface.glyphs["egg"] = built("", "hen")
  typeface.glyphs["narcissus"] = built("", "narcissus")
  typeface.glyphs["omelet"] = built("", "egg")
  typeface.glyphs["o"] = built("o", "bowl bowl c")

  whole = assemble(typeface)
  expect whole.problems.map(Problem.describe) == [
    "missing part: o borrows bowl, which isn't in the font",
    "circular borrowing: egg, hen borrow from each other",
    "circular borrowing: narcissus borrows itself",
  ]
  expect whole.glyphs["hen"].parts == [Part { base: "a" }]
  expect whole.glyphs["omelet"].parts == [Part { base: "egg" }]
  expect whole.glyphs.keys().filter(name => whole.glyphs[name].is_incomplete).sorted().join(" ")
    == "egg hen narcissus o o-cy oacute omelet omicron omicrontonos"
}

type Name = a | b | c | d | e

// The glyphs that `name` borrows, directly or not, including any that are missing.
fn all_borrowed(typeface: Font, name: Str) -> Set<Text> {
  var found = Set<Text>()
  for _ in Name.all {
    for user, drawn in typeface.glyphs {
      if user == name or found.has(user) { found.extend(drawn.parts.map(part => copy part.base)) }
    }
  }

  found
}

test "the problems, and the parts that are left out, are just those that a slow model finds" (
  sketches: List<(Name, List<Name>)>,
) {
  var typeface = Font {}
  for (name, bases) in sketches {
    typeface.glyphs[name.name] = built("", bases.first_items(3).map(base => base.name).join(" "))
  }

  whole = assemble(typeface)
  var expected = Set<Problem>()
  for name, drawn in typeface.glyphs {
    below = all_borrowed(typeface, name)
    circle = below.keys().filter(other => all_borrowed(typeface, other).has(name)).sorted()
    if not circle.is_empty() { expected.add(:circular(circle)) }
    for part in drawn.parts {
      if not typeface.glyphs.has(part.base) { expected.add(:missing_part(name, part.base)) }
    }

    expect whole.glyphs[name].parts
      == drawn.parts.filter(part => typeface.glyphs.has(part.base) and not circle.has(part.base))
    expect whole.glyphs[name].is_incomplete
      == below.any(base => not typeface.glyphs.has(base) or all_borrowed(typeface, base).has(base))
  }

  expect Set.of(whole.problems) == expected and whole.problems.size == expected.size
}

type Base = a | b | c | o | acute
type Breakage = remove(Base) | borrow_back(Base, from: Base)

test "however a font's parts are broken, no letter comes to attach as a mark" (
  sketches: [(Bool, Base, Base); 3],  // whether it has a character, and its parts
  breakages: List<Breakage>,
) {
  var typeface = sample_font()
  for at, (is_typed, first, second) in sketches {
    name = Base.all[at].name
    typeface.glyphs[name] = built(if is_typed { name } else { "" }, "{first.name} {second.name}")
  }

  letters = typeface.glyphs.keys().filter(name => all_borrowed(typeface, name).has("o"))
  for breakage in breakages {
    before = assemble(typeface).glyphs

    // Removing a glyph on a circle gives the others their parts back, which may all be marks.
    mends = breakage is :remove(gone) and all_borrowed(typeface, gone.name).has(gone.name)
    match breakage {
      :remove(base) => typeface.glyphs.swap_remove(base.name)
      :borrow_back(base, user) => if edit typeface.glyphs.get(user.name) is some(drawn) {
        if before.get(base.name)?.parts.any(part => part.base == user.name) == true {
          drawn.parts.push(Part { base: base.name })
        }
      }
    }

    for name, whole in assemble(typeface).glyphs {
      if not whole.can_attach() { continue }
      expect not letters.has(name) and (before[name].can_attach() or mends)
    }
  }
}

test "a mark that was caught in a circle attaches again once that's opened" {
  var typeface = sample_font()
  typeface.glyphs["c"] = built("", "acute acute")
  typeface.glyphs["a"] = built("", "acute c")
  typeface.glyphs["acute"].parts = [Part { base: "a" }]
  expect not assemble(typeface).glyphs["c"].can_attach()
  typeface.glyphs.swap_remove("a")
  expect assemble(typeface).glyphs["c"].can_attach()
}

test "a part that's left out counts as a mark just if the glyph's own character is one" {
  // These are a nonspacing and an enclosing mark, a vowel sign that takes up room, and a letter.
  (typed, is_mark) =
    each(("\u{310}", true), ("\u{20dd}", true), ("\u{94b}", false), ("ź", false), ("", false))
  has_own_point = each(false, true)
  var typeface = sample_font()
  typeface.glyphs["broken"] = built(typed, "acute {each("nothing", "broken")}")
  if has_own_point { typeface.glyphs["broken"].anchors = [anchor("_top", 1, 2)] }

  points = assemble(typeface).glyphs["broken"].anchors
  expect points.has("top") and points.has("_top") == (is_mark or has_own_point)
}

test "each of a glyph's missing parts is reported" {
  var typeface = sample_font()
  typeface.glyphs["o"] = built("o", "bowl c stem")
  expect assemble(typeface).problems == [:missing_part("o", "bowl"), :missing_part("o", "stem")]
}

test "a borrowed point is scaled, slanted and moved as its part is" {
  var typeface = sample_font()
  typeface.glyphs["omicron"].parts = [
    Part {
      base: "o",
      x_scale: 2_000_000,
      xy_scale: 3_000_000,
      yx_scale: 5_000_000,
      y_scale: 7_000_000,
      x: 11_000,
      y: 13_000,
    },
  ]
  expect assemble(typeface).glyphs["omicron"].anchors["top"] == Spot { x: 3011.0, y: 4263.0 }
}

test "attachment points are borrowed through parts, and move with them" {
  var typeface = sample_font()
  typeface.glyphs["omicron"].parts = [Part { base: "o", x_scale: -1_000_000, x: 600_000 }]
  typeface.glyphs["oacute"].parts[0].y = 500_000
  typeface.glyphs["o-cy"].anchors = [anchor("top", 1, 2)]
  typeface.glyphs["twice"] = built("", "acute acute")
  typeface.glyphs["twice"].parts[1].y = 150_000

  glyphs = assemble(typeface).glyphs
  expect glyphs["omicrontonos"].anchors["top"] == Spot { x: 350.0, y: 500.0 }
  expect glyphs["oacute"].anchors == Map.of_pairs([("top", Spot { x: 50.0, y: 650.0 })])
  expect glyphs["o-cy"].anchors["top"] == Spot { x: 1.0, y: 2.0 }
  expect glyphs["twice"].anchors["_top"].y == 0.0 and glyphs["twice"].anchors["top"].y == 300.0
}

test "marks stack downward too, and a letter that's drawn under an accent isn't an accent" {
  var typeface = sample_font()
  typeface.glyphs["twice"] = built("", "acute acute")
  typeface.glyphs["twice"].parts[0].y = -400_000
  typeface.glyphs["twice"].parts[1].y = -600_000
  typeface.glyphs["a"].parts = [Part { base: "acute" }]

  glyphs = assemble(typeface).glyphs
  expect glyphs["twice"].anchors["_top"].y == -400.0 and glyphs["twice"].anchors["top"].y == -450.0
  expect glyphs["a"].anchors.keys() == ["top"]
}

test "a very long chain of parts needs no deep recursion" {
  var typeface = sample_font()
  for link in 0..30_000 { typeface.glyphs["g{link}"] = built("", "g{link + 1}") }
  typeface.glyphs["g30000"] = built("", "o")
  expect assemble(typeface).glyphs["g0"].anchors["top"] == Spot { x: 250.0, y: 500.0 }
}
