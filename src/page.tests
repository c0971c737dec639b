import ./fixtures {
  Section, anchor, between, built, drawn, plan_of, report_of, sample_font, sections_of_page,
  sections_of_text,
}
import ./font { Font }
import ./glyph { Contour, Glyph, Point }
import ./problem { Problem }

fn page_for(word: Str, change: fn(edit Font)) -> Text {
  var edited = sample_font()
  change(edit edited)
  page_between(sample_font(), edited, word)
}

// Returns the last sheet's page.
fn page_between(recorded: Font, edited: Font, word: Str) -> Text {
  plan = plan_of(recorded, edited, word)
  draw(report_of(plan), plan.sheets[plan.sheets.size - 1]).into_text()
}

test "a word is drawn as it is and as it was, with the affected glyphs marked" {
  text = page_for("fó", (edit f) => f.glyphs["acute"].contours = drawn("", 120).contours)
  expect text.contains("<use class='plain' href='#after-0' x='0' y='0'/>")
  expect text.contains("<use class='affected' href='#after-1' x='500' y='0'/>")
  o = "M0 0L400 0L400 400L0 0Z"
  expect text.contains("<g id='after-1'><path d='M0 0L120 0L120 120L0 0Z{o}'/></g>")
  expect text.contains("<g id='before-1'><path d='M0 0L100 0L100 100L0 0Z{o}'/></g>")
  expect text.contains("<li>oacute (ó): borrows acute (outline changed)</li>")
}

test "a word with a new glyph has no previous version, and is escaped" {
  text = page_for("a<a", (edit f) => f.glyphs["less"] = drawn("<"))
  expect text.contains("<h2>a&lt;a</h2>") and not text.contains("word before")
}

test "a glyph on a circle is drawn without the part that leads back to it" {
  text = page_for("x", (edit f) => f.glyphs["x"] = built("x", "x a"))
  expect text.contains("<g id='after-0'><path d='M0 0L400 0L400 400L0 0Z'/></g>")
  expect text.contains("<li>circular borrowing: x borrows itself</li>")
}

fn heap(triangles: Size) -> Glyph {
  Glyph { contours: List.filled(triangles, drawn("").contours[0]) }
}

test "a part is drawn with each number of its placement" {
  is_too_large = each(false, true)
  text = page_for("о", (edit f) => {
    f.glyphs["heap"] = heap(if is_too_large { 4000 } else { 1 })
    f.glyphs["o-cy"].parts = [
      Part {
        base: "heap",
        x_scale: 1_500_000,
        xy_scale: 2_000_000,
        yx_scale: 3_000_000,
        y_scale: 4_000_000,
        x: 5000,
        y: 6000,
      },
    ]
  })

  expect text.contains(
    if is_too_large {
      "<use href='#after-1' transform='matrix(1.5 2 3 4 5 6)'/>"
    } else {
      "<path d='M5 6L605 806L1805 2406L5 6Z'/>"
    }
  )
}

test "a word is drawn with each version's kerning and attachment points" {
  text = page_for("Toq\u{301}", (edit f) => {
    f.kerning.clear()
    f.glyphs["q"].anchors[0].y = 600_000
  })

  places = between(text, "<svg class='word", "</svg>")
    .map(picture => between(picture, " x=", "/>").join(", "))
  expect places == [
    "'0' y='0', '500' y='0', '1000' y='0', '1200' y='600'",
    "'0' y='0', '420' y='0', '920' y='0', '1120' y='500'",
  ]
}

test "every contour and every part of a glyph is drawn" {
  is_too_large = each(false, true)
  text = page_for("x", (edit f) => {
    if is_too_large { f.glyphs["a"].contours = heap(4000).contours }
    f.glyphs["x"] = built("x", "a d")
    f.glyphs["x"].contours = drawn("", 1).contours + drawn("", 2).contours
  })

  parts = [1, 2].map(number => "<use href='#after-{number}' transform='matrix(1 0 0 1 0 0)'/>")
  rest = if is_too_large {
    "'/>{parts.join("")}"
  } else {
    "M0 0L400 0L400 400L0 0Z".repeat(2) + "'/>"
  }

  expect text.contains("<path d='M0 0L1 0L1 1L0 0ZM0 0L2 0L2 2L0 0Z{rest}</g>")
}

test "a picture is framed by the font's own em, and runs the way that its script does" {
  text = page_for("אב", (edit f) => {
    f.em = 2_000_000
    for letter in ["א", "ב"] { f.glyphs[letter] = drawn(letter) }
  })

  expect text.contains("viewBox='0 -2100 1000 2800'")
  expect text.contains("href='#after-0' x='500'") and text.contains("href='#after-1' x='0'")
}

table Letter | glyph: Str | typed: Str {
  a          | "a"        | "a"
  c          | "c"        | "c"
  f          | "f"        | "f"
  o          | "o"        | "o"
  oacute     | "oacute"   | "ó"
  cyrillic_o | "o-cy"     | "о"
  comma      | ","        | ","
}

test "the page and the text have every word, reason, listed glyph and problem of the plan" (
  widened: List<Letter>,
  broken: List<(Letter, Letter?)>,
  spellings: List<List<Letter>>,
) {
  var edited = sample_font()
  for letter in widened { edited.glyphs[letter.glyph].width += 1 }
  for (letter, base) in broken.first_items(4) {
    edited.glyphs[letter.glyph].parts.push(Part { base: base?.glyph else "gone" })
  }

  words = spellings.map(word => word.map(letter => letter.typed).join(""))
  plan = plan_of(sample_font(), edited, words.join(" "))
  whole = report_of(plan)
  for sheet in plan.sheets {
    var expected = List<Section>()
    for sample in sheet.samples {
      expected.push((sample.word, sample.reasons.map(thing => whole.reason(thing))))
    }

    expected.push(("NO SAMPLE WORD", sheet.unsampled.map(thing => whole.reason(thing))))
    expected.push(("PROBLEMS", whole.problems.map(Problem.describe)))
    expected.retain(((_, items)) => not items.is_empty())

    text = draw(whole, sheet).into_text()
    expect sections_of_page(text) == expected and sections_of_text(whole.text(sheet)) == expected

    // Each word has a picture of every letter, and all that the pictures refer to is defined.
    expect between(text, "<svg class='word after'", "</svg>").map(picture => picture.count("<use"))
      == sheet.samples.map(sample => sample.word.char_count())
    expect Set.of(between(text, "href='#", "'")) == Set.of(between(text, "<g id='", "'"))
  }
}

// Reads the page as a browser would, and says whether its first picture of this age inks the point.
// It only knows straight lines.
fn is_inked(page: Str, age: Age, x: Int, y: Int) -> Bool {
  picture = between(page, "<svg class='word {age}'", "</svg>")[0]
  between(picture, "<use", "/>").any(use => {
    (left, up) = (numbers(between(use, " x='", "'")[0]), numbers(between(use, " y='", "'")[0]))
    inks(page, use, F64(x) - left[0], F64(y) - up[0])
  })
}

fn inks(page: Str, use: Str, x: F64, y: F64) -> Bool {
  body = between(page, "<g id='{between(use, "href='#", "'")[0]}'>", "</g>")[0]
  between(between(body, "<path d=", "/>")[0], "M", "Z").sum(ring => winding(ring, x, y)) != 0
    or between(body, "<use", "/>").any(part => {
      [a, b, c, d, left, up] = numbers(between(part, "matrix(", ")")[0]) else panic("it's a matrix")
      (dx, dy, scale) = (x - left, y - up, a * d - b * c)
      inks(page, part, (d * dx - c * dy) / scale, (a * dy - b * dx) / scale)
    })
}

// Counts the edges that cross a ray from the point to the right, upward less downward.
fn winding(ring: Str, x: F64, y: F64) -> Int {
  corners = ring.split('L').map(numbers)
  var total = 0
  for at, to in corners[1..] {
    from = corners[at]
    if (from[1] <= y) == (to[1] <= y) { continue }
    if from[0] + (y - from[1]) / (to[1] - from[1]) * (to[0] - from[0]) > x {
      total += if to[1] > y { 1 } else { -1 }
    }
  }

  total
}

fn numbers(text: Str) -> List<F64> {
  text.words().map(word => word.to_float() else panic("it's a number"))
}

type Turn = counterclockwise | clockwise

fn box(left: Int, bottom: Int, size: Int, turn: Turn) -> Contour {
  ring = [(0, 0), (size, 0), (size, size), (0, size)].map(((x, y)) => Point {
    x: (left + x) * 1000,
    y: (bottom + y) * 1000,
    kind: :line,
  })

  if turn is :clockwise { ring.reversed() } else { ring }
}

// o is a square from 0 to 500, and borrows a counter that's `margin` from its edges.
fn font_with_counter(margin: Int, turn: Turn, part: Part = Part { base: "counter" }) -> Font {
  var made = Font {}
  made.glyphs["counter"] = Glyph { contours: [box(margin, margin, 500 - 2 * margin, turn)] }
  made.glyphs["o"] = Glyph {
    ..drawn("o"),
    contours: [box(0, 0, 500, :counterclockwise)],
    parts: [part],
  }

  made
}

test "a clockwise part cuts a hole and a counterclockwise one inks, even if it's mirrored" {
  turn = each(Turn.all)
  part = each(Part { base: "counter" }, Part { base: "counter", x_scale: -1_000_000, x: 500_000 })
  page = page_between(font_with_counter(100, turn, part), font_with_counter(150, turn, part), "o")
  is_solid = turn is :counterclockwise
  expect Age.all.all(age => is_inked(page, age, 250, 250) == is_solid)
  expect is_inked(page, :after, 125, 250) and is_inked(page, :before, 125, 250) == is_solid
}

// A small world for ink: three glyphs on a grid of cells, each borrowing any of those before it.
type Cell = Int where 0 <= it < 3
data Square { left: Cell, bottom: Cell, is_large: Bool, turn: Turn }

// A part's axes may be swapped, then each may be flipped, and then it's moved to the right.
data Borrowed { steps_back: Cell, is_swapped: Bool, flips: (Bool, Bool), shift: Cell }
data Sketch { squares: List<Square>, parts: List<Borrowed> }

fn Square.size(self) -> Int {
  if @is_large { 3 } else { 1 }
}

fn Borrowed.base(self, user: Int) -> Int { user - 1 - @steps_back % user }

fn Sketch.borrowed(self, user: Int) -> [Borrowed] {
  @parts.first_items(if user == 0 { 0 } else { 3 })
}

fn Borrowed.part(self, user: Int) -> Part {
  [x_sign, y_sign] = [@flips.0, @flips.1].map(flips => if flips { -1_000_000 } else { 1_000_000 })
    else panic("there are two")
  moved = Part {
    base: "{@base(user)}",
    x: @shift * 100_000 + if @flips.0 { 300_000 } else { 0 },
    y: if @flips.1 { 300_000 } else { 0 },
  }

  if @is_swapped {
    Part { ..moved, x_scale: 0, yx_scale: x_sign, xy_scale: y_sign, y_scale: 0 }
  } else {
    Part { ..moved, x_scale: x_sign, y_scale: y_sign }
  }
}

// Counts the squares over a cell, with the clockwise ones taken away, however they're placed.
fn depth_of_ink(sketches: [Sketch], at: Int, x: Int, y: Int) -> Int {
  own = sketches[at].squares.first_items(3).sum(square => {
    is_over = 0 <= x - square.left < square.size() and 0 <= y - square.bottom < square.size()
    if not is_over { 0 } else if square.turn is :clockwise { -1 } else { 1 }
  })

  own + sketches[at].borrowed(at).sum(part => {
    across = if part.flips.0 { 2 - (x - part.shift) } else { x - part.shift }
    up = if part.flips.1 { 2 - y } else { y }
    (inner_x, inner_y) = if part.is_swapped { (up, across) } else { (across, up) }
    depth_of_ink(sketches, part.base(at), inner_x, inner_y)
  })
}

test "a glyph and all its parts are filled together, and no neighbor or mark cuts into it" (
  sketches: [Sketch; 3],
  is_marked: Bool,
) {
  var made = Font {}
  for at, sketch in sketches {
    made.glyphs["{at}"] = Glyph {
      contours: sketch.squares.first_items(3).map(square => {
        box(square.left * 100, square.bottom * 100, square.size() * 100, square.turn)
      }),
      parts: sketch.borrowed(at).map(part => part.part(at)),
    }
  }

  // The glyphs have no width, so the second of the word lies over the first.
  made.glyphs["2"].anchors = [anchor("top", 0, 0)]
  if is_marked { made.glyphs["1"].anchors = [anchor("_top", 0, 0)] }
  page = page_between(Font {}, made, "/2/1")
  for x in -1..6 {
    for y in -1..5 {
      expect is_inked(page, :after, x * 100 + 50, y * 100 + 50)
        == [2, 1].any(at => depth_of_ink(sketches, at, x, y) != 0)
    }
  }
}

// The counter is borrowed through `depth` glyphs, each of which has the next one `times` times.
fn font_with_deep_counter(depth: Int, times: Int) -> Font {
  var made = font_with_counter(100, :clockwise, Part { base: "{depth}" })
  for level in 1..=depth {
    base = if level == 1 { "counter" } else { "{level - 1}" }
    made.glyphs["{level}"] = built("", "{base} ".repeat(times))
  }

  made
}

test "a hole is cut through any depth of parts, until the glyph borrows over 10,000 parts and points" {
  (depth, is_cut) = each((9995, true), (9996, false))
  page = page_between(Font {}, font_with_deep_counter(depth, 1), "o")
  expect page.contains("<g id='after-1'>") != is_cut
  if is_cut {
    expect is_inked(page, :after, 50, 50) and not is_inked(page, :after, 250, 250)
  }
}

test "a glyph that doubles at each level of borrowing makes a small page" {
  var made = font_with_deep_counter(100, 2)
  if each(false, true) { made.glyphs["counter"].contours.clear() }
  expect page_between(Font {}, made, "o").size < 20_000
}

test "a page that can't hold every glyph's parts leaves out the largest" {
  version = Version.of(sample_font())
  var pen = Pen.new(:after, version)
  _ = pen.draw("όóоa", :latin, Set())
  (room, merged) = each((21, "a o-cy oacute omicrontonos"), (20, "a o-cy oacute"), (0, "a"))
  expect pen.glyphs_to_merge(room).keys().join(" ") == merged
}
