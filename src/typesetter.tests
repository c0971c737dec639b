import ./fixtures { anchor, built, drawn, font_for, sample_font, spelled }
import ./font { Font, Side }
import ./scripts

fn line_of(typeface: Font, word: Str, script: Script = :latin) -> Line {
  version = Version.of(typeface)
  setter = Typesetter.new(version)
  setter.set(setter.spell(word) else panic("the font can spell it"), script)
}

fn places(line: Line) -> Text { line.placed.map(one => "{one.at.x},{one.at.y}").join(" ") }

test "a word needs all of its glyphs, but not its invisible characters" {
  expect spelled(sample_font(), each("zoo", "/T/nothing", "/", "/T/")) == "?"
  expect spelled(sample_font(), "of\u{200c}f") == "o f f"
  expect spelled(sample_font(), "/T/o-cy") == "T o-cy"
}

test "kerning goes by groups, and an exception wins" {
  var typeface = sample_font()
  typeface.kerning[Pair { first: "T", second: "e" }] = -10_000
  line = line_of(typeface, "ToTeTa")
  expect places(line) == "0,0 420,0 920,0 1410,0 1910,0 2410,0" and line.width == 2910.0
  expect line.uses == [
    :pair(Pair { first: "T", second: "public.kern2.round" }),
    :pair(Pair { first: "T", second: "e" }),
  ]
}

test "the most particular pair applies, and dropping idle pairs never respaces a word" (
  amounts: [Bool?; 4],  // for each pair: none if it's absent, and otherwise whether it's zero
) {
  var typeface = sample_font()
  typeface.groups["public.kern1.T"] = ["T"]
  typeface.kerning.clear()
  var pairs = List<Pair>()  // in UFO's order
  for first in ["T", "public.kern1.T"] {
    for second in ["o", "public.kern2.round"] { pairs.push(Pair { first, second }) }
  }

  for at, amount in amounts {
    if amount is some(is_zero) {
      typeface.kerning[pairs[at]] = if is_zero { 0 } else { (at + 1) * 1000 }
    }
  }

  line = line_of(typeface, "To")
  expect line.uses == pairs
    .filter(pair => typeface.kerning.has(pair))
    .first_items(1)
    .map(pair => Subject.pair(pair))
  idle = typeface.idle_pairs()
  typeface.kerning.retain((pair, _) => not idle.has(pair))
  expect line_of(typeface, "To").placed == line.placed
}

test "an enclosing mark attaches, and so does a mark with no character" {
  var typeface = sample_font()
  typeface.glyphs["acute"].characters = each("\u{20dd}", "").char_list()
  expect places(line_of(typeface, "/q/acute")) == "0,0 200,500"
}

test "marks attach to the letter, and then to each other" {
  line = line_of(sample_font(), "aq\u{301}\u{301}a")
  expect places(line) == "0,0 500,0 700,500 700,650 1000,0"
  expect line.uses.first_items(2) == [:attachment("q", "top"), :attachment("acute", "_top")]
}

test "a mark attaches to a borrowed point, and not to an earlier letter's" {
  expect places(line_of(sample_font(), "о\u{301}")) == "0,0 200,500"
  expect line_of(sample_font(), "qx\u{301}").uses == []
  expect line_of(sample_font(), "\u{301}").uses == []
}

test "a spacing accent that borrows a mark isn't a mark" {
  var typeface = sample_font()
  typeface.glyphs["spacing"] = built("´", "acute")
  expect places(line_of(typeface, "q´")) == "0,0 500,0"
}

test "a right-to-left word begins at the right" {
  var typeface = sample_font()
  for (name, letter) in [("T", 'א'), ("o", 'ב'), ("q", 'ג')] {
    typeface.glyphs[name].characters = [letter]
  }

  expect places(line_of(typeface, "אבג\u{301}", :hebrew)) == "920,0 500,0 0,0 200,500"
}

fn left_to_right(typeface: Font, word: Str) -> List<Text> {
  line = line_of(typeface, word, scripts.of_word(word, typeface))
  line.placed.sorted_by(one => one.at.x).map(one => copy one.glyph)
}

test "numbers run from left to right in a right-to-left word, and Phoenician from right to left" {
  (word, drawn_as) = each(
    ("\u{661}\u{662}\u{663}", "\u{661}\u{662}\u{663}"),
    ("\u{5d1}12.5", "12.5\u{5d1}"),
    ("\u{10900}\u{10901}", "\u{10901}\u{10900}"),
  )
  expect left_to_right(font_for(word), word).join("") == drawn_as
}

test "a vowel sign that takes up room stays in its letter's run" {
  expect left_to_right(font_for("בक\u{93e}1"), "בक\u{93e}1").join("") == "क\u{93e}1ב"
}

// Unicode sets these ranges aside for the scripts that it writes from right to left.
fn is_in_leftward_range(c: Char) -> Bool {
  Int(c) is 0x590..=0x8ff | 0xfb1d..=0xfdff | 0xfe70..=0xfeff | 0x10800..=0x10fff
    | 0x1e800..=0x1efff
}

test "every script runs the way that Unicode writes it" {
  var tried = Set.of([Script.common])
  for code in 0..0x20000 {
    letter = Char.of(u32(code)) else continue
    if not unicode.is_letter(letter) or not tried.add(unicode.script(letter)) { continue }

    line = line_of(font_for("{letter}"), "{letter}{letter}", unicode.script(letter))
    expect (letter, places(line))
      == (letter, if is_in_leftward_range(letter) { "500,0 0,0" } else { "0,0 500,0" })
  }

  // no letter is unknown, inherited, Braille or SignWriting
  expect tried.size == Script.all.size - 4
}

// `kind` is L for what makes a run, S for what may join one, and R for the rest.
table Sign         | typed: Char | kind: Char {
  bet              | '\u{5d1}'   | 'R'
  tatweel          | '\u{640}'   | 'R'
  nko_one          | '\u{7c1}'   | 'R'
  adlam_one        | '\u{1e951}' | 'R'
  prime            | '\u{2b9}'   | 'R'
  hyphen           | '-'         | 'R'
  half             | '½'         | 'R'
  x                | 'x'         | 'L'
  de               | 'д'         | 'L'
  micro            | 'µ'         | 'L'
  one              | '1'         | 'L'
  arabic_one       | '\u{661}'   | 'L'
  rohingya_one     | '\u{10d31}' | 'L'
  stop             | '.'         | 'S'
  comma            | ','         | 'S'
  colon            | ':'         | 'S'
  slash            | '/'         | 'S'
  arabic_point     | '\u{66b}'   | 'S'
  arabic_thousands | '\u{66c}'   | 'S'
}

fn Sign.width(self) -> Int { 500 + Int(self) }
fn Sign.kerning_before(self, next: Sign) -> Int { -1 - 20 * Int(self) - Int(next) }

// Each sign has a width of its own, an alternate with no character, and kerning against all others.
fn font_of_signs() -> Font {
  var made = Font {}
  made.glyphs["acute"] = sample_font().glyphs["acute"]
  for sign in Sign.all {
    plain = Glyph { width: sign.width() * 1000, anchors: [anchor("top", 250, 500)] }
    made.glyphs[sign.glyph()] = Glyph { ..plain, characters: [sign.typed] }
    made.glyphs["{sign.glyph()}.alt"] = plain
    for side in Side.all {
      made.groups["{side.prefix}{sign.name}"] = [sign.glyph(), "{sign.glyph()}.alt"]
    }

    for next in Sign.all {
      pair = Pair { first: "public.kern1.{sign.name}", second: "public.kern2.{next.name}" }
      made.kerning[pair] = sign.kerning_before(next) * 1000
    }
  }

  made
}

fn Sign.glyph(self) -> Text { @name.replace("_", "-") }

fn is_in_run(signs: [Sign], at: Int) -> Bool {
  signs.get(at)?.kind == 'L'
    or (signs.get(at)?.kind == 'S'
      and signs.get(at - 1)?.kind == 'L'
      and signs.get(at + 1)?.kind == 'L')
}

// Reverses the word, then each run in it again, and lays that out from the left. Returns where each
// sign lies, and the whole width.
fn slow_places(signs: [Sign]) -> (List<Int>, Int) {
  order = List
    .filled_by(signs.size, at => at)
    .reversed()
    .chunks_by(at => is_in_run(signs, at))
    .flat_map(run => if is_in_run(signs, run[0]) { run.reversed() } else { copy run })
  var lefts = List.filled(signs.size, 0), x = 0
  for k, at in order {
    if order.get(k - 1) is some(other) and is_in_run(signs, other) == is_in_run(signs, at) {
      x += signs[min(at, other)].kerning_before(signs[max(at, other)])
    }

    lefts[at] = x
    x += signs[at].width()
  }

  (lefts, x)
}

test "any right-to-left word is set as a slow model sets it, with its kerning and marks" (
  letters: List<(Sign, Bool, Bool)>,  // each with whether it has a mark, and is its alternate
  is_named: Bool,
) {
  word = letters.map(((sign, has_mark, is_alternate)) => {
    if is_named {
      "/{sign.glyph()}{if is_alternate { ".alt" } else { "" }}{if has_mark { "/acute" } else { "" }}"
    } else {
      // The invisible mark keeps a word that begins with a slash from naming its glyphs.
      "\u{200f}{sign.typed}{if has_mark { "\u{301}" } else { "" }}"
    }
  })

  (lefts, width) = slow_places(letters.map(letter => letter.0))
  var expected = List<Text>()
  for at, (_, has_mark, _) in letters {
    expected.push("{lefts[at]},0")
    if has_mark { expected.push("{lefts[at] + 200},500") }
  }

  line = line_of(font_of_signs(), word.join(""), :hebrew)
  expect places(line) == expected.join(" ") and line.width == F64(width)
}
