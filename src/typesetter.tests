import random
import ./fixtures { anchor, built, drawn, sample_font }
import ./font { Font, Side }
import ./scripts

fn spelled(typeface: Font, word: Str) -> Text {
  version = Version.of(typeface)
  (Typesetter.new(version).spell(word) else ["?"]).join(" ")
}

fn line_of(typeface: Font, word: Str, script: Script = :latin) -> Line {
  version = Version.of(typeface)
  setter = Typesetter.new(version)
  setter.set(setter.spell(word) else panic("the font can spell it"), script)
}

fn places(line: Line) -> Text { line.placed.map(one => "{one.at.x},{one.at.y}").join(" ") }

test "an accented letter uses its own glyph if there is one, however it's typed" {
  expect spelled(sample_font(), each("café", "cafe\u{301}")) == "c a f eacute"
  expect spelled(sample_font(), each("á", "a\u{301}")) == "a acute"
}

test "a letter with two accents is found without the letter that has one" {
  var typeface = Font {}
  typeface.glyphs["both"] = drawn("ệ")
  expect spelled(typeface, "e\u{302}\u{323}") == "both"
}

test "a letter with two accents uses its own glyph, when it's typed as on a Vietnamese keyboard" {
  var typeface = Font {}
  for (name, typed) in [("e", "e"), ("ecircumflex", "ê"), ("dot", "\u{323}"), ("both", "ệ")] {
    typeface.glyphs[name] = drawn(typed)
  }

  expect spelled(typeface, "ê\u{323}") == "both"
}

test "an accent above joins its letter, past an accent below that can't" {
  var typeface = sample_font()
  typeface.glyphs["dot"] = drawn("\u{323}")
  expect spelled(typeface, "ẹ\u{301}") == "eacute dot"
}

table Accent | mark: Char {
  acute      | '\u{301}'
  circumflex | '\u{302}'
  dot        | '\u{323}'
  horn       | '\u{31b}'
}

// Every way to write these accents on an o: in any order that means the same, and with any of them
// joined to the letter.
fn ways_to_write(accents: [Accent]) -> List<Text> {
  meant = unicode.nfd("o" + accents.map(accent => "{accent.mark}").join(""))
  var ways = "oóôọơốộớợ".chars.map(letter => "{letter}"), found = List<Text>()
  for _ in 0..=accents.size {
    found.append(ways.filter(way => unicode.nfd(way) == meant))
    ways = ways.flat_map(way => accents.map(accent => "{way}{accent.mark}"))
  }

  found
}

test "however a letter is typed, it's spelled as that letter, in as few glyphs as the font can" (
  accents: List<Accent>,
  is_drawn: [Bool; 13],
) {
  var typeface = Font {}
  for at, character in "oóôọơốộớợ".char_list() + Accent.all.map(accent => accent.mark) {
    if is_drawn[at] { typeface.glyphs["{character}"] = drawn("{character}") }
  }

  ways = ways_to_write(accents.first_items(3))
  possible = ways.filter(way => way.chars.all(character => typeface.glyphs.has("{character}")))
  for typed in ways {
    found = spelled(typeface, typed).replace(" ", "")
    expect if possible.is_empty() { found == "?" } else { possible.has(found) }
    expect possible.all(way => found.char_count() <= way.char_count())
  }
}

test "every character that Unicode takes apart is found from its pieces, and they from it" {
  for code in 0..0x30000 {
    whole = "{Char.of(u32(code)) else continue}"
    pieces = unicode.nfd(whole)
    if pieces == whole { continue }

    expect spelled(font_for(whole), pieces) == whole
    expect spelled(font_for(pieces), whole).replace(" ", "") == pieces
    expect spelled(font_for(pieces + whole), pieces).char_count() == 1
  }
}

// Each has characters that are made of the same few pieces. Between them they have every way that
// Unicode has of joining pieces, and of putting one character for another.
const families: List<Text> = [
  "a\u{30a}\u{301}\u{323}\u{e1}\u{e5}\u{1ea1}\u{1fb}\u{341}",
  "\u{3b9}\u{308}\u{301}\u{323}\u{344}\u{3af}\u{3ca}\u{390}\u{1fbe}\u{1fd3}",
  "\u{5e9}\u{5b8}\u{5bc}\u{5c1}\u{5c2}\u{fb2a}\u{fb2b}\u{fb2c}\u{fb49}",
  "\u{921}\u{928}\u{93c}\u{94d}\u{940}\u{929}\u{95c}",
  "\u{c95}\u{cc6}\u{cc2}\u{cd5}\u{cc7}\u{cca}\u{ccb}",
  "\u{dd9}\u{dcf}\u{dca}\u{334}\u{dda}\u{ddc}\u{ddd}",
  "\u{fb2}\u{f71}\u{f72}\u{f74}\u{f80}\u{f73}\u{f75}\u{f76}\u{f81}",
  "\u{1105}\u{116b}\u{11bb}\u{b894}\u{b8a8}",
  "\u{16d63}\u{16d67}\u{16d68}\u{16d69}\u{16d6a}",
]

// Returns how few of the characters can mean the same as the word, by trying all that could begin
// it, and so on.
fn slow_fewest(characters: Str, word: Str) -> Int? {
  meant = unicode.nfd(word)
  var beginnings: List<Text> = [""], count = 0
  while not beginnings.has(meant) {
    if beginnings.is_empty() { return none }
    longer =
      beginnings.flat_map(begun => characters.chars.map(next => unicode.nfd("{begun}{next}")))
    beginnings = Set.of(longer).keys().filter(begun => can_begin(begun, meant))
    count += 1
  }

  count
}

fn can_begin(begun: Str, meant: Str) -> Bool {
  var rest = meant.char_list()
  for piece in begun.chars { _ = rest.remove(rest.find(piece) else return false) }
  unicode.nfd(begun + rest.map(piece => "{piece}").join("")) == meant
}

test "however a word is typed, it takes the fewest glyphs that mean the same, or is skipped" (
  seed: u64,
) {
  var chance = random.new(seed)
  for family in families {
    characters = family.chars.filter(_ => chance.below(3) > 0).map(kept => "{kept}").join("")
    keys = (family + "\u{ad}\u{34f}").char_list()  // No font has these two, which are invisible.
    typed = List.filled_by(chance.below(6) + 1, _ => "{keys[chance.below(keys.size)]}").join("")
    visible = typed.replace("\u{ad}", "").replace("\u{34f}", "")
    fewest = slow_fewest(characters, visible)
    for word in [copy typed, unicode.nfd(typed), unicode.nfc(typed)] {
      found = spelled(font_for(characters), word).replace(" ", "")
      expect (characters, word, if found == "?" { none } else { some(found.char_count()) })
        == (characters, word, fewest)
      expect found == "?" or unicode.nfd(found) == unicode.nfd(visible)
    }
  }
}

test "a Tibetan length mark joins the vowel sign that needs it, even past another" {
  expect spelled(font_for("\u{f40}\u{f73}\u{f80}"), "\u{f40}\u{f71}\u{f80}\u{f72}")
    == "\u{f40} \u{f80} \u{f73}"
  expect spelled(font_for("\u{f40}\u{f72}\u{f73}\u{f75}"), "\u{f40}\u{f71}\u{f72}\u{f74}")
    == "\u{f40} \u{f72} \u{f75}"
}

test "a tie goes to the spelling that was typed, then to NFC's, then to the lowest character" {
  expect spelled(font_for("\u{3ac}\u{1f71}\u{301}"), "\u{1f71}\u{301}") == "\u{1f71} \u{301}"
  expect spelled(font_for("\u{3b9}\u{344}\u{3ca}\u{301}"), "\u{3b9}\u{308}\u{301}")
    == "\u{3ca} \u{301}"
  expect spelled(font_for("\u{fa67}\u{fa25}"), "\u{9038}") == "\u{fa25}"
}

test "a letter that's respelled leaves the rest of its word as it was typed" {
  expect spelled(font_for("\u{fb2a}ب\u{651}\u{64e}"), "\u{5e9}\u{5c1}ب\u{651}\u{64e}")
    == "\u{fb2a} ب \u{651} \u{64e}"
}

test "a letter with thousands of marks needs no long search" {
  marks = "\u{308}\u{301}\u{323}\u{f71}\u{f72}\u{5c1}"
  found = spelled(font_for("\u{5e9}\u{fb2a}\u{344}\u{f73}{marks}"), "\u{5e9}{marks.repeat(1000)}")
  expect found.words().count() == 4000
}

test "marks stay in the order that they were typed in" {
  var typeface = Font {}
  for (name, typed) in [("beh", "ب"), ("shadda", "\u{651}"), ("fatha", "\u{64e}")] {
    typeface.glyphs[name] = drawn(typed)
  }

  expect spelled(typeface, "ب\u{651}\u{64e}") == "beh shadda fatha"
}

test "a character that Unicode would replace keeps its own glyph" {
  var typeface = Font {}
  typeface.glyphs["Omega"] = drawn("\u{3a9}")
  typeface.glyphs["Ohm"] = drawn("\u{2126}")
  expect spelled(typeface, "\u{2126}\u{3a9}") == "Ohm Omega"
}

test "a glyph is found by any of its characters" {
  var typeface = Font {}
  typeface.glyphs["unicase"] = drawn("Aa")
  expect spelled(typeface, "aA") == "unicase unicase"
}

test "a word needs all of its glyphs, but not its invisible characters" {
  expect spelled(sample_font(), each("zoo", "/T/nothing", "/", "/T/")) == "?"
  expect spelled(sample_font(), "of\u{200c}f") == "o f f"
  expect spelled(sample_font(), "/T/o-cy") == "T o-cy"
}

test "kerning goes by groups, and an exception wins" {
  var typeface = sample_font()
  typeface.kerning[Pair { first: "T", second: "e" }] = -10_000
  line = line_of(typeface, "ToTeTa")
  expect places(line) == "0,0 420,0 920,0 1410,0 1910,0 2410,0" and line.width == 2910.0
  expect line.uses == [
    :pair(Pair { first: "T", second: "public.kern2.round" }),
    :pair(Pair { first: "T", second: "e" }),
  ]
}

test "the most particular pair applies, and dropping idle pairs never respaces a word" (
  amounts: [Bool?; 4],  // for each pair: none if it's absent, and otherwise whether it's zero
) {
  var typeface = sample_font()
  typeface.groups["public.kern1.T"] = ["T"]
  typeface.kerning.clear()
  var pairs = List<Pair>()  // in UFO's order
  for first in ["T", "public.kern1.T"] {
    for second in ["o", "public.kern2.round"] { pairs.push(Pair { first, second }) }
  }

  for at, amount in amounts {
    if amount is some(is_zero) {
      typeface.kerning[pairs[at]] = if is_zero { 0 } else { (at + 1) * 1000 }
    }
  }

  line = line_of(typeface, "To")
  expect line.uses == pairs
    .filter(pair => typeface.kerning.has(pair))
    .first_items(1)
    .map(pair => Subject.pair(pair))
  idle = typeface.idle_pairs()
  typeface.kerning.retain((pair, _) => not idle.has(pair))
  expect line_of(typeface, "To").placed == line.placed
}

test "an enclosing mark attaches, and so does a mark with no character" {
  var typeface = sample_font()
  typeface.glyphs["acute"].characters = each("\u{20dd}", "").char_list()
  expect places(line_of(typeface, "/q/acute")) == "0,0 200,500"
}

test "marks attach to the letter, and then to each other" {
  line = line_of(sample_font(), "aq\u{301}\u{301}a")
  expect places(line) == "0,0 500,0 700,500 700,650 1000,0"
  expect line.uses.first_items(2) == [:attachment("q", "top"), :attachment("acute", "_top")]
}

test "a mark attaches to a borrowed point, and not to an earlier letter's" {
  expect places(line_of(sample_font(), "о\u{301}")) == "0,0 200,500"
  expect line_of(sample_font(), "qx\u{301}").uses == []
  expect line_of(sample_font(), "\u{301}").uses == []
}

test "a spacing accent that borrows a mark isn't a mark" {
  var typeface = sample_font()
  typeface.glyphs["spacing"] = built("´", "acute")
  expect places(line_of(typeface, "q´")) == "0,0 500,0"
}

test "a right-to-left word begins at the right" {
  var typeface = sample_font()
  for (name, letter) in [("T", 'א'), ("o", 'ב'), ("q", 'ג')] {
    typeface.glyphs[name].characters = [letter]
  }

  expect places(line_of(typeface, "אבג\u{301}", :hebrew)) == "920,0 500,0 0,0 200,500"
}

// Each glyph is named for its character.
fn font_for(characters: Str) -> Font {
  Font { glyphs: Map.of(characters.char_list(), c => ("{c}", drawn("{c}"))) }
}

fn left_to_right(typeface: Font, word: Str) -> List<Text> {
  line = line_of(typeface, word, scripts.of_word(word, typeface))
  line.placed.sorted_by(one => one.at.x).map(one => copy one.glyph)
}

test "numbers run from left to right in a right-to-left word, and Phoenician from right to left" {
  (word, drawn_as) = each(
    ("\u{661}\u{662}\u{663}", "\u{661}\u{662}\u{663}"),
    ("\u{5d1}12.5", "12.5\u{5d1}"),
    ("\u{10900}\u{10901}", "\u{10901}\u{10900}"),
  )
  expect left_to_right(font_for(word), word).join("") == drawn_as
}

test "a vowel sign that takes up room stays in its letter's run" {
  expect left_to_right(font_for("בक\u{93e}1"), "בक\u{93e}1").join("") == "क\u{93e}1ב"
}

// Unicode sets these ranges aside for the scripts that it writes from right to left.
fn is_in_leftward_range(c: Char) -> Bool {
  Int(c) is 0x590..=0x8ff | 0xfb1d..=0xfdff | 0xfe70..=0xfeff | 0x10800..=0x10fff
    | 0x1e800..=0x1efff
}

test "every script runs the way that Unicode writes it" {
  var tried = Set.of([Script.common])
  for code in 0..0x20000 {
    letter = Char.of(u32(code)) else continue
    if not unicode.is_letter(letter) or not tried.add(unicode.script(letter)) { continue }

    line = line_of(font_for("{letter}"), "{letter}{letter}", unicode.script(letter))
    expect (letter, places(line))
      == (letter, if is_in_leftward_range(letter) { "500,0 0,0" } else { "0,0 500,0" })
  }

  // no letter is unknown, inherited, Braille or SignWriting
  expect tried.size == Script.all.size - 4
}

// `kind` is L for what makes a run, S for what may join one, and R for the rest.
table Sign         | typed: Char | kind: Char {
  bet              | '\u{5d1}'   | 'R'
  tatweel          | '\u{640}'   | 'R'
  nko_one          | '\u{7c1}'   | 'R'
  adlam_one        | '\u{1e951}' | 'R'
  prime            | '\u{2b9}'   | 'R'
  hyphen           | '-'         | 'R'
  half             | '½'         | 'R'
  x                | 'x'         | 'L'
  de               | 'д'         | 'L'
  micro            | 'µ'         | 'L'
  one              | '1'         | 'L'
  arabic_one       | '\u{661}'   | 'L'
  rohingya_one     | '\u{10d31}' | 'L'
  stop             | '.'         | 'S'
  comma            | ','         | 'S'
  colon            | ':'         | 'S'
  slash            | '/'         | 'S'
  arabic_point     | '\u{66b}'   | 'S'
  arabic_thousands | '\u{66c}'   | 'S'
}

fn Sign.width(self) -> Int { 500 + Int(self) }
fn Sign.kerning_before(self, next: Sign) -> Int { -1 - 20 * Int(self) - Int(next) }

// Each sign has a width of its own, an alternate with no character, and kerning against all others.
fn font_of_signs() -> Font {
  var made = Font {}
  made.glyphs["acute"] = sample_font().glyphs["acute"]
  for sign in Sign.all {
    plain = Glyph { width: sign.width() * 1000, anchors: [anchor("top", 250, 500)] }
    made.glyphs[sign.glyph()] = Glyph { ..plain, characters: [sign.typed] }
    made.glyphs["{sign.glyph()}.alt"] = plain
    for side in Side.all {
      made.groups["{side.prefix}{sign.name}"] = [sign.glyph(), "{sign.glyph()}.alt"]
    }

    for next in Sign.all {
      pair = Pair { first: "public.kern1.{sign.name}", second: "public.kern2.{next.name}" }
      made.kerning[pair] = sign.kerning_before(next) * 1000
    }
  }

  made
}

fn Sign.glyph(self) -> Text { @name.replace("_", "-") }

fn is_in_run(signs: [Sign], at: Int) -> Bool {
  signs.get(at)?.kind == 'L'
    or (signs.get(at)?.kind == 'S'
      and signs.get(at - 1)?.kind == 'L'
      and signs.get(at + 1)?.kind == 'L')
}

// Reverses the word, then each run in it again, and lays that out from the left. Returns where each
// sign lies, and the whole width.
fn slow_places(signs: [Sign]) -> (List<Int>, Int) {
  order = List
    .filled_by(signs.size, at => at)
    .reversed()
    .chunks_by(at => is_in_run(signs, at))
    .flat_map(run => if is_in_run(signs, run[0]) { run.reversed() } else { copy run })
  var lefts = List.filled(signs.size, 0), x = 0
  for k, at in order {
    if order.get(k - 1) is some(other) and is_in_run(signs, other) == is_in_run(signs, at) {
      x += signs[min(at, other)].kerning_before(signs[max(at, other)])
    }

    lefts[at] = x
    x += signs[at].width()
  }

  (lefts, x)
}

test "any right-to-left word is set as a slow model sets it, with its kerning and marks" (
  letters: List<(Sign, Bool, Bool)>,  // each with whether it has a mark, and is its alternate
  is_named: Bool,
) {
  word = letters.map(((sign, has_mark, is_alternate)) => {
    if is_named {
      "/{sign.glyph()}{if is_alternate { ".alt" } else { "" }}{if has_mark { "/acute" } else { "" }}"
    } else {
      // The invisible mark keeps a word that begins with a slash from naming its glyphs.
      "\u{200f}{sign.typed}{if has_mark { "\u{301}" } else { "" }}"
    }
  })

  (lefts, width) = slow_places(letters.map(letter => letter.0))
  var expected = List<Text>()
  for at, (_, has_mark, _) in letters {
    expected.push("{lefts[at]},0")
    if has_mark { expected.push("{lefts[at] + 200},500") }
  }

  line = line_of(font_of_signs(), word.join(""), :hebrew)
  expect places(line) == expected.join(" ") and line.width == F64(width)
}
