import random
import ./fixtures { drawn, font_for, sample_font, spelled }

test "an accented letter uses its own glyph if there is one, however it's typed" {
  expect spelled(sample_font(), each("café", "cafe\u{301}")) == "c a f eacute"
  expect spelled(sample_font(), each("á", "a\u{301}")) == "a acute"
}

test "a letter with two accents is found without the letter that has one" {
  var typeface = Font {}
  typeface.glyphs["both"] = drawn("ệ")
  expect spelled(typeface, "e\u{302}\u{323}") == "both"
}

test "a letter with two accents uses its own glyph, when it's typed as on a Vietnamese keyboard" {
  var typeface = Font {}
  for (name, typed) in [("e", "e"), ("ecircumflex", "ê"), ("dot", "\u{323}"), ("both", "ệ")] {
    typeface.glyphs[name] = drawn(typed)
  }

  expect spelled(typeface, "ê\u{323}") == "both"
}

test "an accent above joins its letter, past an accent below that can't" {
  var typeface = sample_font()
  typeface.glyphs["dot"] = drawn("\u{323}")
  expect spelled(typeface, "ẹ\u{301}") == "eacute dot"
}

table Accent | mark: Char {
  acute      | '\u{301}'
  circumflex | '\u{302}'
  dot        | '\u{323}'
  horn       | '\u{31b}'
}

// Every way to write these accents on an o: in any order that means the same, and with any of them
// joined to the letter.
fn ways_to_write(accents: [Accent]) -> List<Text> {
  meant = unicode.nfd("o" + accents.map(accent => "{accent.mark}").join(""))
  var ways = "oóôọơốộớợ".chars.map(letter => "{letter}"), found = List<Text>()
  for _ in 0..=accents.size {
    found.append(ways.filter(way => unicode.nfd(way) == meant))
    ways = ways.flat_map(way => accents.map(accent => "{way}{accent.mark}"))
  }

  found
}

test "however a letter is typed, it's spelled as that letter, in as few glyphs as the font can" (
  accents: List<Accent>,
  is_drawn: [Bool; 13],
) {
  var typeface = Font {}
  for at, character in "oóôọơốộớợ".char_list() + Accent.all.map(accent => accent.mark) {
    if is_drawn[at] { typeface.glyphs["{character}"] = drawn("{character}") }
  }

  ways = ways_to_write(accents.first_items(3))
  possible = ways.filter(way => way.chars.all(character => typeface.glyphs.has("{character}")))
  for typed in ways {
    found = spelled(typeface, typed).replace(" ", "")
    expect if possible.is_empty() { found == "?" } else { possible.has(found) }
    expect possible.all(way => found.char_count() <= way.char_count())
  }
}

test "every character that Unicode takes apart is found from its pieces, and they from it" {
  for code in 0..0x30000 {
    whole = "{Char.of(u32(code)) else continue}"
    pieces = unicode.nfd(whole)
    if pieces == whole { continue }

    expect spelled(font_for(whole), pieces) == whole
    expect spelled(font_for(pieces), whole).replace(" ", "") == pieces
    expect spelled(font_for(pieces + whole), pieces).char_count() == 1
  }
}

// Each has characters that are made of the same few pieces. Between them they have every way that
// Unicode has of joining pieces, and of putting one character for another.
const families: List<Text> = [
  "a\u{30a}\u{301}\u{323}\u{e1}\u{e5}\u{1ea1}\u{1fb}\u{341}",
  "\u{3b9}\u{308}\u{301}\u{323}\u{344}\u{3af}\u{3ca}\u{390}\u{1fbe}\u{1fd3}",
  "\u{5e9}\u{5b8}\u{5bc}\u{5c1}\u{5c2}\u{fb2a}\u{fb2b}\u{fb2c}\u{fb49}",
  "\u{921}\u{928}\u{93c}\u{94d}\u{940}\u{929}\u{95c}",
  "\u{c95}\u{cc6}\u{cc2}\u{cd5}\u{cc7}\u{cca}\u{ccb}",
  "\u{dd9}\u{dcf}\u{dca}\u{334}\u{dda}\u{ddc}\u{ddd}",
  "\u{fb2}\u{f71}\u{f72}\u{f74}\u{f80}\u{f73}\u{f75}\u{f76}\u{f81}",
  "\u{1105}\u{116b}\u{11bb}\u{b894}\u{b8a8}",
  "\u{16d63}\u{16d67}\u{16d68}\u{16d69}\u{16d6a}",
]

// Returns how few of the characters can mean the same as the word, by trying all that could begin
// it, and so on.
fn slow_fewest(characters: Str, word: Str) -> Int? {
  meant = unicode.nfd(word)
  var beginnings: List<Text> = [""], count = 0
  while not beginnings.has(meant) {
    if beginnings.is_empty() { return none }
    longer =
      beginnings.flat_map(begun => characters.chars.map(next => unicode.nfd("{begun}{next}")))
    beginnings = Set.of(longer).keys().filter(begun => can_begin(begun, meant))
    count += 1
  }

  count
}

fn can_begin(begun: Str, meant: Str) -> Bool {
  var rest = meant.char_list()
  for piece in begun.chars { _ = rest.remove(rest.find(piece) else return false) }
  unicode.nfd(begun + rest.map(piece => "{piece}").join("")) == meant
}

test "however a word is typed, it takes the fewest glyphs that mean the same, or is skipped" (
  seed: u64,
) {
  var chance = random.new(seed)
  for family in families {
    characters = family.chars.filter(_ => chance.below(3) > 0).map(kept => "{kept}").join("")
    keys = (family + "\u{ad}\u{34f}").char_list()  // No font has these two, which are invisible.
    typed = List.filled_by(chance.below(6) + 1, _ => "{keys[chance.below(keys.size)]}").join("")
    visible = typed.replace("\u{ad}", "").replace("\u{34f}", "")
    fewest = slow_fewest(characters, visible)
    for word in [copy typed, unicode.nfd(typed), unicode.nfc(typed)] {
      found = spelled(font_for(characters), word).replace(" ", "")
      expect (characters, word, if found == "?" { none } else { some(found.char_count()) })
        == (characters, word, fewest)
      expect found == "?" or unicode.nfd(found) == unicode.nfd(visible)
    }
  }
}

test "a Tibetan length mark joins the vowel sign that needs it, even past another" {
  expect spelled(font_for("\u{f40}\u{f73}\u{f80}"), "\u{f40}\u{f71}\u{f80}\u{f72}")
    == "\u{f40} \u{f80} \u{f73}"
  expect spelled(font_for("\u{f40}\u{f72}\u{f73}\u{f75}"), "\u{f40}\u{f71}\u{f72}\u{f74}")
    == "\u{f40} \u{f72} \u{f75}"
}

test "a tie goes to the spelling that was typed, then to NFC's, then to the lowest character" {
  expect spelled(font_for("\u{3ac}\u{1f71}\u{301}"), "\u{1f71}\u{301}") == "\u{1f71} \u{301}"
  expect spelled(font_for("\u{3b9}\u{344}\u{3ca}\u{301}"), "\u{3b9}\u{308}\u{301}")
    == "\u{3ca} \u{301}"
  expect spelled(font_for("\u{fa67}\u{fa25}"), "\u{9038}") == "\u{fa25}"
}

test "a letter that's respelled leaves the rest of its word as it was typed" {
  expect spelled(font_for("\u{fb2a}ب\u{651}\u{64e}"), "\u{5e9}\u{5c1}ب\u{651}\u{64e}")
    == "\u{fb2a} ب \u{651} \u{64e}"
}

test "a letter with thousands of marks needs no long search" {
  marks = "\u{308}\u{301}\u{323}\u{f71}\u{f72}\u{5c1}"
  found = spelled(font_for("\u{5e9}\u{fb2a}\u{344}\u{f73}{marks}"), "\u{5e9}{marks.repeat(1000)}")
  expect found.words().count() == 4000
}

test "marks stay in the order that they were typed in" {
  var typeface = Font {}
  for (name, typed) in [("beh", "ب"), ("shadda", "\u{651}"), ("fatha", "\u{64e}")] {
    typeface.glyphs[name] = drawn(typed)
  }

  expect spelled(typeface, "ب\u{651}\u{64e}") == "beh shadda fatha"
}

test "a character that Unicode would replace keeps its own glyph" {
  var typeface = Font {}
  typeface.glyphs["Omega"] = drawn("\u{3a9}")
  typeface.glyphs["Ohm"] = drawn("\u{2126}")
  expect spelled(typeface, "\u{2126}\u{3a9}") == "Ohm Omega"
}

test "a glyph is found by any of its characters" {
  var typeface = Font {}
  typeface.glyphs["unicase"] = drawn("Aa")
  expect spelled(typeface, "aA") == "unicase unicase"
}
