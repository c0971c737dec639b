// Finds the glyphs for a typed word. Like a text engine, it uses an accented glyph where the font
// has one, and otherwise a letter and a mark, however the word was typed.
//
// A letter gets the fewest glyphs of all the spellings that Unicode holds canonically equivalent.
// NFC never gives some of those, such as U+095C, so `spell_fewest` goes by what the font's own
// characters are made of. It alone decides how many glyphs it takes. `spell_as_typed` and
// `spell_by_nfc` give the spellings that win a tie, and the first usually saves the search.
import unicode
import ./font { Font }

pub type Speller { by_character: Map<Char, Text>, recipes: Recipes, joiners: Set<Text> }

// A character's pieces are its NFD.
data Recipe { pieces: List<Char>, glyph: Text }

// For the font's characters that NFD changes, by their first pieces and then from the lowest.
type Recipes = Map<Char, List<Recipe>>

pub fn Speller.new(typeface: Font) -> Speller {
  var by_character = Map<Char, Text>()
  for name, drawn in typeface.glyphs {
    for character in drawn.characters { _ = by_character.get_or_insert(character, name) }
  }

  recipes = recipes_for(by_character)
  Speller { joiners: joiners_among(by_character, recipes), by_character, recipes }
}

fn recipes_for(by_character: Map<Char, Text>) -> Recipes {
  var codes = List<Int>(), recipes = Recipes()
  changed = by_character.keys().filter(character => {
    codes.clear()
    unicode.push_nfd_codes(edit codes, character)
    codes != [Int(character)]
  })

  for character in changed.sorted() {
    pieces = unicode.nfd("{character}").char_list()
    recipes.get_or_insert(pieces[0], []).push(Recipe { pieces, glyph: by_character[character] })
  }

  recipes
}

// Returns the glyphs whose first piece is a later piece of some recipe. Any other first piece
// begins a glyph in every spelling, so one that has none of these glyphs can't be made shorter.
fn joiners_among(by_character: Map<Char, Text>, recipes: Recipes) -> Set<Text> {
  var later = Set<Char>(), names = Set<Text>()
  for _, kin in recipes {
    for recipe in kin { later.extend(recipe.pieces[1..]) }
  }

  for piece in later {
    if by_character.get(piece) is some(name) { names.add(name) }
    if recipes.get(piece) is some(kin) { names.extend(kin.map(recipe => copy recipe.glyph)) }
  }

  names
}

pub fn Speller.glyph_for(self, character: Char) -> Str? { @by_character.get(character) }

// Returns none if the font can't spell the word in any way.
pub fn Speller.spell(self, word: Str) -> List<Text>? {
  @search_if_needed(word, _ => {
    by_letter = @spell_letters(word)
    if not word.chars.any(typed => @is_skipped(typed)) { return by_letter }

    // An invisible character, such as a soft hyphen, may have split a letter in two.
    visible = text_of(word.chars.filter(typed => not @is_skipped(typed)))
    shorter(by_letter, @spell_letters(visible))
  })
}

// Most words, and most letters of the rest, have nothing to join, and are spelled as they're typed.
// For any other text, `search` is called with that spelling, if the font has it.
fn Speller.search_if_needed(
  self,
  text: Str,
  search: fn(take List<Text>?) -> List<Text>?,
) -> List<Text>? {
  typed = @spell_as_typed(text)
  is_fewest = typed is some(names) and not names.any(name => @joiners.has(name))
  if is_fewest { typed } else { search(typed) }
}

fn Speller.spell_letters(self, word: Str) -> List<Text>? {
  var names = List<Text>()
  for letter in unicode.graphemes(word) {
    names.append(try @search_if_needed(letter, (take typed) => @search_letter(letter, typed)))
  }

  names
}

// A tie goes to the spelling that was typed, and then to one that NFC's compositions give.
fn Speller.search_letter(self, letter: Str, take typed: List<Text>?) -> List<Text>? {
  pieces = unicode.nfd(letter).chars.filter(piece => not @is_skipped(piece))
  fewest = try @spell_fewest(decomposed(pieces).char_list())
  if typed?.size == fewest.size { typed } else { shorter(@spell_by_nfc(pieces), fewest) }
}

// Keeps the characters in their order, and only joins neighbors.
fn Speller.spell_as_typed(self, word: Str) -> List<Text>? {
  var characters = List<Char>()
  for typed in word.chars {
    if @by_character.has(typed) {
      @push_composed(edit characters, typed)
    } else if not @is_skipped(typed) {
      for piece in unicode.nfd("{typed}").chars { @push_composed(edit characters, piece) }
    }
  }

  @glyphs_for(characters)
}

fn Speller.push_composed(self, edit characters: List<Char>, next: Char) {
  if characters.last() is some(last)
      and unicode.compose_chars(last, next) is some(both)
      and @by_character.has(both) {
    characters[characters.size - 1] = both
  } else {
    characters.push(next)
  }
}

// Returns the shortest spelling that NFC's compositions give, by trying to join each mark to the
// letter. It only settles ties, since `spell_fewest` finds one that's at least as short. No
// character has more than three marks in it, so this doesn't go deep.
fn Speller.spell_by_nfc(self, pieces: [Char]) -> List<Text>? {
  var best = @glyphs_for(pieces)
  for at in 1..pieces.size {
    accented = unicode.compose_chars(pieces[0], pieces[at]) else continue
    if pieces[1..at].has(pieces[at]) { continue }

    // A mark can't go ahead of another on the same side of the letter.
    joined = [accented] + pieces[1..at] + pieces[at + 1..]
    if decomposed(joined) == decomposed(pieces) { best = shorter(best, @spell_by_nfc(joined)) }
  }

  best
}

// A glyph and the marks that it leaves over, which spell the pieces as far as `end`. With the best
// steps from there on, they take `total` glyphs.
data Step { names: List<Text>, end: Size, total: Size }

// `pieces` are in NFD. One glyph may have several bases in it, as a Hangul syllable does, so this
// finds the best step from each base, starting with the last.
fn Speller.spell_fewest(self, pieces: [Char]) -> List<Text>? {
  size = pieces.size
  var next_base = List.filled(size + 1, size), steps = List<Step?>.filled(size + 1, none)
  steps[size] = Step { names: [], end: size, total: 0 }
  for at in reverse 0..size {
    next_base[at] = if is_base(pieces[at]) { at } else { next_base[at + 1] }
    if next_base[at] != at { continue }

    var heads = List<Recipe>()
    if @glyph_for(pieces[at]) is some(glyph) { heads.push(Recipe { pieces: [pieces[at]], glyph }) }
    if @recipes.get(pieces[at]) is some(kin) {
      for recipe in kin {
        end = next_base.get(at + recipe.pieces.size) else continue
        if recipe.pieces.all(piece => pieces[at..end].has(piece)) { heads.push(recipe) }
      }
    }

    steps[at] = heads
      .filter_map(head => {
        end = next_base[at + head.pieces.size]
        names = [copy head.glyph] + try @spell_marks(try left_over(pieces[at..end], head.pieces))
        Step { total: names.size + try steps[end]?.total, names, end }
      })
      .min_by(step => step.total)
  }

  var at = next_base[0], names = try @spell_marks(pieces[..at])
  while at < size {
    step = try steps[at]
    names.extend(step.names)
    at = step.end
  }

  names
}

// A base is a piece that NFD never moves a mark past. It would put these two in the other order.
fn is_base(piece: Char) -> Bool {
  unicode.is_letter(piece) or unicode.nfd("\u{345}{piece}\u{334}").starts_with("\u{345}")
}

// Returns what has to follow `head` to mean the same as `pieces`, or none if nothing does.
fn left_over(pieces: [Char], head: [Char]) -> List<Char>? {
  if pieces.starts_with(head) { return copy pieces[head.size..] }

  var rest = copy pieces
  for piece in head { _ = rest.remove(try rest.find(piece)) }
  if decomposed(head + rest) == decomposed(pieces) { rest } else { none }
}

// Tibetan's length mark can be moved past any other mark, to join a vowel sign.
const length_mark = '\u{f71}'

// Four characters are made of two marks. Three are long Tibetan vowels, and the marks of U+0344
// are neighbors in NFD.
fn Speller.spell_marks(self, marks: [Char]) -> List<Text>? {
  var groups: List<List<Char>> = marks.map(mark => [mark])

  // The vowels that have no glyph of their own get the length marks first.
  var spare = List.filled_by(marks.size, at => at).filter(at => marks[at] == length_mark)
  for is_lacking in [true, false] {
    for at, vowel in marks {
      if spare.is_empty() { break }
      if (@glyph_made_of([vowel]) is none) != is_lacking { continue }
      if @glyph_made_of([length_mark, vowel]) is not none and spare.pop() is some(used) {
        groups[used].clear()
        groups[at] = [length_mark, vowel]
      }
    }
  }

  groups.retain(group => not group.is_empty())
  var names = List<Text>(), at = 0
  while at < groups.size {
    if groups.get(at + 1) is some(next) and @glyph_made_of(groups[at] + next) is some(both) {
      names.push(both)
      at += 2
    } else {
      names.push(try @glyph_made_of(groups[at]))
      at += 1
    }
  }

  names
}

fn Speller.glyph_made_of(self, pieces: [Char]) -> Str? {
  if pieces is [only] and @glyph_for(only) is some(name) { return name }
  @recipes.get(pieces[0])?.first_where(recipe => recipe.pieces == pieces)?.glyph
}

fn decomposed(characters: [Char]) -> Text { unicode.nfd(text_of(characters)) }

fn text_of(characters: [Char]) -> Text {
  var text = ""
  for character in characters { text.push_char(character) }
  text
}

// A tie goes to the first.
fn shorter(take first: List<Text>?, take second: List<Text>?) -> List<Text>? {
  if first is some(a) and second is some(b) and b.size < a.size {
    second
  } else {
    first else second
  }
}

fn Speller.is_skipped(self, character: Char) -> Bool {
  unicode.is_default_ignorable(character) and not @by_character.has(character)
}

fn Speller.glyphs_for(self, characters: [Char]) -> List<Text>? {
  var names = List<Text>()
  for character in characters { names.push(try @by_character.get(character)) }
  names
}
