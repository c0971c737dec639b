// Finds the fewest glyphs for a letter, among all the spellings that Unicode holds canonically
// equivalent. NFC never gives some of those, such as U+095C, so this goes by what the font's own
// characters are made of. A character's pieces are its NFD.
part of typesetter

data Recipe { pieces: List<Char>, glyph: Text }

// For the font's characters that NFD changes, by their first pieces and then from the lowest.
type Recipes = Map<Char, List<Recipe>>

fn recipes_for(by_character: Map<Char, Text>) -> Recipes {
  var codes = List<Int>(), recipes = Recipes()
  changed = by_character.keys().filter(character => {
    codes.clear()
    unicode.push_nfd_codes(edit codes, character)
    codes != [Int(character)]
  })

  for character in changed.sorted() {
    pieces = unicode.nfd("{character}").char_list()
    recipes.get_or_insert(pieces[0], []).push(Recipe { pieces, glyph: by_character[character] })
  }

  recipes
}

// Returns the glyphs whose first piece is a later piece of some recipe. Any other first piece
// begins a glyph in every spelling, so one that has none of these glyphs can't be made shorter.
fn joiners_among(by_character: Map<Char, Text>, recipes: Recipes) -> Set<Text> {
  var later = Set<Char>(), names = Set<Text>()
  for _, kin in recipes {
    for recipe in kin { later.extend(recipe.pieces[1..]) }
  }

  for piece in later {
    if by_character.get(piece) is some(name) { names.add(name) }
    if recipes.get(piece) is some(kin) { names.extend(kin.map(recipe => copy recipe.glyph)) }
  }

  names
}

fn Typesetter.glyph_made_of(self, pieces: [Char]) -> Str? {
  if pieces is [only] and @glyph_for(only) is some(name) { return name }
  @recipes.get(pieces[0])?.first_where(recipe => recipe.pieces == pieces)?.glyph
}

// A glyph and the marks that it leaves over, which spell the pieces as far as `end`. With the best
// steps from there on, they take `total` glyphs.
data Step { names: List<Text>, end: Size, total: Size }

// `pieces` are in NFD. One glyph may have several bases in it, as a Hangul syllable does, so this
// finds the best step from each base, starting with the last.
fn Typesetter.spell_fewest(self, pieces: [Char]) -> List<Text>? {
  size = pieces.size
  var next_base = List.filled(size + 1, size), steps = List<Step?>.filled(size + 1, none)
  steps[size] = Step { names: [], end: size, total: 0 }
  for at in reverse 0..size {
    next_base[at] = if is_base(pieces[at]) { at } else { next_base[at + 1] }
    if next_base[at] != at { continue }

    var heads = List<Recipe>()
    if @glyph_for(pieces[at]) is some(glyph) { heads.push(Recipe { pieces: [pieces[at]], glyph }) }
    if @recipes.get(pieces[at]) is some(kin) {
      for recipe in kin {
        end = next_base.get(at + recipe.pieces.size) else continue
        if recipe.pieces.all(piece => pieces[at..end].has(piece)) { heads.push(recipe) }
      }
    }

    steps[at] = heads
      .filter_map(head => {
        end = next_base[at + head.pieces.size]
        names = [copy head.glyph] + try @spell_marks(try left_over(pieces[at..end], head.pieces))
        Step { total: names.size + try steps[end]?.total, names, end }
      })
      .min_by(step => step.total)
  }

  var at = next_base[0], names = try @spell_marks(pieces[..at])
  while at < size {
    step = try steps[at]
    names.extend(step.names)
    at = step.end
  }

  names
}

// A base is a piece that NFD never moves a mark past. It would put these two in the other order.
fn is_base(piece: Char) -> Bool {
  unicode.is_letter(piece) or unicode.nfd("\u{345}{piece}\u{334}").starts_with("\u{345}")
}

// Returns what has to follow `head` to mean the same as `pieces`, or none if nothing does.
fn left_over(pieces: [Char], head: [Char]) -> List<Char>? {
  if pieces.starts_with(head) { return copy pieces[head.size..] }

  var rest = copy pieces
  for piece in head { _ = rest.remove(try rest.find(piece)) }
  if decomposed(head + rest) == decomposed(pieces) { rest } else { none }
}

// Tibetan's length mark can be moved past any other mark, to join a vowel sign.
const length_mark = '\u{f71}'

// Four characters are made of two marks. Three are long Tibetan vowels, and the marks of U+0344
// are neighbors in NFD.
fn Typesetter.spell_marks(self, marks: [Char]) -> List<Text>? {
  var groups: List<List<Char>> = marks.map(mark => [mark])

  // The vowels that have no glyph of their own get the length marks first.
  var spare = List.filled_by(marks.size, at => at).filter(at => marks[at] == length_mark)
  for is_lacking in [true, false] {
    for at, vowel in marks {
      if spare.is_empty() { break }
      if (@glyph_made_of([vowel]) is none) != is_lacking { continue }
      if @glyph_made_of([length_mark, vowel]) is not none and spare.pop() is some(used) {
        groups[used].clear()
        groups[at] = [length_mark, vowel]
      }
    }
  }

  groups.retain(group => not group.is_empty())
  var names = List<Text>(), at = 0
  while at < groups.size {
    if groups.get(at + 1) is some(next) and @glyph_made_of(groups[at] + next) is some(both) {
      names.push(both)
      at += 2
    } else {
      names.push(try @glyph_made_of(groups[at]))
      at += 1
    }
  }

  names
}
