// Sets a word in one version of a font: finds its glyphs, kerns them and attaches its marks.
part equivalents

import unicode { Script }
import ./assembly { Assembled, Spot }
import ./direction { Flow }
import ./font { Pair }
import ./glyph { Glyph, Length, units }
import ./impact { Subject, Version }
import ./naming { glyph_names, namesakes }

pub type Typesetter {
  pub readonly version: read Version,
  by_character: Map<Char, Text>,
  recipes: Recipes,
  joiners: Set<Text>,
  first_groups: Map<Text, Text>,
  second_groups: Map<Text, Text>,
  marks: Set<Text>,
}

pub data Placed { glyph: Text, at: Spot }

// Two glyphs that are set against each other, and the kerning that was put between them.
pub data Gap { glyphs: Pair, kerning: Length }

pub data Line {
  placed: List<Placed> = [],
  width: F64 = 0.0,
  gaps: List<Gap> = [],
  uses: List<Subject> = [],  // the kerning pairs and attachment points that decided the places
}

pub fn Typesetter.new(version: Version) -> Typesetter {
  var by_character = Map<Char, Text>(), marks = Set<Text>()
  for name, drawn in version.font.glyphs {
    for character in drawn.characters { _ = by_character.get_or_insert(character, name) }
    if is_mark(drawn, version.assembly.glyphs[name]) { marks.add(name) }
  }

  recipes = recipes_for(by_character)
  Typesetter {
    version,
    joiners: joiners_among(by_character, recipes),
    by_character,
    recipes,
    first_groups: version.font.group_of_each(:first),
    second_groups: version.font.group_of_each(:second),
    marks,
  }
}

// A spacing accent may have a "_top" too, so the character decides if there is one.
fn is_mark(drawn: Glyph, whole: Assembled) -> Bool {
  if drawn.characters.is_empty() { whole.can_attach() } else { drawn.has_mark_character() }
}

pub fn Typesetter.is_mark(self, name: Str) -> Bool { @marks.has(name) }

pub fn Typesetter.glyph_for(self, character: Char) -> Str? { @by_character.get(character) }

// Returns the word's glyphs, or none if the font lacks any of them.
pub fn Typesetter.spell(self, word: Str) -> List<Text>? {
  if glyph_names(word) is some(names) {
    if not names.all(name => @version.font.glyphs.has(name)) { return none }
    return names.map(name => copy name)
  }

  // Like a text engine, this uses an accented glyph where the font has one, and otherwise a letter
  // and a mark, however the word was typed. Most words have nothing to join, and need no search.
  if @spell_as_typed(word) is some(names) and not @may_shorten(names) { return names }

  by_letter = @spell_letters(word)
  if not word.chars.any(typed => @is_skipped(typed)) { return by_letter }

  // An invisible character, such as a soft hyphen, may have split a letter in two.
  visible = text_of(word.chars.filter(typed => not @is_skipped(typed)))
  shorter(by_letter, @spell_letters(visible))
}

fn Typesetter.may_shorten(self, names: [Text]) -> Bool { names.any(name => @joiners.has(name)) }

fn Typesetter.spell_letters(self, word: Str) -> List<Text>? {
  var names = List<Text>()
  for letter in unicode.graphemes(word) { names.append(try @spell_letter(letter)) }
  names
}

// A tie goes to the spelling that was typed, and then to one that NFC's compositions give.
fn Typesetter.spell_letter(self, letter: Str) -> List<Text>? {
  typed = @spell_as_typed(letter)
  if typed is some(names) and not @may_shorten(names) { return typed }

  pieces = unicode.nfd(letter).chars.filter(piece => not @is_skipped(piece))
  fewest = try @spell_fewest(decomposed(pieces).char_list())
  if typed?.size == fewest.size { typed } else { shorter(@spell_joined(pieces), fewest) }
}

// Keeps the characters in their order, and only joins neighbors.
fn Typesetter.spell_as_typed(self, word: Str) -> List<Text>? {
  var characters = List<Char>()
  for typed in word.chars {
    if @by_character.has(typed) {
      @push_composed(edit characters, typed)
    } else if not @is_skipped(typed) {
      for piece in unicode.nfd("{typed}").chars { @push_composed(edit characters, piece) }
    }
  }

  @glyphs_for(characters)
}

fn Typesetter.push_composed(self, edit characters: List<Char>, next: Char) {
  if characters.last() is some(last)
      and unicode.compose_chars(last, next) is some(both)
      and @by_character.has(both) {
    characters[characters.size - 1] = both
  } else {
    characters.push(next)
  }
}

// Joins as many marks to a letter as NFC's compositions can, by trying each. No character has more
// than three marks in it, so this doesn't go deep.
fn Typesetter.spell_joined(self, pieces: [Char]) -> List<Text>? {
  var best = @glyphs_for(pieces)
  for at in 1..pieces.size {
    accented = unicode.compose_chars(pieces[0], pieces[at]) else continue
    if pieces[1..at].has(pieces[at]) { continue }

    // A mark can't go ahead of another on the same side of the letter.
    joined = [accented] + pieces[1..at] + pieces[at + 1..]
    if decomposed(joined) == decomposed(pieces) { best = shorter(best, @spell_joined(joined)) }
  }

  best
}

fn decomposed(characters: [Char]) -> Text { unicode.nfd(text_of(characters)) }

fn text_of(characters: [Char]) -> Text {
  var text = ""
  for character in characters { text.push_char(character) }
  text
}

// A tie goes to the first.
fn shorter(take first: List<Text>?, take second: List<Text>?) -> List<Text>? {
  if first is some(a) and second is some(b) and b.size < a.size {
    second
  } else {
    first else second
  }
}

fn Typesetter.is_skipped(self, character: Char) -> Bool {
  unicode.is_default_ignorable(character) and not @by_character.has(character)
}

fn Typesetter.glyphs_for(self, characters: [Char]) -> List<Text>? {
  var names = List<Text>()
  for character in characters { names.push(try @by_character.get(character)) }
  names
}

// Returns none if the font lacks any of the word's glyphs.
pub fn Typesetter.set_word(self, word: Str, script: Script) -> Line? {
  @set(try @spell(word), script)
}

// `names` are what `spell` returned.
pub fn Typesetter.set(self, names: [Text], script: Script) -> Line {
  claim every subject in result.uses { subject is :pair(_) | :attachment(_, _) }

  if not direction.is_right_to_left(script) { return @set_run(names, runs_leftward: false) }

  // Each run is set alone, so nothing is kerned across its ends, and goes to the left of the last.
  pieces = direction.runs(names.map(name => @flow_of(name)))
    .map(run => @set_run(names[run.start..run.end], run.is_leftward))
  var line = Line { width: pieces.sum(piece => piece.width) }
  var left = line.width
  for piece in take pieces {
    left -= piece.width
    for placed in piece.placed {
      line.placed.push(Placed { ..placed, at: Spot { x: left + placed.at.x, y: placed.at.y } })
    }

    line.gaps.append(piece.gaps)
    line.uses.append(piece.uses)
  }

  line
}

pub fn Typesetter.flow_of(self, name: Str) -> Flow {
  if @is_mark(name) { return :mark }

  direction.flow_of(@character_of(name) else return :other)
}

// A glyph goes by its first character, or if it has none, by that of the glyph it's named for.
pub fn Typesetter.character_of(self, name: Str) -> Char? {
  for source in namesakes(name) {
    if @version.font.glyphs.get(source)?.characters.first() is some(character) { return character }
  }

  none
}

fn Typesetter.set_run(self, names: [Text], runs_leftward: Bool) -> Line {
  claim every subject in result.uses { subject is :pair(_) | :attachment(_, _) }

  var line = Line {}, letter: Size? = none  // where the last glyph that isn't a mark is
  for at, name in names {
    if not @is_mark(name) {
      if letter is some(previous) { @kern(edit line, names[previous], name) }
      letter = at
    } else if letter is some(base) and @attach(edit line, base, name) {
      continue
    }

    advance = units(@version.font.glyphs[name].width)
    x = if runs_leftward { -line.width - advance } else { line.width }
    line.placed.push(Placed { glyph: name, at: Spot { x, y: 0.0 } })
    line.width += advance
  }

  if runs_leftward {
    for edit placed in line.placed { placed.at.x += line.width }
  }

  line
}

fn Typesetter.kern(self, edit line: Line, first: Str, second: Str) {
  var gap = Gap { glyphs: Pair { first, second }, kerning: 0 }
  if @pair_for(gap.glyphs) is some(pair) {
    gap.kerning = @version.font.kerning[pair]
    line.uses.push(:pair(pair))
  }

  line.width += units(gap.kerning)
  line.gaps.push(gap)
}

pub fn Typesetter.kerning_between(self, glyphs: Pair) -> Length {
  @version.font.kerning[@pair_for(glyphs) else return 0]
}

pub fn Typesetter.pair_for(self, glyphs: Pair) -> Pair? {
  @version.font.pair_for(
    [glyphs.first, @first_groups.get(glyphs.first)],
    [glyphs.second, @second_groups.get(glyphs.second)],
  )
}

// Puts a mark on the latest glyph that has a point for it, back as far as the letter at `base`.
// Returns false if none has.
fn Typesetter.attach(self, edit line: Line, base: Size, mark: Str) -> Bool {
  for at in reverse base..line.placed.size {
    holder = copy line.placed[at]
    name = @point_for(holder.glyph, mark) else continue
    target = @version.assembly.glyphs[holder.glyph].anchors[name]
    own = @version.assembly.glyphs[mark].anchors["_{name}"]
    spot = Spot { x: holder.at.x + target.x - own.x, y: holder.at.y + target.y - own.y }
    line.placed.push(Placed { glyph: mark, at: spot })
    line.uses.append([:attachment(holder.glyph, name), :attachment(mark, "_{name}")])
    return true
  }

  false
}

// Returns the point of `holder` that the mark would go on.
pub fn Typesetter.point_for(self, holder: Str, mark: Str) -> Str? {
  for own_name, _ in @version.assembly.glyphs[mark].anchors {
    name = own_name.strip_prefix("_") else continue
    if @version.assembly.glyphs[holder].anchors.has(name) { return name }
  }

  none
}
