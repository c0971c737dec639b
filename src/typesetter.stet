// Sets a word in one version of a font: finds its glyphs, kerns them and attaches its marks.
import unicode { Script }
import ./assembly { Assembled, Spot }
import ./direction { Flow }
import ./font { Pair }
import ./glyph { Glyph, Length, units }
import ./impact { Subject, Version }
import ./naming { glyph_names, namesakes }
import ./spelling { Speller }

pub type Typesetter {
  pub readonly version: read Version,
  speller: Speller,
  first_groups: Map<Text, Text>,
  second_groups: Map<Text, Text>,
  marks: Set<Text>,
}

pub data Placed { glyph: Text, at: Spot }

// Two glyphs that are set against each other, and the kerning that was put between them.
pub data Gap { glyphs: Pair, kerning: Length }

pub data Line {
  placed: List<Placed> = [],
  width: F64 = 0.0,
  gaps: List<Gap> = [],
  uses: List<Subject> = [],  // the kerning pairs and attachment points that decided the places
}

pub fn Typesetter.new(version: Version) -> Typesetter {
  var marks = Set<Text>()
  for name, drawn in version.font.glyphs {
    if is_mark(drawn, version.assembly.glyphs[name]) { marks.add(name) }
  }

  Typesetter {
    version,
    speller: Speller.new(version.font),
    first_groups: version.font.group_of_each(:first),
    second_groups: version.font.group_of_each(:second),
    marks,
  }
}

// A spacing accent may have a "_top" too, so the character decides if there is one.
fn is_mark(drawn: Glyph, whole: Assembled) -> Bool {
  if drawn.characters.is_empty() { whole.can_attach() } else { drawn.has_mark_character() }
}

pub fn Typesetter.is_mark(self, name: Str) -> Bool { @marks.has(name) }

pub fn Typesetter.glyph_for(self, character: Char) -> Str? { @speller.glyph_for(character) }

// Returns the word's glyphs, or none if the font lacks any of them.
pub fn Typesetter.spell(self, word: Str) -> List<Text>? {
  if glyph_names(word) is some(names) {
    if not names.all(name => @version.font.glyphs.has(name)) { return none }
    return names.map(name => copy name)
  }

  @speller.spell(word)
}

// Returns none if the font lacks any of the word's glyphs.
pub fn Typesetter.set_word(self, word: Str, script: Script) -> Line? {
  @set(try @spell(word), script)
}

// `names` are what `spell` returned.
pub fn Typesetter.set(self, names: [Text], script: Script) -> Line {
  claim every subject in result.uses { subject is :pair(_) | :attachment(_, _) }

  if not direction.is_right_to_left(script) { return @set_run(names, runs_leftward: false) }

  // Each run is set alone, so nothing is kerned across its ends, and goes to the left of the last.
  pieces = direction.runs(names.map(name => @flow_of(name)))
    .map(run => @set_run(names[run.start..run.end], run.is_leftward))
  var line = Line { width: pieces.sum(piece => piece.width) }
  var left = line.width
  for piece in take pieces {
    left -= piece.width
    for placed in piece.placed {
      line.placed.push(Placed { ..placed, at: Spot { x: left + placed.at.x, y: placed.at.y } })
    }

    line.gaps.append(piece.gaps)
    line.uses.append(piece.uses)
  }

  line
}

pub fn Typesetter.flow_of(self, name: Str) -> Flow {
  if @is_mark(name) { return :mark }

  direction.flow_of(@character_of(name) else return :other)
}

// A glyph goes by its first character, or if it has none, by that of the glyph it's named for.
pub fn Typesetter.character_of(self, name: Str) -> Char? {
  for source in namesakes(name) {
    if @version.font.glyphs.get(source)?.characters.first() is some(character) { return character }
  }

  none
}

fn Typesetter.set_run(self, names: [Text], runs_leftward: Bool) -> Line {
  claim every subject in result.uses { subject is :pair(_) | :attachment(_, _) }

  var line = Line {}, letter: Size? = none  // where the last glyph that isn't a mark is
  for at, name in names {
    if not @is_mark(name) {
      if letter is some(previous) { @kern(edit line, names[previous], name) }
      letter = at
    } else if letter is some(base) and @attach(edit line, base, name) {
      continue
    }

    advance = units(@version.font.glyphs[name].width)
    x = if runs_leftward { -line.width - advance } else { line.width }
    line.placed.push(Placed { glyph: name, at: Spot { x, y: 0.0 } })
    line.width += advance
  }

  if runs_leftward {
    for edit placed in line.placed { placed.at.x += line.width }
  }

  line
}

fn Typesetter.kern(self, edit line: Line, first: Str, second: Str) {
  var gap = Gap { glyphs: Pair { first, second }, kerning: 0 }
  if @pair_for(gap.glyphs) is some(pair) {
    gap.kerning = @version.font.kerning[pair]
    line.uses.push(:pair(pair))
  }

  line.width += units(gap.kerning)
  line.gaps.push(gap)
}

pub fn Typesetter.kerning_between(self, glyphs: Pair) -> Length {
  @version.font.kerning[@pair_for(glyphs) else return 0]
}

pub fn Typesetter.pair_for(self, glyphs: Pair) -> Pair? {
  @version.font.pair_for(
    [glyphs.first, @first_groups.get(glyphs.first)],
    [glyphs.second, @second_groups.get(glyphs.second)],
  )
}

// Puts a mark on the latest glyph that has a point for it, back as far as the letter at `base`.
// Returns false if none has.
fn Typesetter.attach(self, edit line: Line, base: Size, mark: Str) -> Bool {
  for at in reverse base..line.placed.size {
    holder = copy line.placed[at]
    name = @point_for(holder.glyph, mark) else continue
    target = @version.assembly.glyphs[holder.glyph].anchors[name]
    own = @version.assembly.glyphs[mark].anchors["_{name}"]
    spot = Spot { x: holder.at.x + target.x - own.x, y: holder.at.y + target.y - own.y }
    line.placed.push(Placed { glyph: mark, at: spot })
    line.uses.append([:attachment(holder.glyph, name), :attachment(mark, "_{name}")])
    return true
  }

  false
}

// Returns the point of `holder` that the mark would go on.
pub fn Typesetter.point_for(self, holder: Str, mark: Str) -> Str? {
  for own_name, _ in @version.assembly.glyphs[mark].anchors {
    name = own_name.strip_prefix("_") else continue
    if @version.assembly.glyphs[holder].anchors.has(name) { return name }
  }

  none
}
