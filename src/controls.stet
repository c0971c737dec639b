// Makes up a control string for each consequence that has no sample word.
import unicode { Script }
import ./impact { Consequence, Version, subjects_of }
import ./sheets { Sheet }
import ./stock { Core, Stock }
import ./typesetter { Typesetter, word_naming }

// Returns a string for each consequence that the sheets list, or none where no core can show it.
pub fn strings_for(
  planned: [Sheet],
  consequences: [Consequence],
  before: Version,
  after: Version,
) -> Map<Size, Text?> {
  glyphs = Stock.new(subjects_of(consequences), before, after)
  var strings = Map<Size, Text?>()
  for sheet in planned {
    for thing in sheet.unsampled {
      strings[thing] = string_for(glyphs, consequences[thing], sheet.script)
    }
  }

  strings
}

fn string_for(glyphs: Stock, consequence: Consequence, script: Script) -> Text? {
  :glyph(name) = consequence.subject else return none
  if not glyphs.has(name) { return none }

  core: Core = [name]
  [framed(glyphs, core, script), some(core + core)]
    .filter_map(names => word_naming(try names))
    .first_where(word => glyphs.finder.shows(word, consequence.subject))
}

// Returns none if the sheet has no control letters, or the font lacks one that's needed.
fn framed(glyphs: Stock, core: [Text], script: Script) -> List<Text>? {
  letters = core.filter(name => not glyphs.finder.now.is_mark(name))
  left = try control_beside(glyphs, letters.first(), script)
  right = try control_beside(glyphs, letters.last(), script)
  [left, left] + core + [right, right]
}

fn control_beside(glyphs: Stock, neighbor: Str?, script: Script) -> Text? {
  setter = glyphs.finder.now
  name = try setter.glyph_for(try control_letter(script, kind_of(setter, neighbor)))
  if glyphs.has(name) { name } else { none }
}

type Kind = capital | digit | other

fn kind_of(setter: Typesetter, name: Str?) -> Kind {
  character = setter.character_of(name else return :other) else return :other
  if unicode.is_upper(character) or unicode.category(character) is :titlecase_letter {
    return :capital
  }

  if unicode.is_digit(character) { :digit } else { :other }
}

table control_letter(script: Script, neighbor: Kind) -> Char? {
  :common           | :digit   => '0'
  :latin or :common | :capital => 'H'
  :latin or :common | _        => 'n'
  :cyrillic         | :capital => 'Н'
  :cyrillic         | _        => 'н'
  :greek            | :capital => 'Η'
  :greek            | _        => 'η'
  _                 | _        => none
}
