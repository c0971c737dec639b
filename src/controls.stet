// Makes up a control string for each consequence that has no sample word.
import unicode { Script }
import ./finder { Finder, is_gone, would_show }
import ./font { Side }
import ./impact { Consequence, Subject, Version, subjects_of }
import ./naming { word_naming }
import ./partners { Partners }
import ./regrouping { Search }
import ./sheets { Sheet }
import ./stacks { Stacks }
import ./stock { Core, Stock }
import ./typesetter { Typesetter }

// Returns a string for each consequence that the sheets list, or none where no core can show it.
pub fn strings_for(
  planned: [Sheet],
  consequences: [Consequence],
  before: Version,
  after: Version,
) -> Map<Size, Text?> {
  claim every sheet in planned {
    every thing in sheet.unsampled { result.has(thing) }
  }

  claim every thing, string in result {
    if string is some(word) {
      consequences.get(thing) is some(consequence)
        and would_show(Typesetter.new(before), Typesetter.new(after), word, consequence.subject)
    }
  }

  subjects = subjects_of(consequences)
  finder = Finder.new(subjects, before, after)
  stock = Stock.new(finder.was, finder.now)
  searches = Side.all.map(side => Search.new(before.font, after.font, side))
  var strings = Map<Size, Text?>()
  for sheet in planned {
    if sheet.unsampled.is_empty() { continue }

    var chooser = Chooser.new(finder, stock, searches, sheet.script)
    for thing in sheet.unsampled {
      core = chooser.core_of(consequences[thing])
      strings[thing] = string_around(finder, stock, core, subjects[thing], sheet.script)
    }
  }

  strings
}

// Chooses the cores of one sheet.
type Chooser {
  now: read Typesetter,
  stock: read Stock,
  script: Script,
  partners: Partners,
  stacks: Stacks,
  old_stacks: Stacks,
}

fn Chooser.new(finder: Finder, stock: Stock, searches: [Search], script: Script) -> Chooser {
  stacks = Stacks.new(stock, finder.now, finder.now, script)
  extras = stock.best_of_each_manner(script).map(name => stacks.core_of(name))
  Chooser {
    now: finder.now,
    stock,
    script,
    partners: Partners.new(finder, stock, searches, script, extras),
    stacks,
    old_stacks: Stacks.new(stock, finder.now, finder.was, script),
  }
}

fn Chooser.core_of(edit self, consequence: Consequence) -> Core? {
  subject = consequence.subject
  match subject {
    :glyph(name) | :attachment(name, _) | :kerning(name, _) if not @stock.has(name) => none
    :glyph(name) if consequence.cause is :kerned(pair) and not @now.is_mark(name) => {
      @partners.core_with(name, pair) else [name]
    }
    :glyph(name) => @stacks.core_of(name)
    :attachment(name, point) => {
      stacks = if is_gone(subject, @now.version) { @old_stacks } else { @stacks }
      stacks.cores_of_point(name, point).min_by(core => @stock.rank_core(core, @script))
    }
    :pair(pair) => @partners.core_of_pair(pair)
    :kerning(name, side) => @partners.core_beside(name, side)
  }
}

// A control letter that's new would hide a removed pair or point, as the old font couldn't set the
// string. Then it's as if the font lacked the letter.
fn string_around(
  finder: Finder,
  stock: Stock,
  core: Core?,
  subject: Subject,
  script: Script,
) -> Text? {
  claim if result is some(word) { would_show(finder.was, finder.now, word, subject) }

  some(middle) = core else return none
  [framed(finder.now, stock, middle, script), some(middle + middle)]
    .filter_map(names => word_naming(try names))
    .first_where(word => finder.shows(word, subject))
}

// Returns none if the sheet has no control letters, or the font lacks one that's needed.
fn framed(setter: Typesetter, stock: Stock, core: [Text], script: Script) -> List<Text>? {
  letters = core.filter(name => not setter.is_mark(name))
  left = try control_beside(setter, stock, letters.first(), script)
  right = try control_beside(setter, stock, letters.last(), script)
  [left, left] + core + [right, right]
}

fn control_beside(setter: Typesetter, stock: Stock, neighbor: Str?, script: Script) -> Text? {
  name = try setter.glyph_for(try control_letter(script, kind_of(setter, neighbor)))
  if stock.has(name) { name } else { none }
}

type Kind = capital | digit | other

fn kind_of(setter: Typesetter, name: Str?) -> Kind {
  character = setter.character_of(name else return :other) else return :other
  if unicode.is_upper(character) or unicode.category(character) is :titlecase_letter {
    return :capital
  }

  if unicode.is_digit(character) { :digit } else { :other }
}

table control_letter(script: Script, neighbor: Kind) -> Char? {
  :common           | :digit   => '0'
  :latin or :common | :capital => 'H'
  :latin or :common | _        => 'n'
  :cyrillic         | :capital => 'Н'
  :cyrillic         | _        => 'н'
  :greek            | :capital => 'Η'
  :greek            | _        => 'η'
  _                 | _        => none
}
