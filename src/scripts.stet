// Decides which script's proof a word or a glyph belongs in. Most digits, punctuation and accents
// have no script of their own, and are `common`.
import unicode { Script }
import ./font { Font }
import ./impact { Subject }
import ./naming { glyph_names, namesakes }

// A word goes by its first letter that has a script, or failing that by any character that has.
pub fn of_word(word: Str, typeface: Font) -> Script {
  // Whatever comes before it, the first letter with a script of its own decides.
  claim if glyph_names(word) is none
      and word.char_list().first_where(has_own_script) is some(letter) {
    result == unicode.script(letter)
  }

  found = if glyph_names(word) is some(names) {
    names.filter_map(name => of_glyph(name, typeface)).first()
  } else {
    first_letter = word.chars.first_where(character => script_of_letter(character) is not none)
    (first_letter else word.chars.first_where(has_script)).map(unicode.script)
  }

  found else :common
}

// Whether the word has letters of more than one script. One that names its glyphs never does.
pub fn is_mixed(word: Str) -> Bool {
  claim result
    == (glyph_names(word) is none and any a in word.char_list() {
      any b in word.char_list() { are_foreign(a, b) }
    })

  if glyph_names(word) is not none { return false }

  var seen: Script? = none
  spec var done = List<Char>()
  for character in word.chars {
    invariant word.char_list() == done + _rest.chars.remaining()
    invariant every earlier in done {
      script_of_letter(earlier) is none or script_of_letter(earlier) == seen
    }

    invariant seen is none or any earlier in done { script_of_letter(earlier) == seen }

    spec done = done + [character]
    script = script_of_letter(character) else continue
    if seen is some(earlier) and earlier != script { return true }
    seen = script
  }

  false
}

// The scripts that are written together with Han count as Han.
fn script_of_letter(character: Char) -> Script? {
  if not unicode.is_letter(character) { return none }

  match unicode.script(character) {
    :common | :inherited | :unknown => none
    :hiragana | :katakana | :hangul | :bopomofo => :han
    script => script
  }
}

// Both are letters with a script of their own, and those scripts aren't written together.
spec fn are_foreign(a: Char, b: Char) -> Bool {
  has_own_script(a)
    and has_own_script(b)
    and unicode.script(a) != unicode.script(b)
    and not (is_east_asian(a) and is_east_asian(b))
}

spec fn has_own_script(character: Char) -> Bool {
  unicode.is_letter(character) and unicode.script(character) is not :common | :inherited | :unknown
}

spec fn is_east_asian(character: Char) -> Bool {
  unicode.script(character) is :han | :hiragana | :katakana | :hangul | :bopomofo
}

// `before` is for glyphs and groups that are gone.
pub fn of_subject(subject: Subject, before: Font, after: Font) -> Script {
  of_subject_in(subject, after) else of_subject_in(subject, before) else :common
}

fn of_subject_in(subject: Subject, typeface: Font) -> Script? {
  match subject {
    :glyph(name) | :attachment(name, _) | :kerning(name, _) => of_glyph(name, typeface)
    :pair(pair) => of_side(pair.first, typeface) else of_side(pair.second, typeface)
  }
}

fn of_side(side: Str, typeface: Font) -> Script? {
  members = typeface.groups.get(side) else return of_glyph(side, typeface)
  members.filter_map(name => of_glyph(name, typeface)).first()
}

pub fn of_glyph(name: Str, typeface: Font) -> Script? {
  for source in namesakes(name) {
    drawn = typeface.glyphs.get(source) else continue
    if drawn.characters.first_where(has_script) is some(character) {
      return unicode.script(character)
    }
  }

  none
}

fn has_script(character: Char) -> Bool {
  unicode.script(character) is not :common | :inherited | :unknown
}
