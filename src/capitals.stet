// Makes the forms of the designers' words that have capitals, by Unicode's mappings for no
// particular language.
import unicode
import ./naming { glyph_names }

// Returns each form with the first word that has it, in the order that wins ties. One that's also
// written in the lists is left out, since it counts as a written word.
pub fn forms_of(words: [Text]) -> Map<Text, Text> {
  claim every form, word in result {
    words.has(word)
      and not words.has(form)
      and glyph_names(word) is none
      and (form == with_title_case(word) or form == unicode.upper(word))
  }

  // No form is overlooked.
  claim every word in words {
    if glyph_names(word) is none {
      (words.has(with_title_case(word)) or result.has(with_title_case(word)))
        and (words.has(unicode.upper(word)) or result.has(unicode.upper(word)))
    }
  }

  written = Set.of(words)
  var forms = Map<Text, Text>()
  for word in words {
    if glyph_names(word) is not none { continue }

    for form in [with_title_case(word), unicode.upper(word)] {
      if not written.has(form) and not forms.has(form) { forms[form] = word }
    }
  }

  forms
}

// Only the first letter changes, which may come after a quote or a digit.
fn with_title_case(word: Str) -> Text {
  for (at, character) in unicode.char_indices(word) {
    if unicode.is_letter(character) {
      return "{word[..at]}{title_case(character)}{word[at + character.utf8_size()..]}"
    }
  }

  word
}

// The library only has the mappings to one character. A letter that becomes several, as ß and ﬁ do,
// keeps the first of its capitals, and an iota that was below it stays there.
fn title_case(letter: Char) -> Text {
  capitals = unicode.upper("{letter}").char_list()
  single = unicode.title_char(letter)
  if capitals.size == 1 or unicode.category(single) is :titlecase_letter { return "{single}" }

  var title = "", has_capital = false
  for capital in capitals {
    small = if capital == '\u{399}' { '\u{345}' } else { unicode.lower_char(capital) }
    title.push_char(if has_capital { small } else { capital })
    if unicode.is_upper(capital) { has_capital = true }
  }

  title
}
