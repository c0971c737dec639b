// Decides which way each stretch of a word runs. This is one rule, and not Unicode's whole
// bidirectional algorithm: letters and numbers that run from left to right still do so inside a
// right-to-left word.
import unicode { Script }

// The glyphs of a word from `start` up to `end`.
pub data Run { start: Size, end: Size, is_leftward: Bool }

// How a glyph behaves in a right-to-left word.
pub type Flow =
  | rightward  // It's part of a left-to-right run.
  | separator  // It joins a run if it's between two that are.
  | mark       // It goes with the glyph before it.
  | other

pub fn flow_of(character: Char) -> Flow {
  if character is '.' | ',' | ':' | '/' | '\u{66b}' | '\u{66c}' { return :separator }
  if unicode.category(character) is :spacing_mark { return :mark }

  script = unicode.script(character)
  is_rightward = if unicode.is_digit(character) {
    script is not :nko | :adlam
  } else {
    unicode.is_letter(character) and not is_right_to_left(script) and not is_odd_letter(character)
  }

  if is_rightward { :rightward } else { :other }
}

// These letters belong to no one script, and don't run from left to right. The first is Arabic's
// tatweel, and the rest are modifiers that have no direction.
fn is_odd_letter(character: Char) -> Bool {
  Int(character) is 0x640 | 0x2b9..=0x2ba | 0x2c6..=0x2cf | 0x2ec | 0x374 | 0x2e2f | 0xa67f
    | 0xa717..=0xa71f | 0xa788
}

// Divides a right-to-left word, in the order that it's read.
pub fn runs(flows: [Flow]) -> List<Run> {
  var found = List<Run>(), previous: Flow = :other  // of the last glyph that isn't a mark
  for at, flow in flows {
    is_leftward = match flow {
      :rightward => false
      :separator => previous is not :rightward
        or flows[at + 1..].first_where(next => next is not :mark) != :rightward
      :mark => found.last()?.is_leftward else true
      :other => true
    }

    if found.last()?.is_leftward == is_leftward {
      found[found.size - 1].end = at + 1
    } else {
      found.push(Run { start: at, end: at + 1, is_leftward })
    }

    if flow is not :mark { previous = flow }
  }

  found
}

pub fn is_right_to_left(script: Script) -> Bool {
  script is :adlam | :arabic | :avestan | :chorasmian | :cypriot | :elymaic | :garay
    | :hanifi_rohingya | :hatran | :hebrew | :imperial_aramaic | :inscriptional_pahlavi
    | :inscriptional_parthian | :kharoshthi | :lydian | :mandaic | :manichaean | :mende_kikakui
    | :meroitic_cursive | :meroitic_hieroglyphs | :nabataean | :nko | :old_hungarian
    | :old_north_arabian | :old_sogdian | :old_south_arabian | :old_turkic | :old_uyghur
    | :palmyrene | :phoenician | :psalter_pahlavi | :samaritan | :sidetic | :sogdian | :syriac
    | :thaana | :yezidi
}
