// Decides all that goes into one proof, without touching a file.
import ./capitals
import ./controls
import ./impact { Consequence, Version, has_each_glyph_once, subjects_of }
import ./sheets { Sheet }
import ./vocabulary { Vocabulary }

pub data Plan {
  before: Version,
  after: Version,
  consequences: List<Consequence>,
  words: Vocabulary,
  sheets: List<Sheet>,
  strings: Map<Size, Text?>,  // the control strings, if they were asked for
}

pub fn Plan.new(
  take before: Version,
  take after: Version,
  take consequences: List<Consequence>,
  take written: List<Text>,
  fills_gaps: Bool,
) -> Plan {
  proved require has_each_glyph_once(subjects_of(consequences))
  claim identical(result.after, old after)

  forms = if fills_gaps { capitals.forms_of(written) } else { Map<Text, Text>() }
  words = Vocabulary { written, forms }
  planned = sheets.plan(consequences, words, before, after)
  strings = if fills_gaps {
    controls.strings_for(planned, consequences, before, after)
  } else {
    Map<Size, Text?>()
  }

  Plan { before, after, consequences, words, sheets: planned, strings }
}
