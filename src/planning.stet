// Decides all that goes into one proof, without touching a file.
import ./capitals
import ./controls
import ./impact { Consequence, Version, has_each_glyph_once, subjects_of }
import ./sheets { Sheet }

pub data Plan {
  before: Version,
  after: Version,
  consequences: List<Consequence>,
  origins: Map<Text, Text>,  // the written word that each form comes from
  sheets: List<Sheet>,
  strings: Map<Size, Text?>,  // the control strings, if they were asked for
}

pub fn Plan.new(
  take before: Version,
  take after: Version,
  take consequences: List<Consequence>,
  take written: List<Text>,
  fills_gaps: Bool,
) -> Plan {
  proved require has_each_glyph_once(subjects_of(consequences))
  claim identical(result.after, old after)

  origins = if fills_gaps { capitals.forms_of(written) } else { Map<Text, Text>() }
  planned = sheets.plan(consequences, written + origins.keys(), written.size, before, after)
  strings = if fills_gaps {
    controls.strings_for(planned, consequences, before, after)
  } else {
    Map<Size, Text?>()
  }

  Plan { before, after, consequences, origins, sheets: planned, strings }
}
