// Plans a proof, which has a sheet for each script.
import unicode { Script }
import ./candidates
import ./cover { Candidate, Sample }
import ./impact { Consequence, Version }
import ./scripts

// The numbers in a sheet are positions in the list of consequences. `unsampled` has those of this
// script that no word of any script shows.
pub data Sheet { script: Script, samples: List<Sample>, unsampled: List<Size> }

pub fn plan(
  consequences: [Consequence],
  words: [Text],
  before: Version,
  after: Version,
) -> List<Sheet> {
  claim every thing in 0..consequences.size {
    has_sample(result, thing) != is_listed(result, thing)
  }

  subjects = consequences.map(consequence => consequence.subject)
  homes = subjects.map(subject => scripts.of_subject(subject, before.font, after.font))
  divide(homes, candidates.find(words, subjects, before, after))
}

spec fn has_sample(sheets: [Sheet], thing: Size) -> Bool {
  any sheet in sheets {
    any sample in sheet.samples { sample.reasons.has(thing) }
  }
}

spec fn is_listed(sheets: [Sheet], thing: Size) -> Bool {
  any sheet in sheets { sheet.unsampled.has(thing) }
}

spec fn is_offered(offers: Map<Script, List<Candidate>>, thing: Size) -> Bool {
  any _, words in offers {
    any candidate in words { candidate.shows.has(thing) }
  }
}

// Each script shows all that its words can, so a comma or an accent is seen in every one. `homes`
// says where to list each thing if no word shows it.
fn divide(homes: [Script], offers: Map<Script, List<Candidate>>) -> List<Sheet> {
  claim every thing in 0..homes.size { has_sample(result, thing) != is_listed(result, thing) }
  claim every thing: Size {
    if is_offered(offers, thing) { has_sample(result, thing) }
  }

  var sheets = sampled_sheets(offers)
  shown = things_in(sheets)
  for at, home in homes {
    invariant every thing: Size { has_sample(sheets, thing) == shown.has(thing) }
    invariant every thing: Size {
      is_listed(sheets, thing) == (thing < at and not shown.has(thing))
    }

    if not shown.has(at) { list_unsampled(edit sheets, home, at) }
  }

  sheets.sorted_by(sheet => sheet.script.name)
}

fn sampled_sheets(offers: Map<Script, List<Candidate>>) -> List<Sheet> {
  claim every sheet in result { sheet.unsampled.is_empty() }
  claim every thing: Size {
    if is_offered(offers, thing) { has_sample(result, thing) }
  }

  var sheets = List<Sheet>()
  for script, words in offers {
    sheets.push(Sheet { script, samples: cover.choose(words), unsampled: [] })
  }

  sheets
}

fn things_in(sheets: [Sheet]) -> Set<Size> {
  claim every thing: Size { result.has(thing) == has_sample(sheets, thing) }

  Set.of(sheets.flat_map(sheet => sheet.samples.flat_map(sample => sample.reasons)))
}

fn list_unsampled(edit sheets: List<Sheet>, script: Script, added: Size) {
  claim every thing: Size { has_sample(sheets, thing) == has_sample(old sheets, thing) }
  claim every thing: Size {
    is_listed(sheets, thing) == (thing == added or is_listed(old sheets, thing))
  }

  if sheets.find_where(sheet => sheet.script == script) is some(at) {
    sheets[at].unsampled.push(added)
  } else {
    sheets.push(Sheet { script, samples: [], unsampled: [added] })
  }
}
