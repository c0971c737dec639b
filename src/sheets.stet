// Plans a proof, which has a sheet for each script.
import unicode { Script }
import ./candidates { adds_to_unmixed_words, is_offered }
import ./cover { Candidate, Sample, has_no_spare, is_drawn_from }
import ./finder { has_letters, has_places, is_spelled_with }
import ./impact { Consequence, Version, has_each_glyph_once, subjects_of }
import ./scripts
import ./typesetter { Typesetter }
import ./vocabulary { Vocabulary }

// The numbers in a sheet are positions in the list of consequences. `unsampled` has those of this
// script that no word of any script shows.
pub data Sheet { script: Script, samples: List<Sample>, unsampled: List<Size> }

pub fn plan(
  consequences: [Consequence],
  words: Vocabulary,
  before: Version,
  after: Version,
) -> List<Sheet> {
  proved require has_each_glyph_once(subjects_of(consequences))
  claim every thing in 0..consequences.size {
    has_sample(result, thing) != is_listed(result, thing)
  }

  // Only what no word was found for is listed.
  claim every thing: Size {
    if is_offered(candidates.find(words, subjects_of(consequences), before, after), thing) {
      has_sample(result, thing) and not is_listed(result, thing)
    }
  }

  // So a glyph isn't listed if any of the words is spelled with it.
  claim every word in words.all() {
    every thing in 0..consequences.size {
      if is_spelled_with(Typesetter.new(after), word, consequences[thing].subject) {
        has_sample(result, thing) and not is_listed(result, thing)
      }
    }
  }

  // What `find` claims of its candidates, such as their changed kerning, holds of the samples.
  claim every sheet in result {
    is_picked_from(sheet, candidates.find(words, subjects_of(consequences), before, after))
  }

  // Each chosen word is one of those, and has the letters that it was chosen for.
  claim every sheet in result {
    every sample in sheet.samples {
      words.all().has(sample.word)
        and has_letters(
          before.font,
          Typesetter.new(after),
          subjects_of(consequences),
          sample.word,
          sample.reasons,
        )
    }
  }

  // It also uses the pairs and the points that it was chosen for, unless they've been removed.
  claim every sheet in result {
    every sample in sheet.samples {
      has_places(Typesetter.new(after), subjects_of(consequences), sample.word, sample.reasons)
    }
  }

  claim every sheet in result { has_no_spare(sheet.samples) }

  // A mixed word is never chosen if all that it shows is glyphs that unmixed words are spelled
  // with.
  claim every sheet in result {
    every sample in sheet.samples {
      if scripts.is_mixed(sample.word) {
        adds_to_unmixed_words(Typesetter.new(after), subjects_of(consequences), words, sample.shows)
      }
    }
  }

  // A sheet's files are named for its script, so a second one would overwrite the first.
  claim has_distinct_scripts(result)

  subjects = subjects_of(consequences)
  homes = subjects.map(subject => scripts.of_subject(subject, before.font, after.font))
  offers = candidates.find(words, subjects, before, after)
  prove every _, offered in offers {
    every candidate in offered {
      has_letters(before.font, Typesetter.new(after), subjects, candidate.word, candidate.shows)
        and has_places(Typesetter.new(after), subjects, candidate.word, candidate.shows)
    }
  }

  planned = divide(homes, offers)
  prove every sheet in planned {
    every sample in sheet.samples {
      has_letters(before.font, Typesetter.new(after), subjects, sample.word, sample.shows)
        and has_places(Typesetter.new(after), subjects, sample.word, sample.shows)
    }
  }

  planned
}

spec fn has_sample(sheets: [Sheet], thing: Size) -> Bool {
  any sheet in sheets {
    any sample in sheet.samples { sample.reasons.has(thing) }
  }
}

spec fn is_listed(sheets: [Sheet], thing: Size) -> Bool {
  any sheet in sheets { sheet.unsampled.has(thing) }
}

// The sheet's words were found for its own script, and show what they're said to.
spec fn is_picked_from(sheet: Sheet, offers: Map<Script, List<Candidate>>) -> Bool {
  sheet.samples.is_empty()
    or (offers.get(sheet.script) is some(words) and is_drawn_from(sheet.samples, words))
}

spec fn has_distinct_scripts(sheets: [Sheet]) -> Bool {
  every script: Script { sheets.count(sheet => sheet.script == script) <= 1 }
}

// Each script shows all that its words can, so a comma or an accent is seen in every one. `homes`
// says where to list each thing if no word shows it.
fn divide(homes: [Script], offers: Map<Script, List<Candidate>>) -> List<Sheet> {
  claim every thing in 0..homes.size { has_sample(result, thing) != is_listed(result, thing) }
  claim every thing: Size {
    if is_offered(offers, thing) { has_sample(result, thing) and not is_listed(result, thing) }
  }

  claim every sheet in result {
    is_picked_from(sheet, offers) and has_no_spare(sheet.samples)
  }

  claim has_distinct_scripts(result)

  var sheets = sampled_sheets(offers)
  shown = things_in(sheets)
  for at, home in homes {
    invariant every thing: Size { has_sample(sheets, thing) == shown.has(thing) }
    invariant every thing: Size {
      is_listed(sheets, thing) == (thing < at and not shown.has(thing))
    }

    if not shown.has(at) { list_unsampled(edit sheets, home, at) }
  }

  sheets.sorted_by(sheet => sheet.script.name)
}

fn sampled_sheets(offers: Map<Script, List<Candidate>>) -> List<Sheet> {
  claim every sheet in result { sheet.unsampled.is_empty() }
  claim every thing: Size {
    if is_offered(offers, thing) { has_sample(result, thing) }
  }

  claim every sheet in result {
    is_picked_from(sheet, offers) and has_no_spare(sheet.samples)
  }

  claim has_distinct_scripts(result)

  var sheets = List<Sheet>()
  for script, words in offers {
    invariant has_distinct_scripts(sheets)
    invariant every sheet in sheets { not _rest.has(sheet.script) }

    sheets.push(Sheet { script, samples: cover.choose(words), unsampled: [] })
  }

  sheets
}

fn things_in(sheets: [Sheet]) -> Set<Size> {
  claim every thing: Size { result.has(thing) == has_sample(sheets, thing) }

  Set.of(sheets.flat_map(sheet => sheet.samples.flat_map(sample => sample.reasons)))
}

fn list_unsampled(edit sheets: List<Sheet>, script: Script, added: Size) {
  claim every thing: Size { has_sample(sheets, thing) == has_sample(old sheets, thing) }
  claim every thing: Size {
    is_listed(sheets, thing) == (thing == added or is_listed(old sheets, thing))
  }

  claim if has_distinct_scripts(old sheets) { has_distinct_scripts(sheets) }
  claim every sheet in sheets {
    sheet.samples.is_empty()
      or any was in old sheets { was.script == sheet.script and was.samples == sheet.samples }
  }

  if sheets.find_where(sheet => sheet.script == script) is some(at) {
    sheets[at].unsampled.push(added)
  } else {
    sheets.push(Sheet { script, samples: [], unsampled: [added] })
  }
}
