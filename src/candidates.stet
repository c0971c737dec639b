// Decides which of the designers' words may be samples, and in what order.
//
// There are four ranks: unmixed written words, unmixed forms, mixed written words and mixed forms.
// A word is only offered if it shows something that no word of an earlier rank does.
import unicode { Script }
import ./cover { Candidate, is_shown }
import ./finder { Finder, adds_to, is_spelled_with, is_truthful }
import ./font { Font }
import ./impact { Subject, Version, has_each_glyph_once }
import ./scripts { is_mixed }
import ./typesetter { Typesetter }
import ./vocabulary { Vocabulary }

pub spec fn is_offered(offers: Map<Script, List<Candidate>>, thing: Size) -> Bool {
  any _, words in offers { is_shown(words, thing) }
}

// The candidate shows something other than the glyphs that written words are spelled with. Mixed
// ones only count against a candidate that's mixed too.
spec fn adds_to_written_words(
  setter: Typesetter,
  subjects: [Subject],
  words: Vocabulary,
  candidate: Candidate,
) -> Bool {
  any thing in candidate.shows {
    every word in words.written {
      if subjects.get(thing) is some(subject) and is_spelled_with(setter, word, subject) {
        is_mixed(word) and not is_mixed(candidate.word)
      }
    }
  }
}

// One of these things isn't a glyph that an unmixed word or form is spelled with.
pub spec fn adds_to_unmixed_words(
  setter: Typesetter,
  subjects: [Subject],
  words: Vocabulary,
  things: [Size],
) -> Bool {
  any thing in things {
    every word in words.all() {
      if subjects.get(thing) is some(subject) and is_spelled_with(setter, word, subject) {
        is_mixed(word)
      }
    }
  }
}

// The candidate shows something that no other does, in any script.
spec fn adds_to_other_offers(offers: Map<Script, List<Candidate>>, candidate: Candidate) -> Bool {
  any thing in candidate.shows {
    every _, others in offers {
      every other in others { other == candidate or not other.shows.has(thing) }
    }
  }
}

// Returns, for each script, the words that may be samples of the subjects, in the order that wins
// ties. The mixed ones come last, and there are just enough of them that nothing which has a sample
// word is listed as having none.
pub fn find(
  words: Vocabulary,
  subjects: [Subject],
  before: Version,
  after: Version,
) -> Map<Script, List<Candidate>> {
  proved require has_each_glyph_once(subjects)

  // No word that's spelled with one of the glyphs is overlooked.
  claim every word in words.all() {
    every thing in 0..subjects.size {
      if is_spelled_with(Typesetter.new(after), word, subjects[thing]) { is_offered(result, thing) }
    }
  }

  // Each candidate is one of the words, and has the letters, pairs, points and changed kerning that
  // it's said to show.
  claim every _, offered in result {
    every candidate in offered {
      words.all().has(candidate.word) and is_truthful(before, after, subjects, candidate)
    }
  }

  // A form gives way to written words.
  claim every _, offered in result {
    every candidate in offered {
      words.written.has(candidate.word)
        or adds_to_written_words(Typesetter.new(after), subjects, words, candidate)
    }
  }

  // A mixed word is a last resort.
  claim every _, offered in result {
    every candidate in offered {
      if is_mixed(candidate.word) {
        adds_to_other_offers(result, candidate)
          and adds_to_unmixed_words(Typesetter.new(after), subjects, words, candidate.shows)
      }
    }
  }

  var finder = Finder.new(subjects, before, after)
  all_forms = words.forms.keys()
  (written, forms) = (ByMixing.of(words.written), ByMixing.of(all_forms))
  unmixed = gather(edit finder, written.unmixed, forms.unmixed, Set())

  // This step spares the rest a long search.
  prove every word in words.all() {
    every thing in 0..subjects.size {
      if is_spelled_with(Typesetter.new(after), word, subjects[thing]) {
        is_shown(unmixed, thing) or written.mixed.has(word) or forms.mixed.has(word)
      }
    }
  }

  if written.mixed.is_empty() and forms.mixed.is_empty() { return by_script(unmixed, after.font) }

  known = things_in(unmixed)
  mixed = gather(edit finder, written.mixed, forms.mixed, known)
  needed = last_resorts(mixed, known)
  prove every candidate in unmixed {
    words.written.has(candidate.word)
      or adds_to_written_words(Typesetter.new(after), subjects, words, candidate)
  }

  prove every candidate in mixed {
    words.written.has(candidate.word)
      or adds_to_written_words(Typesetter.new(after), subjects, words, candidate)
  }

  prove every candidate in needed {
    adds_to_unmixed_words(Typesetter.new(after), subjects, words, candidate.shows)
  }

  prove every candidate in needed {
    any thing in candidate.shows {
      every other in unmixed + needed { other == candidate or not other.shows.has(thing) }
    }
  }

  by_script(unmixed + needed, after.font)
}

data ByMixing { unmixed: List<Str> = [], mixed: List<Str> = [] }

fn ByMixing.of(words: [Text]) -> ByMixing {
  claim every word: Text {
    result.mixed.has(word) == (words.has(word) and is_mixed(word))
  }

  claim every word: Text {
    result.unmixed.has(word) == (words.has(word) and not is_mixed(word))
  }

  var made = ByMixing {}
  for word in words {
    if is_mixed(word) { made.mixed.push(word) } else { made.unmixed.push(word) }
  }

  made
}

// Each glyph that one of the words is spelled with is `known`, or is shown by a word that was
// found.
spec fn covers(finder: Finder, words: [Str], known: Set<Size>, found: [Candidate]) -> Bool {
  every word in words {
    every thing in 0..finder.subjects.size {
      if is_spelled_with(finder.now, word, finder.subjects[thing]) {
        known.has(thing) or is_shown(found, thing)
      }
    }
  }
}

// Returns the written words that show something that isn't `known`, and the forms that add to
// those. They keep their order, except that any with a broken glyph come last. Those still count,
// or one broken letter could deprive its neighbors of their only sample.
fn gather(edit finder: Finder, written: [Str], forms: [Str], known: Set<Size>) -> List<Candidate> {
  proved require has_each_glyph_once(finder.subjects)
  claim covers(finder, written, known, result) and covers(finder, forms, known, result)
  claim every candidate in result {
    (written.has(candidate.word) or forms.has(candidate.word))
      and is_truthful(finder.was.version, finder.now.version, finder.subjects, candidate)
  }

  claim every candidate in result {
    written.has(candidate.word) or any thing in candidate.shows {
      not known.has(thing) and every word in written {
        if finder.subjects.get(thing) is some(subject) {
          not is_spelled_with(finder.now, word, subject)
        }
      }
    }
  }

  var found = showing_more(edit finder, written, known)
  found.append(showing_more(edit finder, forms, known.union(things_in(found))))
  found.sort_by(candidate => candidate.has_broken_glyph)
  found
}

// Returns the words of one rank that show something that isn't `known`.
fn showing_more(edit finder: Finder, words: [Str], known: Set<Size>) -> List<Candidate> {
  proved require has_each_glyph_once(finder.subjects)
  claim covers(finder, words, known, result)
  claim every candidate in result {
    words.has(candidate.word)
      and is_truthful(finder.was.version, finder.now.version, finder.subjects, candidate)
      and adds_to(known, candidate)
  }

  var found = List<Candidate>()
  for word in words { found.push(finder.candidate(word, known) else continue) }

  found
}

// Keeps just enough of the words to show what isn't known, in their order.
fn last_resorts(words: [Candidate], known: Set<Size>) -> List<Candidate> {
  claim every thing: Size {
    if is_shown(words, thing) { known.has(thing) or is_shown(result, thing) }
  }

  claim every candidate in result { words.has(candidate) }
  claim every candidate in result {
    any thing in candidate.shows {
      not known.has(thing)
        and every other in result { other == candidate or not other.shows.has(thing) }
    }
  }

  needed = Set.of(cover.needed(words, known))

  // Without this step, the last claim takes a long search.
  prove every candidate in needed {
    any thing in candidate.shows {
      not known.has(thing)
        and every other in needed { other == candidate or not other.shows.has(thing) }
    }
  }

  words.filter(candidate => needed.has(candidate))
}

fn things_in(words: [Candidate]) -> Set<Size> {
  claim every thing: Size { result.has(thing) == is_shown(words, thing) }

  var things = Set<Size>()
  for candidate in words { things.extend(candidate.shows) }
  things
}

fn by_script(take words: List<Candidate>, typeface: Font) -> Map<Script, List<Candidate>> {
  claim every thing: Size { is_offered(result, thing) == is_shown(old words, thing) }
  claim every _, offered in result {
    every candidate in offered { (old words).has(candidate) }
  }

  var offers = Map<Script, List<Candidate>>()
  for candidate in take words {
    offers.get_or_insert(scripts.of_word(candidate.word, typeface), []).push(candidate)
  }

  offers
}
