// Decides which of the designers' words may be samples, and in what order.
import unicode { Script }
import ./cover { Candidate, is_shown }
import ./finder { Finder, has_gaps, has_letters, has_places, is_spelled_with, is_truthful }
import ./font { Font }
import ./impact { Subject, Version, has_each_glyph_once }
import ./scripts { is_mixed }
import ./typesetter { Typesetter }

pub spec fn is_offered(offers: Map<Script, List<Candidate>>, thing: Size) -> Bool {
  any _, words in offers { is_shown(words, thing) }
}

// The candidate is one of the first `written` words, or shows something that they aren't spelled
// with. Only a mixed form has to give way to a mixed word.
spec fn is_wanted(
  setter: Typesetter,
  subjects: [Subject],
  words: [Text],
  written: Size,
  candidate: Candidate,
) -> Bool {
  (any at in 0..min(written, words.size) { words[at] == candidate.word })
    or any thing in candidate.shows {
      every at in 0..min(written, words.size) {
        if subjects.get(thing) is some(subject) and is_spelled_with(setter, words[at], subject) {
          is_mixed(words[at]) and not is_mixed(candidate.word)
        }
      }
    }
}

// One of these things isn't a glyph that an unmixed word is spelled with.
pub spec fn has_rarity(
  setter: Typesetter,
  subjects: [Subject],
  words: [Text],
  things: [Size],
) -> Bool {
  any thing in things {
    every word in words {
      if subjects.get(thing) is some(subject) and is_spelled_with(setter, word, subject) {
        is_mixed(word)
      }
    }
  }
}

// The candidate shows something that no other does, in any script.
spec fn is_vital(offers: Map<Script, List<Candidate>>, candidate: Candidate) -> Bool {
  any thing in candidate.shows {
    every _, others in offers {
      every other in others { other == candidate or not other.shows.has(thing) }
    }
  }
}

// Returns, for each script, the words that show any of the subjects, which are numbered by their
// positions. Words keep their order, except that those with an incomplete glyph come last. Those
// still count, or one broken letter could deprive its neighbors of their only sample.
//
// The first `written` words are from the lists, and the rest are their forms. A form is only
// offered if it shows something that no unmixed written word does.
//
// Mixed words are passed over, except for a few at the very end that show what no other word does.
// Without them, that would be listed as having no sample word though it has one.
pub fn find(
  words: [Text],
  written: Size,
  subjects: [Subject],
  before: Version,
  after: Version,
) -> Map<Script, List<Candidate>> {
  proved require has_each_glyph_once(subjects)

  // No word that's spelled with one of the glyphs is overlooked.
  claim every word in words {
    every thing in 0..subjects.size {
      if is_spelled_with(Typesetter.new(after), word, subjects[thing]) { is_offered(result, thing) }
    }
  }

  // Each candidate is one of the words, and has the letters, pairs, points and changed kerning that
  // it's said to show.
  claim every _, offered in result {
    every candidate in offered {
      words.has(candidate.word) and is_truthful(before, after, subjects, candidate)
    }
  }

  // A form has something to show other than the glyphs that unmixed written words are spelled with.
  claim every _, offered in result {
    every candidate in offered {
      is_wanted(Typesetter.new(after), subjects, words, written, candidate)
    }
  }

  // A mixed word is a last resort.
  claim every _, offered in result {
    every candidate in offered {
      if is_mixed(candidate.word) {
        is_vital(result, candidate)
          and has_rarity(Typesetter.new(after), subjects, words, candidate.shows)
      }
    }
  }

  (unmixed, has_mixed) =
    gather(words, written, subjects, before, after, are_mixed: false, known: Set())
  if not has_mixed { return by_script(unmixed, after.font) }

  known = things_in(unmixed)
  (mixed, _) = gather(words, written, subjects, before, after, are_mixed: true, known)
  needed = last_resorts(mixed, known)
  prove every candidate in unmixed {
    is_wanted(Typesetter.new(after), subjects, words, written, candidate)
  }

  prove every candidate in mixed {
    is_wanted(Typesetter.new(after), subjects, words, written, candidate)
  }

  prove every candidate in needed {
    has_rarity(Typesetter.new(after), subjects, words, candidate.shows)
  }

  prove every candidate in needed {
    any thing in candidate.shows {
      every other in unmixed + needed { other == candidate or not other.shows.has(thing) }
    }
  }

  by_script(unmixed + needed, after.font)
}

// Keeps just enough of the words to show what isn't known, in their order.
fn last_resorts(words: [Candidate], known: Set<Size>) -> List<Candidate> {
  claim every thing: Size {
    if is_shown(words, thing) { known.has(thing) or is_shown(result, thing) }
  }

  claim every candidate in result { words.has(candidate) }
  claim every candidate in result {
    any thing in candidate.shows {
      not known.has(thing)
        and every other in result { other == candidate or not other.shows.has(thing) }
    }
  }

  needed = Set.of(cover.needed(words, known))
  words.filter(candidate => needed.has(candidate))
}

// Goes through either the mixed words or the others, and says whether it left any out. A form has
// to show something that isn't `known`, and that no written word of its own kind shows.
fn gather(
  words: [Text],
  written: Size,
  subjects: [Subject],
  before: Version,
  after: Version,
  are_mixed: Bool,
  known: Set<Size>,
) -> (List<Candidate>, Bool) {
  proved require has_each_glyph_once(subjects)
  claim result.1 == any word in words { is_mixed(word) != are_mixed }
  claim every word in words {
    every thing in 0..subjects.size {
      if is_mixed(word) == are_mixed
          and is_spelled_with(Typesetter.new(after), word, subjects[thing]) {
        known.has(thing) or is_shown(result.0, thing)
      }
    }
  }

  claim every candidate in result.0 {
    words.has(candidate.word)
      and is_mixed(candidate.word) == are_mixed
      and is_truthful(before, after, subjects, candidate)
  }

  claim every candidate in result.0 {
    is_new(Typesetter.new(after), subjects, words, written, known, candidate)
  }

  var finder = Finder.new(subjects, before, after)
  var found = List<Candidate>(), flawed = List<Candidate>()
  var shown = copy known  // and what the written words show
  var has_others = false
  for at, word in words {
    invariant has_others == any done in 0..at { is_mixed(words[done]) != are_mixed }
    invariant every candidate in found + flawed {
      words.has(candidate.word)
        and is_mixed(candidate.word) == are_mixed
        and is_truthful(before, after, subjects, candidate)
    }

    invariant every done in 0..at {
      every thing in 0..subjects.size {
        if is_mixed(words[done]) == are_mixed
            and is_spelled_with(finder.now, words[done], subjects[thing]) {
          known.has(thing) or is_shown(found, thing) or is_shown(flawed, thing)
        }
      }
    }

    invariant every candidate in found + flawed {
      is_new(finder.now, subjects, words, written, known, candidate)
    }

    invariant every thing in known { shown.has(thing) }
    invariant every thing in shown {
      known.has(thing) or is_shown(found, thing) or is_shown(flawed, thing)
    }

    invariant every done in 0..min(at, written) {
      every thing in 0..subjects.size {
        if is_mixed(words[done]) == are_mixed
            and is_spelled_with(finder.now, words[done], subjects[thing]) {
          shown.has(thing)
        }
      }
    }

    if is_mixed(word) != are_mixed {
      has_others = true
      continue
    }

    names = finder.now.spell(word) else continue
    script = scripts.of_word(word, finder.now.version.font)
    shows = finder.shown_by(word, names, script)
    prove has_letters(finder.was.version.font, finder.now, subjects, word, shows)
    prove has_places(finder.now, subjects, word, shows)
    prove has_gaps(finder.was, finder.now, subjects, word, shows)
    prove is_truthful(before, after, subjects, Candidate { word, shows })
    prove every thing in 0..subjects.size {
      if is_spelled_with(finder.now, word, subjects[thing]) { shows.has(thing) }
    }

    if shows.is_empty() { continue }

    if at < written {
      shown.extend(shows)
    } else if shows.all(thing => shown.has(thing)) {
      continue
    }

    prove is_new(finder.now, subjects, words, written, known, Candidate { word, shows })
    if names.any(name => after.assembly.glyphs[name].is_incomplete) {
      flawed.push(Candidate { word, shows })
    } else {
      found.push(Candidate { word, shows })
    }
  }

  (found + flawed, has_others)
}

// The candidate is one of the first `written` words, or shows something that isn't known, and that
// those of its own kind aren't spelled with.
spec fn is_new(
  setter: Typesetter,
  subjects: [Subject],
  words: [Text],
  written: Size,
  known: Set<Size>,
  candidate: Candidate,
) -> Bool {
  (any at in 0..min(written, words.size) { words[at] == candidate.word })
    or any thing in candidate.shows {
      not known.has(thing) and every at in 0..min(written, words.size) {
        if subjects.get(thing) is some(subject) and is_spelled_with(setter, words[at], subject) {
          is_mixed(words[at]) != is_mixed(candidate.word)
        }
      }
    }
}

fn things_in(words: [Candidate]) -> Set<Size> {
  claim every thing: Size { result.has(thing) == is_shown(words, thing) }

  var things = Set<Size>()
  for candidate in words { things.extend(candidate.shows) }
  things
}

fn by_script(take words: List<Candidate>, typeface: Font) -> Map<Script, List<Candidate>> {
  claim every thing: Size { is_offered(result, thing) == is_shown(old words, thing) }
  claim every _, offered in result {
    every candidate in offered { (old words).has(candidate) }
  }

  var offers = Map<Script, List<Candidate>>()
  for candidate in take words {
    offers.get_or_insert(scripts.of_word(candidate.word, typeface), []).push(candidate)
  }

  offers
}
