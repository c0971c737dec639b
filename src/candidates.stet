// Finds out what each of the designers' words would show.
import graph
import unicode { Script }
import ./cover { Candidate }
import ./impact { Subject, Version }
import ./scripts
import ./typesetter { Typesetter }

// Returns, for each script, the words that show any of the subjects, which are numbered by their
// positions. Words keep their order, except that those with an incomplete glyph come last. Those
// still count, or one broken letter could deprive its neighbors of their only sample.
pub fn find(
  words: [Text],
  subjects: [Subject],
  before: Version,
  after: Version,
) -> Map<Script, List<Candidate>> {
  var finder = Finder.new(subjects, before, after)
  var found = Map<Script, List<Candidate>>(), flawed = List<(Script, Candidate)>()
  for word in words {
    names = finder.now.spell(word) else continue
    script = scripts.of_word(word, after.font)
    shows = finder.shown_by(word, names, script)
    if shows.is_empty() { continue }

    if names.any(name => after.assembly.glyphs[name].is_incomplete) {
      flawed.push((script, Candidate { word, shows }))
    } else {
      found.get_or_insert(script, []).push(Candidate { word, shows })
    }
  }

  for (script, candidate) in take flawed { found.get_or_insert(script, []).push(candidate) }
  found
}

type Finder {
  was: Typesetter,
  now: Typesetter,
  numbers: Map<Subject, Size>,
  needs_places: Bool,                       // a kerning pair or an attachment point is a subject
  by_glyph: Map<Text, List<Size>> = Map(),  // the answers of `shown_by_glyph` so far
}

fn Finder.new(subjects: [Subject], before: Version, after: Version) -> Finder {
  var numbers = Map<Subject, Size>()
  for at, subject in subjects { numbers[subject] = at }
  Finder {
    was: Typesetter.new(before),
    now: Typesetter.new(after),
    numbers,
    needs_places: subjects.any(subject => subject is not :glyph(_)),
  }
}

fn Finder.shown_by(edit self, word: Str, names: [Text], script: Script) -> List<Size> {
  var shows = List<Size>()
  for name in names {
    if not @by_glyph.has(name) { @by_glyph[name] = @shown_by_glyph(name) }
    shows.extend(@by_glyph[name])
  }

  if @needs_places {
    // A pair or a point that was removed is shown by a word that used to use it.
    var used = @now.set(names, script).uses
    if @was.spell(word) is some(old_names) { used.append(@was.set(old_names, script).uses) }
    shows.append(used.filter_map(subject => @numbers.get(subject)))
  }

  shows.sort()
  shows.dedup()
  shows
}

// A glyph shows itself, and the accents and untyped parts inside it. It doesn't stand for a letter
// that it borrows, whose own width and spacing it wouldn't show.
fn Finder.shown_by_glyph(self, name: Str) -> List<Size> {
  version = @now.version
  inside = graph.reachable<Text>([name], user => {
    version.assembly.glyphs[user].parts.map(part => copy part.base)
  })

  inside.keys()
    .filter(
      part => part == name or @now.is_mark(part) or version.font.glyphs[part].characters.is_empty()
    )
    .filter_map(part => @numbers.get(Subject.glyph(part)))
}
