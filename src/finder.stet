// Works out which of a proof's subjects one word shows. They're numbered by their positions.
import graph
import unicode { Script }
import ./cover { Candidate }
import ./font { Font }
import ./impact { Subject, Version, has_each_glyph_once }
import ./scripts
import ./typesetter { Gap, Line, Typesetter }

pub spec fn is_spelled_with(setter: Typesetter, word: Str, subject: Subject) -> Bool {
  subject is :glyph(name) and setter.spell(word) is some(names) and names.has(name)
}

// A letter can't be shown inside another glyph, where its own width and spacing aren't seen. It's
// any glyph but a mark that has a character, another width than before, or a spacing group.
spec fn is_letter(before: Font, setter: Typesetter, name: Str) -> Bool {
  not setter.is_mark(name)
    and setter.version.font.glyphs.get(name) is some(drawn)
    and (not drawn.characters.is_empty()
      or (before.glyphs.get(name) is some(was) and was.width != drawn.width)
      or any _, members in setter.version.font.groups { members.has(name) })
}

// The word is spelled with each of the letters among these things.
pub spec fn has_letters(
  before: Font,
  setter: Typesetter,
  subjects: [Subject],
  word: Str,
  things: [Size],
) -> Bool {
  every thing in things {
    if subjects.get(thing) is some(:glyph(name)) and is_letter(before, setter, name) {
      is_spelled_with(setter, word, subjects[thing])
    }
  }
}

// Whether this is a kerning pair or an attachment point that the version has.
spec fn is_place_in(version: Version, subject: Subject) -> Bool {
  match subject {
    :glyph(_) | :kerning(_, _) => false
    :attachment(name, anchor) => {
      version.assembly.glyphs.get(name) is some(whole) and whole.anchors.has(anchor)
    }
    :pair(pair) => version.font.kerning.has(pair)
  }
}

// Setting the word uses each of the pairs and points among these things that the font still has.
pub spec fn has_places(setter: Typesetter, subjects: [Subject], word: Str, things: [Size]) -> Bool {
  every thing in things {
    if subjects.get(thing) is some(subject) and is_place_in(setter.version, subject) {
      setter.spell(word) is some(names)
        and setter.set(names, scripts.of_word(word, setter.version.font)).uses.has(subject)
    }
  }
}

// The same two glyphs had another amount of kerning in the old line. If the word couldn't be set
// then, they had it in the old font.
spec fn is_respaced(was: Typesetter, old_line: Line?, gap: Gap) -> Bool {
  if old_line is some(line) {
    any earlier in line.gaps {
      earlier.glyphs == gap.glyphs and earlier.kerning != gap.kerning
    }
  } else {
    was.version.font.glyphs.has(gap.glyphs.first)
      and was.version.font.glyphs.has(gap.glyphs.second)
      and was.kerning_between(gap.glyphs) != gap.kerning
  }
}

spec fn has_gap(was: Typesetter, old_line: Line?, line: Line, subject: Subject) -> Bool {
  if subject is :kerning(name, side) {
    any gap in line.gaps {
      gap.glyphs.on(side) == name and is_respaced(was, old_line, gap)
    }
  }
}

// The word is kerned differently wherever one of these things is the kerning beside a glyph.
spec fn has_gaps(
  was: Typesetter,
  now: Typesetter,
  subjects: [Subject],
  word: Str,
  things: [Size],
) -> Bool {
  script = scripts.of_word(word, now.version.font)
  every thing in things {
    if subjects.get(thing) is some(subject) and subject is :kerning(_, _) {
      now.spell(word) is some(names)
        and has_gap(was, was.set_word(word, script), now.set(names, script), subject)
    }
  }
}

// The word has the letters, pairs, points and changed kerning that it's said to show.
pub spec fn is_truthful(
  before: Version,
  after: Version,
  subjects: [Subject],
  candidate: Candidate,
) -> Bool {
  opaque
  (was, now) = (Typesetter.new(before), Typesetter.new(after))
  has_letters(before.font, now, subjects, candidate.word, candidate.shows)
    and has_places(now, subjects, candidate.word, candidate.shows)
    and has_gaps(was, now, subjects, candidate.word, candidate.shows)
}

pub spec fn adds_to(known: Set<Size>, candidate: Candidate) -> Bool {
  any thing in candidate.shows { not known.has(thing) }
}

pub type Finder {
  pub readonly was: Typesetter,
  pub readonly now: Typesetter,
  pub readonly subjects: [Subject],
  numbers: Map<Subject, Size>,
  grouped: Set<Text>,                       // the glyphs that are now in a spacing group
  needs_places: Bool,                       // something other than a glyph is a subject
  needs_gaps: Bool,                         // the kerning before or after a glyph is
  by_glyph: Map<Text, List<Size>> = Map(),  // the answers of `shown_by_glyph` so far
}
  claim identical(@was, Typesetter.new(@was.version))
  claim identical(@now, Typesetter.new(@now.version))
  claim every subject in @subjects { @numbers.has(subject) }
  claim every subject, thing in @numbers { @subjects.get(thing) == subject }
  claim every _, members in @now.version.font.groups {
    every name in members { @grouped.has(name) }
  }

  claim every name, shows in @by_glyph { has_own_number(@numbers, name, shows) }
  claim every name, shows in @by_glyph {
    every thing in shows { may_show(@was.version.font, @now, @numbers, name, thing) }
  }

// A glyph shows no letter but itself.
spec fn may_show(
  before: Font,
  setter: Typesetter,
  numbers: Map<Subject, Size>,
  name: Str,
  thing: Size,
) -> Bool {
  any subject, number in numbers {
    number == thing
      and subject is :glyph(part)
      and (part == name or not is_letter(before, setter, part))
  }
}

spec fn has_own_number(numbers: Map<Subject, Size>, name: Str, shows: [Size]) -> Bool {
  if numbers.get(Subject.glyph(name)) is some(thing) { shows.has(thing) }
}

pub fn Finder.new(subjects: [Subject], before: Version, after: Version) -> Finder {
  claim identical(result.was, Typesetter.new(before))
  claim identical(result.now, Typesetter.new(after))
  claim identical(result.was.version, before) and identical(result.now.version, after)
  claim identical(result.subjects, subjects)

  var numbers = Map<Subject, Size>()
  for at, subject in subjects { numbers[subject] = at }
  Finder {
    was: Typesetter.new(before),
    now: Typesetter.new(after),
    subjects,
    numbers,
    grouped: Set.of(after.font.groups.values().flat_map(members => members)),
    needs_places: subjects.any(subject => subject is not :glyph(_)),
    needs_gaps: subjects.any(subject => subject is :kerning(_, _)),
  }
}

// The word has the glyph, or uses the pair or the point, or used it before it was removed, or is
// kerned differently beside the glyph.
pub spec fn would_show(was: Typesetter, now: Typesetter, word: Str, subject: Subject) -> Bool {
  names = now.spell(word) else return false
  script = scripts.of_word(word, now.version.font)
  match subject {
    :glyph(name) => names.has(name)
    :kerning(_, _) => has_gap(was, was.set_word(word, script), now.set(names, script), subject)
    :pair(_) | :attachment(_, _) => {
      is_used(was.set_word(word, script), now.set(names, script), now.version, subject)
    }
  }
}

spec fn is_used(old_line: Line?, line: Line, version: Version, subject: Subject) -> Bool {
  line.uses.has(subject)
    or (not is_place_in(version, subject) and old_line is some(was) and was.uses.has(subject))
}

// Whether the word shows one of the finder's subjects. A glyph has to appear itself.
pub fn Finder.shows(self, word: Str, subject: Subject) -> Bool {
  claim if result { would_show(@was, @now, word, subject) }

  names = @now.spell(word) else return false
  if subject is :glyph(name) { return names.has(name) }

  @places_shown_by(word, names, scripts.of_word(word, @now.version.font)).has(subject)
}

// Returns the word with all that it shows, or none if the font can't spell it or it adds nothing
// to what's `known`.
pub fn Finder.candidate(edit self, word: Str, known: Set<Size>) -> Candidate? {
  proved require has_each_glyph_once(@subjects)

  // No glyph that the word is spelled with is overlooked.
  claim every thing in 0..@subjects.size {
    if is_spelled_with(@now, word, @subjects[thing]) {
      known.has(thing) or (result is some(found) and found.shows.has(thing))
    }
  }

  claim if result is some(found) {
    found.word == word
      and is_truthful(@was.version, @now.version, @subjects, found)
      and adds_to(known, found)
  }

  names = try @now.spell(word)
  shows = @shown_by(word, names, scripts.of_word(word, @now.version.font))
  prove has_letters(@was.version.font, @now, @subjects, word, shows)
  prove has_places(@now, @subjects, word, shows)
  prove has_gaps(@was, @now, @subjects, word, shows)
  prove every thing in 0..@subjects.size {
    if is_spelled_with(@now, word, @subjects[thing]) { shows.has(thing) }
  }

  if shows.all(thing => known.has(thing)) { return none }

  has_broken_glyph = names.any(name => @now.version.assembly.glyphs[name].is_incomplete)
  Candidate { word, shows, has_broken_glyph }
}

fn Finder.shown_by(edit self, word: Str, names: [Text], script: Script) -> List<Size> {
  claim every name in names { has_own_number(@numbers, name, result) }
  claim every thing in result {
    (any name in names { may_show(@was.version.font, @now, @numbers, name, thing) })
      or any subject, number in @numbers {
        number == thing
          and may_use(@now, names, script, subject)
          and has_gap(@was, @was.set_word(word, script), @now.set(names, script), subject)
      }
  }

  var shows = List<Size>()
  for name in names {
    if not @by_glyph.has(name) { @by_glyph[name] = @shown_by_glyph(name) }
    shows.extend(@by_glyph[name])
  }

  if @needs_places {
    shows.append(@places_shown_by(word, names, script).filter_map(subject => @numbers.get(subject)))
  }

  shows.sort()
  shows.dedup()
  shows
}

spec fn may_use(setter: Typesetter, names: [Text], script: Script, subject: Subject) -> Bool {
  subject is not :glyph(_)
    and (setter.set(names, script).uses.has(subject) or not is_place_in(setter.version, subject))
}

// A pair or a point that was removed is shown by a word that used to use it.
fn Finder.places_shown_by(self, word: Str, names: [Text], script: Script) -> List<Subject> {
  claim every subject in result { may_use(@now, names, script, subject) }
  claim every subject in result {
    has_gap(@was, @was.set_word(word, script), @now.set(names, script), subject)
  }

  claim every subject in result {
    subject is :kerning(_, _)
      or is_used(@was.set_word(word, script), @now.set(names, script), @now.version, subject)
  }

  line = @now.set(names, script)
  old_line = @was.set_word(word, script)
  var shown = copy line.uses
  if old_line is some(was) {
    shown.append(was.uses.filter(subject => is_gone(subject, @now.version)))
  }

  if @needs_gaps {
    for gap in @respaced(line.gaps, old_line) {
      shown.append([:kerning(gap.glyphs.first, :first), :kerning(gap.glyphs.second, :second)])
    }
  }

  shown
}

// The old font may have spelled the word with other glyphs, so a gap is compared with its own
// former self. Only if the word couldn't be set is it compared with the old font's kerning.
fn Finder.respaced(self, gaps: [Gap], old_line: Line?) -> List<Gap> {
  claim every gap in result { gaps.has(gap) and is_respaced(@was, old_line, gap) }

  if old_line is some(line) {
    amounts = Map.of(line.gaps, gap => (gap.glyphs, gap.kerning))
    return gaps.filter(gap => amounts.get(gap.glyphs) is some(was) and was != gap.kerning)
  }

  glyphs = @was.version.font.glyphs
  gaps.filter(gap => {
    glyphs.has(gap.glyphs.first)
      and glyphs.has(gap.glyphs.second)
      and @was.kerning_between(gap.glyphs) != gap.kerning
  })
}

pub fn is_gone(subject: Subject, version: Version) -> Bool {
  match subject {
    :glyph(name) => not version.font.glyphs.has(name)
    :attachment(name, anchor) => version.assembly.glyphs.get(name)?.anchors.get(anchor) is none
    :pair(pair) => not version.font.kerning.has(pair)
    :kerning(_, _) => false
  }
}

// A glyph shows itself, and the accents and untyped parts inside it. It doesn't stand for a letter
// that it borrows, whose own width and spacing it wouldn't show.
fn Finder.shown_by_glyph(self, name: Str) -> List<Size> {
  claim has_own_number(@numbers, name, result)
  claim every thing in result { may_show(@was.version.font, @now, @numbers, name, thing) }

  version = @now.version
  inside = graph.reachable<Text>([name], user => {
    version.assembly.glyphs[user].parts.map(part => copy part.base)
  })

  inside.keys()
    .filter(part => part == name or @is_seen_inside(part))
    .filter_map(part => @numbers.get(Subject.glyph(part)))
}

// Nothing in the font tells a small capital from a mere part, so it goes by what has to be seen.
fn Finder.is_seen_inside(self, part: Str) -> Bool {
  claim if result { not is_letter(@was.version.font, @now, part) }

  if @now.is_mark(part) { return true }

  drawn = @now.version.font.glyphs[part]
  is_resized = @was.version.font.glyphs.get(part) is some(was) and was.width != drawn.width
  drawn.characters.is_empty() and not is_resized and not @grouped.has(part)
}
