// Turns each version of the font into a proof, if it has real changes.
import io
import printf
import ./archive { Archive }
import ./changes { is_rekerned }
import ./font { Font, Pair }
import ./impact { Version, is_regrouped }
import ./page
import ./place { Place }
import ./planning { Plan }
import ./problem { Problem }
import ./report { Report }
import ./ufo { Reading }
import ./word_lists

pub type Session {
  proofs: Archive,
  lists: List<Place>,
  fills_gaps: Bool,
  // These have been reported. They're apart because the lists are only read for a proof.
  font_problems: List<Problem> = [],
  list_problems: List<Problem> = [],
}

pub fn Session.start(take proofs: Archive, take lists: List<Place>, fills_gaps: Bool) -> Session {
  if proofs.finished is some(folder) {
    say("finished {folder.display()}, which an earlier run left")
  }

  Session { proofs, lists, fills_gaps }
}

pub fn Session.problems(self) -> List<Problem> { @font_problems + @list_problems }

pub fn Session.read_font(self, folder: Path) -> Reading {
  if @proofs.last_font() is some(last) { ufo.read(folder, last) } else { ufo.read(folder, Font {}) }
}

// An editor that pauses in a save leaves files cut short or missing. Damage that has already been
// reported doesn't count, or it would delay every proof.
pub fn Session.looks_unfinished(self, reading: Reading) -> Bool {
  if not Set.of(@font_problems).has_all(Set.of(reading.damage)) { return true }

  last = @proofs.last_font() else return false
  (reading.font.groups.is_empty() and not last.groups.is_empty())
    or (reading.font.kerning.is_empty() and not last.kerning.is_empty())
}

pub fn Session.review(edit self, take reading: Reading) {
  // The baseline only ever becomes the font that was read.
  claim before Archive.publish(_, shown, _) { identical(shown, (old reading).font) }

  // A save gets a proof if any glyph, group or kerning differs from the baseline's, and none if all
  // is the same.
  claim if succeeds
      and (old @proofs).last_font() is some(last)
      and differs(last, (old reading).font) {
    Archive.publish returned _
  }

  claim if (old @proofs).last_font() == (old reading).font { Archive.publish never called }

  Reading { font: saved, damage, warnings } = take reading
  after = Version.of(saved)
  @announce(warnings + damage + after.assembly.problems)

  if @proofs.last_font() is some(last) {
    @make_proof(Version.of(last), after)
  } else {
    @proofs.start_from(after.font)
    say(
      "recorded {after.font.glyphs.size.with_noun("glyph", "glyphs")} to compare later saves with"
    )
  }
}

spec fn differs(before: Font, after: Font) -> Bool {
  (any name: Text { before.glyphs.get(name) != after.glyphs.get(name) })
    or (any group: Text, name: Text { is_regrouped(before, after, group, name) })
    or any pair: Pair { is_rekerned(before, after, pair) }
}

fn Session.make_proof(edit self, take before: Version, take after: Version) {
  claim if (old before).font == (old after).font { Archive.publish never called }
  claim if succeeds and differs((old before).font, (old after).font) { Archive.publish returned _ }

  consequences = impact.consequences(before, after)
  if consequences.is_empty() { return say("no real changes") }

  // The lists are read each time, so the designers can add words without a restart.
  words = word_lists.read(@lists)
  report_new(edit @list_problems, words.problems)
  plan = Plan.new(before, after, consequences, words.all, @fills_gaps)

  problems = @problems()
  folder = @proofs.publish(plan.after.font, number => {
    whole = Report { number, plan, problems }
    plan.sheets.map(sheet => ("{sheet.script.name}.txt", whole.text(sheet)))
      + plan.sheets.map(sheet => ("{sheet.script.name}.html", page.draw(whole, sheet).into_text()))
  })

  for sheet in plan.sheets {
    say("{folder.display()}/{sheet.script.name}.html: {report.tally(sheet)}")
  }
}

// `problems` are all that the font has now.
pub fn Session.announce(edit self, take problems: List<Problem>) {
  report_new(edit @font_problems, problems)
}

// Reports each problem when it appears, and not again at every save.
fn report_new(edit reported: List<Problem>, take problems: List<Problem>) {
  known = Set.of(reported)
  for found in problems {
    if not known.has(found) {
      io.print_error(printf.replace_control_chars(found.describe()))
    }
  }

  reported = problems
}

fn say(line: Str) { io.write_stdout("{printf.replace_control_chars(line)}\n") }
