// Puts a proof into the designer's words.
import unicode { Script }
import ./changes { Edit }
import ./glyph { Length, units }
import ./impact { Cause, Consequence, Subject }
import ./planning { Plan }
import ./problem { Problem }
import ./sheets { Sheet }

// What all the sheets of one proof share.
pub data Report { number: Int, plan: read Plan, problems: [Problem] }

pub fn Report.title(self, script: Script) -> Text {
  name = if script is :common { "shared by all scripts" } else { script.name.replace("_", " ") }
  "Proof {@number}: {name[..1].upper_ascii()}{name[1..]}"
}

pub fn tally(sheet: Sheet) -> Text {
  words = sheet.samples.size.with_noun("word", "words")
  shown = sheet.samples.sum(sample => sample.reasons.size).with_noun("consequence", "consequences")
  "{words} for {shown}, and {sheet.unsampled.size.with_commas()} with no sample word"
}

pub fn Report.heading(self, word: Str) -> Text {
  if @plan.words.forms.get(word) is some(written) { "{word} (from {written})" } else { word }
}

pub fn Report.text(self, sheet: Sheet) -> Text {
  var lines: List<Text> = [@title(sheet.script), tally(sheet)]
  for sample in sheet.samples {
    add_section(edit lines, @heading(sample.word), sample.reasons.map(thing => @reason(thing)))
  }

  add_section(edit lines, "NO SAMPLE WORD", sheet.unsampled.map(thing => @entry(thing)))
  add_section(edit lines, "PROBLEMS", @problems.map(Problem.describe))
  lines.join("\n") + "\n"
}

pub const no_string = "no control string"

fn Report.entry(self, thing: Size) -> Text {
  string = @plan.strings.get(thing) else return @reason(thing)
  "{@reason(thing)}\n    {string else no_string}"
}

fn add_section(edit lines: List<Text>, heading: Str, items: [Text]) {
  if items.is_empty() { return }
  lines.push("\n{heading}")
  for item in items { lines.push("  {item}") }
}

// Says what one of the consequences is, and how it came about.
pub fn Report.reason(self, thing: Size) -> Text {
  Consequence { subject, cause } = @plan.consequences[thing]
  "{@name_of(subject)}: {@explain(cause)}"
}

fn Report.name_of(self, subject: Subject) -> Text {
  match subject {
    :glyph(name) => @label(name)
    :attachment(name, anchor) => "point {anchor} of {@label(name)}"
    :pair(pair) => "pair {pair.first} {pair.second}"
    :kerning(name, :first) => "kerning after {@label(name)}"
    :kerning(name, :second) => "kerning before {@label(name)}"
  }
}

// A glyph's name, with its character if that adds something and can stand alone.
fn Report.label(self, name: Str) -> Text {
  character = @plan.after.font.glyphs.get(name)?.characters.first() else return name
  stands_alone = unicode.is_letter(character) or unicode.is_punctuation_or_symbol(character)
  if stands_alone and "{character}" != name { "{name} ({character})" } else { name }
}

fn Report.explain(self, cause: Cause) -> Text {
  match cause {
    :edited(edits) => list_edits(edits)
    :borrows(through, origin) => {
      path = if through == origin { origin } else { "{through}, which is built from {origin}" }
      edits = changes.edits_of(origin, @plan.before.font, @plan.after.font)
      "borrows {path} ({list_edits(edits)})"
    }
    :joined(group) => "joined {group}"
    :left(group) => "left {group}"
    :shares_group(group, reshaped) => "spaced like {reshaped} in {group}"
    :kerned(pair) => "kerned by the changed pair {pair.first} {pair.second}"
    :anchor_changed => "marks attach differently"
    :amount(was, now) => "kerning changed from {amount(was)} to {amount(now)}"
    :group_changed => "changed with its group"
  }
}

fn list_edits(edits: [Edit]) -> Text { edits.map(kind => kind.label).join(", ") }

fn amount(kerning: Length?) -> Text { "{units(kerning else return "none")}" }
