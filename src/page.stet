// Draws a sheet as a web page that needs no other file. The words are drawn from the font's own
// outlines, as they are now and as they were.
import markup
import unicode { Script }
import ./glyph { Part, ratio, units }
import ./impact { Subject, Version }
import ./outline
import ./report { Report }
import ./scripts
import ./sheets { Sheet }
import ./typesetter { Typesetter }

const style: Html = embed "style.html"

// How many borrowed parts and points are written out for one glyph, and for all that a page has of
// one version. A Han font fits, and no depth of borrowing can hold up a proof.
const max_merged_per_glyph = 10_000
const max_merged_per_page = 20_000_000

pub fn draw(whole: Report, sheet: Sheet) -> Html {
  plan = whole.plan
  affected = Set.of(plan.consequences.map(consequence => consequence.subject))
  var now = Pen.new(:after, plan.after), was = Pen.new(:before, plan.before)
  var sections = List<Html>()
  for sample in sheet.samples {
    pictures = Html.join([
      now.draw(sample.word, sheet.script, affected),
      was.draw(sample.word, sheet.script, affected),
    ])
    reasons = sample.reasons.map(thing => item(whole.reason(thing)))
    sections.push(section(whole.heading(sample.word), pictures, reasons))
  }

  entries = sheet.unsampled.map(thing => {
    string = plan.strings.get(thing) else return item(whole.reason(thing))
    word = string else return item(whole.reason(thing), "<div>{report.no_string}</div>")

    // It runs the way that it would as a word, which needn't be the sheet's way.
    script = scripts.of_word(word, plan.after.font)
    pictures = Html.join([now.draw(word, script, affected), was.draw(word, script, affected)])
    item(whole.reason(thing), "<div>{word}</div>{pictures}")
  })

  sections.push(section("No sample word", "", entries))
  sections.push(section("Problems", "", whole.problems.map(found => item(found.describe()))))
  title = whole.title(sheet.script)
  """
    <!doctype html>
    <meta charset="utf-8">
    <title>{title}</title>
    {style}
    <svg class="parts" width="0" height="0"><defs>{now.definitions()}{was.definitions()}</defs></svg>
    <h1>{title}</h1>
    <p>{report.tally(sheet)}. Affected glyphs are red, and the previous version is gray.</p>
    {sections}
    """
}

fn section(heading: Str, pictures: Html, items: [Html]) -> Html {
  if items.is_empty() { return "" }

  "<section><h2>{heading}</h2>{pictures}<ul>{items}</ul></section>\n"
}

fn item(text: Str, below: Html = "") -> Html { "<li>{text}{below}</li>" }

type Age = before | after

// Draws words in one version of the font. Each glyph is defined once, as one path that has its
// parts merged in. One that's too large for that refers to its parts as the font does, and they
// can't cut holes in it.
type Pen {
  age: Age,
  setter: Typesetter,
  numbers: Map<Text, Size> = Map(),
  used: List<Text> = [],  // the glyphs that need a definition, in the order of their numbers
}

fn Pen.new(age: Age, version: Version) -> Pen { Pen { age, setter: Typesetter.new(version) } }

// Draws nothing if this version lacks one of the word's glyphs.
fn Pen.draw(edit self, word: Str, script: Script, affected: Set<Subject>) -> Html {
  line = @setter.set_word(word, script) else return ""
  var glyphs = List<Html>()
  for placed in line.placed {
    class = if affected.has(:glyph(placed.glyph)) { "affected" } else { "plain" }
    number = @number_of(placed.glyph)
    glyphs.push(
      "<use class='{class}' href='#{@age}-{number}' x='{placed.at.x}' y='{placed.at.y}'/>"
    )
  }

  // This has room for accents and descenders, and anything larger spills over.
  em = units(@setter.version.font.em)
  view = "0 {(-1.05 * em).round()} {line.width.max_ignoring_nan(em / 2.0)} {(1.4 * em).round()}"
  "<svg class='word {@age}' viewBox='{view}'><g transform='scale(1 -1)'>{glyphs}</g></svg>"
}

fn Pen.number_of(edit self, name: Str) -> Size {
  number = @numbers.get_or_insert(name, @used.size)
  if number == @used.size { @used.push(name) }
  number
}

// Chooses among the words' glyphs, from the smallest, until the page has no more room.
fn Pen.glyphs_to_merge(self, room: Size) -> Set<Text> {
  glyphs = @setter.version.assembly.glyphs
  var chosen = Set<Text>(), left: Int = room
  for name in @used.sorted_by(name => glyphs[name].borrowed_size) {
    size = glyphs[name].borrowed_size
    if size > min(left, max_merged_per_glyph) { break }
    chosen.add(name)
    left -= size
  }

  chosen
}

fn Pen.definitions(edit self) -> List<Html> {
  merged = @glyphs_to_merge(max_merged_per_page)
  var defined = List<Html>()
  while defined.size < @used.size {
    name = copy @used[defined.size]
    if merged.has(name) {
      path = outline.merged_path_data(@setter.version, name)
      defined.push("<g id='{@age}-{defined.size}'><path d='{path}'/></g>\n")
      continue
    }

    var parts = List<Html>()
    for part in copy @setter.version.assembly.glyphs[name].parts {
      number = @number_of(part.base)
      parts.push("<use href='#{@age}-{number}' transform='{matrix(part)}'/>")
    }

    path = outline.path_data(@setter.version.font.glyphs[name].contours)
    defined.push("<g id='{@age}-{defined.size}'><path d='{path}'/>{parts}</g>\n")
  }

  defined
}

fn matrix(part: Part) -> Text {
  scales = [part.x_scale, part.xy_scale, part.yx_scale, part.y_scale].map(scale => "{ratio(scale)}")
  "matrix({scales.join(" ")} {units(part.x)} {units(part.y)})"
}
