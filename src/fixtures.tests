// Small fonts for the tests, a font editor's way of saving them, and ways to plan and read a proof.
import ./font { Font, Pair }
import ./glif
import ./glyph { Anchor, Glyph, Part, Point }
import ./impact { Version }
import ./planning { Plan }
import ./plist
import ./report { Report }
import ./typesetter { Typesetter }

// A triangle, whose `size` tells its versions apart. Its characters are those of `typed`.
pub fn drawn(typed: Str, size: Int = 400) -> Glyph {
  corners = [(0, 0), (size, 0), (size, size)]
  contour = corners.map(((x, y)) => Point { x: x * 1000, y: y * 1000, kind: :line })
  Glyph { width: 500_000, characters: typed.char_list(), contours: [contour] }
}

// A glyph made only of other glyphs, whose names are separated by spaces.
pub fn built(typed: Str, bases: Str) -> Glyph {
  var result = Glyph { width: 500_000, characters: typed.char_list() }
  for base in bases.words() { result.parts.push(Part { base }) }
  result.normalize()
  result
}

pub fn anchor(name: Str, x: Int, y: Int) -> Anchor { Anchor { name, x: x * 1000, y: y * 1000 } }

// Latin, Cyrillic and Greek letters. Cyrillic о and Greek ο borrow the Latin o, the accented
// letters share one acute, and T is kerned against the round letters c, e and o.
pub fn sample_font() -> Font {
  var result = Font {}
  for letter in "Tacdefnoqtxдмнτ,".chars { result.glyphs["{letter}"] = drawn("{letter}") }
  for name in ["e", "o", "q"] { result.glyphs[name].anchors = [anchor("top", 250, 500)] }
  result.glyphs["acute"] = Glyph {
    ..drawn("\u{301}", 100),
    width: 0,
    anchors: [anchor("_top", 50, 0), anchor("top", 50, 150)],
  }

  result.glyphs["eacute"] = built("é", "e acute")
  result.glyphs["oacute"] = built("ó", "o acute")
  result.glyphs["o-cy"] = built("о", "o")
  result.glyphs["omicron"] = built("ο", "o")
  result.glyphs["omicrontonos"] = built("ό", "omicron acute")
  result.groups["public.kern2.round"] = ["c", "e", "o"]
  result.kerning[Pair { first: "T", second: "public.kern2.round" }] = -80_000
  result
}

// Each glyph is named for its character.
pub fn font_for(characters: Str) -> Font {
  Font { glyphs: Map.of(characters.char_list(), c => ("{c}", drawn("{c}"))) }
}

const example_files = embed "../example/Round.ufo/"

// The font in example/, with an extra glyph for each word of `extras`. That's a letter, or else a
// name, an equals sign and the glyph's characters.
pub fn example_font(extras: Str = "") -> Font {
  files = Map.of(example_files, ((path, contents)) => (copy path, copy contents))
  var result = Font {
    groups: plist.spacing_groups(files["groups.plist"]),
    kerning: plist.kerning(files["kerning.plist"]),
  }

  for (name, file) in plist.glyph_files(files["glyphs/contents.plist"]) {
    result.glyphs[name] = glif.parse(files["glyphs/{file}"])
  }

  for extra in extras.words() {
    (name, typed) = extra.cut('=')
    result.glyphs[name] = drawn(typed else name)
  }

  result
}

// Returns each file's path in the font's folder, and its text. Editors differ in how they write
// numbers, name files and order entries, and `is_ornate` chooses between two of them.
pub fn ufo_files(saved: Font, is_ornate: Bool = false) -> List<(Text, Text)> {
  var files = List<(Text, Text)>(), listed = List<Text>()
  for name, each_glyph in saved.glyphs {
    file = if is_ornate { "{name}_.glif" } else { "{name}.glif" }
    files.push(("glyphs/{file}", glif_text(name, each_glyph, is_ornate)))
    listed.push("<key>{name}</key><string>{file}</string>")
  }

  groups = saved.groups.map((name, members) => {
    "<key>{name}</key><array>{members.map(member => "<string>{member}</string>").join("")}</array>"
  })

  kerning = saved.kerning.keys().group_by(pair => copy pair.first).map((first, pairs) => {
    amounts = pairs.map(pair => {
      "<key>{pair.second}</key><real>{number(saved.kerning[pair], is_ornate)}</real>"
    })

    "<key>{first}</key><dict>{amounts.join("")}</dict>"
  })

  info: List<Text> = ["<key>unitsPerEm</key><real>{number(saved.em, is_ornate)}</real>"]
  for (file, entries) in [
    ("fontinfo.plist", info),
    ("glyphs/contents.plist", listed),
    ("groups.plist", groups),
    ("kerning.plist", kerning),
  ] {
    files.push((file, "<plist><dict>{joined(entries, is_ornate)}</dict></plist>"))
  }

  files
}

fn glif_text(name: Str, saved: Glyph, is_ornate: Bool) -> Text {
  var items = List<Text>(), outline = List<Text>()
  for contour in saved.contours {
    points = contour.map(point => {
      "<point {place(point.x, point.y, is_ornate)} type='{point.kind.name}'/>"
    })

    start = if is_ornate and contour[0].kind is not :move { 1 } else { 0 }
    outline.push("<contour>{(points[start..] + points[..start]).join("")}</contour>")
  }

  for part in saved.parts {
    placement = [
      attribute("xScale", F64(part.x_scale) / 1e6, 1.0, is_ornate),
      attribute("xyScale", F64(part.xy_scale) / 1e6, 0.0, is_ornate),
      attribute("yxScale", F64(part.yx_scale) / 1e6, 0.0, is_ornate),
      attribute("yScale", F64(part.y_scale) / 1e6, 1.0, is_ornate),
      attribute("xOffset", F64(part.x) / 1e3, 0.0, is_ornate),
      attribute("yOffset", F64(part.y) / 1e3, 0.0, is_ornate),
    ]
    outline.push("<component base='{part.base}'{placement.join("")}/>")
  }

  width = attribute("width", F64(saved.width) / 1e3, 0.0, is_ornate)
  height = attribute("height", F64(saved.height) / 1e3, 0.0, is_ornate)
  items.push("<advance{width}{height}/>")
  for character in saved.characters { items.push("<unicode hex='{Int(character).hex(4)}'/>") }
  for point in saved.anchors {
    items.push("<anchor name='{point.name}' {place(point.x, point.y, is_ornate)}/>")
  }

  items.push("<outline>{joined(outline, is_ornate)}</outline>")
  "<glyph name='{name}' format='2'>{joined(items, is_ornate)}</glyph>"
}

// The plain editor leaves out an attribute that has its usual value.
fn attribute(name: Str, value: F64, usual: F64, is_ornate: Bool) -> Text {
  if is_ornate { return " {name}='{value.to_fixed(6)}'" }
  if value == usual { "" } else { " {name}='{value}'" }
}

fn number(length: Int, is_ornate: Bool) -> Text {
  units = F64(length) / 1000.0
  if is_ornate { units.to_fixed(6) } else { "{units}" }
}

fn place(x: Int, y: Int, is_ornate: Bool) -> Text {
  "x='{number(x, is_ornate)}' y='{number(y, is_ornate)}'"
}

fn joined(items: [Text], is_ornate: Bool) -> Text {
  if is_ornate { items.reversed().join("\n  ") } else { items.join("") }
}

// Returns the names of the word's glyphs, or "?" if the font can't spell it.
pub fn spelled(typeface: Font, word: Str) -> Text {
  version = Version.of(typeface)
  (Typesetter.new(version).spell(word) else ["?"]).join(" ")
}

// Plans the proof of an edit. Spaces separate the words.
pub fn plan_of(recorded: Font, edited: Font, words: Str, fills_gaps: Bool = false) -> Plan {
  (before, after) = (Version.of(recorded), Version.of(edited))
  consequences = impact.consequences(before, after)
  Plan.new(before, after, consequences, words.words().map(word => copy word), fills_gaps)
}

pub fn report_of(plan: Plan) -> Report {
  Report { number: 7, plan, problems: plan.after.assembly.problems }
}

// A heading on a sheet, with the items under it.
pub type Section = (Text, List<Text>)

// Reads a finished page back. The headings of its two lists are given as the text sheet has them,
// and a control string is the item after its entry.
pub fn sections_of_page(page: Str) -> List<Section> {
  between(page, "<section>", "</section>").map(section => {
    heading = between(section, "<h2>", "</h2>")[0]
    is_list = heading == "No sample word" or heading == "Problems"
    items = between(section, "<li>", "</li>")
      .flat_map(item => [copy item.cut_text("<div>").0] + between(item, "<div>", "</div>"))
      .map(item => item.replace("&#39;", "'"))
    (if is_list { heading.upper_ascii() } else { copy heading }, items)
  })
}

// Reads a finished text sheet back.
pub fn sections_of_text(text: Str) -> List<Section> {
  between(text + "\n", "\n\n", "\n\n").map(section => {
    lines = section.lines()
    (copy lines[0], lines[1..].map(line => copy line.trim_start()))
  })
}

// Returns what follows each `start`, as far as the next `end` if there is one.
pub fn between(text: Str, start: Str, end: Str) -> List<Text> {
  pieces = text.split_text(start).map(piece => copy piece.cut_text(end).0)
  pieces[1..].filter(piece => not piece.is_empty())
}
