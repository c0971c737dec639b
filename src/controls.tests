import ./candidates
import ./fixtures { anchor, built, drawn, example_font, plan_of }
import ./font { Font, Pair }
import ./glyph { Glyph }
import ./planning { Plan }
import ./vocabulary { Vocabulary }

// Returns the string of each consequence of the edit, when there are no words at all.
fn strings(recorded: Font, change: fn(edit Font)) -> List<Text> {
  var edited = copy recorded
  change(edit edited)
  plan = plan_of(recorded, edited, "", fills_gaps: true)
  List.filled_by(plan.consequences.size, thing => plan.strings[thing] else "none")
}

fn widening(name: Str, extras: Str) -> Text {
  strings(example_font(extras), (edit f) => f.glyphs[name].width += 1)[0]
}

test "the control letters go by the sheet, and by the glyph's case" {
  extras = "H En-cy=Н De-cy=Д Eta=Η eta=η Phi=Φ Dz=ǅ zero=0 one=1 at=@"
  expect ["T", "n", "Dz", "De-cy", "o-cy", "Phi", "omicron", "one", "at"].map(
    name => widening(name, extras)
  )
    == [
      "/H/H/T/H/H",
      "/n/n/n/n/n",
      "/H/H/Dz/H/H",
      "/En-cy/En-cy/De-cy/En-cy/En-cy",
      "/en-cy/en-cy/o-cy/en-cy/en-cy",
      "/Eta/Eta/Phi/Eta/Eta",
      "/eta/eta/omicron/eta/eta",
      "/zero/zero/one/zero/zero",
      "/n/n/at/n/n",
    ]
}

test "a glyph with no character goes by the glyph that its name begins with" {
  expect ["T.alt", "T_n.liga", "n.sc", "_stem"].map(name => widening(name, "H {name}="))
    == ["/H/H/T.alt/H/H", "/H/H/T_n.liga/H/H", "/n/n/n.sc/n/n", "/n/n/_stem/n/n"]
}

test "the core is doubled on other sheets, or if a control letter that's needed is missing" {
  expect ["alef", "T", "one"].map(name => widening(name, "alef=א one=1"))
    == ["/alef/alef", "/T/T", "/one/one"]
}

test "a new glyph has a string, and a removed one has none" {
  expect strings(example_font(), (edit f) => f.glyphs["x"] = drawn("x")) == ["/n/n/x/n/n"]
  expect strings(example_font("x"), (edit f) => _ = f.glyphs.swap_remove("x")) == ["none"]
}

test "a glyph that a word can't name is in no string" {
  expect widening("n/o", "n/o=x") == "none" and widening("T", "n/o=H") == "/T/T"
}

// A glyph with these attachment points, whose names are separated by spaces.
fn fitted(typed: Str, points: Str) -> Glyph {
  Glyph { ..drawn(typed), anchors: points.words().map(name => anchor(name, 0, 0)) }
}

// The grave only goes on the acute, and the tilde only on the grave.
fn stacking_font() -> Font {
  var made = example_font("H")
  made.glyphs.swap_remove("oacute")
  made.glyphs["acutecomb"] = fitted("\u{301}", "_top above")
  made.glyphs["gravecomb"] = fitted("\u{300}", "_above higher")
  made.glyphs["atilde"] = fitted("\u{303}", "_higher")
  made
}

test "a mark comes after all the glyphs that it takes to attach it" {
  expect strings(stacking_font(), (edit f) => f.glyphs["atilde"].width += 1)
    == ["/n/n/c/acutecomb/gravecomb/atilde/n/n"]

  // This one borrows the acute's point, and so saves a glyph.
  var recorded = stacking_font()
  recorded.glyphs["oacute"] = built("ó", "o acutecomb")
  expect strings(recorded, (edit f) => f.glyphs["atilde"].width += 1)
    == ["/n/n/oacute/gravecomb/atilde/n/n"]
}

test "a mark prefers a base of its sheet's script, and is alone if it has none" {
  var recorded = example_font("H")
  recorded.glyphs["ring"] = fitted("◌", "top")
  recorded.glyphs["ogonek"] = fitted("\u{328}", "_tail")
  expect strings(recorded, (edit f) => f.glyphs["acutecomb"].height += 1)[0]
    == "/n/n/ring/acutecomb/n/n"
  expect strings(recorded, (edit f) => f.glyphs["ogonek"].height += 1) == ["/n/n/ogonek/n/n"]
}

test "a mark's point for other marks takes three glyphs, also if it was removed" {
  is_removed = each(false, true)
  found = strings(stacking_font(), (edit f) => {
    if is_removed {
      f.glyphs["acutecomb"].anchors.pop()
    } else {
      f.glyphs["acutecomb"].anchors[1].y = 1
    }
  })

  expect found.last() == "/n/n/c/acutecomb/gravecomb/n/n"
}

test "a point is shown by a mark that uses it, and not by one that would use another" {
  var recorded = example_font("H")
  recorded.glyphs["T"] = fitted("T", "bottom side top")
  recorded.glyphs["a"] = fitted("\u{323}", "_bottom _top")
  expect strings(recorded, (edit f) => for edit point in f.glyphs["T"].anchors { point.y = 1 })
    == ["/H/H/T/H/H", "/H/H/T/a/H/H", "none", "/H/H/T/acutecomb/H/H"]
  expect strings(recorded, (edit f) => f.glyphs["a"].anchors[1].y = 1)
    == ["/H/H/T/a/H/H", "/n/n/c/a/n/n"]
}

test "a removed point's string has no glyph that the old font lacks" {
  found = strings(example_font(), (edit f) => {
    f.glyphs["n"].anchors = []
    f.glyphs["a"] = fitted("\u{300}", "_top")
  })

  expect found.last() == "/n/n/n/acutecomb/n/n"

  var recorded = example_font()
  recorded.glyphs["T"] = fitted("T", "top")
  expect strings(recorded, (edit f) => {
    f.glyphs["T"].anchors = []
    f.glyphs["H"] = drawn("H")
  }) == ["/H/H/T/H/H", "/H/H/H/H/H", "/T/acutecomb/T/acutecomb"]
}

fn Font.kern(edit self, first: Str, second: Str, amount: Int) {
  @kerning[Pair { first, second }] = amount
}

test "a pair settles its first glyph first, and prefers its sheet's script" {
  var recorded = example_font("H V A-cy=А")
  recorded.groups["public.kern1.wide"] = ["T", "V"]
  recorded.groups["public.kern2.narrow"] = ["A-cy", "n"]
  recorded.kern("T", "n", 5)
  expect strings(recorded, (edit f) => f.kern("public.kern1.wide", "public.kern2.narrow", 9)) == [
    "/H/H/T/A-cy/H/H",
    "/H/H/V/n/n/n",
    "/T/A-cy/T/A-cy",
    "/H/H/V/n/n/n",
    "/H/H/T/A-cy/H/H",
  ]
}

test "a pair that no two glyphs can use has no string, and its glyphs go without partners" {
  expect strings(example_font("H"), (edit f) => f.kern("T", "gone", 9)) == ["/H/H/T/H/H", "none"]
  expect strings(example_font("H"), (edit f) => f.kern("T", "acutecomb", 9))
    == ["/H/H/T/H/H", "/n/n/c/acutecomb/n/n", "none"]
}

test "a removed pair's string has no glyph that the old font lacks" {
  found = strings(example_font(), (edit f) => {
    f.kerning.clear()
    f.glyphs["H"] = drawn("H")
  })

  expect found.last() == "/T/c/T/c"
}

test "a pair across the end of a run takes a third glyph" {
  recorded = example_font("beh=\u{628} one=1 one-ar=\u{661} period=.")
  expect strings(recorded, (edit f) => f.kern("beh", "one", 9))
    == ["/beh/beh", "/one/one", "/T/beh/one/T/beh/one"]
  expect strings(recorded, (edit f) => f.kern("one-ar", "period", 9)).last()
    == "/one-ar/period/one-ar/one-ar/period/one-ar"
}

test "kerning that changed with a group is set against a neighbor that it changed for" {
  var recorded = example_font("H A V")
  for first in ["A", "V"] { recorded.kern(first, "public.kern2.round", -50) }
  recorded.kern("A", "n", 0)
  recorded.kern("T", "n", -90_000)
  expect strings(recorded, (edit f) => f.groups["public.kern2.round"].push("n"))
    == ["/n/n/n/n/n", "/H/H/V/n/n/n"]
}

test "kerning that only changed against a mark has no string" {
  var recorded = example_font()
  recorded.kern("public.kern1.n", "acutecomb", 9)
  expect strings(recorded, (edit f) => f.groups["public.kern1.n"] = ["n"]) == ["/n/n/n/n/n", "none"]
}

test "kerning beside a glyph that used to be a mark takes a new glyph, even if that's a mark" {
  var recorded = example_font()
  recorded.glyphs["c"].characters = ['\u{302}']
  found = strings(recorded, (edit f) => {
    f.glyphs["c"].characters = ['c']
    f.groups["public.kern2.round"] = ["o", "oacute"]
    f.glyphs["grave"] = drawn("\u{300}")
  })

  expect found.last() == "/T/c/grave/T/c/grave"
}

// A small world with every kind of glyph, in order of name. `home` is the sheet that it's listed
// on.
table Name | typed: Str | home: Script {
  acute    | "\u{301}"  | :common
  beh      | "\u{628}"  | :arabic
  cap_h    | "H"        | :latin
  en       | "н"        | :cyrillic
  grave    | "\u{300}"  | :common
  n        | "n"        | :latin
  one_ar   | "\u{661}"  | :arabic
  period   | "."        | :common
  zero     | "0"        | :common
}

type Group = x | y
type Key = glyph(Name) | group(Group)
type Amount = Int where 0 <= it <= 2

table Point | label: Str {
  own_low   | "_low"
  own_top   | "_top"
  low       | "low"
  top       | "top"
}

type Step =
  | widen(Name)
  | add_or_remove(Name)
  | set_point(Name, Point, y: Amount?)
  | regroup(Name, Side, Group?)
  | kern(Key, Key, Amount?)
  | unkern(nth: Amount)

fn Key.on(self, side: Side) -> Text {
  match self {
    :glyph(name) => name.name
    :group(group) => "{side.prefix}{group.name}"
  }
}

fn Font.apply(edit self, step: Step) {
  match step {
    :widen(name) => if edit @glyphs.get(name.name) is some(found) { found.width += 1 }
    :add_or_remove(name) => {
      if @glyphs.swap_remove(name.name) is none { @glyphs[name.name] = drawn(name.typed) }
    }
    :set_point(name, point, y) => if edit @glyphs.get(name.name) is some(found) {
      found.anchors.retain(other => other.name != point.label)
      if y is some(height) { found.anchors.push(anchor(point.label, 0, height)) }
      found.normalize()
    }
    :regroup(name, side, group) => {
      for other in Group.all {
        edit members = @groups.get_or_insert(Key.group(other).on(side), [])
        members.retain(member => member != name.name)
        if group == other { members.push(name.name) }
      }
    }
    :kern(first, second, amount) => {
      pair = Pair { first: first.on(:first), second: second.on(:second) }
      if amount is some(length) { @kerning[pair] = length } else { @kerning.swap_remove(pair) }
    }
    :unkern(nth) => if @kerning.keys().get(nth) is some(pair) { @kerning.swap_remove(pair) }
  }
}

type World {
  points: [[Bool; 4]; 9],    // by glyph, and then by point
  groups: [[Group?; 2]; 9],  // by glyph, and then by side
  between_groups: [[Amount?; 2]; 2],
  history: List<Step>,
}

fn World.font(self) -> Font {
  var made = Font {}
  for at, name in Name.all {
    made.apply(:add_or_remove(name))
    for side in Side.all { made.apply(:regroup(name, side, @groups[at][Int(side)])) }
    for point in Point.all {
      if @points[at][Int(point)] { made.apply(:set_point(name, point, 0)) }
    }
  }

  for row, first in Group.all {
    for column, second in Group.all {
      made.apply(:kern(:group(first), :group(second), @between_groups[row][column]))
    }
  }

  for step in @history { made.apply(step) }
  made
}

fn Name.is_mark(self) -> Bool { self is :acute | :grave }

fn spelled(core: [Name]) -> Text { core.map(name => "/{name.name}").join("") }

// Follows the rules for control strings in NOTES.md, by trying every core as a word.
type Model { before: read Version, after: read Version, consequences: [Consequence] }

// It gets the plan's fonts and consequences, and none of its strings.
fn Model.of(plan: Plan) -> Model {
  Model { before: plan.before, after: plan.after, consequences: plan.consequences }
}

// No core is longer than three glyphs, except for a letter with three marks.
fn Model.every_core(self) -> List<List<Name>> {
  names = Name.all.filter(name => @after.font.glyphs.has(name.name))
  var level: List<List<Name>> = [[]], cores = List<List<Name>>()
  for size in 1..=4 {
    level = level
      .flat_map(core => names.map(name => core + [name]))
      .filter(core => size < 4 or core[1..].all(Name.is_mark))
    cores.append(level)
  }

  cores
}

// Returns the numbers of the consequences that each word would show if it were in the lists.
fn Model.shown_by(self, words: [Text]) -> Map<Text, List<Size>> {
  offers =
    candidates.find(Vocabulary { written: words }, subjects_of(@consequences), @before, @after)
  Map.of(offers.values().flat_map(all => all), found => (copy found.word, copy found.shows))
}

fn Model.attaches(self, mark: Name, holder: Name) -> Bool {
  points = (@after.font.glyphs.get(holder.name) else return false).anchors
  @after.font.glyphs[mark.name].anchors.any(own => points.any(point => own.name == "_{point.name}"))
}

// Whether a mark doesn't come after a glyph that it attaches to, though the font has one.
fn Model.has_stray_mark(self, core: [Name]) -> Bool {
  List.filled_by(core.size, at => at).any(at => {
    core[at].is_mark()
      and Name.all.any(holder => @attaches(core[at], holder))
      and (core[0].is_mark() or not @attaches(core[at], core[at - 1]))
  })
}

fn Model.choices(
  self,
  thing: Size,
  cores: [List<Name>],
  showing: Map<Size, List<List<Name>>>,
) -> List<List<Name>> {
  Consequence { subject, cause } = @consequences[thing]
  :glyph(own) = subject else return showing.get(thing) else []

  name = Name.from_name(own) else panic("it's one of the world's")
  if cause is :kerned(pair) {
    number =
      @consequences.find_where(other => other.subject == :pair(pair)) else panic("it changed")
    couples = (showing.get(number) else []).filter(core => core.size == 2 and core.has(name))
    if not couples.is_empty() { return couples }
  }

  cores.filter(core => core.last() == name)
}

fn Model.best(self, choices: [List<Name>], subject: Subject, script: Script) -> List<Name>? {
  is_removed =
    subject is :attachment(name, point) and not @after.assembly.glyphs[name].anchors.has(point)
  choices.min_by(core => {
    attached = if is_removed { core[..core.size - 1] } else { core[..] }
    (@has_stray_mark(attached), core.size, core.map(name => (name.home != script, Int(name))))
  })
}

fn Model.control(self, neighbor: Name?, script: Script) -> Name? {
  letter: Name = match (script, neighbor) {
    (:cyrillic, some(:cap_h)) => return none
    (:cyrillic, _) => :en
    (:common, some(:zero | :one_ar)) => :zero
    (:latin | :common, some(:cap_h)) => :cap_h
    (:latin | :common, _) => :n
    else => return none
  }

  if @after.font.glyphs.has(letter.name) { letter } else { none }
}

fn Model.string(self, core: [Name], thing: Size, script: Script) -> Text {
  letters = core.filter(name => not name.is_mark())
  left = @control(letters.first(), script) else return spelled(core + core)
  right = @control(letters.last(), script) else return spelled(core + core)
  word = spelled([left, left] + core + [right, right])
  has_new = [left, right].any(name => not @before.font.glyphs.has(name.name))
  if has_new and not @shows(word, thing) { spelled(core + core) } else { word }
}

fn Model.shows(self, word: Str, thing: Size) -> Bool {
  @shown_by([word]).get(word) is some(things) and things.has(thing)
}

test "each string is the one that a slow model finds, and would show its consequence as a word" (
  world: World,
  edits: List<Step>,
) {
  var edited = world.font()
  for step in edits.first_items(6) { edited.apply(step) }
  plan = plan_of(world.font(), edited, "", fills_gaps: true)
  model = Model.of(plan)

  cores = model.every_core()
  shown = model.shown_by(cores.map(core => spelled(core)))
  var showing = Map<Size, List<List<Name>>>()
  for core in cores {
    for thing in shown.get(spelled(core)) else continue {
      showing.get_or_insert(thing, []).push(core)
    }
  }

  found = plan.strings
  expect found.size == model.consequences.size
  for sheet in plan.sheets {
    for thing in sheet.unsampled {
      subject = model.consequences[thing].subject
      best = model.best(model.choices(thing, cores, showing), subject, sheet.script)
      expected = best.map(core => model.string(core, thing, sheet.script))
      expect (subject, found[thing]) == (subject, expected)
      if found[thing] is some(word) { expect model.shows(word, thing) }
    }
  }
}

// A glyph that's given another's character may turn into a mark, or run the other way.
test "whatever characters change too, what any core shows has a string that shows it" (
  world: World,
  edits: List<Step>,
  retyped: List<(Name, Name?, Bool)>,
) {
  var recorded = world.font(), edited = world.font()
  for step in edits.first_items(6) { edited.apply(step) }
  for (name, like, is_old) in retyped.first_items(3) {
    edit version = if is_old { recorded } else { edited }
    edit found = version.glyphs.get(name.name) else continue
    found.characters = (like?.typed else "").char_list()
  }

  plan = plan_of(recorded, edited, "", fills_gaps: true)
  model = Model.of(plan)
  shown = model.shown_by(model.every_core().map(core => spelled(core)))
  showable = Set.of(shown.values().flat_map(things => things))
  for thing, string in plan.strings {
    expect if string is some(word) { model.shows(word, thing) } else { not showable.has(thing) }
  }
}
