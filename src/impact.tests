import ./fixtures { anchor, built, drawn, sample_font }
import ./glyph { Glyph, Part }

const round = "public.kern2.round"

fn after_edit(change: fn(edit Font)) -> Font {
  var edited = sample_font()
  change(edit edited)
  edited
}

fn affected_by(change: fn(edit Font)) -> Map<Text, Cause> {
  affected_glyphs(sample_font(), after_edit(change))
}

test "a new outline reaches the glyphs built from it, and its group, but not their borrowers" {
  affected = affected_by((edit f) => f.glyphs["o"].contours[0][0].x += 1)
  expect affected.keys().join(" ") == "o oacute o-cy omicron omicrontonos c e"
  expect affected["o"] == :edited([:outline])
  expect affected["omicrontonos"] == :borrows("omicron", "o")
  expect affected["c"] == :shares_group(round, "o")
}

test "a group is reached through a borrowed part" {
  var before = sample_font()
  before.groups["public.kern1.cy"] = ["o-cy", "not-drawn-yet", "д"]
  var after = copy before
  after.glyphs["o"].width += 1
  affected = affected_glyphs(before, after)
  expect affected["д"] == :shares_group("public.kern1.cy", "o-cy")
  expect not affected.has("not-drawn-yet")
}

test "a moved attachment point reaches the glyphs that borrow it, and leaves spacing alone" {
  after = after_edit((edit f) => f.glyphs["e"].anchors = [anchor("top", 260, 500)])
  expect consequences(Version.of(sample_font()), Version.of(after))
      .map(each_one => each_one.subject)
    == [:glyph("e"), :glyph("eacute"), :attachment("e", "top"), :attachment("eacute", "top")]
}

test "an attachment point that's removed or added has to be shown, wherever it's borrowed" {
  bare = after_edit((edit f) => f.glyphs["e"].anchors = [])
  (before, after) = each((sample_font(), bare), (bare, sample_font()))
  expect consequences(Version.of(before), Version.of(after)).map(each_one => each_one.subject)
    == [:glyph("e"), :glyph("eacute"), :attachment("e", "top"), :attachment("eacute", "top")]
}

test "a new character for a glyph affects only that glyph" {
  expect affected_by((edit f) => f.glyphs["o"].characters.push('º')).keys() == ["o"]
}

test "an edit of kerning reaches both sides of the pair" {
  pair = Pair { first: "T", second: round }
  after = after_edit((edit f) => f.kerning[pair] = -70_000)
  all = consequences(Version.of(sample_font()), Version.of(after))
  expect all.map(each_one => each_one.subject)
    == [:glyph("T"), :glyph("c"), :glyph("e"), :glyph("o"), :pair(pair)]
  expect all[4].cause == :amount(-80_000, -70_000)
}

test "an edit of a group affects the glyphs that joined or left it" {
  expect affected_by((edit f) => f.groups[round] = ["e", "o", "q"])
    == Map.of_pairs([("q", Cause.joined(round)), ("c", Cause.left(round))])
}

test "kerning only changes with a group if both glyphs are in both versions" {
  regrouped = after_edit((edit f) => f.groups[round] = ["e", "o"])
  expect consequences(Version.of(sample_font()), Version.of(regrouped))
    .any(found => found.subject == :kerning("c", :second))

  var versions = [sample_font(), regrouped]
  versions[each(0, 1)].glyphs.swap_remove(each("T", "c"))
  expect consequences(Version.of(versions[0]), Version.of(versions[1]))
    .all(found => found.subject is not :kerning(_, _))
}

// A small world, where glyphs often borrow each other, go missing, share groups and are kerned.
type Name = a | b | c | d | e
type Group = round | flat
type Kerned = glyph(Name) | group(Group)
type Small = Int where 0 <= it <= 2

type Step =
  | draw(Name, size: Small)
  | remove(Name)
  | borrow(Name, bases: List<Name>)
  | set_width(Name, Small)
  | set_height(Name, Small)
  | set_anchor(Name, y: Small?)
  | set_typed(Name, Bool)
  | set_group(Group, members: List<Name>?)
  | kern(first: Kerned, second: Kerned, amount: Small?)

fn Group.key(self) -> Text { "public.kern1.{@name}" }

fn Kerned.key(self) -> Text {
  match self {
    :glyph(name) => name.name
    :group(group) => group.key()
  }
}

fn Font.sketch(edit self, name: Name) -> edit Glyph { @glyphs.get_or_insert(name.name, drawn("")) }

fn font_of(steps: [Step]) -> Font {
  var made = Font {}
  for step in steps {
    match step {
      :draw(name, size) => made.sketch(name).contours = drawn("", size).contours
      :remove(name) => _ = made.glyphs.swap_remove(name.name)
      :borrow(name, bases) => {
        made.sketch(name).parts = bases.first_items(2).map(base => Part { base: base.name })
      }
      :set_width(name, width) => made.sketch(name).width = width
      :set_height(name, height) => made.sketch(name).height = height
      :set_anchor(name, some(y)) => made.sketch(name).anchors = [anchor("top", 0, y)]
      :set_anchor(name, none) => made.sketch(name).anchors = []
      :set_typed(name, true) => made.sketch(name).characters = name.name.char_list()
      :set_typed(name, false) => made.sketch(name).characters = []
      :set_group(group, some(members)) => {
        made.groups[group.key()] = members.map(name => copy name.name)
      }
      :set_group(group, none) => _ = made.groups.swap_remove(group.key())
      :kern(first, second, amount) => {
        pair = Pair { first: first.key(), second: second.key() }
        if amount is some(length) {
          made.kerning[pair] = length
        } else {
          made.kerning.swap_remove(pair)
        }
      }
    }
  }

  made
}

// Works out the rules of NOTES.md one glyph at a time, with no search and no index.
type Model { before: Font, after: Font }

// Whether the glyph differs, or any of its parts, down to this depth.
fn Model.differs_within(self, name: Str, is_shape_only: Bool, depth: Int = 5) -> Bool {
  if @before.glyphs.has(name) != @after.glyphs.has(name) { return true }
  now = @after.glyphs.get(name) else return false
  was = @before.glyphs[name]
  (was.contours, was.parts, was.width) != (now.contours, now.parts, now.width)
    or (not is_shape_only and (was.anchors, was.height) != (now.anchors, now.height))
    or (depth > 0 and now.parts.any(part => @differs_within(part.base, is_shape_only, depth - 1)))
}

fn is_in(typeface: Font, group: Str, name: Str) -> Bool {
  typeface.groups.get(group) is some(members) and members.has(name)
}

// Whether the font has the pair, other than as a zero that overrides nothing. All of this world's
// groups are for the first side.
fn is_felt(typeface: Font, pair: Pair) -> Bool {
  if (typeface.kerning.get(pair) else return false) != 0 { return true }

  group = typeface.group_of_each(:first).get(pair.first) else return false
  (typeface.groups.get(pair.second) else [pair.second]).any(name => {
    [name, pair.second].any(
      second => (typeface.kerning.get(Pair { first: group, second }) else 0) != 0
    )
  })
}

fn Model.changed_pairs(self) -> List<Pair> {
  (@before.kerning.keys() + @after.kerning.keys()).filter(pair => {
    @before.kerning.get(pair) != @after.kerning.get(pair)
      and (is_felt(@before, pair) or is_felt(@after, pair))
  })
}

fn Model.is_kerned_by(self, pair: Pair, name: Str) -> Bool {
  [pair.first, pair.second].any(side => side == name or is_in(@after, side, name))
}

fn Model.is_affected(self, name: Str) -> Bool {
  if @before.glyphs.get(name) != @after.glyphs.get(name) { return true }
  if not @after.glyphs.has(name) { return false }

  @differs_within(name, is_shape_only: false)
    or @after.groups.any((_, members) => {
      members.has(name) and members.any(other => @differs_within(other, is_shape_only: true))
    })
    or @is_regrouped(name)
    or @changed_pairs().any(pair => @is_kerned_by(pair, name))
}

fn amount_between(typeface: Font, first: Str, second: Str) -> Int {
  group = typeface.group_of_each(:first).get(first) else first
  typeface.kerning.get(Pair { first, second })
    else typeface.kerning.get(Pair { first: group, second })
    else 0
}

fn Model.is_regrouped(self, name: Str) -> Bool {
  Group.all.any(group => is_in(@before, group.key(), name) != is_in(@after, group.key(), name))
}

fn Model.is_respaced(self, name: Str) -> Bool {
  @is_regrouped(name) and Name.all.any(other => {
    [name, other.name].all(one => @before.glyphs.has(one) and @after.glyphs.has(one))
      and amount_between(@before, name, other.name) != amount_between(@after, name, other.name)
  })
}

// Whether the designer would be told the truth.
fn Model.bears_out(self, consequence: Consequence) -> Bool {
  match (consequence.subject, consequence.cause) {
    (:glyph(name), :edited(_)) => @before.glyphs.get(name) != @after.glyphs.get(name)
    (:glyph(name), :borrows(through, origin)) => @after.glyphs[name].borrows(through)
      and @differs_within(through, is_shape_only: false)
      and @differs_within(origin, is_shape_only: false, depth: 0)
    (:glyph(name), :joined(group)) => is_in(@after, group, name) and not is_in(@before, group, name)
    (:glyph(name), :left(group)) => is_in(@before, group, name) and not is_in(@after, group, name)
    (:glyph(name), :shares_group(group, reshaped)) => is_in(@after, group, name)
      and is_in(@after, group, reshaped)
      and @differs_within(reshaped, is_shape_only: true)
    (:glyph(name), :kerned(pair)) => @changed_pairs().has(pair) and @is_kerned_by(pair, name)
    (:attachment(_, _), :anchor_changed) => true
    (:kerning(name, :first), :group_changed) => @is_respaced(name)
    (:pair(pair), :amount(was, now)) => {
      was == @before.kerning.get(pair) and now == @after.kerning.get(pair)
    }
    else => false
  }
}

test "the consequences are just those that a slow model finds, each once and with a true cause" (
  history: List<Step>,
  edits: List<Step>,
) {
  model = Model { before: font_of(history), after: font_of(history + edits.first_items(3)) }
  (before, after) = (Version.of(model.before), Version.of(model.after))
  var expected = Set.of(model.changed_pairs().map(pair => Subject.pair(pair)))
  for name in Name.all {
    if model.is_affected(name.name) { expected.add(:glyph(name.name)) }
    if model.is_respaced(name.name) { expected.add(:kerning(name.name, :first)) }

    // This looks at every glyph, so it would notice a point that moved in one that's unaffected.
    was = before.assembly.glyphs.get(name.name) else continue
    now = after.assembly.glyphs.get(name.name) else continue
    if was.anchors != now.anchors { expected.add(:attachment(name.name, "top")) }
  }

  all = consequences(before, after)
  expect Set.of(all.map(found => found.subject)) == expected and all.size == expected.size
  for found in all { expect model.bears_out(found) }
}
