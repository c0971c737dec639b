// Works out all that a save affects, and why.
import ./assembly { Assembly }
import ./borrowers { Trail, is_chain, spread }
import ./changes { Edit, is_member, is_refitted, is_rekerned, is_reshaped }
import ./font { Font, Pair, Side }
import ./glyph { Length }
import ./regrouping

// Something that a proof has to show.
pub type Subject =
  | glyph(Text)
  | attachment(glyph: Text, anchor: Text)  // It takes a word with a mark attached there.
  | pair(Pair)  // It takes a word that the pair's amount applies to.
  | kerning(glyph: Text, Side)  // It takes a word that's kerned differently on that side of it.

pub type Cause =
  | edited(List<Edit>)
  | borrows(through: Text, origin: Text)
  | joined(group: Text)
  | left(group: Text)
  | shares_group(group: Text, reshaped: Text)
  | kerned(Pair)
  | anchor_changed
  | amount(was: Length?, now: Length?)
  | group_changed

pub data Consequence { subject: Subject, cause: Cause }

pub fn subjects_of(consequences: [Consequence]) -> List<Subject> {
  consequences.map(consequence => consequence.subject)
}

pub spec fn has_each_glyph_once(subjects: [Subject]) -> Bool {
  every at in 0..subjects.size {
    every other in 0..at {
      subjects[at] is not :glyph(_) or subjects[other] != subjects[at]
    }
  }
}

// A font with its glyphs put together.
pub data Version { font: Font, assembly: Assembly }

pub fn Version.of(take typeface: Font) -> Version {
  Version { assembly: assembly.assemble(typeface), font: typeface }
}

pub fn consequences(before: Version, after: Version) -> List<Consequence> {
  claim if before.font == after.font { result.is_empty() }
  claim has_each_glyph_once(subjects_of(result))
  claim every name, _ in affected_glyphs(before.font, after.font) { includes(result, :glyph(name)) }
  claim every name, _ in affected_glyphs(before.font, after.font) {
    every anchor: Text {
      if is_moved(before.assembly, after.assembly, name, anchor) {
        includes(result, :attachment(name, anchor))
      }
    }
  }

  claim every pair: Pair {
    if is_rekerned(before.font, after.font, pair) { includes(result, :pair(pair)) }
  }

  glyphs = affected_glyphs(before.font, after.font)
  glyphs.map((name, cause) => Consequence { subject: :glyph(name), cause })
    + attachment_consequences(glyphs.keys(), before.assembly, after.assembly)
    + kerning_consequences(before.font, after.font)
    + group_consequences(before.font, after.font)
}

fn attachment_consequences(names: [Text], before: Assembly, after: Assembly) -> List<Consequence> {
  claim if names.is_empty() { result.is_empty() }
  claim every name in names {
    every anchor: Text {
      if is_moved(before, after, name, anchor) { includes(result, :attachment(name, anchor)) }
    }
  }

  names.flat_map(name => {
    changed_anchors(name, before, after)
      .map(anchor => Consequence { subject: :attachment(name, anchor), cause: :anchor_changed })
  })
}

fn kerning_consequences(before: Font, after: Font) -> List<Consequence> {
  claim if before.kerning == after.kerning { result.is_empty() }
  claim every pair: Pair {
    if is_rekerned(before, after, pair) { includes(result, :pair(pair)) }
  }

  changes.edited_pairs(before, after).map(pair => {
    cause = Cause.amount(before.kerning.get(pair), after.kerning.get(pair))
    Consequence { subject: :pair(pair), cause }
  })
}

fn group_consequences(before: Font, after: Font) -> List<Consequence> {
  claim if before.groups == after.groups { result.is_empty() }

  Side.all.flat_map(side => {
    regrouping.respaced_glyphs(before, after, side)
      .map(name => Consequence { subject: :kerning(name, side), cause: :group_changed })
  })
}

// A glyph that's affected in several ways is given the most direct cause.
pub fn affected_glyphs(before: Font, after: Font) -> Map<Text, Cause> {
  claim if before == after { result.is_empty() }
  claim every name: Text {
    if before.glyphs.get(name) != after.glyphs.get(name) { result.has(name) }
  }

  // A change reaches the end of any chain of borrowing.
  claim every chain: List<Text> {
    if is_chain(after, chain)
        and (is_reshaped(before, after, chain[0]) or is_refitted(before, after, chain[0])) {
      result.has(chain[chain.size - 1])
    }
  }

  // A change of shape goes on from there to the whole of a spacing group.
  claim every chain: List<Text>, group: Text, mate: Text {
    if is_chain(after, chain)
        and is_reshaped(before, after, chain[0])
        and is_member(after, group, chain[chain.size - 1])
        and is_member(after, group, mate)
        and after.glyphs.has(mate) {
      result.has(mate)
    }
  }

  // An edit of a group reaches those that joined or left it, and one of a pair reaches both sides.
  claim every group: Text, name: Text {
    if is_regrouped(before, after, group, name) { result.has(name) }
  }

  claim every pair: Pair, name: Text {
    if is_rekerned(before, after, pair) and is_kerned_by(after, pair, name) { result.has(name) }
  }

  edited = changes.edited_glyphs(before, after)
  borrowed = edited.keys().filter(name => edited[name].any(kind => kind.is_borrowed))
  reshaped = edited.keys().filter(name => edited[name].any(kind => kind.is_shape))
  prove if before == after { edited.is_empty() }
  prove every name: Text {
    if is_reshaped(before, after, name) { reshaped.has(name) and borrowed.has(name) }
  }

  prove every name: Text {
    if is_refitted(before, after, name) { borrowed.has(name) }
  }

  var affected = Map<Text, Cause>()
  add_edited(edit affected, edited)
  add_borrowers(edit affected, spread(after, borrowed))
  add_regrouped(edit affected, before, after)
  add_group_mates(edit affected, after, spread(after, reshaped))
  add_kerned(edit affected, after, changes.edited_pairs(before, after))
  affected
}

// One side of a kerning pair stands for the members of a group, or else for the glyph of that name.
spec fn stands_for(typeface: Font, side: Str, name: Str) -> Bool {
  if typeface.groups.has(side) { is_member(typeface, side, name) } else { side == name }
}

spec fn is_kerned_by(typeface: Font, pair: Pair, name: Str) -> Bool {
  typeface.glyphs.has(name)
    and (stands_for(typeface, pair.first, name) or stands_for(typeface, pair.second, name))
}

pub spec fn is_regrouped(before: Font, after: Font, group: Str, name: Str) -> Bool {
  after.glyphs.has(name) and is_member(before, group, name) != is_member(after, group, name)
}

// The glyph is in both versions, and this point of it has moved, appeared or gone.
spec fn is_moved(before: Assembly, after: Assembly, name: Str, anchor: Str) -> Bool {
  before.glyphs.get(name) is some(was)
    and after.glyphs.get(name) is some(now)
    and was.anchors.get(anchor) != now.anchors.get(anchor)
}

spec fn includes(all: [Consequence], subject: Subject) -> Bool {
  any found in all { found.subject == subject }
}

spec fn keeps(was: Map<Text, Cause>, now: Map<Text, Cause>) -> Bool {
  every name: Text {
    if was.has(name) { now.has(name) }
  }
}

fn add_edited(edit affected: Map<Text, Cause>, edited: Map<Text, List<Edit>>) {
  claim every name: Text {
    affected.has(name) == ((old affected).has(name) or edited.has(name))
  }

  for name, edits in edited { add(edit affected, name, :edited(edits)) }
}

fn add_borrowers(edit affected: Map<Text, Cause>, reached: Map<Text, Trail>) {
  claim every name: Text {
    affected.has(name) == ((old affected).has(name) or reached.has(name))
  }

  for name, trail in reached {
    add(edit affected, name, :borrows(trail.through, trail.origin))
  }
}

fn add_regrouped(edit affected: Map<Text, Cause>, before: Font, after: Font) {
  claim keeps(old affected, affected)
  claim if before.groups == after.groups { identical(affected, old affected) }
  claim every group: Text, name: Text {
    if is_regrouped(before, after, group, name) { affected.has(name) }
  }

  for (name, group) in changes.members_only_in(after, before) {
    add_all(edit affected, after, [name], :joined(group))
  }

  for (name, group) in changes.members_only_in(before, after) {
    add_all(edit affected, after, [name], :left(group))
  }
}

fn add_group_mates(edit affected: Map<Text, Cause>, typeface: Font, reshaped: Map<Text, Trail>) {
  claim keeps(old affected, affected)
  claim if reshaped.is_empty() { identical(affected, old affected) }
  claim every group: Text, name: Text, mate: Text {
    if reshaped.has(name)
        and is_member(typeface, group, name)
        and is_member(typeface, group, mate)
        and typeface.glyphs.has(mate) {
      affected.has(mate)
    }
  }

  for group, members in typeface.groups {
    nearest = members.filter(name => reshaped.has(name)).min_by(name => reshaped[name].steps)
    if nearest is some(name) {
      add_all(edit affected, typeface, members, :shares_group(group, name))
    }
  }
}

fn add_kerned(edit affected: Map<Text, Cause>, typeface: Font, pairs: [Pair]) {
  claim keeps(old affected, affected)
  claim if pairs.is_empty() { identical(affected, old affected) }
  claim every pair in pairs {
    every name: Text {
      if is_kerned_by(typeface, pair, name) { affected.has(name) }
    }
  }

  for pair in pairs {
    for side in [pair.first, pair.second] {
      add_all(edit affected, typeface, typeface.groups.get(side) else [side], :kerned(pair))
    }
  }
}

// Groups and kerning often name glyphs that the font doesn't have yet, which can't be affected.
fn add_all(edit affected: Map<Text, Cause>, typeface: Font, names: [Text], cause: Cause) {
  claim keeps(old affected, affected)
  claim every name in names {
    if typeface.glyphs.has(name) { affected.has(name) }
  }

  for name in names {
    if typeface.glyphs.has(name) { add(edit affected, name, cause) }
  }
}

fn add(edit affected: Map<Text, Cause>, name: Str, cause: Cause) {
  if not affected.has(name) { affected[name] = cause }
}

// Returns the glyph's attachment points, its own or borrowed, that moved, appeared or went.
fn changed_anchors(name: Str, before: Assembly, after: Assembly) -> List<Text> {
  claim every anchor: Text { result.has(anchor) == is_moved(before, after, name, anchor) }

  was = before.glyphs.get(name)?.anchors else return []
  now = after.glyphs.get(name)?.anchors else return []
  Set.of(now.keys() + was.keys()).filter(anchor => was.get(anchor) != now.get(anchor)).keys()
}
