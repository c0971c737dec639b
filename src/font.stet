// One saved version of a font: all that decides how its words look.
import ./glyph { Glyph, Length, per_unit }

// Each side of a kerning pair names a glyph or a spacing group.
pub data Pair { first: Text, second: Text }
pub Pair is Ordered

// A spacing group is for one side of a pair. The old prefixes are UFO 2's.
pub table Side | prefix: Str     | old_prefix: Str {
  first        | "public.kern1." | "@MMK_L_"
  second       | "public.kern2." | "@MMK_R_"
}

pub fn Side.other(self) -> Side {
  if self is :first { :second } else { :first }
}

pub fn Pair.on(self, side: Side) -> Str {
  if side is :first { @first } else { @second }
}

pub fn Pair.replacing(self, side: Side, name: Str) -> Pair {
  if side is :first { Pair { ..self, first: name } } else { Pair { ..self, second: name } }
}

pub const usual_em: Length = 1000 * per_unit

pub data Font {
  em: Length = usual_em,
  glyphs: Map<Text, Glyph> = Map(),
  groups: Map<Text, List<Text>> = Map(),  // the spacing groups, with their members
  kerning: Map<Pair, Length> = Map(),
}

// Returns none if this isn't the name of a spacing group.
pub fn side_of(group: Str) -> Side? {
  for side in Side.all {
    if group.starts_with(side.prefix) or group.starts_with(side.old_prefix) { return side }
  }

  none
}

// Returns the group that each glyph is kerned by on this side. UFO allows only one.
pub fn Font.group_of_each(self, side: Side) -> Map<Text, Text> {
  var found = Map<Text, Text>()
  for group, members in @groups {
    if side_of(group) != side { continue }
    for member in members { found[member] = group }
  }

  found
}

// The names that a pair can call a glyph by: its own, and then its group's.
pub type Keys = [Str?; 2]

// Returns the kerning pair that applies. An exception for a glyph wins over its group's, in UFO's
// order.
pub fn Font.pair_for(self, firsts: Keys, seconds: Keys) -> Pair? {
  for first in firsts {
    for second in seconds {
      pair = Pair { first: first else continue, second: second else continue }
      if @kerning.has(pair) { return pair }
    }
  }

  none
}

pub fn Font.amount_for(self, firsts: Keys, seconds: Keys) -> Length {
  @kerning[@pair_for(firsts, seconds) else return 0]
}

// Some editors write pairs of zero and others drop them. One only matters as an exception to a
// group's kerning, and this returns the rest.
pub fn Font.idle_pairs(self) -> Set<Pair> {
  claim every pair in result { @kerning.get(pair) == 0 }

  firsts = @group_of_each(:first)
  seconds = @group_of_each(:second)
  var idle = Set<Pair>()
  for pair, amount in @kerning {
    if amount != 0 { continue }
    overridden = @overridden_by(pair, firsts.get(pair.first), seconds.get(pair.second))
    if overridden.all(other => (@kerning.get(other) else 0) == 0) { idle.add(pair) }
  }

  idle
}

// Returns the pairs that this one wins over for some two glyphs, given the groups of its sides.
fn Font.overridden_by(self, pair: Pair, first_group: Str?, second_group: Str?) -> List<Pair> {
  if [pair.first, pair.second].any(side => @groups.get(side)?.size == 0) { return [] }

  var found = List<Pair>()
  if second_group is some(second) { found.push(Pair { first: pair.first, second }) }
  first = first_group else return found
  found.push(Pair { first, second: pair.second })
  if second_group is some(second) { found.push(Pair { first, second }) }

  // A glyph's pair with a group also wins over its own group's pairs with the members.
  if @groups.get(pair.second) is some(members) {
    found.append(members.map(second => Pair { first, second }))
  }

  found
}
