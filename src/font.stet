// One saved version of a font: all that decides how its words look.
import ./glyph { Glyph, Length, per_unit }

// Each side of a kerning pair names a glyph or a spacing group.
pub data Pair { first: Text, second: Text }
pub Pair is Ordered

// A spacing group is for one side of a pair. The old prefixes are UFO 2's.
pub table Side | prefix: Str     | old_prefix: Str {
  first        | "public.kern1." | "@MMK_L_"
  second       | "public.kern2." | "@MMK_R_"
}

pub const usual_em: Length = 1000 * per_unit

pub data Font {
  em: Length = usual_em,
  glyphs: Map<Text, Glyph> = Map(),
  groups: Map<Text, List<Text>> = Map(),  // the spacing groups, with their members
  kerning: Map<Pair, Length> = Map(),
}

// Returns none if this isn't the name of a spacing group.
pub fn side_of(group: Str) -> Side? {
  for side in Side.all {
    if group.starts_with(side.prefix) or group.starts_with(side.old_prefix) { return side }
  }

  none
}

// Returns the group that each glyph is kerned by on this side. UFO allows only one.
pub fn Font.group_of_each(self, side: Side) -> Map<Text, Text> {
  var found = Map<Text, Text>()
  for group, members in @groups {
    if side_of(group) != side { continue }
    for member in members { found[member] = group }
  }

  found
}

// Some editors write pairs of zero and others drop them. One only matters as an exception to a
// group's kerning, so this drops the rest.
pub fn Font.drop_idle_pairs(edit self) {
  firsts = @group_of_each(:first)
  seconds = @group_of_each(:second)
  @kerning.retain((pair, amount) => {
    amount != 0 or firsts.has(pair.first) or seconds.has(pair.second)
  })
}
