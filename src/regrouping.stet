// Finds the glyphs whose kerning changed as they joined or left a group.
//
// Trying each of them against every neighbor would take too long when a large font's groups are all
// renamed. So only neighbors that some pair leads to are tried, those that are kerned alike are
// tried as one, and the members of a group share the work on its pairs.
import ./changes
import ./font { Font, Side, side_of }

// Returns the glyphs that joined or left a group of this side, and now have another amount of
// kerning against some neighbor there. Both have to be in both versions.
pub fn respaced_glyphs(before: Font, after: Font, side: Side) -> List<Text> {
  claim if before.groups == after.groups { result.is_empty() }

  moves = changes.members_only_in(after, before) + changes.members_only_in(before, after)
  moved = Set.of(moves.filter(((_, group)) => side_of(group) == side).map(((name, _)) => copy name))
  if moved.is_empty() { return [] }

  search = Search.new(before, after, side)
  var by_groups = Map<Groups, List<Size>>(), found = List<Text>()
  for name, role in search.roles {
    if not moved.has(name) { continue }

    // Where none of the glyph's own pairs applies, it's kerned as its groups are.
    if not by_groups.has(role.groups) {
      by_groups[role.groups] = search.respaced_by_groups(role.groups)
    }

    if by_groups[role.groups].any(neighbor => search.differs(role, neighbor))
        or search.neighbors_by([role.name]).any(neighbor => search.differs(role, neighbor)) {
      found.push(name)
    }
  }

  found
}

// A glyph's old and new groups on one side.
pub data Groups { was_in: Text?, is_in: Text? }

// All that decides a glyph's kerning on one side. It only has the name if some pair does there.
pub data Role { name: Text?, groups: Groups }

// Returns the role of each glyph that's in both versions.
fn roles(before: Font, after: Font, side: Side) -> Map<Text, Role> {
  var paired = Set<Text>()
  for pair, _ in before.kerning { paired.add(pair.on(side)) }
  for pair, _ in after.kerning { paired.add(pair.on(side)) }

  (was, now) = (before.group_of_each(side), after.group_of_each(side))
  Map.of(after.glyphs.keys().filter(name => before.glyphs.has(name)), name => {
    own: Text? = if paired.has(name) { name } else { none }
    (copy name, Role { name: own, groups: Groups { was_in: was.get(name), is_in: now.get(name) } })
  })
}

// A key is the name of a glyph or a group, as a pair has it.
pub type Search {
  before: read Font,
  after: read Font,
  side: Side,
  pub readonly roles: Map<Text, Role>,  // of the glyphs, on this side
  neighbors: List<Role>,  // each role that there is on the other side
  pub readonly glyphs: List<List<Text>>,  // those that each neighbor is the role of
  meant_by: Map<Text, List<Size>>,  // for a key of the other side, the neighbors that it stands for
  partners: Map<Text, Set<Text>>,  // for a key of this side, those it has a pair with, or had
}

pub fn Search.new(before: Font, after: Font, side: Side) -> Search {
  var by_role = Map<Role, List<Text>>()
  for name, role in roles(before, after, side.other()) {
    by_role.get_or_insert(role, []).push(name)
  }

  neighbors = by_role.keys()
  var meant_by = Map<Text, List<Size>>(), partners = Map<Text, Set<Text>>()
  for at, role in neighbors {
    for key in [role.name, role.groups.was_in, role.groups.is_in] {
      if key is some(name) { meant_by.get_or_insert(name, []).push(at) }
    }
  }

  for pair in before.kerning.keys() + after.kerning.keys() {
    partners.get_or_insert(pair.on(side), Set()).add(pair.on(side.other()))
  }

  (own, glyphs) = (roles(before, after, side), by_role.values())
  Search { before, after, side, roles: own, neighbors, glyphs, meant_by, partners }
}

// Returns the neighbors that a glyph of these groups has another amount of kerning against, if it
// has no pairs of its own.
pub fn Search.respaced_by_groups(self, groups: Groups) -> List<Size> {
  role = Role { name: none, groups }
  @neighbors_by([groups.was_in, groups.is_in]).filter(neighbor => @differs(role, neighbor))
}

// Returns the neighbors that a glyph has another amount of kerning against, among those that its
// own pairs lead to.
pub fn Search.respaced_by_own_pairs(self, role: Role) -> List<Size> {
  @neighbors_by([role.name]).filter(neighbor => @differs(role, neighbor))
}

// Returns the neighbors that any of these keys is kerned against, in either version.
fn Search.neighbors_by(self, keys: [Text?]) -> List<Size> {
  var found = Set<Size>()
  for key in keys {
    partners = @partners.get(key else continue) else continue
    for partner in partners { found.extend(@meant_by.get(partner) else continue) }
  }

  found.keys()
}

fn Search.differs(self, role: Role, neighbor: Size) -> Bool {
  first = if @side is :first { role } else { @neighbors[neighbor] }
  second = if @side is :first { @neighbors[neighbor] } else { role }
  @before.amount_for([first.name, first.groups.was_in], [second.name, second.groups.was_in])
    != @after.amount_for([first.name, first.groups.is_in], [second.name, second.groups.is_in])
}
