// Finds the cores that show kerning.
//
// Whether two glyphs are kerned at all depends on their manners, since a mark isn't, and nothing is
// across the end of a run. So the best partner of each manner is tried, and no other.
import unicode { Script }
import ./finder { Finder, is_gone }
import ./font { Pair, Side }
import ./impact { Subject }
import ./naming { word_naming }
import ./regrouping { Groups, Search }
import ./stock { Core, Shelves, Stock }
import ./typesetter { Typesetter }

// The choices of one sheet. A key is the name of a glyph or a group, as a pair has it.
pub type Partners {
  finder: read Finder,
  stock: read Stock,
  searches: [Search],  // by side
  script: Script,
  by_key: Map<Text, Shelves> = Map(),  // the glyphs that a key stands for, or stood for
  // How many glyphs at the start of each shelf the pair can't apply to.
  ousted: Map<(Pair, Side), List<Size>> = Map(),
  // The neighbors that a glyph's groups are kerned differently against.
  by_groups: Map<(Side, Groups), Shelves> = Map(),
  stand_ins: Map<(Side, Size), List<Text>> = Map(),  // each neighbor's best glyph of each manner
  extras: List<Core>,  // the best glyph of each manner, with a base if it's a mark
}

pub fn Partners.new(
  finder: Finder,
  stock: Stock,
  searches: [Search],
  script: Script,
  take extras: List<Core>,
) -> Partners {
  Partners { finder, stock, searches, script, extras }
}

pub fn Partners.core_of_pair(edit self, pair: Pair) -> Core? {
  @prepare(pair)
  cores = @couples(pair, @open_shelves(pair, :first), @open_shelves(pair, :second))
  @shortest_from(cores, :pair(pair))
}

// Returns the glyph and a partner, if any two show the pair.
pub fn Partners.core_with(edit self, name: Str, pair: Pair) -> Core? {
  @prepare(pair)
  alone: List<Text> = [name]
  cores = @couples(pair, [alone], @open_shelves(pair, :second))
    + @couples(pair, @open_shelves(pair, :first), [alone])
  @best_showing(cores, :pair(pair))
}

fn Partners.prepare(edit self, pair: Pair) {
  for side in Side.all {
    if @ousted.has((pair, side)) { continue }

    key = pair.on(side)
    if not @by_key.has(key) {
      names = [copy key] + members(@finder.was, key) + members(@finder.now, key)
      @by_key[key] = @stock.shelve(names, @script)
    }

    setter = @setter_of(pair)
    @ousted[(pair, side)] = @by_key[key].map(shelf => {
      shelf.find_where(name => setter.pair_for(pair.replacing(side, name)) == pair) else shelf.size
    })
  }
}

fn members(setter: Typesetter, key: Str) -> List<Text> {
  setter.version.font.groups.get(key) else []
}

// A pair that was removed is shown by glyphs that it applied to.
fn Partners.setter_of(self, pair: Pair) -> read Typesetter {
  if is_gone(:pair(pair), @finder.now.version) { @finder.was } else { @finder.now }
}

// An exception can take a glyph from the pair whatever its partner is. Those at the start of a
// shelf are passed over once, and not again for each partner.
fn Partners.open_shelves(self, pair: Pair, side: Side) -> List<[Text]> {
  shelves = @by_key[pair.on(side)]
  List.filled_by(shelves.size, at => shelves[at][@ousted[(pair, side)][at]..])
}

// Returns, for each two shelves, the first two glyphs that the pair applies to.
fn Partners.couples(self, pair: Pair, firsts: [[Text]], seconds: [[Text]]) -> List<Core> {
  setter = @setter_of(pair)
  firsts.flat_map(left => seconds.filter_map(right => first_couple(setter, pair, left, right)))
}

fn first_couple(setter: Typesetter, pair: Pair, firsts: [Text], seconds: [Text]) -> Core? {
  if not seconds.any(second => setter.pair_for(Pair { ..pair, second }) == pair) { return none }

  for first in firsts {
    if setter.pair_for(Pair { ..pair, first }) != pair { continue }
    for second in seconds {
      if setter.pair_for(Pair { first, second }) == pair { return [first, second] }
    }
  }

  none
}

// Returns the core for the kerning on one side of a glyph, which has changed with its group.
pub fn Partners.core_beside(edit self, name: Str, side: Side) -> Core? {
  search = @searches[Int(side)]
  role = search.roles[name]
  key = (side, copy role.groups)
  if not @by_groups.has(key) {
    @by_groups[key] = @shelve_neighbors(search.respaced_by_groups(role.groups), side)
  }

  by_name = @shelve_neighbors(search.respaced_by_own_pairs(role), side)

  // The glyph's own pairs may hide what has changed for its groups.
  var couples = List<Core>()
  for shelves in [@by_groups[key][..], by_name[..]] {
    for shelf in shelves {
      for neighbor in shelf {
        two = Pair { first: neighbor, second: neighbor }.replacing(side, name)
        if @finder.was.kerning_between(two) != @finder.now.kerning_between(two) {
          couples.push([two.first, two.second])
          break
        }
      }
    }
  }

  @shortest_from(couples, :kerning(name, side))
}

fn Partners.shelve_neighbors(edit self, neighbors: [Size], side: Side) -> Shelves {
  search = @searches[Int(side)]
  var names = List<Text>()
  for neighbor in neighbors {
    if not @stand_ins.has((side, neighbor)) {
      shelves = @stock.shelve(search.glyphs[neighbor], @script)
      @stand_ins[(side, neighbor)] = shelves.map(shelf => copy shelf[0])
    }

    names.extend(@stand_ins[(side, neighbor)])
  }

  @stock.shelve(names, @script)
}

// If the end of a run comes between every two, a third glyph can make the word run the other way,
// or bring a period into a number. A new glyph helps too, if one of the two used to be a mark.
fn Partners.shortest_from(self, couples: [Core], subject: Subject) -> Core? {
  if @best_showing(couples, subject) is some(core) { return core }

  longer = couples.flat_map(two => @extras.flat_map(extra => [extra + two, two + extra]))
  @best_showing(longer, subject)
}

fn Partners.best_showing(self, cores: [Core], subject: Subject) -> Core? {
  cores
    .sorted_by(core => @stock.rank_core(core, @script))
    .first_where(core => @finder.shows(word_naming(core), subject))
}
