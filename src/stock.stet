// The glyphs that control strings are made of, and which of them a sheet prefers.
import unicode { Script }
import ./direction { Flow }
import ./scripts
import ./typesetter { Typesetter }

// The glyphs in the middle of a control string, which are what it's there to show.
pub type Core = List<Text>

// A list of glyphs for each manner, by rank.
pub type Shelves = List<List<Text>>

pub type Stock {
  entries: Map<Text, Entry>,  // in order of name
}

// `home` is the sheet that the glyph would be listed on.
data Entry { home: Script, manner: Manner }

// All that decides whether a glyph is set against its neighbor in a word.
data Manner { is_right_to_left: Bool?, now: Behavior, was: Behavior? }

// How one version sets a glyph. A vowel sign that takes up room flows as a mark, but isn't one.
data Behavior { flow: Flow, is_mark: Bool }

// It has the font's glyphs, other than any that a word can't name.
pub fn Stock.new(was: Typesetter, now: Typesetter) -> Stock {
  names = now.version.font.glyphs.keys().filter(name => not name.contains("/")).sorted()
  entries = Map.of(names, name => {
    home = scripts.of_subject(:glyph(name), was.version.font, now.version.font)
    (copy name, Entry { home, manner: manner_of(was, now, name) })
  })

  Stock { entries }
}

fn manner_of(was: Typesetter, now: Typesetter, name: Str) -> Manner {
  Manner {
    is_right_to_left: scripts.of_glyph(name, now.version.font).map(direction.is_right_to_left),
    now: behavior_of(now, name),
    was: was.version.font.glyphs.get(name).map(_ => behavior_of(was, name)),
  }
}

fn behavior_of(setter: Typesetter, name: Str) -> Behavior {
  Behavior { flow: setter.flow_of(name), is_mark: setter.is_mark(name) }
}

pub fn Stock.has(self, name: Str) -> Bool { @entries.has(name) }

// A sheet prefers glyphs of its own script, and then goes by name. The lowest rank is the best.
fn Stock.rank(self, name: Str, script: Script) -> (Bool, Text) {
  (@entries[name].home != script, name)
}

pub fn Stock.rank_core(self, core: [Text], script: Script) -> (Size, List<(Bool, Text)>) {
  (core.size, core.map(name => @rank(name, script)))
}

// Returns all the glyphs, by rank.
pub fn Stock.in_order(self, script: Script) -> List<Str> {
  var own = List<Str>(), others = List<Str>()
  for name, entry in @entries {
    if entry.home == script { own.push(name) } else { others.push(name) }
  }

  own + others
}

pub fn Stock.best_of_each_manner(self, script: Script) -> List<Text> {
  var best = Map<Manner, Text>()
  for name in @in_order(script) { _ = best.get_or_insert(@entries[name].manner, name) }
  best.values()
}

// Leaves out any name that isn't in stock.
pub fn Stock.shelve(self, names: [Text], script: Script) -> Shelves {
  var ranks = names.filter(name => @has(name)).map(name => @rank(name, script))
  ranks.sort()
  ranks.dedup()
  ranks.map(((_, name)) => copy name).group_by(name => @entries[name].manner).values()
}
