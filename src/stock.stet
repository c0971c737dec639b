// The glyphs that control strings are made of, and which of them a sheet prefers.
import unicode { Script }
import ./candidates { Finder }
import ./impact { Subject, Version }
import ./scripts

// The glyphs in the middle of a control string, which are what it's there to show.
pub type Core = List<Text>

pub type Stock {
  pub readonly finder: Finder,
  homes: Map<Text, Script>,  // the sheet that each glyph would be listed on, in order of name
}

// It has the font's glyphs, other than any that a word can't name.
pub fn Stock.new(subjects: [Subject], before: Version, after: Version) -> Stock {
  names = after.font.glyphs.keys().filter(name => not name.contains("/")).sorted()
  homes = Map.of(names, name => {
    (copy name, scripts.of_subject(:glyph(name), before.font, after.font))
  })

  Stock { finder: Finder.new(subjects, before, after), homes }
}

pub fn Stock.has(self, name: Str) -> Bool { @homes.has(name) }

// A sheet prefers glyphs of its own script, and then goes by name. The lowest rank is the best.
pub fn Stock.rank(self, name: Str, script: Script) -> (Bool, Text) {
  (@homes[name] != script, name)
}

pub fn Stock.rank_core(self, core: [Text], script: Script) -> (Size, List<(Bool, Text)>) {
  (core.size, core.map(name => @rank(name, script)))
}

// Returns all the glyphs, by rank.
pub fn Stock.in_order(self, script: Script) -> List<Str> {
  var own = List<Str>(), others = List<Str>()
  for name, home in @homes {
    if home == script { own.push(name) } else { others.push(name) }
  }

  own + others
}
