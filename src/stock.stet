// The glyphs that control strings are made of.
import unicode { Script }
import ./candidates { Finder }
import ./impact { Subject, Version }
import ./scripts

// The glyphs in the middle of a control string, which are what it's there to show.
pub type Core = List<Text>

pub type Stock {
  pub readonly finder: Finder,
  homes: Map<Text, Script>,  // the sheet that each glyph would be listed on
}

// It has the font's glyphs, other than any that a word can't name.
pub fn Stock.new(subjects: [Subject], before: Version, after: Version) -> Stock {
  names = after.font.glyphs.keys().filter(name => not name.contains("/"))
  homes = Map.of(names, name => {
    (copy name, scripts.of_subject(:glyph(name), before.font, after.font))
  })

  Stock { finder: Finder.new(subjects, before, after), homes }
}

pub fn Stock.has(self, name: Str) -> Bool { @homes.has(name) }
