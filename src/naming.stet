// What the names of glyphs mean, in a word and in a font.

// A word such as /T/a.sc/b.sc names its glyphs, as in a font editor.
pub fn glyph_names(word: Str) -> List<Str>? {
  names = try word.strip_prefix("/")
  if names.is_empty() { none } else { names.split('/').list() }
}

pub fn word_naming(names: [Text]) -> Text { "/{names.join("/")}" }

// An alternate such as a.sc, or a ligature such as f_i, goes by the glyph that its name begins
// with. Returns the names to try, starting with its own.
pub fn namesakes(name: Str) -> [Str; 3] { [name, name.cut('.').0, name.cut('.').0.cut('_').0] }
