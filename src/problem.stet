// Something wrong that the designer should hear of, and that doesn't stop a proof.

pub type Problem =
  | unreadable(file: Text, why: Text)
  | missing_part(glyph: Text, base: Text)
  | circular(glyphs: List<Text>)
  | old_format(version: Int)

pub fn Problem.describe(self) -> Text {
  match self {
    :unreadable(file, why) => "can't read {file}: {why}"
    :missing_part(name, base) => "missing part: {name} borrows {base}, which isn't in the font"
    :circular([name]) => "circular borrowing: {name} borrows itself"
    :circular(names) => "circular borrowing: {names.join(", ")} borrow from each other"
    :old_format(version) => {
      "old format: the font is UFO {version}, so edits of its groups may be missed until it's saved as UFO 3"
    }
  }
}
