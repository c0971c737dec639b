// Something wrong that the designer should hear of, and that doesn't stop a proof.

pub type Problem = unreadable(file: Text, why: Text)

pub fn Problem.describe(self) -> Text {
  match self {
    :unreadable(file, why) => "can't read {file}: {why}"
  }
}
