// The words that a proof may use.

pub data Vocabulary {
  written: List<Text>,             // in the order of the lists
  forms: Map<Text, Text> = Map(),  // each with the written word that it comes from
}

pub spec fn Vocabulary.all(self) -> [Text] { @written + @forms.keys() }
