// Each word shows its own letters.
fn candidates_of(words: Str) -> List<Candidate> {
  words.words().map(word => Candidate { word, shows: word.bytes.map(byte => Size(byte)) })
}

fn chosen_from(words: Str) -> Text {
  choose(candidates_of(words))
    .map(sample => "{sample.word}:{sample.reasons.map(thing => "{Char(u8(thing))}").join("")}")
    .join(" ")
}

expect chosen_from("") == ""

test "one word that shows everything beats several" {
  expect chosen_from("a b ab c abc cab") == "abc:abc"
}

test "a word is judged by what it adds, and that's its reason" {
  expect chosen_from("abcde abcdf f g afg") == "abcde:abcde afg:fg"
}

test "a favorite is dropped if later words show all that it did" {
  expect chosen_from("abcd abx cdy") == "abx:abx cdy:cdy"
}

test "what's shown already needs no word, and earns a word nothing" {
  (words, expected) = each(("a ab", ""), ("x abx", "x"), ("abx aby xy", "xy"), ("ax bx y", "ax y"))
  known = Set.of([Size('a'), Size('b')])
  expect needed(candidates_of(words), known).map(one => copy one.word).join(" ") == expected
}

test "ten thousand things that each need their own word" {
  candidates = List.filled_by(10_000, at => Candidate { word: "{at}", shows: [at, 10_000] })
  expect choose(candidates).size == 10_000
}
