// Each word shows its own letters.
fn chosen_from(words: Str) -> Text {
  candidates =
    words.words().map(word => Candidate { word, shows: word.bytes.map(byte => Size(byte)) })
  choose(candidates)
    .map(sample => "{sample.word}:{sample.reasons.map(thing => "{Char(u8(thing))}").join("")}")
    .join(" ")
}

expect chosen_from("") == ""

test "one word that shows everything beats several" {
  expect chosen_from("a b ab c abc cab") == "abc:abc"
}

test "a word is judged by what it adds, and that's its reason" {
  expect chosen_from("abcde abcdf f g afg") == "abcde:abcde afg:fg"
}

test "a favorite is dropped if later words show all that it did" {
  expect chosen_from("abcd abx cdy") == "abx:abx cdy:cdy"
}

test "ten thousand things that each need their own word" {
  candidates = List.filled_by(10_000, at => Candidate { word: "{at}", shows: [at, 10_000] })
  expect choose(candidates).size == 10_000
}
