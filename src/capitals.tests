fn forms(words: Str) -> Text {
  forms_of(words.words().map(word => copy word)).map((form, word) => "{form}<{word}").join(" ")
}

test "a word has its title-case form and then its capitals, in the order of the lists" {
  expect forms("ton straße дом") == "Ton<ton TON<ton Straße<straße STRASSE<straße Дом<дом ДОМ<дом"
}

test "a form comes from the first word that has it, and isn't one of the written words" {
  expect forms("tOn ton Ton a") == "TOn<tOn TON<tOn A<a"
}

test "a word that names its glyphs, or has no case, has no forms" {
  expect forms("/t/o / 2027 אב 漢") == ""
}

test "title case changes the first letter alone, wherever it is" {
  expect ["«ton»", "1st", "mcCoy", "e\u{301}t", "ijs", "ip"].map(with_title_case)
    == ["«Ton»", "1St", "McCoy", "E\u{301}t", "Ijs", "Ip"]
}

// These are from Unicode's UnicodeData.txt and SpecialCasing.txt.
test "a letter's title case isn't always its capitals" {
  (letter, title) = each(
    ('ǆ', "ǅ"),
    ('Ǆ', "ǅ"),
    ('ა', "ა"),
    ('ß', "Ss"),
    ('ﬃ', "Ffi"),
    ('և', "Եւ"),
    ('ŉ', "\u{2bc}N"),
    ('ǰ', "J\u{30c}"),
    ('\u{390}', "\u{399}\u{308}\u{301}"),
    ('\u{1fb3}', "\u{1fbc}"),
    ('\u{1fbc}', "\u{1fbc}"),
    ('\u{1f80}', "\u{1f88}"),
    ('\u{1fb7}', "\u{391}\u{342}\u{345}"),
  )
  expect title_case(letter) == title
}
