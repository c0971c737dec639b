// How a word is spelled, and which script's sheet and direction it gets.
import server/scenarios
import ../fixtures { example_font }
import ../font { Pair }
import ./machine { expect_proof, once, pictures, proof_has, sheet, widened, with_proof }

test "a letter that NFC never gives is found in a word that has it in pieces" with scenarios {
  word = "\u{92c}\u{921}\u{93c}\u{940}"
  (nukta, name) = each(("\u{93c}", "\u{95c}"), ("", "\u{92c}"))
  recorded = example_font("\u{92c} \u{921} \u{940} \u{95c} {nukta}")
  with_proof(recorded, widened([name], recorded), word, once, () => {
    expect sheet("devanagari") == [(copy word, ["{name}: width changed"])]
    expect proof_has("0001/devanagari.txt", "\n1 word for 1 consequence, and 0 with no sample word")
  })
}

test "a shin joins its dot past a vowel" with scenarios {
  word = "\u{5e9}\u{5b8}\u{5c1}\u{5dd}"
  expect_proof("\u{5e9} \u{5b8} \u{5c1} \u{5dd} \u{fb2a}", word, ["\u{fb2a}"], once, [
    "hebrew {word} = \u{fb2a}: width changed",
  ])
}

test "three jamo make a syllable, though the font has none for the first two" with scenarios {
  word = "\u{1105}\u{116b}\u{11bb}"
  expect_proof("\u{1105} \u{116b} \u{11bb} \u{b8a8}", word, ["\u{b8a8}"], once, [
    "hangul {word} = \u{b8a8}: width changed",
  ])
}

const persian_ten = "\u{6f1}\u{6f0}"
const distance_glyphs = "k m comma=, \u{6f1} \u{6f0}"

test "a word that starts with Persian digits goes by its Latin letters" with scenarios {
  words = "{persian_ten}km, km"
  expect_proof(distance_glyphs, words, ["k"], once, ["latin {persian_ten}km, = k: width changed"])
  recorded = example_font(distance_glyphs)
  with_proof(recorded, widened(["k"], recorded), words, once, () => {
    expect pictures("latin") == ["after 0 500 1000 1510 2010", "before 0 500 1000 1500 2000"]
  })
}

test "a word that starts with Persian digits is kerned up to its comma" with scenarios {
  var recorded = example_font(distance_glyphs), edited = example_font(distance_glyphs)
  recorded.kerning[Pair { first: "m", second: "comma" }] = -10_000
  edited.kerning[Pair { first: "m", second: "comma" }] = -40_000
  with_proof(recorded, edited, "{persian_ten}km, km", once, () => {
    expect proof_has("0001/latin.txt", "\n1 word for 3 consequences, and 0 with no sample word\n")
  })
}

test "a word of only Persian digits is on the Arabic sheet" with scenarios {
  expect_proof(distance_glyphs, persian_ten, ["\u{6f1}"], once, [
    "arabic {persian_ten} = \u{6f1}: width changed",
  ])
}
