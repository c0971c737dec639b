// Forms and mixed words are only used for what no better word shows.
import server/scenarios { run_command }
import ../fixtures { example_font }
import ./machine { expect_proof, filled, once, proof_has, sheet, unchanged, widened, with_proof }

test "with --fill a form shows a capital, and the option itself makes no proof" with scenarios {
  command = each(filled, once)
  with_proof(example_font(), widened(["T"], example_font()), "no ton", command, () => {
    heading = if command == filled { "Ton (from ton)" } else { "NO SAMPLE WORD" }
    expect sheet("latin") == [(copy heading, ["T: width changed"])]
    expect run_command(once) == unchanged and run_command(filled) == unchanged
  })
}

test "a form counts for all that it shows, but isn't used if written words show it all"
    with scenarios {
  words = each("con ton", "con ton Tc")
  with_proof(example_font(), widened(["T", "n"], example_font()), words, filled, () => {
    expect sheet("latin")
      == if words == "con ton" {
        [("Ton (from ton)", ["T: width changed", "n: width changed"])]
      } else {
        [("con", ["n: width changed"]), ("Tc", ["T: width changed"])]
      }
  })
}

test "title case wins a tie, and all capitals win if they show more" with scenarios {
  recorded = example_font("A E R S a e r t germandbls=ß")
  (names, form) = each(("S", "Straße"), ("E S", "STRASSE"))
  with_proof(recorded, widened(names.words().list(), recorded), "straße", filled, () => {
    reasons = names.words().map(name => "{name}: width changed")
    expect sheet("latin") == [("{form} (from straße)", reasons)]
  })
}

test "a written word isn't called a form, and an earlier word's form wins a tie" with scenarios {
  recorded = example_font("O")
  (words, heading) =
    each(("ton Ton", "Ton"), ("ot ton", "OT (from ot)"), ("ton ot", "Ton (from ton)"))
  with_proof(recorded, widened(["T"], recorded), words, filled, () => {
    expect sheet("latin") == [(copy heading, ["T: width changed"])]
  })
}

// In these tests, н is Cyrillic, and so is \u{43e}, which looks like o.
test "a mixed word is passed over, and makes no sheet" with scenarios {
  expect_proof("", "нon no", ["n"], once, ["latin no = n: width changed"])
}

test "two words are chosen over a mixed one that shows as much" with scenarios {
  with_proof(example_font(), widened(["T", "n"], example_font()), "T\u{43e}n Tc no", once, () => {
    expect sheet("latin") == [("Tc", ["T: width changed"]), ("no", ["n: width changed"])]
    expect proof_has("0001/latin.txt", "\n2 words for 2 consequences, and 0 with no sample word\n")
  })
}

test "a word with digits, punctuation or named glyphs of other scripts is still chosen"
    with scenarios {
  (extras, word) = each(("one=1 comma=, \u{2bc} \u{661}", "n\u{2bc}o1,\u{661}"), ("", "/n/o-cy"))
  expect_proof(extras, "{word} no", ["n"], once, ["latin {word} = n: width changed"])
}

test "Han with kana isn't mixed, but Han with Latin is" with scenarios {
  expect_proof("日 の", "日n 日の 日", ["日"], once, ["han 日の = 日: width changed"])
}

test "a form is chosen over a mixed word, and over a mixed form" with scenarios {
  words = each("нT ton", "t\u{43e}н ton")
  expect_proof("", words, ["T"], filled, ["latin Ton (from ton) = T: width changed"])
}

test "a form is judged by its own letters" with scenarios {
  // The micro sign has no script, but its capital is the Greek Mu.
  expect_proof("N O \u{39c}", "\u{b5}n on", ["N"], filled, [
    "latin ON (from on) = N: width changed",
  ])
}

test "what only a mixed word or form shows isn't listed as having no sample word" with scenarios {
  expect_proof("", "no нT", ["T"], each(once, filled), ["cyrillic нT = T: width changed"])
  expect_proof("", "no tн", ["T"], filled, ["latin Tн (from tн) = T: width changed"])
}

test "a mixed word that's needed leaves no spare word on its sheet" with scenarios {
  expect_proof("", "no nн", ["n", "en-cy"], once, [
    "latin nн = en-cy (н): width changed; n: width changed",
  ])
}
