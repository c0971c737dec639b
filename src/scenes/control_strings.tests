// With --fill, what has no sample word gets a control string.
import server/scenarios { read_file }
import ../fixtures { anchor, example_font }
import ../font { Pair }
import ./machine { filled, pictures, sheet, widened, with_proof }

// Returns the control string under one of the entries of a sheet.
fn string_of(script: Str, entry: Str) -> Text {
  (heading, items) = sheet(script).last() else panic("the sheet is missing")
  expect heading == "NO SAMPLE WORD"
  items[(items.find_where(item => item.starts_with(entry)) else panic("it isn't listed")) + 1]
}

test "what no word shows is still listed and counted, and has a control string" with scenarios {
  var edited = example_font()
  edited.glyphs["o"].contours[0][0].y += 1000
  with_proof(example_font(), edited, "no", filled, () => {
    expect read_file("proofs/0001/latin.txt") == """
      Proof 1: Latin
      1 word for 1 consequence, and 2 with no sample word

      no
        o: outline changed

      NO SAMPLE WORD
        oacute (ó): borrows o (outline changed)
          /n/n/oacute/n/n
        c: spaced like o in public.kern2.round
          /n/n/c/n/n

      """
    expect string_of("latin", "c:") == "/n/n/c/n/n"
    expect string_of("cyrillic", "o-cy") == "/en-cy/en-cy/o-cy/en-cy/en-cy"
    expect string_of("greek", "omicron") == "/omicron/omicron"
    expect pictures("greek") == ["after 0 560", "before 0 560"]
  })
}

test "digits, punctuation and joining forms get strings, drawn in their own direction"
    with scenarios {
  recorded = example_font("zero=0 one=1 comma=, beh=\u{628} one.tf= beh.init=")
  with_proof(recorded, widened(["one.tf", "comma", "beh.init"], recorded), "no", filled, () => {
    expect string_of("common", "one.tf") == "/zero/zero/one.tf/zero/zero"
    expect string_of("common", "comma") == "/n/n/comma/n/n"
    expect string_of("arabic", "beh.init") == "/beh.init/beh.init"
    expect pictures("arabic") == ["after 510 0", "before 500 0"]
  })
}

test "a point's string has a mark on it" with scenarios {
  var edited = example_font()
  edited.glyphs["n"].anchors[0].x += 10_000
  with_proof(example_font(), edited, "no", filled, () => {
    expect string_of("latin", "point top of n") == "/n/n/n/acutecomb/n/n"
    expect pictures("latin")[2..]
      == ["after 0 560 1120 1410 1680 2240", "before 0 560 1120 1400 1680 2240"]
  })
}

test "a mark's string has a glyph that it attaches to" with scenarios {
  var edited = example_font()
  edited.glyphs["acutecomb"].contours[0][0].y += 1000
  with_proof(example_font(), edited, "no", filled, () => {
    expect string_of("common", "acutecomb") == "/n/n/c/acutecomb/n/n"
    expect sheet("latin")[0] == ("no", ["o: spaced like oacute in public.kern2.round"])
    expect string_of("latin", "c:") == "/n/n/c/n/n"
    expect string_of("latin", "oacute") == "/n/n/oacute/n/n"
  })
}

test "a string on the common sheet runs from right to left if its letter does" with scenarios {
  var recorded = example_font("beh=\u{628}")
  recorded.glyphs.retain((name, _) => name == "beh" or name == "acutecomb")
  recorded.glyphs["beh"].anchors = [anchor("top", 100, 500)]
  with_proof(recorded, widened(["acutecomb"], recorded), "no", filled, () => {
    expect string_of("common", "acutecomb") == "/beh/acutecomb/beh/acutecomb"
    expect pictures("common") == ["after 500 600 0 100", "before 500 600 0 100"]
  })
}

test "a changed or removed pair and its glyphs are set with partners that it applies to"
    with scenarios {
  has_capital_control = each(true, false)
  var recorded = example_font(if has_capital_control { "H" } else { "" })
  recorded.kerning[Pair { first: "T", second: "c" }] = -20_000
  var edited = copy recorded
  pair = Pair { first: "T", second: "public.kern2.round" }
  if each(true, false) { edited.kerning[pair] = -60_000 } else { edited.kerning.swap_remove(pair) }

  with_proof(recorded, edited, "no", filled, () => {
    found =
      ["pair T public.kern2.round", "T:", "oacute", "c:"].map(entry => string_of("latin", entry))
    expect found
      == if has_capital_control {
        ["/H/H/T/o/n/n", "/H/H/T/o/n/n", "/H/H/T/oacute/n/n", "/n/n/c/n/n"]
      } else {
        ["/T/o/T/o", "/T/o/T/o", "/T/oacute/T/oacute", "/n/n/c/n/n"]
      }
  })
}

test "kerning that changed with a group has a string, and a removed glyph has none" with scenarios {
  var edited = example_font("H")
  edited.groups["public.kern2.round"] = ["o", "oacute"]
  edited.glyphs.swap_remove("omicron")
  with_proof(example_font("H"), edited, "con", filled, () => {
    expect string_of("latin", "kerning before c: changed with its group") == "/H/H/T/c/n/n"
    expect string_of("greek", "omicron: removed") == "no control string"
    expect pictures("greek") == []
  })
}
