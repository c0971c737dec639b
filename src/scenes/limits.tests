// What a user meets at the limits that README.md lists.
import server/scenarios { CommandResult, run_command, write_file }
import ../fixtures { anchor, drawn, example_font }
import ../font { Font }
import ../glyph { Glyph }
import ./machine {
  expect_proof, filled, once, save, sheet, unchanged, widened, with_baseline, with_proof,
}

test "of two glyphs with one character, words use the one whose name sorts first" with scenarios {
  recorded = example_font("backup=n")
  with_proof(recorded, widened(["n"], recorded), "no", once, () => {
    expect sheet("latin") == [("NO SAMPLE WORD", ["n: width changed"])]
    save(widened(["n", "backup"], recorded))
    expect run_command(once).exit_code == 0
    expect sheet("latin", 2) == [("no", ["backup (n): width changed"])]
  })
}

test "a list that can't be read uses up the change" with scenarios {
  problem = "can't read words.txt: it isn't UTF-8 text"
  with_baseline(example_font(), concat(["no caf", [0xe9]]), () => {
    save(widened(["n"], example_font()))
    result = run_command(once)
    expect result.exit_code == 1 and result.stderr == "{problem}\n"
    expect sheet("latin") == [("NO SAMPLE WORD", ["n: width changed"]), ("PROBLEMS", [problem])]

    write_file("words.txt", "no café")
    expect run_command(once) == unchanged
  })
}

test "a word between slashes, or in UTF-16, is passed over in silence" with scenarios {
  words = each("/no/", "n\u{0}o\u{0}", "\u{0}n\u{0}o")
  expect_proof("", words, ["n"], once, ["latin NO SAMPLE WORD = n: width changed"])
}

test "a list in a folder is passed over in silence if its name ends in .TXT" with scenarios {
  with_baseline(example_font(), "no", () => {
    write_file("lists/a.txt", "co")
    write_file("lists/B.TXT", "no")
    save(widened(["n"], example_font()))
    expect run_command("f.ufo --words lists --out proofs --once")
      is CommandResult { exit_code: 0, stderr: "", .. }
    expect sheet("latin") == [("NO SAMPLE WORD", ["n: width changed"])]
  })
}

test "a group with UFO 2's prefix is a spacing group" with scenarios {
  var recorded = example_font()
  recorded.groups["@MMK_R_x"] = ["n", "T"]
  with_proof(recorded, widened(["n"], recorded), "no", once, () => {
    expect sheet("latin")
      == [("no", ["n: width changed"]), ("NO SAMPLE WORD", ["T: spaced like n in @MMK_R_x"])]
  })
}

test "a new em makes no proof, but a line that's called a curve does" with scenarios {
  with_baseline(example_font(), "no", () => {
    var edited = Font { ..example_font(), em: 2_000_000 }
    save(edited)
    expect run_command(once) == unchanged

    edited.glyphs["T"].contours[0][0].kind = :curve
    save(edited)
    expect run_command(once).exit_code == 0
    expect sheet("latin") == [("NO SAMPLE WORD", ["T: outline changed"])]
  })
}

test "nothing can show a ligature's numbered point" with scenarios {
  var recorded = example_font()
  recorded.glyphs["f_i"] = Glyph { ..drawn(""), anchors: [anchor("top_1", 100, 500)] }
  var edited = copy recorded
  edited.glyphs["f_i"].anchors[0].x += 10_000
  with_proof(recorded, edited, "/f_i/acutecomb", filled, () => {
    expect sheet("common") == [
      ("/f_i/acutecomb", ["f_i: attachment points changed"]),
      ("NO SAMPLE WORD", ["point top_1 of f_i: marks attach differently", "no control string"]),
    ]
  })
}
