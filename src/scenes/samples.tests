// Which words are chosen to show a glyph, a pair or a change of group.
import server/scenarios { run_command, wait, write_file }
import ../fixtures { Section, built, drawn, sample_font }
import ../font { Font, Pair }
import ./machine { once, proof_has, save, sheet, widened, with_baseline, with_proof, with_watcher }

test "the only word for a glyph is found at the end of the last list" with scenarios {
  with_baseline(() => {
    write_file("more.txt", "fat\n".repeat(2000) + "qed")
    save(widened(["q"]))
    expect run_command("{once} --words more.txt").exit_code == 0
    expect proof_has("0001/latin.txt", "qed\n  q: width changed")
  })
}

test "words that are added while it runs are used" with scenarios {
  with_watcher(_ => {
    write_file("words.txt", "qed")
    save(widened(["q"]))
    wait(1s)
    expect proof_has("0001/latin.txt", "qed\n  q: width changed")
  })
}

test "both sheets have all of a word's reasons, all the listed glyphs and all the problems"
    with scenarios {
  with_baseline(() => {
    var edited = widened(["a", "d", "f", "q", "t"])
    edited.glyphs["n"] = built("n", "arch stem")
    save(edited)
    write_file("f.ufo/glyphs/x.glif", "<plist/>")
    write_file("words.txt", "fat d")
    expect run_command(once).exit_code == 1

    expected: List<Section> = [
      ("fat", ["a: width changed", "f: width changed", "t: width changed"]),
      ("d", ["d: width changed"]),
      ("NO SAMPLE WORD", ["n: outline changed, parts changed", "q: width changed"]),
      (
        "PROBLEMS",
        [
          "can't read glyphs/x.glif: it isn't a glyph",
          "missing part: n borrows arch, which isn't in the font",
          "missing part: n borrows stem, which isn't in the font",
        ],
      ),
    ]
    expect sheet("latin") == expected
  })
}

test "a small capital has to appear itself for its width, but not for its outline" with scenarios {
  var recorded = sample_font()
  recorded.glyphs["aacute"] = built("á", "a acute")
  recorded.glyphs["a.sc"] = drawn("")
  recorded.glyphs["aacute.sc"] = built("", "a.sc acute")
  var wider = copy recorded, redrawn = copy recorded
  wider.glyphs["a.sc"].width += 10_000
  redrawn.glyphs["a.sc"] = drawn("", 410)

  accented: Section = ("/aacute.sc", ["aacute.sc: borrows a.sc (width changed)"])
  match each(0..3) {
    0 => with_proof(recorded, wider, "/aacute.sc /a.sc", once, () => {
      expect sheet("latin") == [accented, ("/a.sc", ["a.sc: width changed"])]
    })
    1 => with_proof(recorded, wider, "/aacute.sc", once, () => {
      expect sheet("latin") == [accented, ("NO SAMPLE WORD", ["a.sc: width changed"])]
    })
    else => with_proof(recorded, redrawn, "/aacute.sc /a.sc", once, () => {
      expect sheet("latin")
        == [("/aacute.sc", ["a.sc: outline changed", "aacute.sc: borrows a.sc (outline changed)"])]
    })
  }
}

test "a pair that was removed is shown by a word that it used to kern" with scenarios {
  with_baseline(() => {
    write_file("words.txt", "oT To")
    save(Font { ..sample_font(), kerning: Map() })
    expect run_command(once).exit_code == 0
    sections = sheet("latin")
    expect sections[0].0 == "To"
    expect sections[0].1.has("pair T public.kern2.round: kerning changed from -80 to none")
  })
}

test "a pair's new amount isn't shown by a word that an exception has just taken from it"
    with scenarios {
  with_baseline(() => {
    write_file("words.txt", "Toec Te")
    var edited = sample_font()
    edited.kerning[Pair { first: "T", second: "public.kern2.round" }] = -40_000
    edited.kerning[Pair { first: "T", second: "o" }] = -80_000
    save(edited)
    expect run_command(once).exit_code == 0
    expect proof_has(
      "0001/latin.txt",
      "Te\n  pair T public.kern2.round: kerning changed from -80 to -40\n",
    )
  })
}

test "a glyph that leaves its group needs a word where its kerning has changed" with scenarios {
  var edited = sample_font()
  edited.groups["public.kern2.round"] = ["e", "o"]
  (left, kerning) = ("c: left public.kern2.round", "kerning before c: changed with its group")
  words = each("con Tc", "con")
  with_proof(sample_font(), edited, words, once, () => {
    if words == "con Tc" {
      expect sheet("latin") == [("Tc", [left, kerning])]
    } else {
      expect sheet("latin") == [("con", [left]), ("NO SAMPLE WORD", [kerning])]
    }
  })
}

test "renaming a group changes no glyph's kerning" with scenarios {
  renamed = Font {
    ..sample_font(),
    groups: Map.of_pairs([("public.kern2.o", ["c", "e", "o"])]),
    kerning: Map.of_pairs([(Pair { first: "T", second: "public.kern2.o" }, -80_000)]),
  }

  with_proof(sample_font(), renamed, "con Tc", once, () => {
    expect sheet("latin") == [
      (
        "Tc",
        [
          "c: joined public.kern2.o",
          "T: kerned by the changed pair T public.kern2.o",
          "pair T public.kern2.o: kerning changed from none to -80",
          "pair T public.kern2.round: kerning changed from -80 to none",
        ],
      ),
      ("con", ["o: joined public.kern2.o"]),
      ("NO SAMPLE WORD", ["e: joined public.kern2.o"]),
    ]
  })
}
