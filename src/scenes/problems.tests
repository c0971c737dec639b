// Circles, missing parts, damaged files and old formats are reported, and hold up no proof.
import unicode
import server/scenarios { CommandResult, remove_file, run_command, wait, write_file }
import ../fixtures { Section, built, example_font, sample_font }
import ../font { Font, Pair }
import ../glyph { Glyph }
import ./machine {
  filled, latin_sheets, once, proof_has, proofs_made, save, save_file, sheet, unchanged, widened,
  with_baseline, with_font, with_proof, with_watcher,
}

test "problems are reported, and unrelated glyphs get their proof" with scenarios {
  with_baseline(() => {
    var edited = widened(["x"])
    edited.glyphs["f"] = built("f", "f")
    edited.glyphs.swap_remove("acute")
    save(edited)
    write_file("f.ufo/glyphs/a.glif", "")

    result = run_command(once)
    expect result.exit_code == 1 and result.stderr.lines().size == 5
    for problem in [
      "can't read glyphs/a.glif",
      "missing part: eacute borrows acute",
      "circular borrowing: f borrows itself",
    ] {
      expect result.stderr.contains(problem) and proof_has("0001/latin.txt", problem)
    }

    expect proof_has(
      "0001/latin.txt",
      "fox\n  f: outline changed, parts changed\n  x: width changed\n",
    )
    expect proof_has("0001/common.txt", "NO SAMPLE WORD\n  acute: removed\n")
  })
}

test "every damaged file is reported, in a way that can't take over the terminal" with scenarios {
  with_baseline(() => {
    var edited = sample_font()
    edited.glyphs["n"] = built("n", "&#27;[2J&#10;")
    save(edited)
    for name in ["a", "d"] { write_file("f.ufo/glyphs/{name}.glif", "<plist/>") }

    complaints = run_command(once).stderr
    expect complaints.lines().size == 3 and not complaints.contains("\u{1b}")
    expect complaints.contains("glyphs/a.glif") and complaints.contains("glyphs/d.glif")
  })
}

test "an edit that a damaged file hid is found once it's mended" with scenarios {
  with_baseline(() => {
    save(widened(["x"]))
    write_file("f.ufo/glyphs/x.glif", "<glyph")
    expect run_command(once).stdout == unchanged.stdout
    save(widened(["x"]))
    expect run_command(once).exit_code == 0 and proof_has("0001/latin.txt", "x: width changed")
  })
}

test "a lasting problem is reported once, and doesn't delay later proofs" with scenarios {
  with_watcher(watching => {
    write_file("f.ufo/glyphs/a.glif", "")
    wait(5s)
    save(widened(["x"]))
    write_file("f.ufo/glyphs/a.glif", "")
    wait(1s)
    expect proofs_made(watching) == 1 and watching.stderr().lines().size == 1
  })
}

test "the watcher outlasts a font that's unreadable for a long time" with scenarios {
  with_watcher(watching => {
    remove_file("f.ufo/glyphs/contents.plist")
    wait(1m)
    expect watching.stderr() == "can't read glyphs/contents.plist: it's missing\n"
    save(widened(["x"]))
    wait(1s)
    expect proofs_made(watching) == 1
  })
}

test "a word list that can't be read is printed when it breaks, and is on each sheet"
    with scenarios {
  complaint = "can't read words.txt: it isn't UTF-8 text\n"
  with_watcher(watching => {
    write_file("words.txt", [0xff])
    for edited in [widened(["x"]), widened(["x"]), widened(["a"])] {
      save(edited)
      wait(1s)
    }

    expect watching.stderr() == complaint
    expect proof_has("0001/latin.txt", complaint) and proof_has("0002/latin.txt", complaint)

    write_file("words.txt", "fat")
    save(widened(["f"]))
    wait(1s)
    expect proof_has("0003/latin.txt", "f: width") and not proof_has("0003/latin.txt", "PROBLEMS")

    write_file("words.txt", [0xff])
    save(widened(["t"]))
    wait(1s)
    expect watching.stderr() == complaint.repeat(2)
  })
}

test "with --once, a word list that can't be read makes the exit code 1" with scenarios {
  with_baseline(() => {
    write_file("words.txt", [0xff])
    save(widened(["x"]))
    expect run_command(once).exit_code == 1 and proof_has("0001/latin.txt", "x: width")
  })
}

// The example font with an oacute.sc, but no o.sc.
fn font_without_base() -> Font {
  var made = example_font()
  made.glyphs["oacute.sc"] = Glyph { ..built("", "o.sc acutecomb"), width: 560_000 }
  made
}

const missing_base = "missing part: oacute.sc borrows o.sc, which isn't in the font\n"

test "a letter whose base is missing keeps its width and its kerning" with scenarios {
  var recorded = font_without_base(), edited = font_without_base()
  recorded.kerning[Pair { first: "o", second: "oacute.sc" }] = -10_000
  edited.kerning[Pair { first: "o", second: "oacute.sc" }] = -40_000
  with_proof(recorded, edited, "/o/oacute.sc/n", once, missing_base, () => {
    expect proof_has("0001/latin.txt", "\n1 word for 3 consequences, and 0 with no sample word\n")
    expect proof_has("0001/latin.html", "class='word after' viewBox='0 -1050 1640 ")
  })
}

test "a letter whose base is missing isn't the mark in a control string" with scenarios {
  var edited = font_without_base()
  edited.glyphs["o"].anchors[0].x += 10_000
  with_proof(font_without_base(), edited, "no", filled, missing_base, () => {
    expect proof_has(
      "0001/latin.txt",
      "point top of o: marks attach differently\n    /n/n/o/acutecomb/n/n\n",
    )
  })
}

test "a letter whose base is removed doesn't gain a mark's point" with scenarios {
  var edited = example_font()
  edited.glyphs.swap_remove("o")
  problems = ["o-cy", "oacute", "omicron"].map(
    name => "missing part: {name} borrows o, which isn't in the font\n"
  )
  with_proof(example_font(), edited, "no cón", once, problems.join(""), () => {
    expect sheet("latin").any(((heading, items)) => {
      heading == "NO SAMPLE WORD" and items.any(item => item.starts_with("point top of oacute"))
    })

    expect not unicode.Script.all.any(script => proof_has("0001/{script.name}.txt", "_top"))
  })
}

fn set_format(version: Str) {
  write_file(
    "f.ufo/metainfo.plist",
    "<plist><dict><key>formatVersion</key>{version}</dict></plist>",
  )
}

fn old_format(version: Int) -> Text {
  "old format: the font is UFO {version}, so edits of its groups may be missed until it's saved as UFO 3"
}

test "a UFO 2 font is reported, and a change of only the version makes no proof" with scenarios {
  with_font(example_font(), "no", () => {
    set_format("<integer>2</integer>")
    expect run_command(once) == CommandResult {
      exit_code: 1,
      stdout: "recorded 10 glyphs to compare later saves with\n",
      stderr: "{old_format(2)}\n",
    }

    save(widened(["n"], example_font()))
    expect run_command(once).exit_code == 1
    expect sheet("latin") == [("no", ["n: width changed"]), ("PROBLEMS", [old_format(2)])]

    set_format("<integer>3</integer>")
    expect run_command(once) == unchanged
  })
}

// What metainfo.plist may have for its version, and the old format that is then reported.
table Format | value: Str               | reported: Int? {
  first      | "<integer>1</integer>"   | 1
  second     | "<integer> 2 </integer>" | 2
  real       | "<real>2.0</real>"       | 2
  third      | "<integer>3</integer>"   | none
  later      | "<integer>12</integer>"  | none
  zero       | "<integer>0</integer>"   | none
  text       | "<string>two</string>"   | none
  cut_short  | "<integer>2</integ"      | none
  missing    | ""                       | none
}

fn save_format(format: Format) {
  set_format(format.value)
  if format is :missing { remove_file("f.ufo/metainfo.plist") }
}

test "just the old formats are problems, and no format changes a proof or delays it" (
  saves: [(Format, Bool); 4],  // each with whether x is widened too
) with scenarios {
  with_watcher(watching => {
    var edited = sample_font(), made = 0, complaints = "", last: Int? = none
    for (format, is_edited) in saves {
      save_format(format)
      if is_edited { edited = widened(["x"], edited) }
      save_file(edited, "glyphs/x.glif")
      wait(1s)

      var expected: List<Section> = [("fox", ["x: width changed"])]
      if format.reported is some(version) {
        expected.push(("PROBLEMS", [old_format(version)]))
        if last != version { complaints.add("{old_format(version)}\n") }
      }

      last = format.reported
      if is_edited { made += 1 }
      expect latin_sheets().size == made and watching.stderr() == complaints
      if is_edited { expect sheet("latin", made) == expected }
    }
  })
}

test "with --once, just the old formats make the exit code 1" with scenarios {
  format = each(Format.all)
  with_baseline(() => {
    save_format(format)
    expect run_command(once)
      == if format.reported is some(version) {
        CommandResult { ..unchanged, exit_code: 1, stderr: "{old_format(version)}\n" }
      } else {
        unchanged
      }
  })
}
