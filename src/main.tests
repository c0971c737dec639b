// These tests run the real main on a simulated machine. The scripts in test/ use a real one.
import server/scenarios { CommandResult, read_file, run_command, write_file }
import ./fixtures { built, drawn, sample_font, ufo_files }
import ./font { Font }

const once = "f.ufo --words words.txt --out proofs"

fn with_font(scene: fn()) {
  scenarios.run(main, autostart: false, () => {
    write_file("words.txt", "toe fat coe cód\nдом το\nfox\n")
    save(sample_font())
    scene()
  })
}

// Runs the scene after a first run has recorded the font.
fn with_baseline(scene: fn()) {
  with_font(() => {
    expect run_command(once)
      == CommandResult { stdout: "recorded 22 glyphs to compare later saves with\n" }
    scene()
  })
}

fn save(saved: Font, is_ornate: Bool = false) {
  for (file, text) in ufo_files(saved, is_ornate) { write_file("f.ufo/{file}", text) }
}

fn widened(names: [Str]) -> Font {
  var edited = sample_font()
  for name in names { edited.glyphs[name].width += 10_000 }
  edited
}

fn proof_has(file: Str, text: Str) -> Bool { scenarios.holds(read_file("proofs/{file}"), text) }

const unchanged = CommandResult { stdout: "no real changes\n" }

test "an edit gets a sheet for each script, once" with scenarios {
  with_baseline(() => {
    save(widened(["o"]))
    expect run_command(once).stdout == """
      proofs/0001/cyrillic.html: 1 word for 1 consequence, and 0 with no sample word
      proofs/0001/greek.html: 1 word for 1 consequence, and 1 with no sample word
      proofs/0001/latin.html: 2 words for 4 consequences, and 0 with no sample word

      """
    expect proof_has("0001/cyrillic.txt", "дом\n  o-cy (о): borrows o (width changed)\n")
    expect proof_has("0001/cyrillic.html", "<h2>дом</h2><svg")
    expect run_command(once) == unchanged
  })
}

test "the same shapes from another editor make no proof" with scenarios {
  with_baseline(() => {
    save(sample_font(), is_ornate: true)
    expect run_command(once) == unchanged
  })
}

test "problems are reported, and unrelated glyphs get their proof" with scenarios {
  with_baseline(() => {
    var edited = widened(["x"])
    edited.glyphs["f"] = built("f", "f")
    edited.glyphs.swap_remove("acute")
    save(edited)
    write_file("f.ufo/glyphs/a.glif", "")

    result = run_command(once)
    expect result.exit_code == 1 and result.stderr.lines().size == 5
    for problem in [
      "can't read glyphs/a.glif",
      "missing part: eacute borrows acute",
      "circular borrowing: f borrows itself",
    ] {
      expect result.stderr.contains(problem) and proof_has("0001/latin.txt", problem)
    }

    expect proof_has(
      "0001/latin.txt",
      "fox\n  f: outline changed, parts changed\n  x: width changed\n",
    )
    expect proof_has("0001/common.txt", "NO SAMPLE WORD\n  acute: removed\n")
  })
}

test "an edit that a damaged file hid is found once it's mended" with scenarios {
  with_baseline(() => {
    save(widened(["x"]))
    write_file("f.ufo/glyphs/x.glif", "<glyph")
    expect run_command(once).stdout == unchanged.stdout
    save(widened(["x"]))
    expect run_command(once).exit_code == 0 and proof_has("0001/latin.txt", "x: width changed")
  })
}

table Mistake | arguments: Str                                | message: Str {
  no_font     | "g.ufo --words words.txt --out proofs"        | "no such file"
  no_list     | "f.ufo --words none.txt --out proofs"         | "no such file"
  no_words    | "f.ufo --out proofs"                          | "--words"
  not_a_font  | "f.ufo/glyphs --words words.txt --out proofs" | "contents.plist"
  out_in_font | "f.ufo --words words.txt --out f.ufo/proofs"  | "inside the font"
}

test "a mistake in the command line exits with 2" with scenarios {
  mistake = each(Mistake.all)
  with_font(() => {
    result = run_command(mistake.arguments)
    expect result.exit_code == 2 and result.stderr.contains(mistake.message)
  })
}
