// Which saves make a proof, and which don't.
import server/scenarios { remove_file, run_command, wait }
import ../fixtures { sample_font }
import ../font { Pair }
import ./machine {
  once, proof_has, proofs_made, sample_words, save, sheet, unchanged, widened, with_baseline,
  with_proof, with_watcher,
}

test "an edit gets a sheet for each script, once" with scenarios {
  with_baseline(() => {
    save(widened(["o"]))
    expect run_command(once).stdout == """
      proofs/0001/cyrillic.html: 1 word for 1 consequence, and 0 with no sample word
      proofs/0001/greek.html: 1 word for 1 consequence, and 1 with no sample word
      proofs/0001/latin.html: 2 words for 4 consequences, and 0 with no sample word

      """
    expect proof_has("0001/cyrillic.txt", "дом\n  o-cy (о): borrows o (width changed)\n")
    expect proof_has("0001/cyrillic.html", "<h2>дом</h2><svg")
    expect run_command(once) == unchanged
  })
}

test "each save with a real change gets a proof within a second" with scenarios {
  with_watcher(watching => {
    for (edited, expected) in [(widened(["x"]), 1), (widened(["x"]), 1), (widened(["x", "a"]), 2)] {
      save(edited)
      wait(1s)
      expect proofs_made(watching) == expected
    }

    expect proof_has("0002/latin.txt", "a: width") and not proof_has("0002/latin.txt", "x: width")
  })
}

test "the same shapes from another editor make no proof" with scenarios {
  with_baseline(() => {
    save(sample_font(), is_ornate: true)
    expect run_command(once) == unchanged
  })
}

test "the least change in how a part is placed makes a proof" with scenarios {
  var edited = sample_font()
  edit part = edited.glyphs["oacute"].parts[0]
  match each(0..6) {
    0 => part.x_scale += 1
    1 => part.xy_scale += 1
    2 => part.yx_scale += 1
    3 => part.y_scale += 1
    4 => part.x += 1
    else => part.y += 1
  }

  with_baseline(() => {
    save(edited)
    expect run_command(once).exit_code == 0
    expect proof_has("0001/latin.txt", "cód\n  oacute (ó): parts changed\n")
  })
}

test "an editor that writes out pairs of zero makes no proof" with scenarios {
  with_baseline(() => {
    var padded = sample_font()
    padded.kerning[Pair { first: "T", second: "a" }] = 0
    save(padded)
    expect run_command(once) == unchanged
  })
}

test "a pair of zero that overrides no kerning makes no proof, even for a glyph in a group"
    with scenarios {
  with_baseline(() => {
    var padded = sample_font()
    padded.kerning[Pair { first: "f", second: "o" }] = 0
    save(padded)
    expect run_command(once) == unchanged
  })
}

test "a pair of zero isn't said to have changed when its glyph joins a group" with scenarios {
  var recorded = sample_font()
  recorded.kerning[Pair { first: "T", second: "q" }] = 0
  var edited = copy recorded
  edited.groups["public.kern2.round"].push("q")
  with_proof(recorded, edited, sample_words, once, () => {
    expect sheet("latin") == [("NO SAMPLE WORD", ["q: joined public.kern2.round"])]
  })
}

test "removing all the kerning is a real change, once it has lasted" with scenarios {
  with_watcher(watching => {
    remove_file("f.ufo/kerning.plist")
    wait(5s)
    expect proofs_made(watching) == 1 and proof_has("0001/latin.txt", "from -80 to none")
  })
}
