// These tests run the real main on a simulated machine. The scripts in test/ use a real one.
import file_details
import server/scenarios {
  CommandResult, HostProcess, read_file, remove_file, run_command, start_command, wait, write_file,
}
import unicode
import ./fixtures {
  Section, anchor, between, built, drawn, example_font, sample_font, sections_of_page,
  sections_of_text, ufo_files,
}
import ./font { Font, Pair }
import ./glyph { Glyph }

const watch = "f.ufo --words words.txt --out proofs"
const once = "{watch} --once"
const sample_words = "toe fat coe cód\nдом το\nfox\n"

fn with_font(scene: fn()) {
  scenarios.run(main, autostart: false, () => {
    write_file("words.txt", sample_words)
    save(sample_font())
    scene()
  })
}

// Runs the scene after a first run has recorded the font.
fn with_baseline(scene: fn()) {
  with_font(() => {
    expect run_command(once)
      == CommandResult { stdout: "recorded 22 glyphs to compare later saves with\n" }
    scene()
  })
}

fn save(saved: Font, is_ornate: Bool = false) {
  for (file, text) in ufo_files(saved, is_ornate) { write_file("f.ufo/{file}", text) }
}

fn widened(names: [Str], take edited: Font = sample_font()) -> Font {
  for name in names { edited.glyphs[name].width += 10_000 }
  edited
}

fn proof_has(file: Str, text: Str) -> Bool { scenarios.holds(read_file("proofs/{file}"), text) }

const unchanged = CommandResult { stdout: "no real changes\n" }

test "an edit gets a sheet for each script, once" with scenarios {
  with_baseline(() => {
    save(widened(["o"]))
    expect run_command(once).stdout == """
      proofs/0001/cyrillic.html: 1 word for 1 consequence, and 0 with no sample word
      proofs/0001/greek.html: 1 word for 1 consequence, and 1 with no sample word
      proofs/0001/latin.html: 2 words for 4 consequences, and 0 with no sample word

      """
    expect proof_has("0001/cyrillic.txt", "дом\n  o-cy (о): borrows o (width changed)\n")
    expect proof_has("0001/cyrillic.html", "<h2>дом</h2><svg")
    expect run_command(once) == unchanged
  })
}

test "the same shapes from another editor make no proof" with scenarios {
  with_baseline(() => {
    save(sample_font(), is_ornate: true)
    expect run_command(once) == unchanged
  })
}

test "an editor that writes out pairs of zero makes no proof" with scenarios {
  with_baseline(() => {
    var padded = sample_font()
    padded.kerning[Pair { first: "T", second: "a" }] = 0
    save(padded)
    expect run_command(once) == unchanged
  })
}

test "a pair of zero that overrides no kerning makes no proof, even for a glyph in a group"
    with scenarios {
  with_baseline(() => {
    var padded = sample_font()
    padded.kerning[Pair { first: "f", second: "o" }] = 0
    save(padded)
    expect run_command(once) == unchanged
  })
}

test "a pair of zero isn't said to have changed when its glyph joins a group" with scenarios {
  var recorded = sample_font()
  recorded.kerning[Pair { first: "T", second: "q" }] = 0
  var edited = copy recorded
  edited.groups["public.kern2.round"].push("q")
  with_proof(recorded, edited, sample_words, once, () => {
    expect sheet("latin") == [("NO SAMPLE WORD", ["q: joined public.kern2.round"])]
  })
}

test "the least change in how a part is placed makes a proof" with scenarios {
  var edited = sample_font()
  edit part = edited.glyphs["oacute"].parts[0]
  match each(0..6) {
    0 => part.x_scale += 1
    1 => part.xy_scale += 1
    2 => part.yx_scale += 1
    3 => part.y_scale += 1
    4 => part.x += 1
    else => part.y += 1
  }

  with_baseline(() => {
    save(edited)
    expect run_command(once).exit_code == 0
    expect proof_has("0001/latin.txt", "cód\n  oacute (ó): parts changed\n")
  })
}

test "problems are reported, and unrelated glyphs get their proof" with scenarios {
  with_baseline(() => {
    var edited = widened(["x"])
    edited.glyphs["f"] = built("f", "f")
    edited.glyphs.swap_remove("acute")
    save(edited)
    write_file("f.ufo/glyphs/a.glif", "")

    result = run_command(once)
    expect result.exit_code == 1 and result.stderr.lines().size == 5
    for problem in [
      "can't read glyphs/a.glif",
      "missing part: eacute borrows acute",
      "circular borrowing: f borrows itself",
    ] {
      expect result.stderr.contains(problem) and proof_has("0001/latin.txt", problem)
    }

    expect proof_has(
      "0001/latin.txt",
      "fox\n  f: outline changed, parts changed\n  x: width changed\n",
    )
    expect proof_has("0001/common.txt", "NO SAMPLE WORD\n  acute: removed\n")
  })
}

test "both sheets have all of a word's reasons, all the listed glyphs and all the problems"
    with scenarios {
  with_baseline(() => {
    var edited = widened(["a", "d", "f", "q", "t"])
    edited.glyphs["n"] = built("n", "arch stem")
    save(edited)
    write_file("f.ufo/glyphs/x.glif", "<plist/>")
    write_file("words.txt", "fat d")
    expect run_command(once).exit_code == 1

    expected: List<Section> = [
      ("fat", ["a: width changed", "f: width changed", "t: width changed"]),
      ("d", ["d: width changed"]),
      ("NO SAMPLE WORD", ["n: outline changed, parts changed", "q: width changed"]),
      (
        "PROBLEMS",
        [
          "can't read glyphs/x.glif: it isn't a glyph",
          "missing part: n borrows arch, which isn't in the font",
          "missing part: n borrows stem, which isn't in the font",
        ],
      ),
    ]
    expect sheet("latin") == expected
  })
}

test "every damaged file is reported, in a way that can't take over the terminal" with scenarios {
  with_baseline(() => {
    var edited = sample_font()
    edited.glyphs["n"] = built("n", "&#27;[2J&#10;")
    save(edited)
    for name in ["a", "d"] { write_file("f.ufo/glyphs/{name}.glif", "<plist/>") }

    complaints = run_command(once).stderr
    expect complaints.lines().size == 3 and not complaints.contains("\u{1b}")
    expect complaints.contains("glyphs/a.glif") and complaints.contains("glyphs/d.glif")
  })
}

test "the only word for a glyph is found at the end of the last list" with scenarios {
  with_baseline(() => {
    write_file("more.txt", "fat\n".repeat(2000) + "qed")
    save(widened(["q"]))
    expect run_command("{once} --words more.txt").exit_code == 0
    expect proof_has("0001/latin.txt", "qed\n  q: width changed")
  })
}

test "a pair that was removed is shown by a word that it used to kern" with scenarios {
  with_baseline(() => {
    write_file("words.txt", "oT To")
    save(Font { ..sample_font(), kerning: Map() })
    expect run_command(once).exit_code == 0
    sections = sheet("latin")
    expect sections[0].0 == "To"
    expect sections[0].1.has("pair T public.kern2.round: kerning changed from -80 to none")
  })
}

test "a pair's new amount isn't shown by a word that an exception has just taken from it"
    with scenarios {
  with_baseline(() => {
    write_file("words.txt", "Toec Te")
    var edited = sample_font()
    edited.kerning[Pair { first: "T", second: "public.kern2.round" }] = -40_000
    edited.kerning[Pair { first: "T", second: "o" }] = -80_000
    save(edited)
    expect run_command(once).exit_code == 0
    expect proof_has(
      "0001/latin.txt",
      "Te\n  pair T public.kern2.round: kerning changed from -80 to -40\n",
    )
  })
}

test "a glyph that leaves its group needs a word where its kerning has changed" with scenarios {
  var edited = sample_font()
  edited.groups["public.kern2.round"] = ["e", "o"]
  (left, kerning) = ("c: left public.kern2.round", "kerning before c: changed with its group")
  words = each("con Tc", "con")
  with_proof(sample_font(), edited, words, once, () => {
    if words == "con Tc" {
      expect sheet("latin") == [("Tc", [left, kerning])]
    } else {
      expect sheet("latin") == [("con", [left]), ("NO SAMPLE WORD", [kerning])]
    }
  })
}

test "renaming a group changes no glyph's kerning" with scenarios {
  renamed = Font {
    ..sample_font(),
    groups: Map.of_pairs([("public.kern2.o", ["c", "e", "o"])]),
    kerning: Map.of_pairs([(Pair { first: "T", second: "public.kern2.o" }, -80_000)]),
  }

  with_proof(sample_font(), renamed, "con Tc", once, () => {
    expect sheet("latin") == [
      (
        "Tc",
        [
          "c: joined public.kern2.o",
          "T: kerned by the changed pair T public.kern2.o",
          "pair T public.kern2.o: kerning changed from none to -80",
          "pair T public.kern2.round: kerning changed from -80 to none",
        ],
      ),
      ("con", ["o: joined public.kern2.o"]),
      ("NO SAMPLE WORD", ["e: joined public.kern2.o"]),
    ]
  })
}

test "a small capital has to appear itself for its width, but not for its outline" with scenarios {
  var recorded = sample_font()
  recorded.glyphs["aacute"] = built("á", "a acute")
  recorded.glyphs["a.sc"] = drawn("")
  recorded.glyphs["aacute.sc"] = built("", "a.sc acute")
  var wider = copy recorded, redrawn = copy recorded
  wider.glyphs["a.sc"].width += 10_000
  redrawn.glyphs["a.sc"] = drawn("", 410)

  accented: Section = ("/aacute.sc", ["aacute.sc: borrows a.sc (width changed)"])
  match each(0..3) {
    0 => with_proof(recorded, wider, "/aacute.sc /a.sc", once, () => {
      expect sheet("latin") == [accented, ("/a.sc", ["a.sc: width changed"])]
    })
    1 => with_proof(recorded, wider, "/aacute.sc", once, () => {
      expect sheet("latin") == [accented, ("NO SAMPLE WORD", ["a.sc: width changed"])]
    })
    else => with_proof(recorded, redrawn, "/aacute.sc /a.sc", once, () => {
      expect sheet("latin")
        == [("/aacute.sc", ["a.sc: outline changed", "aacute.sc: borrows a.sc (outline changed)"])]
    })
  }
}

test "an edit that a damaged file hid is found once it's mended" with scenarios {
  with_baseline(() => {
    save(widened(["x"]))
    write_file("f.ufo/glyphs/x.glif", "<glyph")
    expect run_command(once).stdout == unchanged.stdout
    save(widened(["x"]))
    expect run_command(once).exit_code == 0 and proof_has("0001/latin.txt", "x: width changed")
  })
}

table Mistake | arguments: Str                                | message: Str {
  no_font     | "g.ufo --words words.txt --out proofs"        | "no such file"
  no_list     | "f.ufo --words none.txt --out proofs"         | "no such file"
  no_words    | "f.ufo --out proofs"                          | "--words"
  not_a_font  | "f.ufo/glyphs --words words.txt --out proofs" | "contents.plist"
  out_in_font | "f.ufo --words words.txt --out f.ufo/proofs"  | "inside the font"
}

test "a mistake in the command line exits with 2" with scenarios {
  mistake = each(Mistake.all)
  with_font(() => {
    result = run_command("{mistake.arguments} --once")
    expect result.exit_code == 2 and result.stderr.contains(mistake.message)
  })
}

// Every file on the machine that the program hasn't named as its own.
fn designers_files() -> Map<Text, List<u8>> {
  var files = scenarios.main_host().edit_disk(disk => copy disk.files)
  files.retain((path, _) => not (path.contains("0001/") or path.ends_with(".baseline")))
  files
}

test "the font and the lists are left alone, even in the folder of proofs" with scenarios {
  command = "f.ufo --words words.txt --words lists --once --out {each("proofs", ".", "lists")}"
  with_font(() => {
    write_file("lists/latin.txt", "ox")
    expect run_command(command).exit_code == 0
    save(widened(["x"]))
    saved = designers_files()
    expect run_command(command).stdout.contains("0001/latin.html")
    expect designers_files() == saved and saved.size > sample_font().glyphs.size
  })
}

test "a font or a list isn't thrown away as an unfinished proof" with scenarios {
  inputs = each(".draft-2/f.ufo --words words.txt", "f.ufo --words .draft-2/words.txt")
  with_font(() => {
    for (file, text) in ufo_files(sample_font()) { write_file(".draft-2/f.ufo/{file}", text) }
    write_file(".draft-2/words.txt", "ox")
    saved = designers_files()
    result = run_command("{inputs} --out . --once")
    expect designers_files() == saved
    expect result.exit_code == 2 and result.stderr.contains("unfinished proof")
  })
}

fn with_watcher(scene: fn(HostProcess)) {
  with_baseline(() => {
    watching = start_command(watch)
    wait(1s)
    scene(watching)
    watching.signal(:term)
  })
}

fn proofs_made(watching: HostProcess) -> Int { watching.stdout().count("latin.html") }

test "each save with a real change gets a proof within a second" with scenarios {
  with_watcher(watching => {
    for (edited, expected) in [(widened(["x"]), 1), (widened(["x"]), 1), (widened(["x", "a"]), 2)] {
      save(edited)
      wait(1s)
      expect proofs_made(watching) == expected
    }

    expect proof_has("0002/latin.txt", "a: width") and not proof_has("0002/latin.txt", "x: width")
  })
}

test "a save that stalls at any file makes no proof and no complaint" with scenarios {
  files = ufo_files(sample_font(), is_ornate: true).reversed()
  stalled = each(0, 1, 2, 3, 10, files.size - 1)
  with_watcher(watching => {
    for (file, _) in ufo_files(sample_font()) { remove_file("f.ufo/{file}") }
    for at, (file, text) in files.last_items(files.size - 2) + files.first_items(2) {
      if at == stalled or at == files.size - 2 { wait(2s) }
      write_file("f.ufo/{file}", text)
    }

    wait(10s)
    expect proofs_made(watching) == 0 and watching.stderr() == ""
  })
}

test "a save with any one file unwritten gets ten times --settle to go on" with scenarios {
  (file, is_cut_short) = each(
    ("glyphs/a.glif", true),
    ("glyphs/contents.plist", false),
    ("groups.plist", false),
    ("kerning.plist", false),
  )
  with_baseline(() => {
    watching = start_command("{watch} --settle 1s")
    wait(2s)
    save(widened(["a", "x"]))
    if is_cut_short { write_file("f.ufo/{file}", "<gly") } else { remove_file("f.ufo/{file}") }
    wait(10s)
    expect proofs_made(watching) == 0 and watching.stderr() == ""

    save_file(widened(["a", "x"]), file)
    wait(2s)
    expect proofs_made(watching) == 1
    expect proof_has("0001/latin.txt", "for 2 consequences, and 0 with no sample word")
    watching.signal(:term)
  })
}

type Write =
  | in_place  // This leaves the folder's own time as it was.
  | remotely  // Another machine writes on a shared disk, and inotify doesn't report it.
  | replacing

fn write_in_font(file: Str, text: Str, how: Write) {
  path = "f.ufo/{file}"
  match how {
    :in_place => write_file(path, text)
    :remotely => {
      // The blank line changes the file's size, since the fake disk's time for it doesn't change.
      scenarios.main_host().edit_disk((edit disk) => disk.files[path] = "{text}\n".bytes)
    }
    :replacing => {
      remove_file(path)
      write_file(path, text)
    }
  }
}

// Saves just one of the font's files.
fn save_file(saved: Font, wanted: Str, how: Write = :in_place) {
  for (file, text) in ufo_files(saved) {
    if file == wanted { write_in_font(file, text, how) }
  }
}

// Makes every attempt to use inotify fail, so that only the listings can show a write.
fn exhaust_watches() {
  scenarios.main_host().edit_disk((edit disk) => disk.max_watches = 0)
}

test "a write that inotify doesn't report is found within two seconds, and settles" with scenarios {
  var edited = widened(["x"])
  edited.kerning[Pair { first: "T", second: "a" }] = -5000
  (file, reason) = each(("glyphs/x.glif", "x: width changed"), ("kerning.plist", "pair T a"))
  with_baseline(() => {
    exhaust_watches()
    watching = start_command(watch)
    wait(1s)
    save_file(edited, file)
    wait(2.5s)
    expect proofs_made(watching) == 1 and proof_has("0001/latin.txt", reason)
    watching.signal(:term)
  })
}

test "a write that inotify doesn't report is found in any file that the font links to"
    with scenarios {
  var edited = widened(["x"])
  edited.glyphs["z"] = drawn("z")
  edited.groups["public.kern2.round"].push("q")
  edited.kerning[Pair { first: "T", second: "a" }] = -5000
  (file, reason) = each(
    ("glyphs/x.glif", "x: width changed"),
    ("glyphs/contents.plist", "z: added"),
    ("groups.plist", "q: joined"),
    ("kerning.plist", "pair T a"),
  )
  target = each("real", "relay")
  with_baseline(() => {
    exhaust_watches()
    save_file(edited, "glyphs/z.glif")
    write_file("f.ufo/shared/real", read_file("f.ufo/{file}") else "")
    remove_file("f.ufo/{file}")
    link("shared/relay", to: "real")
    link(file, to: "{"../".repeat(file.count("/"))}shared/{target}")

    // Links that can't be followed don't get in the way.
    link("glyphs/.#x.glif", to: "nowhere")
    link("glyphs/outside", to: "../../words.txt")

    watching = start_command(watch)
    wait(1s)
    for (name, text) in ufo_files(edited) {
      if name == file { write_file("f.ufo/shared/real", text) }
    }

    wait(2.5s)
    expect proofs_made(watching) == 1 and proof_has("0001/latin.txt", reason)
    expect watching.stderr() == ""
    watching.signal(:term)
  })
}

fn link(file: Str, to: Str) {
  scenarios.main_host().edit_disk((edit disk) => {
    with Fs, Disk, FileInfo, FileControl = edit disk {
      file_details.make_symlink(system.any_path(to), system.any_path("f.ufo/{file}"))
    }
  })
}

test "a save that's made while the font is being read isn't mixed with the one before"
    with scenarios {
  has_inotify = each(true, false)
  with_baseline(() => {
    if not has_inotify { exhaust_watches() }

    // The listings may not look in this folder, so stalling x there holds up only the reading.
    write_file("f.ufo/glyphs/slow/x.glif", read_file("f.ufo/glyphs/x.glif") else "")
    scenarios.main_host().run_function(() => file_details.chmod("f.ufo/glyphs/slow", 0o100))
    contents = read_file("f.ufo/glyphs/contents.plist") else ""
    write_file("f.ufo/glyphs/contents.plist", contents.replace(">x.glif", ">slow/x.glif"))
    watching = start_command(watch)
    wait(1s)

    // It reads a and f as the first save left them, and then waits for x until the second is over.
    scenarios.set_disk_fault(:stalled("f.ufo/glyphs/slow/x.glif"))
    save_file(widened(["f"]), "glyphs/f.glif")
    wait(5s)
    expect proofs_made(watching) == 0
    second = widened(["f", "a", "д"])
    for file in ["glyphs/a.glif", "glyphs/д.glif"] { save_file(second, file) }
    scenarios.set_disk_fault(:ok)

    wait(5s)
    expect proofs_made(watching) == 1
    expect proof_has("0001/latin.txt", "a: width") and proof_has("0001/cyrillic.txt", "д: width")
    watching.signal(:term)
  })
}

test "a run that starts during a save waits for its end, with or without inotify" with scenarios {
  has_inotify = each(true, false)
  pause = each(50ms, 200ms, 280ms)  // between files, and always less than --settle
  names: List<Str> = ["a", "d", "f", "n", "q", "t", "x"]
  with_baseline(() => {
    if not has_inotify { exhaust_watches() }
    running = start_command(once)
    for name in names {
      wait(pause)
      save_file(widened(names), "glyphs/{name}.glif")
    }

    expect running.wait_for_exit(2s) == 0
    expect names.all(name => proof_has("0001/latin.txt", "  {name}: width changed"))
  })
}

test "a write on this machine doesn't cut another machine's save in two" with scenarios {
  names: List<Str> = ["a", "d", "f", "n"]
  file = each(".directory", "lib.plist")
  with_watcher(watching => {
    write_file("f.ufo/{file}", "")
    for name in names {
      wait(200ms)
      save_file(widened(names), "glyphs/{name}.glif", :remotely)
    }

    wait(5s)
    expect proofs_made(watching) == 1
    expect names.all(name => proof_has("0001/latin.txt", "  {name}: width changed"))
  })
}

type Lull = Int where 0 <= it <= 280  // in milliseconds, and always less than --settle

test "a save gets one proof, whichever of its writes inotify reports" (
  start: Lull,
  writes: [(Bool, Lull); 7],
) with scenarios {
  names: List<Str> = ["a", "d", "f", "n", "q", "t", "x"]
  edited = widened(names)
  with_watcher(watching => {
    wait(Duration.from_ms(start) * 8)  // anywhere between two looks
    for at, (is_reported, lull) in writes {
      save_file(edited, "glyphs/{names[at]}.glif", if is_reported { :in_place } else { :remotely })
      wait(Duration.from_ms(lull))
    }

    wait(3s)
    expect proofs_made(watching) == 1
    expect names.all(name => proof_has("0001/latin.txt", "  {name}: width changed"))
  })
}

test "a lasting problem is reported once, and doesn't delay later proofs" with scenarios {
  with_watcher(watching => {
    write_file("f.ufo/glyphs/a.glif", "")
    wait(5s)
    save(widened(["x"]))
    write_file("f.ufo/glyphs/a.glif", "")
    wait(1s)
    expect proofs_made(watching) == 1 and watching.stderr().lines().size == 1
  })
}

test "the watcher outlasts a font that's unreadable for a long time" with scenarios {
  with_watcher(watching => {
    remove_file("f.ufo/glyphs/contents.plist")
    wait(1m)
    expect watching.stderr() == "can't read glyphs/contents.plist: it's missing\n"
    save(widened(["x"]))
    wait(1s)
    expect proofs_made(watching) == 1
  })
}

test "removing all the kerning is a real change, once it has lasted" with scenarios {
  with_watcher(watching => {
    remove_file("f.ufo/kerning.plist")
    wait(5s)
    expect proofs_made(watching) == 1 and proof_has("0001/latin.txt", "from -80 to none")
  })
}

test "words that are added while it runs are used" with scenarios {
  with_watcher(_ => {
    write_file("words.txt", "qed")
    save(widened(["q"]))
    wait(1s)
    expect proof_has("0001/latin.txt", "qed\n  q: width changed")
  })
}

test "a word list that can't be read is printed when it breaks, and is on each sheet"
    with scenarios {
  complaint = "can't read words.txt: it isn't UTF-8 text\n"
  with_watcher(watching => {
    write_file("words.txt", [0xff])
    for edited in [widened(["x"]), widened(["x"]), widened(["a"])] {
      save(edited)
      wait(1s)
    }

    expect watching.stderr() == complaint
    expect proof_has("0001/latin.txt", complaint) and proof_has("0002/latin.txt", complaint)

    write_file("words.txt", "fat")
    save(widened(["f"]))
    wait(1s)
    expect proof_has("0003/latin.txt", "f: width") and not proof_has("0003/latin.txt", "PROBLEMS")

    write_file("words.txt", [0xff])
    save(widened(["t"]))
    wait(1s)
    expect watching.stderr() == complaint.repeat(2)
  })
}

test "with --once, a word list that can't be read makes the exit code 1" with scenarios {
  with_baseline(() => {
    write_file("words.txt", [0xff])
    save(widened(["x"]))
    expect run_command(once).exit_code == 1 and proof_has("0001/latin.txt", "x: width")
  })
}

test "a second run can't use the same folder of proofs" with scenarios {
  with_watcher(_ => {
    result = run_command(once)
    expect result.exit_code == 2 and result.stderr.contains("another letterproof")
  })
}

test "whatever fails in a run, the edit ends up in exactly one whole proof" with scenarios {
  with_baseline(() => {
    save(widened(["x"]))
    simulate(() => { _ = run_command(once) })

    expect run_command(once).exit_code == 0
    expect proof_has("0001/latin.txt", "x: width changed")
    expect proof_has("0001/latin.html", "x: width changed")
    expect read_file("proofs/0002/latin.txt") is none
    expect run_command(once) == unchanged
  })
}

test "a proof that's finished after a kill is announced, once" with scenarios {
  with_baseline(() => {
    save(widened(["x"]))
    expect run_command(once).exit_code == 0

    // This is what's left by a kill after the baseline is saved.
    scenarios.main_host().run_function(() => io.rename("proofs/0001", "proofs/.draft-1"))

    expect run_command(once) == CommandResult {
      stdout: "finished proofs/0001, which an earlier run left\n{unchanged.stdout}",
    }

    expect proof_has("0001/latin.txt", "x: width changed")
    expect run_command(once) == unchanged
  })
}

test "wherever a run is cut short, the run that gives the proof its name says so first"
    with scenarios {
  steps = each(0..30)
  has_later_edit = each(false, true)
  with_baseline(() => {
    save(widened(["x"]))
    scenarios.main_host().edit_disk((edit disk) => disk.failing_changes = [steps])
    _ = run_command(once)
    scenarios.main_host().edit_disk((edit disk) => disk.failing_changes = [])
    was_named = read_file("proofs/0001/latin.txt") is not none

    if has_later_edit { save(widened(["x", "a"])) }
    printed = run_command(once).stdout
    expect proof_has("0001/latin.txt", "x: width changed")
    expect printed.lines()[0].contains("proofs/0001") != was_named
    expect printed.contains("latin.html") or not has_later_edit
    expect run_command(once) == unchanged
  })
}

test "two runs at once make one proof of an edit" with scenarios {
  with_baseline(() => {
    save(widened(["x"]))
    scenarios.check_concurrent(once, once, busy: ["another letterproof"])
  })
}

type Letter = a | f | x
type Event = widen(Letter) | rewrite | kill | start | pause(ms: Pause)
type Pause = Int where 0 <= it <= 500  // A proof is begun 300 ms after a save.

test "however saves and kills fall, each change is in a proof, and no proof changes" (
  events: List<Event>,
) with scenarios {
  with_baseline(() => {
    var edited = sample_font(), watching: HostProcess? = start_command(watch)
    var owed = Map<Letter, Size>()  // how many proofs there were at each letter's latest edit
    var seen = List<Text>()
    for event in events.first_items(10) {
      match event {
        :widen(letter) => {
          edited.glyphs[letter.name].width += 1000
          save_file(edited, "glyphs/{letter.name}.glif")
          owed[letter] = latin_sheets().size
        }
        :rewrite => save(edited)
        :kill => if watching.take() is some(running) { kill(running) }
        :start => if watching is none { watching = start_command(watch) }
        :pause(ms) => wait(Duration.from_ms(ms))
      }

      expect latin_sheets().starts_with(seen)
      seen = latin_sheets()
    }

    if watching is some(running) { kill(running) }
    expect run_command(once).exit_code == 0
    sheets = latin_sheets()
    expect sheets.starts_with(seen)
    for letter in Letter.all {
      reason = "  {letter.name}: width changed"
      expect sheets.count(sheet => sheet.contains(reason))
        <= events.count(event => event == :widen(letter))
      if owed.get(letter) is some(earlier) {
        expect sheets[earlier..].any(sheet => sheet.contains(reason))
      }
    }
  })
}

fn kill(running: HostProcess) {
  running.signal(:kill)
  expect running.wait_for_exit(1s) is not none
}

// Returns the Latin text of each proof in turn.
fn latin_sheets() -> List<Text> {
  var sheets = List<Text>()
  loop {
    sheets.push(sheet_text("latin", sheets.size + 1) else return sheets)
  }
}

const filled = "{once} --fill"

// Records a font, edits it, and runs the scene after the proof. `problems` are what that run has to
// report. The first run may report the same, if the font had them already.
fn with_proof(
  before: Font,
  after: Font,
  words: Str,
  command: Str,
  problems: Str = "",
  scene: fn(),
) {
  scenarios.run(main, autostart: false, () => {
    write_file("words.txt", words)
    save(before)
    first = run_command(command)
    save(after)
    second = run_command(command)

    exit_code = if problems == "" { 0 } else { 1 }
    expect second.exit_code == exit_code and second.stderr == problems
    expect (first.exit_code == 0 and first.stderr == "")
      or (first.exit_code == exit_code and first.stderr == problems)
    scene()
  })
}

// Reads a text sheet if there is one, and expects its page to say the same.
fn sheet_text(script: Str, number: Int) -> Text? {
  file = "proofs/{number.zero_pad(4)}/{script}"
  text = try read_file("{file}.txt")
  expect sections_of_page(read_file("{file}.html") else "") == sections_of_text(text)
  text
}

fn sheet(script: Str, number: Int = 1) -> List<Section> {
  sections_of_text(sheet_text(script, number) else panic("the sheet is missing"))
}

test "with --fill a form shows a capital, and the option itself makes no proof" with scenarios {
  command = each(filled, once)
  with_proof(example_font(), widened(["T"], example_font()), "no ton", command, () => {
    heading = if command == filled { "Ton (from ton)" } else { "NO SAMPLE WORD" }
    expect sheet("latin") == [(copy heading, ["T: width changed"])]
    expect run_command(once) == unchanged and run_command(filled) == unchanged
  })
}

test "a form counts for all that it shows, but isn't used if written words show it all"
    with scenarios {
  words = each("con ton", "con ton Tc")
  with_proof(example_font(), widened(["T", "n"], example_font()), words, filled, () => {
    expect sheet("latin")
      == if words == "con ton" {
        [("Ton (from ton)", ["T: width changed", "n: width changed"])]
      } else {
        [("con", ["n: width changed"]), ("Tc", ["T: width changed"])]
      }
  })
}

test "title case wins a tie, and all capitals win if they show more" with scenarios {
  recorded = example_font("A E R S a e r t germandbls=ß")
  (names, form) = each(("S", "Straße"), ("E S", "STRASSE"))
  with_proof(recorded, widened(names.words().list(), recorded), "straße", filled, () => {
    reasons = names.words().map(name => "{name}: width changed")
    expect sheet("latin") == [("{form} (from straße)", reasons)]
  })
}

test "a written word isn't called a form, and an earlier word's form wins a tie" with scenarios {
  recorded = example_font("O")
  (words, heading) =
    each(("ton Ton", "Ton"), ("ot ton", "OT (from ot)"), ("ton ot", "Ton (from ton)"))
  with_proof(recorded, widened(["T"], recorded), words, filled, () => {
    expect sheet("latin") == [(copy heading, ["T: width changed"])]
  })
}

// Returns the control string under one of the entries of a sheet.
fn string_of(script: Str, entry: Str) -> Text {
  (heading, items) = sheet(script).last() else panic("the sheet is missing")
  expect heading == "NO SAMPLE WORD"
  items[(items.find_where(item => item.starts_with(entry)) else panic("it isn't listed")) + 1]
}

// Returns each picture on a page, as its version and the x of each glyph.
fn pictures(script: Str) -> List<Text> {
  between(read_file("proofs/0001/{script}.html") else "", "<svg class='word ", "</svg>")
    .map(picture => "{picture.cut('\'').0} {between(picture, " x='", "'").join(" ")}")
}

test "what no word shows is still listed and counted, and has a control string" with scenarios {
  var edited = example_font()
  edited.glyphs["o"].contours[0][0].y += 1000
  with_proof(example_font(), edited, "no", filled, () => {
    expect read_file("proofs/0001/latin.txt") == """
      Proof 1: Latin
      1 word for 1 consequence, and 2 with no sample word

      no
        o: outline changed

      NO SAMPLE WORD
        oacute (ó): borrows o (outline changed)
          /n/n/oacute/n/n
        c: spaced like o in public.kern2.round
          /n/n/c/n/n

      """
    expect string_of("latin", "c:") == "/n/n/c/n/n"
    expect string_of("cyrillic", "o-cy") == "/en-cy/en-cy/o-cy/en-cy/en-cy"
    expect string_of("greek", "omicron") == "/omicron/omicron"
    expect pictures("greek") == ["after 0 560", "before 0 560"]
  })
}

test "digits, punctuation and joining forms get strings, drawn in their own direction"
    with scenarios {
  recorded = example_font("zero=0 one=1 comma=, beh=\u{628} one.tf= beh.init=")
  with_proof(recorded, widened(["one.tf", "comma", "beh.init"], recorded), "no", filled, () => {
    expect string_of("common", "one.tf") == "/zero/zero/one.tf/zero/zero"
    expect string_of("common", "comma") == "/n/n/comma/n/n"
    expect string_of("arabic", "beh.init") == "/beh.init/beh.init"
    expect pictures("arabic") == ["after 510 0", "before 500 0"]
  })
}

test "a point's string has a mark on it" with scenarios {
  var edited = example_font()
  edited.glyphs["n"].anchors[0].x += 10_000
  with_proof(example_font(), edited, "no", filled, () => {
    expect string_of("latin", "point top of n") == "/n/n/n/acutecomb/n/n"
    expect pictures("latin")[2..]
      == ["after 0 560 1120 1410 1680 2240", "before 0 560 1120 1400 1680 2240"]
  })
}

test "a mark's string has a glyph that it attaches to" with scenarios {
  var edited = example_font()
  edited.glyphs["acutecomb"].contours[0][0].y += 1000
  with_proof(example_font(), edited, "no", filled, () => {
    expect string_of("common", "acutecomb") == "/n/n/c/acutecomb/n/n"
    expect sheet("latin")[0] == ("no", ["o: spaced like oacute in public.kern2.round"])
    expect string_of("latin", "c:") == "/n/n/c/n/n"
    expect string_of("latin", "oacute") == "/n/n/oacute/n/n"
  })
}

test "a string on the common sheet runs from right to left if its letter does" with scenarios {
  var recorded = example_font("beh=\u{628}")
  recorded.glyphs.retain((name, _) => name == "beh" or name == "acutecomb")
  recorded.glyphs["beh"].anchors = [anchor("top", 100, 500)]
  with_proof(recorded, widened(["acutecomb"], recorded), "no", filled, () => {
    expect string_of("common", "acutecomb") == "/beh/acutecomb/beh/acutecomb"
    expect pictures("common") == ["after 500 600 0 100", "before 500 600 0 100"]
  })
}

test "a changed or removed pair and its glyphs are set with partners that it applies to"
    with scenarios {
  has_capital_control = each(true, false)
  var recorded = example_font(if has_capital_control { "H" } else { "" })
  recorded.kerning[Pair { first: "T", second: "c" }] = -20_000
  var edited = copy recorded
  pair = Pair { first: "T", second: "public.kern2.round" }
  if each(true, false) { edited.kerning[pair] = -60_000 } else { edited.kerning.swap_remove(pair) }

  with_proof(recorded, edited, "no", filled, () => {
    found =
      ["pair T public.kern2.round", "T:", "oacute", "c:"].map(entry => string_of("latin", entry))
    expect found
      == if has_capital_control {
        ["/H/H/T/o/n/n", "/H/H/T/o/n/n", "/H/H/T/oacute/n/n", "/n/n/c/n/n"]
      } else {
        ["/T/o/T/o", "/T/o/T/o", "/T/oacute/T/oacute", "/n/n/c/n/n"]
      }
  })
}

test "kerning that changed with a group has a string, and a removed glyph has none" with scenarios {
  var edited = example_font("H")
  edited.groups["public.kern2.round"] = ["o", "oacute"]
  edited.glyphs.swap_remove("omicron")
  with_proof(example_font("H"), edited, "con", filled, () => {
    expect string_of("latin", "kerning before c: changed with its group") == "/H/H/T/c/n/n"
    expect string_of("greek", "omicron: removed") == "no control string"
    expect pictures("greek") == []
  })
}

// Widens some glyphs of the example font, and expects the whole proof. Each of its lines is a
// sheet's script, a heading, and what's under that.
fn expect_proof(extras: Str, words: Str, names: [Str], command: Str, expected: [Text]) {
  recorded = example_font(extras)
  with_proof(recorded, widened(names, recorded), words, command, () => {
    found = unicode.Script.all
      .filter(script => read_file("proofs/0001/{script.name}.txt") is not none)
      .sorted_by(script => script.name)
      .flat_map(script => {
        sheet(script.name).map(((heading, items)) => "{script.name} {heading} = {items.join("; ")}")
      })

    expect found == expected
  })
}

// In these tests, н is Cyrillic, and so is \u{43e}, which looks like o.
test "a mixed word is passed over, and makes no sheet" with scenarios {
  expect_proof("", "нon no", ["n"], once, ["latin no = n: width changed"])
}

test "two words are chosen over a mixed one that shows as much" with scenarios {
  with_proof(example_font(), widened(["T", "n"], example_font()), "T\u{43e}n Tc no", once, () => {
    expect sheet("latin") == [("Tc", ["T: width changed"]), ("no", ["n: width changed"])]
    expect proof_has("0001/latin.txt", "\n2 words for 2 consequences, and 0 with no sample word\n")
  })
}

test "a word with digits, punctuation or named glyphs of other scripts is still chosen"
    with scenarios {
  (extras, word) = each(("one=1 comma=, \u{2bc} \u{661}", "n\u{2bc}o1,\u{661}"), ("", "/n/o-cy"))
  expect_proof(extras, "{word} no", ["n"], once, ["latin {word} = n: width changed"])
}

test "Han with kana isn't mixed, but Han with Latin is" with scenarios {
  expect_proof("日 の", "日n 日の 日", ["日"], once, ["han 日の = 日: width changed"])
}

test "a form is chosen over a mixed word, and over a mixed form" with scenarios {
  words = each("нT ton", "t\u{43e}н ton")
  expect_proof("", words, ["T"], filled, ["latin Ton (from ton) = T: width changed"])
}

test "a form is judged by its own letters" with scenarios {
  // The micro sign has no script, but its capital is the Greek Mu.
  expect_proof("N O \u{39c}", "\u{b5}n on", ["N"], filled, [
    "latin ON (from on) = N: width changed",
  ])
}

test "what only a mixed word or form shows isn't listed as having no sample word" with scenarios {
  expect_proof("", "no нT", ["T"], each(once, filled), ["cyrillic нT = T: width changed"])
  expect_proof("", "no tн", ["T"], filled, ["latin Tн (from tн) = T: width changed"])
}

test "a mixed word that's needed leaves no spare word on its sheet" with scenarios {
  expect_proof("", "no nн", ["n", "en-cy"], once, [
    "latin nн = en-cy (н): width changed; n: width changed",
  ])
}

test "a letter that NFC never gives is found in a word that has it in pieces" with scenarios {
  word = "\u{92c}\u{921}\u{93c}\u{940}"
  (nukta, name) = each(("\u{93c}", "\u{95c}"), ("", "\u{92c}"))
  recorded = example_font("\u{92c} \u{921} \u{940} \u{95c} {nukta}")
  with_proof(recorded, widened([name], recorded), word, once, () => {
    expect sheet("devanagari") == [(copy word, ["{name}: width changed"])]
    expect proof_has("0001/devanagari.txt", "\n1 word for 1 consequence, and 0 with no sample word")
  })
}

test "a shin joins its dot past a vowel" with scenarios {
  word = "\u{5e9}\u{5b8}\u{5c1}\u{5dd}"
  expect_proof("\u{5e9} \u{5b8} \u{5c1} \u{5dd} \u{fb2a}", word, ["\u{fb2a}"], once, [
    "hebrew {word} = \u{fb2a}: width changed",
  ])
}

test "three jamo make a syllable, though the font has none for the first two" with scenarios {
  word = "\u{1105}\u{116b}\u{11bb}"
  expect_proof("\u{1105} \u{116b} \u{11bb} \u{b8a8}", word, ["\u{b8a8}"], once, [
    "hangul {word} = \u{b8a8}: width changed",
  ])
}

// The example font with an oacute.sc, but no o.sc.
fn font_without_base() -> Font {
  var made = example_font()
  made.glyphs["oacute.sc"] = Glyph { ..built("", "o.sc acutecomb"), width: 560_000 }
  made
}

const missing_base = "missing part: oacute.sc borrows o.sc, which isn't in the font\n"

test "a letter whose base is missing keeps its width and its kerning" with scenarios {
  var recorded = font_without_base(), edited = font_without_base()
  recorded.kerning[Pair { first: "o", second: "oacute.sc" }] = -10_000
  edited.kerning[Pair { first: "o", second: "oacute.sc" }] = -40_000
  with_proof(recorded, edited, "/o/oacute.sc/n", once, missing_base, () => {
    expect proof_has("0001/latin.txt", "\n1 word for 3 consequences, and 0 with no sample word\n")
    expect proof_has("0001/latin.html", "class='word after' viewBox='0 -1050 1640 ")
  })
}

test "a letter whose base is missing isn't the mark in a control string" with scenarios {
  var edited = font_without_base()
  edited.glyphs["o"].anchors[0].x += 10_000
  with_proof(font_without_base(), edited, "no", filled, missing_base, () => {
    expect proof_has(
      "0001/latin.txt",
      "point top of o: marks attach differently\n    /n/n/o/acutecomb/n/n\n",
    )
  })
}

test "a letter whose base is removed doesn't gain a mark's point" with scenarios {
  var edited = example_font()
  edited.glyphs.swap_remove("o")
  problems = ["o-cy", "oacute", "omicron"].map(
    name => "missing part: {name} borrows o, which isn't in the font\n"
  )
  with_proof(example_font(), edited, "no cón", once, problems.join(""), () => {
    expect sheet("latin").any(((heading, items)) => {
      heading == "NO SAMPLE WORD" and items.any(item => item.starts_with("point top of oacute"))
    })

    expect not unicode.Script.all.any(script => proof_has("0001/{script.name}.txt", "_top"))
  })
}

fn set_format(version: Str) {
  write_file(
    "f.ufo/metainfo.plist",
    "<plist><dict><key>formatVersion</key>{version}</dict></plist>",
  )
}

fn old_format(version: Int) -> Text {
  "old format: the font is UFO {version}, so edits of its groups may be missed until it's saved as UFO 3"
}

test "a UFO 2 font is reported, and a change of only the version makes no proof" with scenarios {
  scenarios.run(main, autostart: false, () => {
    write_file("words.txt", "no")
    save(example_font())
    set_format("<integer>2</integer>")
    expect run_command(once) == CommandResult {
      exit_code: 1,
      stdout: "recorded 10 glyphs to compare later saves with\n",
      stderr: "{old_format(2)}\n",
    }

    save(widened(["n"], example_font()))
    expect run_command(once).exit_code == 1
    expect sheet("latin") == [("no", ["n: width changed"]), ("PROBLEMS", [old_format(2)])]

    set_format("<integer>3</integer>")
    expect run_command(once) == unchanged
  })
}

// What metainfo.plist may have for its version, and the old format that is then reported.
table Format | value: Str               | reported: Int? {
  first      | "<integer>1</integer>"   | 1
  second     | "<integer> 2 </integer>" | 2
  real       | "<real>2.0</real>"       | 2
  third      | "<integer>3</integer>"   | none
  later      | "<integer>12</integer>"  | none
  zero       | "<integer>0</integer>"   | none
  text       | "<string>two</string>"   | none
  cut_short  | "<integer>2</integ"      | none
  missing    | ""                       | none
}

fn save_format(format: Format) {
  set_format(format.value)
  if format is :missing { remove_file("f.ufo/metainfo.plist") }
}

test "just the old formats are problems, and no format changes a proof or delays it" (
  saves: [(Format, Bool); 4],  // each with whether x is widened too
) with scenarios {
  with_watcher(watching => {
    var edited = sample_font(), made = 0, complaints = "", last: Int? = none
    for (format, is_edited) in saves {
      save_format(format)
      if is_edited { edited = widened(["x"], edited) }
      save_file(edited, "glyphs/x.glif")
      wait(1s)

      var expected: List<Section> = [("fox", ["x: width changed"])]
      if format.reported is some(version) {
        expected.push(("PROBLEMS", [old_format(version)]))
        if last != version { complaints.add("{old_format(version)}\n") }
      }

      last = format.reported
      if is_edited { made += 1 }
      expect latin_sheets().size == made and watching.stderr() == complaints
      if is_edited { expect sheet("latin", made) == expected }
    }
  })
}

test "with --once, just the old formats make the exit code 1" with scenarios {
  format = each(Format.all)
  with_baseline(() => {
    save_format(format)
    expect run_command(once)
      == if format.reported is some(version) {
        CommandResult { ..unchanged, exit_code: 1, stderr: "{old_format(version)}\n" }
      } else {
        unchanged
      }
  })
}

test "a busy log in the font doesn't hold up a proof, but a busy layer does" with scenarios {
  (file, made_meanwhile) = each(("data/log", 1), ("glyphs.background/n.glif", 0))
  with_watcher(watching => {
    save_file(widened(["n"]), "glyphs/n.glif")
    for count in 0..40 {
      write_file("f.ufo/{file}", "\n".repeat(count))
      wait(100ms)
    }

    expect proofs_made(watching) == made_meanwhile
    wait(1s)
    expect proofs_made(watching) == 1
  })
}

// Files in the font that `lay_out_files` makes.
table FontFile   | path: Str                  | is_part_of_save: Bool {
  output         | "nohup.out"                | false
  log            | "data/log"                 | false
  history        | ".git/index"               | false
  backup         | "lib.plist.tmp"            | false
  inner_list     | "data/lib.plist"           | false
  inner_features | "data/features.fea"        | false
  inner_layer    | "data/glyphs/n.glif"       | false
  inner_image    | "data/images/a.png"        | false
  like_layer     | "glyphs.log"               | false
  like_images    | "images.old/a.png"         | false
  like_list      | "old.plist/log"            | false
  unread_target  | "data/notes"               | false
  beside_target  | "data/more/log"            | false
  beside_words   | "lists/log"                | false
  list           | "lib.plist"                | true
  features       | "features.fea"             | true
  image          | "images/a.png"             | true
  deep_image     | "images/scans/a.png"       | true
  glyph          | "glyphs/f.glif"            | true
  unread         | "glyphs/notes.txt"         | true
  layer          | "glyphs.background/n.glif" | true
  deep_layer     | "glyphsold/kept/notes"     | true
  linked_glyph   | "data/a"                   | true
  linked_groups  | "data/groups"              | true
  through_link   | "data/more/d.xml"          | true
  linked_layer   | "data/sketches/n.glif"     | true
  words          | "lists/latin.txt"          | true
}

fn lay_out_files() {
  for (file, target) in [
    ("glyphs/a.glif", FontFile.linked_glyph),
    ("glyphs/d.glif", FontFile.through_link),
    ("groups.plist", FontFile.linked_groups),
  ] {
    write_file("f.ufo/{target.path}", read_file("f.ufo/{file}") else "")
    remove_file("f.ufo/{file}")
  }

  for file in FontFile.all {
    write_file("f.ufo/{file.path}", read_file("f.ufo/{file.path}") else "")
  }

  link("glyphs/a.glif", to: "../data/a")
  link("groups.plist", to: "data/groups")
  link("glyphs/more", to: "../data/more")
  link("glyphs/notes", to: "../data/notes")
  link("glyphs.sketches", to: "data/sketches")
  contents = read_file("f.ufo/glyphs/contents.plist") else ""
  write_file("f.ufo/glyphs/contents.plist", contents.replace(">d.glif", ">more/d.xml"))
}

// Returns the file's text and a blank line, which leaves its meaning as it was.
fn FontFile.padded(self) -> Text { "{read_file("f.ufo/{@path}") else ""}\n" }

test "a busy file holds up a proof just if it's part of a save" with scenarios {
  (file, how, command) = (each(FontFile.all), each(Write.all), each(watch, once))
  with_baseline(() => {
    lay_out_files()
    save_file(widened(["x"]), "glyphs/x.glif")
    running = start_command("{command} --words f.ufo/lists")
    for _ in 0..4 {
      wait(200ms)
      write_in_font(file.path, file.padded(), how)
    }

    expect proofs_made(running) == if file.is_part_of_save { 0 } else { 1 }
    wait(1s)
    expect proofs_made(running) == 1 and running.stderr() == ""
    if command == watch { running.signal(:term) }
  })
}

test "a write starts a comparison just if it's part of a save, and at once if inotify reports it" (
  writes: [(FontFile, Write); 8],
  has_inotify: Bool,
) with scenarios {
  with_baseline(() => {
    lay_out_files()
    if not has_inotify { exhaust_watches() }
    watching = start_command("{watch} --words f.ufo/lists")
    wait(1s)
    var comparisons = 1
    for (file, how) in writes {
      write_in_font(file.path, file.padded(), how)
      is_prompt = file.is_part_of_save and has_inotify and how is not :remotely
      wait(if is_prompt { 500ms } else { 2.5s })
      if file.is_part_of_save { comparisons += 1 }
      expect watching.stdout() == unchanged.stdout.repeat(comparisons)
    }

    watching.signal(:term)
  })
}

const persian_ten = "\u{6f1}\u{6f0}"
const distance_glyphs = "k m comma=, \u{6f1} \u{6f0}"

test "a word that starts with Persian digits goes by its Latin letters" with scenarios {
  words = "{persian_ten}km, km"
  expect_proof(distance_glyphs, words, ["k"], once, ["latin {persian_ten}km, = k: width changed"])
  recorded = example_font(distance_glyphs)
  with_proof(recorded, widened(["k"], recorded), words, once, () => {
    expect pictures("latin") == ["after 0 500 1000 1510 2010", "before 0 500 1000 1500 2000"]
  })
}

test "a word that starts with Persian digits is kerned up to its comma" with scenarios {
  var recorded = example_font(distance_glyphs), edited = example_font(distance_glyphs)
  recorded.kerning[Pair { first: "m", second: "comma" }] = -10_000
  edited.kerning[Pair { first: "m", second: "comma" }] = -40_000
  with_proof(recorded, edited, "{persian_ten}km, km", once, () => {
    expect proof_has("0001/latin.txt", "\n1 word for 3 consequences, and 0 with no sample word\n")
  })
}

test "a word of only Persian digits is on the Arabic sheet" with scenarios {
  expect_proof(distance_glyphs, persian_ten, ["\u{6f1}"], once, [
    "arabic {persian_ten} = \u{6f1}: width changed",
  ])
}
