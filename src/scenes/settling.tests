// A save is waited out and gets one proof, whether or not inotify reports its writes.
import file_details
import server/scenarios { read_file, remove_file, start_command, wait, write_file }
import ../fixtures { drawn, sample_font, ufo_files }
import ../font { Pair }
import ./machine {
  exhaust_watches, link, once, proof_has, proofs_made, save, save_file, watch, widened,
  with_baseline, with_watcher,
}

test "a save that stalls at any file makes no proof and no complaint" with scenarios {
  files = ufo_files(sample_font(), is_ornate: true).reversed()
  stalled = each(0, 1, 2, 3, 10, files.size - 1)
  with_watcher(watching => {
    for (file, _) in ufo_files(sample_font()) { remove_file("f.ufo/{file}") }
    for at, (file, text) in files.last_items(files.size - 2) + files.first_items(2) {
      if at == stalled or at == files.size - 2 { wait(2s) }
      write_file("f.ufo/{file}", text)
    }

    wait(10s)
    expect proofs_made(watching) == 0 and watching.stderr() == ""
  })
}

test "a save with any one file unwritten gets ten times --settle to go on" with scenarios {
  (file, is_cut_short) = each(
    ("glyphs/a.glif", true),
    ("glyphs/contents.plist", false),
    ("groups.plist", false),
    ("kerning.plist", false),
  )
  with_baseline(() => {
    watching = start_command("{watch} --settle 1s")
    wait(2s)
    save(widened(["a", "x"]))
    if is_cut_short { write_file("f.ufo/{file}", "<gly") } else { remove_file("f.ufo/{file}") }
    wait(10s)
    expect proofs_made(watching) == 0 and watching.stderr() == ""

    save_file(widened(["a", "x"]), file)
    wait(2s)
    expect proofs_made(watching) == 1
    expect proof_has("0001/latin.txt", "for 2 consequences, and 0 with no sample word")
    watching.signal(:term)
  })
}

test "a save that's made while the font is being read isn't mixed with the one before"
    with scenarios {
  has_inotify = each(true, false)
  with_baseline(() => {
    if not has_inotify { exhaust_watches() }

    // The listings may not look in this folder, so stalling x there holds up only the reading.
    write_file("f.ufo/glyphs/slow/x.glif", read_file("f.ufo/glyphs/x.glif") else "")
    scenarios.main_host().run_function(() => file_details.chmod("f.ufo/glyphs/slow", 0o100))
    contents = read_file("f.ufo/glyphs/contents.plist") else ""
    write_file("f.ufo/glyphs/contents.plist", contents.replace(">x.glif", ">slow/x.glif"))
    watching = start_command(watch)
    wait(1s)

    // It reads a and f as the first save left them, and then waits for x until the second is over.
    scenarios.set_disk_fault(:stalled("f.ufo/glyphs/slow/x.glif"))
    save_file(widened(["f"]), "glyphs/f.glif")
    wait(5s)
    expect proofs_made(watching) == 0
    second = widened(["f", "a", "д"])
    for file in ["glyphs/a.glif", "glyphs/д.glif"] { save_file(second, file) }
    scenarios.set_disk_fault(:ok)

    wait(5s)
    expect proofs_made(watching) == 1
    expect proof_has("0001/latin.txt", "a: width") and proof_has("0001/cyrillic.txt", "д: width")
    watching.signal(:term)
  })
}

test "a run that starts during a save waits for its end, with or without inotify" with scenarios {
  has_inotify = each(true, false)
  pause = each(50ms, 200ms, 280ms)  // between files, and always less than --settle
  names: List<Str> = ["a", "d", "f", "n", "q", "t", "x"]
  with_baseline(() => {
    if not has_inotify { exhaust_watches() }
    running = start_command(once)
    for name in names {
      wait(pause)
      save_file(widened(names), "glyphs/{name}.glif")
    }

    expect running.wait_for_exit(2s) == 0
    expect names.all(name => proof_has("0001/latin.txt", "  {name}: width changed"))
  })
}

test "a write that inotify doesn't report is found within two seconds, and settles" with scenarios {
  var edited = widened(["x"])
  edited.kerning[Pair { first: "T", second: "a" }] = -5000
  (file, reason) = each(("glyphs/x.glif", "x: width changed"), ("kerning.plist", "pair T a"))
  with_baseline(() => {
    exhaust_watches()
    watching = start_command(watch)
    wait(1s)
    save_file(edited, file)
    wait(2.5s)
    expect proofs_made(watching) == 1 and proof_has("0001/latin.txt", reason)
    watching.signal(:term)
  })
}

test "a write that inotify doesn't report is found in any file that the font links to"
    with scenarios {
  var edited = widened(["x"])
  edited.glyphs["z"] = drawn("z")
  edited.groups["public.kern2.round"].push("q")
  edited.kerning[Pair { first: "T", second: "a" }] = -5000
  (file, reason) = each(
    ("glyphs/x.glif", "x: width changed"),
    ("glyphs/contents.plist", "z: added"),
    ("groups.plist", "q: joined"),
    ("kerning.plist", "pair T a"),
  )
  target = each("real", "relay")
  with_baseline(() => {
    exhaust_watches()
    save_file(edited, "glyphs/z.glif")
    write_file("f.ufo/shared/real", read_file("f.ufo/{file}") else "")
    remove_file("f.ufo/{file}")
    link("shared/relay", to: "real")
    link(file, to: "{"../".repeat(file.count("/"))}shared/{target}")

    // Links that can't be followed don't get in the way.
    link("glyphs/.#x.glif", to: "nowhere")
    link("glyphs/outside", to: "../../words.txt")

    watching = start_command(watch)
    wait(1s)
    for (name, text) in ufo_files(edited) {
      if name == file { write_file("f.ufo/shared/real", text) }
    }

    wait(2.5s)
    expect proofs_made(watching) == 1 and proof_has("0001/latin.txt", reason)
    expect watching.stderr() == ""
    watching.signal(:term)
  })
}

test "a write on this machine doesn't cut another machine's save in two" with scenarios {
  names: List<Str> = ["a", "d", "f", "n"]
  file = each(".directory", "lib.plist")
  with_watcher(watching => {
    write_file("f.ufo/{file}", "")
    for name in names {
      wait(200ms)
      save_file(widened(names), "glyphs/{name}.glif", :remotely)
    }

    wait(5s)
    expect proofs_made(watching) == 1
    expect names.all(name => proof_has("0001/latin.txt", "  {name}: width changed"))
  })
}

type Lull = Int where 0 <= it <= 280  // in milliseconds, and always less than --settle

test "a save gets one proof, whichever of its writes inotify reports" (
  start: Lull,
  writes: [(Bool, Lull); 7],
) with scenarios {
  names: List<Str> = ["a", "d", "f", "n", "q", "t", "x"]
  edited = widened(names)
  with_watcher(watching => {
    wait(Duration.from_ms(start) * 8)  // anywhere between two looks
    for at, (is_reported, lull) in writes {
      save_file(edited, "glyphs/{names[at]}.glif", if is_reported { :in_place } else { :remotely })
      wait(Duration.from_ms(lull))
    }

    wait(3s)
    expect proofs_made(watching) == 1
    expect names.all(name => proof_has("0001/latin.txt", "  {name}: width changed"))
  })
}
