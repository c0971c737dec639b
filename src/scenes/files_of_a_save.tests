// Only the files of a save start a comparison or delay one.
import io
import server/scenarios { read_file, remove_file, start_command, wait, write_file }
import ../fixtures { example_font }
import ./machine {
  Write, exhaust_watches, link, once, proofs_made, save_file, sheet, unchanged, watch, widened,
  with_baseline, with_watcher, write_in_font,
}

test "a busy log in the font doesn't hold up a proof, but a busy layer does" with scenarios {
  (file, made_meanwhile) = each(("data/log", 1), ("glyphs.background/n.glif", 0))
  with_watcher(watching => {
    save_file(widened(["n"]), "glyphs/n.glif")
    for count in 0..40 {
      write_file("f.ufo/{file}", "\n".repeat(count))
      wait(100ms)
    }

    expect proofs_made(watching) == made_meanwhile
    wait(1s)
    expect proofs_made(watching) == 1
  })
}

test "a busy word list outside the font doesn't hold up a proof" with scenarios {
  with_watcher(example_font(), "no", watching => {
    save_file(widened(["n"], example_font()), "glyphs/n.glif")
    for count in 1..=40 {
      write_file("words.txt", "no" + "\nno".repeat(count))
      wait(100ms)
    }

    expect proofs_made(watching) == 1 and sheet("latin") == [("no", ["n: width changed"])]
  })
}

test "a temporary file only counts once it's renamed to a file of the save" with scenarios {
  with_watcher(example_font(), "To", watching => {
    kerning = read_file("f.ufo/kerning.plist") else panic("it was saved")
    write_file("f.ufo/new.tmp", kerning.replace("-90", "-70"))
    wait(3s)
    expect watching.stdout() == unchanged.stdout  // This is from when it started.

    scenarios.main_host().run_function(() => io.rename("f.ufo/new.tmp", "f.ufo/kerning.plist"))
    wait(5s)
    expect watching.stdout().lines()[1..]
      == ["proofs/0001/latin.html: 1 word for 3 consequences, and 2 with no sample word"]
    expect watching.stderr() == ""
  })
}

// Files in the font that `lay_out_files` makes.
table FontFile   | path: Str                  | is_part_of_save: Bool {
  output         | "nohup.out"                | false
  log            | "data/log"                 | false
  history        | ".git/index"               | false
  backup         | "lib.plist.tmp"            | false
  inner_list     | "data/lib.plist"           | false
  inner_features | "data/features.fea"        | false
  inner_layer    | "data/glyphs/n.glif"       | false
  inner_image    | "data/images/a.png"        | false
  like_layer     | "glyphs.log"               | false
  like_images    | "images.old/a.png"         | false
  like_list      | "old.plist/log"            | false
  unread_target  | "data/notes"               | false
  beside_target  | "data/more/log"            | false
  beside_words   | "lists/log"                | false
  list           | "lib.plist"                | true
  features       | "features.fea"             | true
  image          | "images/a.png"             | true
  deep_image     | "images/scans/a.png"       | true
  glyph          | "glyphs/f.glif"            | true
  unread         | "glyphs/notes.txt"         | true
  layer          | "glyphs.background/n.glif" | true
  deep_layer     | "glyphsold/kept/notes"     | true
  linked_glyph   | "data/a"                   | true
  linked_groups  | "data/groups"              | true
  through_link   | "data/more/d.xml"          | true
  linked_layer   | "data/sketches/n.glif"     | true
  words          | "lists/latin.txt"          | true
}

fn lay_out_files() {
  for (file, target) in [
    ("glyphs/a.glif", FontFile.linked_glyph),
    ("glyphs/d.glif", FontFile.through_link),
    ("groups.plist", FontFile.linked_groups),
  ] {
    write_file("f.ufo/{target.path}", read_file("f.ufo/{file}") else "")
    remove_file("f.ufo/{file}")
  }

  for file in FontFile.all {
    write_file("f.ufo/{file.path}", read_file("f.ufo/{file.path}") else "")
  }

  link("glyphs/a.glif", to: "../data/a")
  link("groups.plist", to: "data/groups")
  link("glyphs/more", to: "../data/more")
  link("glyphs/notes", to: "../data/notes")
  link("glyphs.sketches", to: "data/sketches")
  contents = read_file("f.ufo/glyphs/contents.plist") else ""
  write_file("f.ufo/glyphs/contents.plist", contents.replace(">d.glif", ">more/d.xml"))
}

// Returns the file's text and a blank line, which leaves its meaning as it was.
fn FontFile.padded(self) -> Text { "{read_file("f.ufo/{@path}") else ""}\n" }

test "a busy file holds up a proof just if it's part of a save" with scenarios {
  (file, how, command) = (each(FontFile.all), each(Write.all), each(watch, once))
  with_baseline(() => {
    lay_out_files()
    save_file(widened(["x"]), "glyphs/x.glif")
    running = start_command("{command} --words f.ufo/lists")
    for _ in 0..4 {
      wait(200ms)
      write_in_font(file.path, file.padded(), how)
    }

    expect proofs_made(running) == if file.is_part_of_save { 0 } else { 1 }
    wait(1s)
    expect proofs_made(running) == 1 and running.stderr() == ""
    if command == watch { running.signal(:term) }
  })
}

test "a write starts a comparison just if it's part of a save, and at once if inotify reports it" (
  writes: [(FontFile, Write); 8],
  has_inotify: Bool,
) with scenarios {
  with_baseline(() => {
    lay_out_files()
    if not has_inotify { exhaust_watches() }
    watching = start_command("{watch} --words f.ufo/lists")
    wait(1s)
    var comparisons = 1
    for (file, how) in writes {
      write_in_font(file.path, file.padded(), how)
      is_prompt = file.is_part_of_save and has_inotify and how is not :remotely
      wait(if is_prompt { 500ms } else { 2.5s })
      if file.is_part_of_save { comparisons += 1 }
      expect watching.stdout() == unchanged.stdout.repeat(comparisons)
    }

    watching.signal(:term)
  })
}
