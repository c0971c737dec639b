// Mistakes in the command line are refused, and the font and the lists are never written to.
import server/scenarios { run_command, write_file }
import ../fixtures { sample_font, ufo_files }
import ./machine { save, widened, with_font }

table Mistake | arguments: Str                                | message: Str {
  no_font     | "g.ufo --words words.txt --out proofs"        | "no such file"
  no_list     | "f.ufo --words none.txt --out proofs"         | "no such file"
  no_words    | "f.ufo --out proofs"                          | "--words"
  not_a_font  | "f.ufo/glyphs --words words.txt --out proofs" | "contents.plist"
  out_in_font | "f.ufo --words words.txt --out f.ufo/proofs"  | "inside the font"
}

test "a mistake in the command line exits with 2" with scenarios {
  mistake = each(Mistake.all)
  with_font(() => {
    result = run_command("{mistake.arguments} --once")
    expect result.exit_code == 2 and result.stderr.contains(mistake.message)
  })
}

// Every file on the machine that the program hasn't named as its own.
fn designers_files() -> Map<Text, List<u8>> {
  var files = scenarios.main_host().edit_disk(disk => copy disk.files)
  files.retain((path, _) => not (path.contains("0001/") or path.ends_with(".baseline")))
  files
}

test "the font and the lists are left alone, even in the folder of proofs" with scenarios {
  command = "f.ufo --words words.txt --words lists --once --out {each("proofs", ".", "lists")}"
  with_font(() => {
    write_file("lists/latin.txt", "ox")
    expect run_command(command).exit_code == 0
    save(widened(["x"]))
    saved = designers_files()
    expect run_command(command).stdout.contains("0001/latin.html")
    expect designers_files() == saved and saved.size > sample_font().glyphs.size
  })
}

test "a font or a list isn't thrown away as an unfinished proof" with scenarios {
  inputs = each(".draft-2/f.ufo --words words.txt", "f.ufo --words .draft-2/words.txt")
  with_font(() => {
    for (file, text) in ufo_files(sample_font()) { write_file(".draft-2/f.ufo/{file}", text) }
    write_file(".draft-2/words.txt", "ox")
    saved = designers_files()
    result = run_command("{inputs} --out . --once")
    expect designers_files() == saved
    expect result.exit_code == 2 and result.stderr.contains("unfinished proof")
  })
}
