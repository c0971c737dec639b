import system { FakeDisk }

with Fs, Disk, FileInfo, FileControl = FakeDisk.new()

fn read_all(paths: [Path]) -> Words { read(paths.map(path => place.unpinned(path))) }

test "reads files and folders in order, without comments" {
  Fs.files["extra.list"] = "\u{feff}# Ann's words\r\none  two\r\n\r\n\tC#".bytes
  Fs.files["lists/b.txt"] = "дом".bytes
  Fs.files["lists/a.txt"] = "café\n".bytes
  Fs.files["lists/._a.txt"] = [0xff]  // A Mac leaves these on a shared disk.
  Fs.files["lists/notes.pdf"] = "skipped".bytes
  expect read_all(["extra.list", "lists"]) == Words { all: ["one", "two", "C#", "café", "дом"] }
}

test "a Japanese keyboard's space separates words, and an old Mac's line ending ends a comment" {
  Fs.files["han.txt"] = "日本\u{3000}東京".bytes
  Fs.files["mac.txt"] = "# Latin\rno\ron\r".bytes
  expect read_all(["han.txt", "mac.txt"]).all == ["日本", "東京", "no", "on"]
}

// Between them these have all of Unicode's white space.
const line_ends = "\n\u{b}\u{c}\r\u{85}\u{2028}\u{2029}"

const spaces = "\t \u{1680}\u{2000}\u{2001}\u{2002}\u{2003}\u{2004}\u{2005}\u{2006}\u{2008}\u{2009}"
  + "\u{200a}\u{205f}\u{3000}"

const no_break_spaces = "\u{a0}\u{2007}\u{202f}"

test "every kind of line ending and space does its job, and a no-break space stays in its word" {
  end = each(line_ends.chars.map(c => "{c}") + ["\r\n"])
  space = each(spaces.char_list())
  tied = "«{each(no_break_spaces.char_list())}non"
  Fs.files["list"] = "# a{space}b{end}one{space}{space}#two{end}{end}# c{end}{tied}{space}".bytes
  expect read_all(["list"]) == Words { all: ["one", "#two", tied] }
}

test "a list that can't be read is reported, and the rest are used" {
  Fs.files["lists/a.txt"] = [0xff]
  Fs.files["lists/b.txt"] = "word".bytes
  Fs.files["pictures/a.png"] = []
  words = read_all(["gone", "lists", "pictures"])
  expect words.all == ["word"]
  expect words.problems.map(Problem.describe) == [
    "can't read gone: no such file or folder",
    "can't read lists/a.txt: it isn't UTF-8 text",
    "can't read pictures: it has no .txt files",
  ]
}
