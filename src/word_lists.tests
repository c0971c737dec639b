import system { FakeDisk }

with Fs, Disk, FileInfo, FileControl = FakeDisk.new()

test "reads files and folders in order, without comments" {
  Fs.files["extra.list"] = "\u{feff}# Ann's words\r\none  two\r\n\r\n\tC#".bytes
  Fs.files["lists/b.txt"] = "дом".bytes
  Fs.files["lists/a.txt"] = "café\n".bytes
  Fs.files["lists/._a.txt"] = [0xff]  // A Mac leaves these on a shared disk.
  Fs.files["lists/notes.pdf"] = "skipped".bytes
  expect read(["extra.list", "lists"]) == Words { all: ["one", "two", "C#", "café", "дом"] }
}

test "a Japanese keyboard's space separates words, and an old Mac's line ending ends a comment" {
  Fs.files["han.txt"] = "日本\u{3000}東京".bytes
  Fs.files["mac.txt"] = "# Latin\rno\ron\r".bytes
  expect read(["han.txt", "mac.txt"]).all == ["日本", "東京", "no", "on"]
}

test "a list that can't be read is reported, and the rest are used" {
  Fs.files["lists/a.txt"] = [0xff]
  Fs.files["lists/b.txt"] = "word".bytes
  Fs.files["pictures/a.png"] = []
  words = read(["gone", "lists", "pictures"])
  expect words.all == ["word"]
  expect words.problems.map(Problem.describe) == [
    "can't read gone: no such file or folder",
    "can't read lists/a.txt: it isn't UTF-8 text",
    "can't read pictures: it has no .txt files",
  ]
}
