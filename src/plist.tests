fn document(body: Str) -> Text {
  """
    <?xml version="1.0" encoding="UTF-8"?>
    <!DOCTYPE plist PUBLIC "-//Apple//DTD PLIST 1.0//EN" "PropertyList-1.0.dtd">
    <plist version="1.0">
      <dict>{body}</dict>
    </plist>
    """
}

test "glyph files come in order of name" {
  listed = "<key>b</key><string>b.glif</string><key>A&amp;</key> <string>A_.glif</string>"
  expect glyph_files(document(listed)) == [("A&", "A_.glif"), ("b", "b.glif")]
}

test "only spacing groups are kept, with each member once" {
  members = "<array><string>o</string><string>e</string><string>o</string></array>"
  groups = spacing_groups(document("<key>round</key>{members}<key>public.kern2.o</key>{members}"))
  expect groups.keys() == ["public.kern2.o"] and groups["public.kern2.o"] == ["e", "o"]
}

test "kerning may be whole or not" {
  seconds = "<dict><key>o</key><integer>-80</integer><key>a</key><real>0.5</real></dict>"
  pairs = kerning(document("<key>T</key>{seconds}"))
  expect pairs.size == 2
  expect pairs[Pair { first: "T", second: "o" }] == -80_000
  expect pairs[Pair { first: "T", second: "a" }] == 500
}

test "the em is 1000 units unless the font says otherwise" {
  expect em(document("<key>familyName</key><string>X</string>")) == 1_000_000
  expect em(document("<key>unitsPerEm</key><integer>2048</integer>")) == 2_048_000
  expect em(document("<key>unitsPerEm</key><integer>0</integer>")) fails Malformed { .. }
}

test "a malformed list is refused" {
  body = each("<key>a</key>", "<string>a</string><string>b</string>", "<key>a</key><true/>")
  expect glyph_files(document(body)) fails Malformed { .. }
  expect kerning(document(body)) fails Malformed { .. }
  expect glyph_files("<plist/>") fails Malformed { .. }
}

test "a group or an amount of the wrong type is refused, and not read as empty" {
  group = "<key>public.kern1.o</key><string>o</string>"
  expect spacing_groups("<plist><dict>{group}</dict></plist>") fails Malformed { .. }
  pair = "<key>T</key><dict><key>o</key><string>5</string></dict>"
  expect kerning("<plist><dict>{pair}</dict></plist>") fails Malformed { .. }
}
