const document = """
  <?xml version="1.0"?>
  <!DOCTYPE a PUBLIC "x" "y">
  <!-- <b> -->
  <a one = '"&lt;>' two="'">x&amp;<!-- - --><b/>&#233;&#x41;<![CDATA[<&]]><c ></c ></a>
  """

test "reads attributes, children and text, and skips the rest" {
  expect parse(document) == Element {
    name: "a",
    attributes: [("one", "\"<>"), ("two", "'")],
    children: [Element { name: "b" }, Element { name: "c" }],
    text: "x&éA<&",
  }
}

test "a document that's cut short anywhere is refused" {
  for size in 0..document.size { expect parse(document.bytes[..size]) fails Malformed { .. } }
  expect parse("<a>\n<b>") fails Malformed { why: "line 2: it ends too soon" }
}

test "malformed XML is refused" {
  wrong = each(
    "<a></b>",
    "<a b/>",
    "<a b=c/>",
    "<a>&b;</a>",
    "<a>&</a>",
    "<a>&#xD800;</a>",
    "<a/>x",
    "<>",
  )
  expect parse(wrong) fails Malformed { .. }
}

test "deep nesting is refused, and doesn't overflow the stack" {
  expect parse("<a>".repeat(400) + "</a>".repeat(400)).name == "a"
  expect parse("<a>".repeat(100_000)) fails Malformed { why: "its elements are nested too deeply" }
}

test "each of XML's five named references is replaced" {
  expect parse("<a>&amp;&lt;&gt;&quot;&apos;</a>").text == `&<>"'`
}
