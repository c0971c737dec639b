test "a pair of zero is kept only as an exception to a group" {
  var typeface = Font { groups: Map.of_pairs([("public.kern2.o", ["o"])]) }
  for second in ["o", "x", "public.kern2.o"] { typeface.kerning[Pair { first: "T", second }] = 0 }
  typeface.kerning[Pair { first: "o", second: "x" }] = 0
  typeface.kerning[Pair { first: "x", second: "x" }] = 1

  typeface.drop_idle_pairs()
  expect typeface.kerning.keys()
    == [Pair { first: "T", second: "o" }, Pair { first: "x", second: "x" }]
}
