test "a pair of zero is kept only as an exception to a group" {
  var typeface = Font { groups: Map.of_pairs([("public.kern2.o", ["o"])]) }
  for second in ["o", "x", "public.kern2.o"] { typeface.kerning[Pair { first: "T", second }] = 0 }
  typeface.kerning[Pair { first: "o", second: "x" }] = 0
  typeface.kerning[Pair { first: "x", second: "x" }] = 1

  typeface.drop_idle_pairs()
  expect typeface.kerning.keys()
    == [Pair { first: "T", second: "o" }, Pair { first: "x", second: "x" }]
}

test "a pair of zero is an exception to a group on the first side too, by either prefix" {
  group = each("public.kern1.T", "@MMK_L_T")
  var typeface = Font {}
  typeface.groups[group] = ["T"]
  typeface.kerning[Pair { first: group, second: "o" }] = -80_000
  typeface.kerning[Pair { first: "T", second: "o" }] = 0

  typeface.drop_idle_pairs()
  expect typeface.kerning.size == 2
}
