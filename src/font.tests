test "a pair of zero is idle unless it's an exception to a group's kerning" {
  var typeface = Font { groups: Map.of_pairs([("public.kern2.o", ["o"])]) }
  for second in ["o", "x"] { typeface.kerning[Pair { first: "T", second }] = 0 }
  typeface.kerning[Pair { first: "T", second: "public.kern2.o" }] = -80_000
  for second in ["o", "x", "public.kern2.o"] { typeface.kerning[Pair { first: "o", second }] = 0 }
  typeface.kerning[Pair { first: "x", second: "x" }] = 1

  expect typeface.idle_pairs().keys().map(pair => "{pair.first} {pair.second}")
    == ["T x", "o o", "o x", "o public.kern2.o"]
}

test "a pair of zero is an exception to a group on the first side too, by either prefix" {
  group = each("public.kern1.T", "@MMK_L_T")
  var typeface = Font {}
  typeface.groups[group] = ["T"]
  typeface.kerning[Pair { first: group, second: "o" }] = -80_000
  typeface.kerning[Pair { first: "T", second: "o" }] = 0

  expect typeface.idle_pairs().is_empty()
}
