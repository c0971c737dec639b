#!/usr/bin/env python3
"""Runs --fill on the largest font, with every glyph and attachment point edited."""
import re
from fonts import read, save
from gaps import alternates, glyphs, groups, kerning, marks, record, strings_after

record(400)
save("f.ufo", glyphs(401), groups, kerning)
found = strings_after("every glyph and point edited")
assert len(found) == 2 * (len(alternates) + len(marks)) + 2 * 16
assert re.search(r"^[A-J]+ \(from [a-j]+\)$", read("proofs/0001/latin.txt"), re.M)
for name in alternates:
    assert found[name] == f"/n/n/{name}/n/n"
    assert found[f"point top of {name}"] == f"/n/n/{name}/mark0000/n/n"
for name in marks:
    assert found[name] == found[f"point _top of {name}"] == f"/n/n/a.00000/{name}/n/n"
