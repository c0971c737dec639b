#!/usr/bin/env python3
"""Runs --fill on the largest font, with a pair and then a group edited for nearly every glyph."""
from fonts import save_spacing
from gaps import LEFT, RIGHT, alternates, groups, half, kerning, partner, record, strings_after

record(401)
kerning[LEFT][RIGHT] = -20
save_spacing("f.ufo", groups, kerning)
found = strings_after("the groups' pair edited")
assert found.pop(f"pair {LEFT} {RIGHT}") == f"/n/n/a.00000/{partner}/n/n"
assert found == {
    name: f"/n/n/{name}/{partner}/n/n" if at < half else f"/n/n/a.00000/{name}/n/n"
    for at, name in enumerate(alternates)
}

save_spacing("f.ufo", {**groups, LEFT: []}, kerning)
found = strings_after("the left-hand group emptied")
assert all(found[f"kerning after {name}"] == f"/n/n/{name}/{partner}/n/n" for name in alternates)
