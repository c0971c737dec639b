#!/usr/bin/env python3
"""Proofs a font of 65,535 glyphs, the most that OpenType allows, from 500,000 words."""
import random
import re
from fonts import glif, proofs, read, save, timed_run

PARTS = 2_000
codes = [*range(0x4E00, 0xA000), *range(0x20000, 0x2A6E0)][: 65_535 - PARTS]
chance = random.Random(1)
borrowed = {f"u{code:X}": [f"part{chance.randrange(PARTS)}" for _ in range(3)] for code in codes}
glyphs = {name: glif(chr(int(name[1:], 16)), parts=parts) for name, parts in borrowed.items()}
glyphs |= {f"part{n}": glif(corners=100) for n in range(PARTS)}
save("f.ufo", glyphs)

typed = [chr(code) for code in codes[:40_000]]
words = ["".join(chance.choices(typed, k=chance.randint(2, 5))) for _ in range(500_000)]
with open("words.txt", "w", encoding="utf-8") as file:
    file.write("\n".join(words))
in_words = {f"u{ord(character):X}" for word in words for character in word}


def check_edit(edited, size):
    for name in edited:
        with open(f"f.ufo/glyphs/{name}.glif", "w") as file:
            file.write(glif(size=size, corners=100))
    timed_run(f"{len(edited)} parts edited")

    text, page = (read(f"proofs/{proofs()[-1]}/han.{kind}") for kind in ["txt", "html"])
    sampled, _, listed = text.partition("NO SAMPLE WORD")
    affected = {name for name, parts in borrowed.items() if edited.intersection(parts)}
    chosen = re.findall(r"\n\n(\S+)\n", sampled)
    assert set(chosen) <= set(words)
    assert {f"u{ord(character):X}" for word in chosen for character in word} >= affected & in_words
    assert set(re.findall(r"^  (u\w+)", listed, re.M)) == affected - in_words
    assert re.findall(r"<li>(.*?)</li>", page) == re.findall(r"^  (.*)", text, re.M)
    assert re.findall(r"<h2>([^<]*)</h2><svg", page) == chosen


timed_run("first run")
timed_run("no change")
assert proofs() == []
check_edit({"part7"}, 401)
check_edit({f"part{n}" for n in range(PARTS)}, 402)
