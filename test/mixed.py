#!/usr/bin/env python3
"""Proofs a font of 65,535 glyphs from 500,000 words, nearly all of which mix scripts."""
import collections
import random
import re
from fonts import glif, read, save, timed_run

others = "nNдДπΠ"
han = [chr(code) for code in [*range(0x4E00, 0xA000), *range(0x20000, 0x2A6E0), *range(0x30000, 0x3134B)]]
han = han[: 65_535 - len(others)]

chance = random.Random(1)
everyday, typed = han[:20_000], han[:60_000]
unmixed = ["nn"] + ["".join(chance.choices(everyday, k=3)) for _ in range(19_999)]
mixed = [chance.choice("nдπ") + "".join(chance.choices(typed, k=3)) for _ in range(480_000)]
with open("words.txt", "w", encoding="utf-8") as file:
    file.write("\n".join(mixed + unmixed))

for size, label in [(400, "first run"), (401, "every glyph edited")]:
    save("f.ufo", {f"u{ord(letter):X}": glif(letter, size) for letter in [*others, *han]})
    timed_run(label, "--fill")

chosen, listed = [], set()
for sheet in re.findall(r"(proofs/0001/\w+)\.html", read("log")):
    sampled, _, rest = read(f"{sheet}.txt").partition("NO SAMPLE WORD")
    chosen += re.findall(r"\n\n(\S+).*\n  ", sampled)
    listed |= {chr(int(code, 16)) for code in re.findall(r"^  u(\w+)", rest, re.M)}

# Nothing is listed if any word has it, and each mixed word has a letter that nothing else could show.
assert listed == set(han) - set("".join(mixed + unmixed))
assert set("".join(chosen)) == {*others, *han} - listed
counts = collections.Counter(letter for word in chosen for letter in set(word))
common = set("".join(unmixed) + "N")
for word in chosen:
    if word[0] in others and word[1] not in others:
        assert any(counts[letter] == 1 and letter not in common for letter in word), word
