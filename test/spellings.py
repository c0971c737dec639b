#!/usr/bin/env python3
"""Proofs a font of 65,535 glyphs from 500,000 words whose letters are all typed in pieces."""
import random
import re
import unicodedata
from fonts import glif, read, save, timed_run

# Each of these is one glyph, which NFC wouldn't find or which is typed as three jamo.
whole = {
    "hangul": [chr(code) for code in range(0xAC00, 0xD7A4) if (code - 0xAC00) % 28],
    "devanagari": [chr(code) for code in range(0x958, 0x960)],
    "hebrew": [chr(code) for code in range(0xFB2A, 0xFB37)],
}
letters = [letter for kin in whole.values() for letter in kin]
pieces = sorted(set(unicodedata.normalize("NFD", "".join(letters))))
han = [chr(code) for code in [*range(0x4E00, 0xA000), *range(0x20000, 0x2A6E0)]]
characters = (letters + pieces + han)[:65_535]

chance = random.Random(1)
typed = ["".join(chance.choices(kin, k=3)) for kin in chance.choices([*whole.values()], k=500_000)]
words = {unicodedata.normalize("NFD", word): word for word in typed}
with open("words.txt", "w", encoding="utf-8") as file:
    file.write(unicodedata.normalize("NFD", "\n".join(typed)))

for size, label in [(400, "first run"), (401, "every glyph edited")]:
    save("f.ufo", {f"u{ord(character):X}": glif(character, size) for character in characters})
    timed_run(label)

for script, kin in whole.items():
    sampled = read(f"proofs/0001/{script}.txt").partition("NO SAMPLE WORD")[0]
    shown = {chr(int(code, 16)) for code in re.findall(r"^  u(\w+)", sampled, re.M)}
    chosen = re.findall(r"\n\n(\S+)\n", sampled)
    assert shown == {letter for word in chosen for letter in words[word]} == set(kin), script
