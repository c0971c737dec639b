"""A font of 65,535 glyphs with 500,000 words, where --fill needs a string for nearly every glyph."""
import random
import re
import string
from fonts import glif, proofs, read, save, timed_run

LEFT, RIGHT = "public.kern1.all", "public.kern2.all"
letters = {f"{c}_" if c.isupper() else c: c for c in string.ascii_letters}
marks = [f"mark{n:04}" for n in range(2_000)]
alternates = [f"a.{n:05}" for n in range(65_535 - len(letters) - len(marks))]

chance = random.Random(1)
words = ["".join(chance.choices("abcdefghij", k=chance.randint(3, 9))) for _ in range(500_000)]


def glyphs(size):
    def fitted(point):
        return glif(size=size).replace("<outline>", f'<anchor name="{point}" x="0" y="{size}"/><outline>')

    made = {name: glif(character, size) for name, character in letters.items()}
    return made | {name: fitted("top") for name in alternates} | {name: fitted("_top") for name in marks}


def strings_after(label):
    """Runs --fill, and returns the string of each listed consequence, by its name."""
    timed_run(label, "--fill")

    found = {}
    for sheet in re.findall(rf"(proofs/{proofs()[-1]}/\w+)\.html", read("log")):
        text, page = read(f"{sheet}.txt"), read(f"{sheet}.html")
        entries = re.findall(r"^  (\S.*)\n    (.*)", text, re.M)
        assert f"and {len(entries):,} with no sample word" in text
        assert re.findall(r"<li>([^<]*)<div>([^<]*)</div><svg class='word after", page) == entries
        found |= {entry.split(":")[0]: string for entry, string in entries}
    return found


# Exceptions take the first half of the right-hand group from the pair, and each of the left-hand
# group has a pair of its own, so no two of them are kerned alike.
groups = {LEFT: alternates, RIGHT: alternates}
half = len(alternates) // 2
partner = alternates[half]
kerning = {name: {"z": 1} for name in alternates} | {LEFT: {name: 0 for name in alternates[:half]}}
kerning[LEFT][RIGHT] = -10


def record(size):
    with open("words.txt", "w") as file:
        file.write("\n".join(words))
    save("f.ufo", glyphs(size), groups, kerning)
    timed_run("first run")
