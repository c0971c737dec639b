#!/usr/bin/env python3
"""Starts the watcher in a folder that's then replaced, which a fake disk can't show."""
import itertools
import os
import shutil
import subprocess
import tempfile
from concurrent.futures import ThreadPoolExecutor
from fonts import PROGRAM, glif, read, save, wait_for, watching

# The folder that the watcher starts in, and its names for the font, the list and the proofs.
NAMINGS = [
    "work/f.ufo . {work}/words.txt {work}/out",
    "work/f.ufo . ../words.txt ../out",
    "work/f.ufo ./ words.txt ./../out/",
    "work/f.ufo ../f.ufo ../lists ../lists/../out",
    "work/f.ufo {work}/f.ufo ../words.txt ../out",
    "work/f.ufo ../link ../shortcut ../out",
    "work/f.ufo/glyphs .. ../words.txt ../../out",
    "work/f.ufo/images ../glyphs/.. ../../words.txt ../../out",
    "work f.ufo words.txt out",
    "work link/. shortcut f.ufo/../out",
]


def write_work(work, width, word):
    save(f"{work}/f.ufo", {"n": glif("n").replace('width="500"', f'width="{width}"')})
    os.mkdir(f"{work}/lists")
    for name in ["words.txt", "lists/a.txt", "f.ufo/words.txt"]:
        with open(f"{work}/{name}", "w") as file:
            file.write(word)
    os.symlink("f.ufo", f"{work}/link")
    os.symlink("words.txt", f"{work}/shortcut")


def keep(folder):
    os.rename(folder, f"{folder}.old")


def move_away(folder):
    os.rename(folder, f"{tempfile.mkdtemp(dir=os.getcwd())}/old")


def check(naming, replaced, discard):
    """A copy with a wider n takes the place of the font, or of the whole folder around it."""
    top = tempfile.mkdtemp(dir=os.getcwd(), prefix="café\udcff.")
    write_work(f"{top}/work", 500, "n" if replaced == "." else "nn")
    write_work(f"{top}/copy", 510, "nn")
    os.mkdir(f"{top}/work/f.ufo/images")
    inside, font, words, out = (part.format(work=f"{top}/work") for part in naming.split())
    log = f"{top}/log"
    with watching([font, "--words", words, "--out", out], log, cwd=f"{top}/{inside}"):
        wait_for(lambda: "recorded" in read(log), log)
        discard(os.path.normpath(f"{top}/work/{replaced}"))
        os.rename(*(os.path.normpath(f"{top}/{side}/{replaced}") for side in ["copy", "work"]))
        wait_for(lambda: "0001/latin.html" in read(log), log)
        assert "nn\n  n: width changed" in read(f"{top}/work/out/0001/latin.txt"), naming


cases = itertools.product(NAMINGS, ["f.ufo", "."], [keep, move_away, shutil.rmtree])
with ThreadPoolExecutor(len(NAMINGS)) as pool:
    runs = {case: pool.submit(check, *case) for case in cases}
failures = [f"{case}: {run.exception()!r}" for case, run in runs.items() if run.exception()]
assert not failures, "\n".join([f"{len(failures)} of {len(runs)} failed", *failures])

# These can't be followed, so only a single run may use them.
write_work("plain", 500, "nn")
opened = os.open("plain/f.ufo", os.O_RDONLY)
options = dict(cwd="plain/f.ufo", pass_fds=[opened], capture_output=True, text=True, timeout=30)
for font, words in [
    ("/proc/self/cwd", "words.txt"),
    (f"/dev/fd/{opened}", "words.txt"),
    (".", "/proc/self/cwd/words.txt"),
]:
    command = [PROGRAM, font, "--words", words, "--out", "../out"]
    refusal = subprocess.run(command, **options)
    assert refusal.returncode == 2 and "name it by the full path" in refusal.stderr, refusal
    assert not os.path.exists("plain/out")
    assert "recorded" in subprocess.run([*command, "--once"], **options).stdout
    shutil.rmtree("plain/out")
