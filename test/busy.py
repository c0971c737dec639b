#!/usr/bin/env python3
"""Keeps files busy in a watched font that are no part of a save."""
import os
import subprocess
import time
from fonts import glif, read, save, wait_for

LOG = "f.ufo/nohup.out"


def widen(width, file="f.ufo/glyphs/n.glif"):
    with open(file, "w") as glyph:
        glyph.write(glif("n").replace('width="500"', f'width="{width}"'))


def expect_proof(number):
    """Waits for the proof, and expects nothing but proofs since the font was recorded."""
    wait_for(lambda: f"{number:04}/latin.html" in read(LOG), LOG)
    time.sleep(1)
    assert len(read(LOG).splitlines()) == 1 + number, read(LOG)


with open("words.txt", "w") as file:
    file.write("no")
save("f.ufo", {"n": glif("n"), "o": glif("o")})

# The watcher's own output goes into the font, as it does under nohup.
command = [os.environ["PROGRAM"], ".", "--words", "../words.txt", "--out", "../proofs"]
with open(LOG, "a") as log:
    watcher = subprocess.Popen(command, cwd="f.ufo", stdout=log, stderr=log)
try:
    wait_for(lambda: "recorded" in read(LOG), LOG)
    time.sleep(5)
    assert read(LOG) == "recorded 2 glyphs to compare later saves with\n", read(LOG)
    widen(510)
    expect_proof(1)
finally:
    watcher.kill()
    watcher.wait()
