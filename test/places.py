#!/usr/bin/env python3
"""Starts the watcher in a folder that's then replaced, which a fake disk can't show."""
import os
import shutil
import subprocess
import tempfile
from fonts import glif, read, save, wait_for

TOP = os.getcwd()


def font(width):
    return {"n": glif("n").replace('width="500"', f'width="{width}"')}


def keep(folder):
    os.rename(folder, f"{folder}.old")


def check(inside, paths, discard):
    """Starts in the folder `inside`, and has a copy with a wider n put in the font's place."""
    os.chdir(tempfile.mkdtemp(dir=TOP))
    save("work/f.ufo", font(500))
    with open("work/words.txt", "w") as file:
        file.write("nn")
    named, words, out = paths.format(work=os.path.abspath("work")).split()
    command = [os.environ["PROGRAM"], named, "--words", words, "--out", out, "--settle", "100ms"]
    with open("log", "w") as log:
        watcher = subprocess.Popen(command, cwd=inside, stdout=log)
    try:
        wait_for(lambda: "recorded" in read("log"))
        save("copy", font(510))
        discard("work/f.ufo")
        os.rename("copy", "work/f.ufo")
        wait_for(lambda: f"{out}/0001/latin.html" in read("log"))
        assert "nn\n  n: width changed" in read("work/out/0001/latin.txt")
    finally:
        watcher.kill()
        watcher.wait()


for discard in [keep, shutil.rmtree]:
    check("work/f.ufo", ". {work}/words.txt {work}/out", discard)
