#!/usr/bin/env python3
"""Keeps files busy in a watched font that are no part of a save."""
import contextlib
import os
import shutil
import signal
import subprocess
import threading
import time
from concurrent.futures import ThreadPoolExecutor
from fonts import glif, read, save, wait_for, watching

LOG = "f.ufo/nohup.out"


def widen(width, file="f.ufo/glyphs/n.glif"):
    with open(file, "w") as glyph:
        glyph.write(glif("n").replace('width="500"', f'width="{width}"'))


def expect_proof(number):
    """Waits for the proof, and expects nothing but proofs since the font was recorded."""
    wait_for(lambda: f"{number:04}/latin.html" in read(LOG), LOG)
    time.sleep(1)
    assert len(read(LOG).splitlines()) == 1 + number, read(LOG)


@contextlib.contextmanager
def churning():
    """Makes, writes and removes files and folders in the font as fast as it can."""
    def churn():
        while not is_over.is_set():
            for folder in ["f.ufo/scratch", "f.ufo/data/scratch"]:
                os.mkdir(folder)
                with open(f"{folder}.log", "w") as log:
                    log.write("busy")
                os.rmdir(folder)

    is_over = threading.Event()
    with ThreadPoolExecutor(1) as pool:
        churned = pool.submit(churn)
        try:
            yield
        finally:
            is_over.set()
    churned.result()


with open("words.txt", "w") as file:
    file.write("no")
save("f.ufo", {"n": glif("n"), "o": glif("o")})

# Links that lead out of the font aren't complained of.
os.symlink("../words.txt", "f.ufo/features.fea")
os.symlink(os.getcwd(), "f.ufo/images")

# The watcher's own output goes into the font, as it does under nohup.
arguments = [".", "--words", "../words.txt", "--out", "../proofs"]
with watching(arguments, LOG, cwd="f.ufo", stderr=subprocess.STDOUT) as watcher:
    wait_for(lambda: "recorded" in read(LOG), LOG)
    time.sleep(5)
    assert read(LOG) == "recorded 2 glyphs to compare later saves with\n", read(LOG)
    widen(510)
    expect_proof(1)

    # These make more events than inotify can hold while the watcher is paused.
    os.mkdir("f.ufo/data")
    with churning():
        for _ in range(4):
            watcher.send_signal(signal.SIGSTOP)
            time.sleep(0.5)
            watcher.send_signal(signal.SIGCONT)
            time.sleep(0.5)
        widen(520)
        expect_proof(2)

        # A glyph's file counts by any name, whether that's a hard link or is in a linked layer.
        os.link("f.ufo/glyphs/n.glif", "f.ufo/data/twin")
        widen(530, "f.ufo/data/twin")
        expect_proof(3)
        shutil.copytree("f.ufo/glyphs", "f.ufo/data/layer")
        widen(540, "f.ufo/data/layer/n.glif")
        shutil.rmtree("f.ufo/glyphs")
        os.symlink("data/layer", "f.ufo/glyphs")
        expect_proof(4)
        widen(550, "f.ufo/data/layer/n.glif")
        expect_proof(5)
