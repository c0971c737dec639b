#!/usr/bin/env python3
"""Runs the watcher against each way that editors have of rewriting a folder."""
import contextlib
import glob
import os
import shutil
import time
from fonts import glif, proofs, read, save, wait_for, watching


def font(size):
    return {"o": glif("o", size), "oacute": glif("ó", parts=["o"]), "n": glif("n")}


def in_place(glyphs):
    save("f.ufo", glyphs)


def remove_and_write(glyphs):
    shutil.rmtree("f.ufo")
    time.sleep(0.5)
    save("f.ufo", glyphs)


def rename_over(glyphs):
    save("new.ufo", glyphs)
    os.rename("f.ufo", "old.ufo")
    os.rename("new.ufo", "f.ufo")
    shutil.rmtree("old.ufo")


def replace_layer(glyphs):
    shutil.rmtree("f.ufo/glyphs")
    save("f.ufo", glyphs)


def reviews():
    return len(read("log").splitlines())


def is_watched(watcher, folder):
    watches = ""
    for path in glob.glob(f"/proc/{watcher.pid}/fdinfo/*"):
        with contextlib.suppress(FileNotFoundError):  # It has just been closed.
            watches += read(path)
    return f" ino:{os.stat(folder).st_ino:x} " in watches


with open("words.txt", "w", encoding="utf-8") as file:
    file.write("no\nnó\n")
size = 400
save("f.ufo", font(size))
with watching():
    wait_for(lambda: "recorded 3 glyphs" in read("log"))
    for way in [in_place, remove_and_write, rename_over, replace_layer, in_place]:
        made, seen = proofs(), reviews()
        way(font(size))
        wait_for(lambda: reviews() > seen)
        assert proofs() == made, way

        size += 1
        way(font(size))
        wait_for(lambda: f"{len(made) + 1:04}/latin.html" in read("log"))
        text = read(f"proofs/{proofs()[-1]}/latin.txt")
        assert "o: outline changed" in text and "oacute (ó): borrows o" in text, text

# An edit that's made while the watcher is dead is found when it starts again.
in_place(font(1))
with watching() as watcher:
    wait_for(lambda: "0006/latin.html" in read("log"))

    # Clearing out the proofs loses neither the baseline nor the count.
    shutil.rmtree("proofs")
    in_place(font(2))
    wait_for(lambda: "0007/latin.html" in read("log"))
    assert proofs() == ["0007"]

    # inotify says nothing of a write through a hard link outside the font, as on a shared disk.
    seen = reviews()
    os.link("f.ufo/glyphs/n.glif", "n.glif")
    in_place(font(2))
    wait_for(lambda: reviews() > seen)
    with open("n.glif", "w") as file:
        file.write(glif("n", 1))
    wait_for(lambda: "0008/latin.html" in read("log"))
    assert "n: outline changed" in read("proofs/0008/latin.txt")

    # Nor does it say that a link now leads to another font, so the polling has to move the watch.
    for number, folder in [(9, "one.ufo"), (10, "two.ufo")]:
        save(folder, font(number))
        if not os.path.islink("f.ufo"):
            shutil.rmtree("f.ufo")
        os.symlink(folder, "link")
        os.rename("link", "f.ufo")
        wait_for(lambda: f"{number:04}/latin.html" in read("log"))
        wait_for(lambda: is_watched(watcher, f"{folder}/glyphs"))

# A watcher that starts on a link goes on following the link, and not what it first led to.
seen = reviews()
with watching():
    wait_for(lambda: reviews() > seen)
    os.symlink("one.ufo", "link")
    os.rename("link", "f.ufo")
    wait_for(lambda: "0011/latin.html" in read("log"))
