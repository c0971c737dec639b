#!/usr/bin/env python3
"""Gives the program its words in ways that a fake disk can't, such as through a pipe."""
import os
import subprocess
from fonts import PROGRAM, glif, read, save, wait_for, watching


def is_refused(words, stdin=None):
    command = [PROGRAM, "f.ufo", "--words", words, "--out", "refused"]
    result = subprocess.run(command, stdin=stdin, capture_output=True, text=True, timeout=10)
    return result.returncode == 2 and "--once" in result.stderr and not os.path.exists("refused")


def pipe_of(text):
    reading, writing = os.pipe()
    os.write(writing, text)
    os.close(writing)
    return reading


# These would be empty by the watcher's second proof, or would hold it up for good.
save("f.ufo", {"o": glif("o")})
os.mkfifo("named")
os.symlink("named", "link")
for words in ["named", "link"]:
    assert is_refused(words), words
for stdin in [pipe_of(b"oo"), os.openpty()[1]]:
    assert is_refused("/dev/stdin", stdin)

# Whatever the watcher does accept gives its words to every proof.
os.mkdir("folder")
with open("folder/a.txt", "w") as file:
    file.write("oo")
os.symlink("folder/a.txt", "shortcut")
for at, words in enumerate(["folder", "folder/a.txt", "shortcut", "/dev/stdin"]):
    arguments, log = ["f.ufo", "--words", words, "--out", f"out{at}"], f"log{at}"
    with open("folder/a.txt") as stdin, watching(arguments, log, stdin=stdin):
        wait_for(lambda: "recorded" in read(log), log)
        for number in [1, 2]:
            save("f.ufo", {"o": glif("o", number)})
            wait_for(lambda: f"{number:04}/latin.html" in read(log), log)
            assert "oo\n  o: outline changed" in read(f"out{at}/{number:04}/latin.txt"), words

# A single proof reads it only once.
for size in [1, 2]:
    save("f.ufo", {"o": glif("o", size)})
    command = [PROGRAM, "f.ufo", "--words", "/dev/stdin", "--out", "once", "--once"]
    subprocess.run(command, stdin=pipe_of(b"oo"), stdout=subprocess.DEVNULL, check=True)
assert "oo\n  o: outline changed" in read("once/0001/latin.txt")
