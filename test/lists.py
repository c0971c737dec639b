#!/usr/bin/env python3
"""Gives the program its words in ways that a fake disk can't, such as through a pipe."""
import os
import subprocess
from fonts import glif, read, save

PROGRAM = os.environ["PROGRAM"]


def is_refused(words, stdin=None):
    command = [PROGRAM, "f.ufo", "--words", words, "--out", "refused"]
    result = subprocess.run(command, stdin=stdin, capture_output=True, text=True, timeout=10)
    return result.returncode == 2 and "--once" in result.stderr and not os.path.exists("refused")


def pipe_of(text):
    reading, writing = os.pipe()
    os.write(writing, text)
    os.close(writing)
    return reading


# A pipe would be empty by the watcher's second proof.
save("f.ufo", {"o": glif("o")})
assert is_refused("/dev/stdin", pipe_of(b"oo"))

# A single proof reads it only once.
for size in [1, 2]:
    save("f.ufo", {"o": glif("o", size)})
    command = [PROGRAM, "f.ufo", "--words", "/dev/stdin", "--out", "once", "--once"]
    subprocess.run(command, stdin=pipe_of(b"oo"), stdout=subprocess.DEVNULL, check=True)
assert "oo\n  o: outline changed" in read("once/0001/latin.txt")
