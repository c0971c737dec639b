"""Helpers for the scripts: they save UFO fonts, and run the built program."""
import contextlib
import os
import plistlib
import subprocess
import time

PROGRAM = os.environ["PROGRAM"]
USUAL = ["f.ufo", "--words", "words.txt", "--out", "proofs"]


def glif(character=None, size=400, parts=(), corners=3):
    """A polygon, unless it's made of parts. Its `size` tells its versions apart."""
    code = f'<unicode hex="{ord(character):04X}"/>' if character else ""
    points = "".join(f'<point x="{size + n}" y="{n * n}" type="line"/>\n' for n in range(corners))
    outline = "".join(f'<component base="{part}"/>' for part in parts)
    outline = outline or f"<contour>{points}</contour>"
    return f'<glyph format="2"><advance width="500"/>{code}<outline>{outline}</outline></glyph>'


def save(folder, glyphs, groups={}, kerning={}):
    os.makedirs(f"{folder}/glyphs", exist_ok=True)
    for name, text in glyphs.items():
        with open(f"{folder}/glyphs/{name}.glif", "w") as file:
            file.write(text)
    with open(f"{folder}/glyphs/contents.plist", "wb") as file:
        plistlib.dump({name: f"{name}.glif" for name in glyphs}, file)
    save_spacing(folder, groups, kerning)


def save_spacing(folder, groups, kerning):
    for name, value in [("groups", groups), ("kerning", kerning)]:
        with open(f"{folder}/{name}.plist", "wb") as file:
            plistlib.dump(value, file)


def timed_run(label, *options):
    """Runs the program once, adds its output to the file `log`, and prints how long it took."""
    began = time.monotonic()
    with open("log", "a") as log:
        subprocess.run([PROGRAM, *USUAL, "--once", *options], stdout=log, check=True)
    print(f"{label}: {time.monotonic() - began:.1f} s")


@contextlib.contextmanager
def watching(arguments=USUAL, log="log", **options):
    """Runs a watcher, whose output is added to `log`, and kills it at the end of the block."""
    with open(log, "a") as output:
        watcher = subprocess.Popen([PROGRAM, *arguments], stdout=output, **options)
    try:
        yield watcher
    finally:
        watcher.kill()
        watcher.wait()


def read(path):
    with open(path, encoding="utf-8", errors="replace") as file:
        return file.read()


def wait_for(condition, log="log"):
    deadline = time.monotonic() + 30
    while not condition():
        assert time.monotonic() < deadline, f"timed out, after this output:\n{read(log)}"
        time.sleep(0.02)


def proofs():
    return sorted(name for name in os.listdir("proofs") if not name.startswith("."))
