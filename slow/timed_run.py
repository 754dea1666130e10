#!/usr/bin/env python3
"""Times the built program, $PROGRAM, on a game's art and on some unusual runs. Each has to write
and print just what the first, untuned version did. It works in the current folder. A peak of memory
is never shown as less than this script's own."""
import hashlib
import os
import subprocess
import sys
import time
from pathlib import Path

sys.dont_write_bytecode = True
import game_art

RUNS = [
    ("the whole game", "*", game_art.OPTIONS, "5a72ef025ff4"),
    ("one backdrop", "backdrop00", [], "6243801c6d23"),
    ("pixel art", "level", ["-p", "4"], "f714b6f12730"),
    ("tiles of 1", "backdrop01", ["-t", "1", "-r", "20"], "053906d4cb92"),
    ("tiles of 5", "backdrop0[0-3]", ["-t", "5", "-c", "4", "-s", "100"], "eb6bdcff72b3"),
    ("tiles of 16", "backdrop0*", ["-t", "16", "-s", "0"], "403bc135857c"),
    ("tiles of 256", "backdrop0*", ["-t", "256"], "b9293413c7dc"),
    ("256 colors", "backdrop0[0-3]", ["-p", "3", "-c", "256", "-r", "20"], "2cbfbfdb51e5"),
    ("256 palettes", "backdrop0[0-3]", ["-p", "256", "-r", "20"], "d2b6dce641ba"),
    ("256 of each", "sprites", ["-p", "256", "-c", "256", "-r", "20", "-l", "000000"], "3f8c88198ef4"),
    ("one palette", "*", ["-p", "1", "--worst", "100000"], "a5ec63dbf17b"),
    ("tight locks", "[ls]*", ["-c", "3", *game_art.OPTIONS[-2:]], "970dd463ffc4"),
]

if not Path("art").exists():
    subprocess.check_call([sys.executable, game_art.__file__, "art"])

wrong = []
for name, pattern, options, expected in RUNS:
    pictures, out = sorted(Path("art").glob(f"{pattern}.png")), Path("out", name)
    start = time.monotonic()
    child = subprocess.Popen([os.environ["PROGRAM"], *pictures, "-o", out, *options], stdout=subprocess.PIPE)
    digest = hashlib.sha256(child.stdout.read())
    _, status, usage = os.wait4(child.pid, 0)
    seconds = time.monotonic() - start
    for path in sorted(out.iterdir()):
        digest.update(path.read_bytes())
    found = digest.hexdigest()[:12]
    print(f"{name:16}{seconds:7.3f} s{usage.ru_maxrss / 1024:6.0f} MB  {found}")
    if status != 0 or found != expected:
        wrong.append(name)

assert not wrong, f"these have changed: {wrong}"
