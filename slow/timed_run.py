#!/usr/bin/env python3
"""Times the built program, $PROGRAM, on a game's art and on some unusual runs. Each has to write
and print just what it did when it was pinned, which for those down to "tight locks" was before the
program was tuned. It works in the current folder. A peak of memory is never shown as less than this
script's own."""
import hashlib
import os
import subprocess
import sys
import time
from pathlib import Path

sys.dont_write_bytecode = True
import game_art

SHARE_512, SHARE_30 = (["--share", "--max-tiles", limit] for limit in ["512", "30"])
RUNS = [
    ("the whole game", "*", game_art.OPTIONS, "5a72ef025ff4"),
    ("one backdrop", "backdrop00", [], "6243801c6d23"),
    ("pixel art", "level", ["-p", "4"], "f714b6f12730"),
    ("tiles of 1", "backdrop01", ["-t", "1", "-r", "20"], "053906d4cb92"),
    ("tiles of 5", "backdrop0[0-3]", ["-t", "5", "-c", "4", "-s", "100"], "eb6bdcff72b3"),
    ("tiles of 16", "backdrop0*", ["-t", "16", "-s", "0"], "403bc135857c"),
    ("tiles of 256", "backdrop0*", ["-t", "256"], "b9293413c7dc"),
    ("256 colors", "backdrop0[0-3]", ["-p", "3", "-c", "256", "-r", "20"], "2cbfbfdb51e5"),
    ("256 palettes", "backdrop0[0-3]", ["-p", "256", "-r", "20"], "d2b6dce641ba"),
    ("256 of each", "sprites", ["-p", "256", "-c", "256", "-r", "20", "-l", "000000"], "3f8c88198ef4"),
    ("one palette", "*", ["-p", "1", "--worst", "100000"], "a5ec63dbf17b"),
    ("tight locks", "[ls]*", ["-c", "3", *game_art.OPTIONS[-2:]], "970dd463ffc4"),
    ("shared", "[ls]*", ["--share", *game_art.OPTIONS], "864dae9355f0"),
    ("shared, no flips", "level", ["--share", "--no-flips", "--max-tiles", "100"], "390dc486fb53"),
    ("512 tiles", "backdrop*", SHARE_512, "b530957d7ef4"),
    ("512 tiles, -p 16", "backdrop*", [*SHARE_512, "-p", "16"], "7c5cbc34d562"),
    ("512 tiles, locks", "[ls]*", [*SHARE_512, *game_art.OPTIONS], "caf29e46d57d"),
    ("the game at 5 bits", "*", ["--depth", "5", "-p", "16", "-l", "000000"], "fa073593bc80"),
    ("512 tiles at 4 bits", "backdrop0[0-3]", [*SHARE_512, "--depth", "4"], "de5432ca41a9"),
    ("exact at 2 bits", "pixel/hues", ["--depth", "2"], "f3fcd30b68cd"),
    ("recolored", "pixel/hues", SHARE_30, "45d24cf13bfa"),
    ("recolored at 4 bits", "pixel/hues", [*SHARE_30, "--depth", "4"], "612203e58a1d"),
    ("respaced at 3 bits", "pixel/dusk", [*SHARE_30, "--depth", "3"], "d25c8147d0dc"),
    ("too few tiles", "pixel/[dh]*", ["--share", "--max-tiles", "20", "-p", "4"], "c9db7a6a5dde"),
    ("strays", "pixel/strays", ["-p", "3", "-c", "4"], "4ae12b1ff58c"),
    ("recolored strays", "pixel/strays", SHARE_30, "f17c23e3d7a0"),
    ("strays at 5 bits", "pixel/strays", [*SHARE_30, "--depth", "5"], "0df017c543c5"),
    ("a palette each", "pixel/balanced", ["-p", "24", "-c", "4", "--depth", "6"], "e11c462545fe"),
    ("one mean", "pixel/balanced", ["-c", "4"], "004d6c8769f3"),
]

if not Path("art").exists():
    subprocess.check_call([sys.executable, game_art.__file__, "art"])

wrong = []
for name, pattern, options, expected in RUNS:
    pictures, out = sorted(Path("art").glob(f"{pattern}.png")), Path("out", name)
    start = time.monotonic()
    child = subprocess.Popen([os.environ["PROGRAM"], *pictures, "-o", out, *options], stdout=subprocess.PIPE)
    digest = hashlib.sha256(child.stdout.read())
    _, status, usage = os.wait4(child.pid, 0)
    seconds = time.monotonic() - start
    for path in sorted(out.iterdir()):
        digest.update(path.read_bytes())
    found = digest.hexdigest()[:12]
    print(f"{name:20}{seconds:7.3f} s{usage.ru_maxrss / 1024:6.0f} MB  {found}")
    if status != 0 or found != expected:
        wrong.append(name)

assert not wrong, f"these have changed: {wrong}"
