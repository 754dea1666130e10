#!/usr/bin/env python3
"""Runs the built program, $PROGRAM, on thousands of tiles, and checks its files against the rules in
NOTES.md. Each check has a new folder to itself, in the current one. To run just some, name them:

    PROGRAM=./tilepal test/real_size.py check_recolored_level
"""
import os
import random
import re
import signal
import subprocess
import sys
import tempfile
import time
from pathlib import Path

sys.dont_write_bytecode = True
from pictures import LOCKS, backdrop, ball, landscape, level, palette_art, write_png
from reader import checked_penalty, draw, levels, penalty_of, verify_palettes

PROGRAM = os.path.abspath(os.environ["PROGRAM"])
OUT = Path("out")


def run(*arguments, out=OUT, seconds=20):
    start = time.monotonic()
    printed = subprocess.check_output([PROGRAM, *arguments, "-o", out], text=True)
    assert time.monotonic() - start < seconds, "thousands of tiles should take seconds"
    return printed


def write_all(pictures):
    """Saves each picture under its name, and returns the files' names."""
    for name, picture in pictures.items():
        write_png(name, picture)
    return [f"{name}.png" for name in pictures]


def printed_penalties(printed):
    """Returns the starting penalty and the final one."""
    return map(int, re.findall(r"penalty (\d+)", printed))


def every_color(picture):
    return ",".join(sorted({bytes(pixel).hex() for row in picture for pixel in row}))


def contents(folder):
    return {path.name: path.read_bytes() for path in Path(folder).iterdir()}


def check_painted_art():
    """Rounds lower the penalty, the summary gives the true one, and a second run is just the same."""
    pictures = {"land": landscape(512), "ball": ball(61, 59)}
    arguments = [*write_all(pictures), "-c", "8", "-l", ",".join(bytes(lock).hex() for lock in LOCKS)]
    printed = run(*arguments)
    start, end = printed_penalties(printed)
    assert end < start * 0.9, printed
    assert end == sum(checked_penalty(OUT, *named, 8, LOCKS) for named in pictures.items())
    assert run(*arguments, out="again") == printed and contents(OUT) == contents("again")


def check_art_that_fits():
    """Art that was drawn from eight palettes is kept exactly."""
    art = palette_art(512)
    run(*write_all({"art": art}))
    assert checked_penalty(OUT, "art", art, 16, []) == 0


def check_full_palettes_of_locks():
    """With all of its colors locked, such art leaves no slot free for a gradient."""
    art = palette_art(512)
    run(*write_all({"art": art, "land": landscape(512)}), "-l", every_color(art))
    assert checked_penalty(OUT, "art", art, 16, {pixel for row in art for pixel in row}) == 0


def check_overlapping_palettes():
    """These palettes come from a master palette of just 32 colors, so any two have about half in common."""
    art = palette_art(256, ink_count=32, in_a_tile=(2, 6))
    write_png("master", art)
    for options in [["-p", "14", "-l", every_color(art)], ["-l", every_color(art)], []]:
        run("master.png", *options)
        assert checked_penalty(OUT, "master", art, 16, []) == 0


def check_strays():
    """Pixels whose red is off by 1 cost no more than drawing the art without them."""
    art, rng = palette_art(256, full_first=True), random.Random(2)
    for spots in [[], [(3, 3)], *([(rng.randrange(256), rng.randrange(256)) for _ in range(10)] for _ in range(3))]:
        flawed = [list(row) for row in art]
        for x, y in spots:
            flawed[y][x] = (art[y][x][0] ^ 1, *art[y][x][1:])
        run(*write_all({"flawed": flawed}))
        assert checked_penalty(OUT, "flawed", flawed, 16, []) <= penalty_of(flawed, art, []), spots


def check_recolored_level():
    """A level in four colorings needs just a stored tile for each drawing, however large the palettes are."""
    art = level(1, [f"000000 {hue.replace('x', '5')} {hue.replace('x', 'a')} {hue.replace('x', 'f')}"
                    for hue in ["xx0000", "00xx00", "0000xx", "xxxx00"]], fewest_shades=2)
    write_png("level", art)
    for entries in [4, 8, 16, 256]:
        run("level.png", "--share", "--max-tiles", "30", "-c", str(entries))
        assert checked_penalty(OUT, "level", art, entries, [], 30) == 0, entries


def check_shades_that_round_to_one():
    """At 3 bits, two of the darker coloring's shades round to one. It still gets a color for each."""
    colorings = ["273121 4f6243 769365 9ec487", "1b1215 36252b 513841 6c4b57"]
    by_hand = ["242424 496d49 6d926d 92b692", "240024 242424 494949 6d4949"]
    for seed in range(3):
        art = level(seed, colorings, fewest_shades=4)
        write_png("level", art)
        for depth, most in [(8, 0), (3, penalty_of(art, level(seed, by_hand, fewest_shades=4), []))]:
            run("level.png", "--share", "--max-tiles", "30", "--depth", str(depth))
            found = checked_penalty(OUT, "level", art, 16, [], 30)
            assert found <= most, (seed, depth, found, most)
            verify_palettes(OUT, 16, depth)


def check_rounds_within_a_limit():
    """A backdrop of 1,120 different tiles is brought within 256, and no round makes it worse."""
    art, penalties = backdrop(0), []
    write_png("meadow", art)
    for rounds in range(11):
        printed = run("meadow.png", "--share", "--max-tiles", "256", "-l", "ff0044", "-r", str(rounds))
        start, end = printed_penalties(printed)
        assert end == checked_penalty(OUT, "meadow", art, 16, LOCKS[1:2], 256)
        penalties.append(end)
        assert start == penalties[0] and penalties == sorted(penalties, reverse=True), penalties
    assert penalties[-1] < penalties[0]


def bring_within_512(pictures):
    """It checks how many tiles each picture stores, and the pixels of the last."""
    printed = run(*write_all(pictures), "--share", "--max-tiles", "512", "-l", "ff0044", seconds=60)
    for name, line in zip(pictures, printed.splitlines()[3:], strict=True):
        count = (OUT / f"{name}.tiles").stat().st_size // 32
        assert count <= 512 and line.startswith(f"{name}: {count} tiles stored for "), line
    last = list(pictures)[-1]
    checked_penalty(OUT, last, pictures[last], 16, LOCKS[1:2], 512)


def check_forty_backdrops():
    bring_within_512({f"backdrop{i}": backdrop(i) for i in range(40)})


def check_one_picture_of_7000_tiles():
    bring_within_512({"wide": backdrop(40, 1000, 448)})


def check_depth_beats_rounding_by_hand():
    """For a display with fewer bits, a smooth picture and a grainy one both beat rounding by hand."""
    for name, art in [("smooth", landscape(320)[96:]), ("grainy", backdrop(1))]:
        write_png(name, art)
        out = Path(name)
        run(f"{name}.png", out=out)
        unrounded = draw(out, name, 320, 224, 16, None)
        for depth in [3, 4, 5]:
            nearest = [min(levels(depth), key=lambda level: abs(level - value)) for value in range(256)]
            by_hand = [[tuple(nearest[value] for value in pixel) for pixel in row] for row in unrounded]
            for max_tiles, options in [(None, []), (256, ["--share", "--max-tiles", "256"])]:
                _, end = printed_penalties(run(f"{name}.png", "--depth", str(depth), *options, out=out))
                assert end == checked_penalty(out, name, art, 16, [], max_tiles)
                assert max_tiles or end < penalty_of(art, by_hand, []), (name, depth)
                verify_palettes(out, 16, depth)


def check_ten_backdrops_at_4_bits():
    """They still take seconds, even in the unoptimized build that's tested without --thorough. Their
    locked color is one that 4 bits can show."""
    files = write_all({f"backdrop{i}": backdrop(i) for i in range(10)})
    for options in [[], ["--share", "--max-tiles", "512"]]:
        run(*files, "--depth", "4", "-l", "ff0044", *options, seconds=60)
        checked_penalty(OUT, "backdrop0", backdrop(0), 16, LOCKS[1:2], 512 if options else None)
        verify_palettes(OUT, 16, 4)


def check_signals():
    """A run is stopped once it has replaced one of 40 pictures' tiles. It may finish first."""
    files = write_all({f"small{i}": landscape(16 + i % 2 * 8) for i in range(40)})
    run(*files, "-c", "4", out="whole")
    for stop in [signal.SIGINT, signal.SIGTERM, signal.SIGKILL]:
        run(*files)
        watched = OUT / "small3.tiles"
        old = watched.read_bytes()
        child = subprocess.Popen([PROGRAM, *files, "-o", OUT, "-c", "4"], stdout=subprocess.DEVNULL)
        while child.poll() is None and watched.read_bytes() == old:
            pass
        child.send_signal(stop)
        child.wait()
        assert not (OUT / "palettes.bin").exists() or contents(OUT) == contents("whole")
        run(*files, "-c", "4")
        assert contents(OUT) == contents("whole")


def main():
    checks = {name: check for name, check in globals().items() if name.startswith("check_")}
    home = Path.cwd()
    for name in sys.argv[1:] or checks:
        if name not in checks:
            sys.exit(f"{name} isn't one of these: {', '.join(checks)}")
        print(name, flush=True)
        with tempfile.TemporaryDirectory(dir=home) as folder:
            os.chdir(folder)
            checks[name]()
            os.chdir(home)


main()
