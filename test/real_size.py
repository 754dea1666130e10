#!/usr/bin/env python3
"""Runs the built program, $PROGRAM, on thousands of tiles. It then reads the files as README.md
describes them, with none of the program's code, and checks each rule in NOTES.md."""
import math
import os
import random
import re
import signal
import struct
import subprocess
import time
import zlib
from pathlib import Path

TILE = 8
LOCKS = [(0, 0, 0), (255, 0, 68), (255, 245, 200)]


# A picture is a list of rows, and a pixel is (red, green, blue), or None if it's transparent.
def rgba(pixel):
    return bytes(4) if pixel is None else bytes(pixel) + b"\xff"


def scanlines(picture):
    return b"".join(b"\0" + b"".join(map(rgba, row)) for row in picture)


def write_png(name, picture):
    header = struct.pack(">IIBBBBB", len(picture[0]), len(picture), 8, 6, 0, 0, 0)
    file = b"\x89PNG\r\n\x1a\n"
    for kind, body in [(b"IHDR", header), (b"IDAT", zlib.compress(scanlines(picture))), (b"IEND", b"")]:
        file += struct.pack(">I", len(body)) + kind + body + struct.pack(">I", zlib.crc32(kind + body))
    Path(f"{name}.png").write_bytes(file)


def read_scanlines(path):
    file, at, compressed = path.read_bytes(), 8, b""
    while at < len(file):
        size, kind = struct.unpack_from(">I4s", file, at)
        if kind == b"IDAT":
            compressed += file[at + 8 : at + 8 + size]
        at += size + 12
    return zlib.decompress(compressed)


def landscape(size):
    def pixel(u, v):
        from_sun = math.hypot(u - 0.7, v - 0.3)
        glow = math.exp(-40 * from_sun**2)
        color = (40 + 330 * v + 200 * glow, 70 + 130 * v + 160 * glow, 190 - 150 * v + 40 * u)
        if from_sun < 0.06:
            color = LOCKS[2]
        for i, hill in enumerate([(110, 90, 150), (60, 140, 50), (130, 90, 40)]):
            depth = v - 0.5 - 0.15 * i - 0.05 * math.sin(u * (7 + 3 * i))
            if depth > 0:
                color = [channel * (1.15 - 2.2 * depth) for channel in hill]
        return tuple(max(0, min(255, int(channel))) for channel in color)

    return [[pixel(x / size, y / size) for x in range(size)] for y in range(size)]


def ball(width, height):
    """A sprite with a black outline, and one pixel of a locked color."""

    def pixel(x, y):
        radius = math.hypot(x - width / 2, y - height / 2)
        if radius > 25:
            return None
        return LOCKS[0] if radius > 23.5 else LOCKS[1] if (x, y) == (20, 20) else (4 * x, 4 * y, 220)

    return [[pixel(x, y) for x in range(width)] for y in range(height)]


def backdrop(seed, width=320, height=224):
    """Grainy waves of color, so that no two places are alike, with a few flowers of a locked color."""
    rng = random.Random(seed)
    waves = [(rng.uniform(20, 60), rng.uniform(20, 60), rng.uniform(0, 7)) for _ in range(3)]
    across = [[60 * math.sin(x / wave[0] + wave[2]) for wave in waves] for x in range(width)]
    picture = []
    for y in range(height):
        r, g, b = (122 + 55 * math.cos(y / wave[1]) for wave in waves)
        grains = [byte % 16 for byte in rng.randbytes(width)]
        picture.append([(int(r + u + n), int(g + v + n), int(b + w + n)) for (u, v, w), n in zip(across, grains)])
    for _ in range(6):
        x, y = rng.randrange(1, width - 1), rng.randrange(1, height - 1)
        picture[y][x - 1] = picture[y][x + 1] = picture[y - 1][x] = picture[y + 1][x] = LOCKS[1]
    return picture


def palette_art(size, ink_count=64, palette_count=8, entries=16, in_a_tile=(1, 8), full_first=False):
    """Each tile uses some colors from one of a few hidden palettes, which overlap."""
    rng = random.Random(1)
    inks = [tuple(rng.randbytes(3)) for _ in range(ink_count)]
    palettes = [rng.sample(inks, entries) for _ in range(palette_count)]
    across = range(size // TILE)
    tiles = [[rng.sample(rng.choice(palettes), rng.randint(*in_a_tile)) for _ in across] for _ in across]
    picture = [[rng.choice(tiles[y // TILE][x // TILE]) for x in range(size)] for y in range(size)]
    if full_first:
        for i in range(TILE * TILE):
            picture[i // TILE][i % TILE] = palettes[0][i % entries]
    return picture


def level(seed, colorings, fewest_shades):
    """Each place is one of 30 drawings, and each band of columns has its own coloring."""
    rng = random.Random(seed)
    colorings = [[tuple(bytes.fromhex(word)) for word in line.split()] for line in colorings]
    shades = [rng.sample(range(4), rng.randint(fewest_shades, 4)) for _ in range(30)]
    drawings = [rng.choices(own, k=TILE * TILE) for own in shades]
    places = [rng.choices(drawings, k=40) for _ in range(28)]

    def pixel(x, y):
        shade = places[y // TILE][x // TILE][y % TILE * TILE + x % TILE]
        return colorings[x * len(colorings) // 320][shade]

    return [[pixel(x, y) for x in range(320)] for y in range(224)]


def every_color(picture):
    return ",".join(sorted({bytes(pixel).hex() for row in picture for pixel in row}))


def run(*arguments, seconds=20):
    start = time.monotonic()
    printed = subprocess.check_output([os.environ["PROGRAM"], *arguments], text=True)
    assert time.monotonic() - start < seconds, "thousands of tiles should take seconds"
    return printed


def draw(out, name, width, height, entries, max_tiles):
    """Draws a picture from its packed files, as a display would. `max_tiles` is None without --share."""
    bits = (entries - 1).bit_length()
    table, packed = (out / "palettes.bin").read_bytes(), (out / f"{name}.tiles").read_bytes()
    map_bytes, columns = (out / f"{name}.map").read_bytes(), -(-width // TILE)
    size = TILE * TILE * bits // 8
    tiles = [int.from_bytes(packed[at : at + size], "little") for at in range(0, len(packed), size)]
    if max_tiles is None:
        cells = [(tile, palette, 0) for tile, palette in enumerate(map_bytes)]
    else:
        cells = list(struct.iter_unpack("<HBB", map_bytes))
        assert len(set(tiles)) == len(tiles) <= max_tiles
    assert len(cells) == columns * -(-height // TILE) and len(packed) == len(tiles) * size
    assert list(dict.fromkeys(cell[0] for cell in cells)) == list(range(len(tiles)))

    def pixel(x, y):
        tile, palette, flips = cells[y // TILE * columns + x // TILE]
        across = TILE - 1 - x % TILE if flips & 1 else x % TILE
        down = TILE - 1 - y % TILE if flips & 2 else y % TILE
        index = tiles[tile] >> (down * TILE + across) * bits & (1 << bits) - 1
        assert index < entries
        at = 4 * (palette * entries + index)
        return tuple(table[at : at + 3]) if table[at + 3] else None

    return [[pixel(x, y) for x in range(width)] for y in range(height)]


def strength(a, b):
    return sum(weight * (one - other) ** 2 for weight, one, other in zip((3, 4, 2), a, b))


def checked_penalty(out, name, picture, entries, locks, max_tiles=None):
    drawn = draw(out, name, len(picture[0]), len(picture), entries, max_tiles)
    assert scanlines(drawn) == read_scanlines(out / f"{name}.preview.png")
    return penalty_of(picture, drawn, locks)


def penalty_of(picture, drawn, locks):
    penalty, misses = 0, {}
    for y, row in enumerate(picture):
        for x, original in enumerate(row):
            shown = drawn[y][x]
            assert (shown is None) == (original is None)
            assert shown == original or original not in locks
            if original is None:
                continue
            penalty += strength(shown, original)
            misses[x, y] = [a - b for a, b in zip(shown, original)]
            for is_edge, other in [(x % TILE == 0, (x - 1, y)), (y % TILE == 0, (x, y - 1))]:
                if is_edge and other in misses:
                    penalty += 2 * strength(misses[x, y], misses[other])
    return penalty


def levels(depth):
    return [round(level * 255 / (2**depth - 1)) for level in range(2**depth)]


def check_palettes(out, entries, depth):
    table = list(struct.iter_unpack("4B", (out / "palettes.bin").read_bytes()))
    assert {value for entry in table for value in entry} <= set(levels(depth))
    for at in range(0, len(table), entries):
        colors = [entry for entry in table[at : at + entries] if entry[3]]
        assert len(set(colors)) == len(colors)


def contents(folder):
    return {path.name: path.read_bytes() for path in Path(folder).iterdir()}


pictures = {"land": landscape(512), "ball": ball(61, 59)}
for name, picture in pictures.items():
    write_png(name, picture)
arguments = ["land.png", "ball.png", "-c", "8", "-l", ",".join(bytes(lock).hex() for lock in LOCKS)]
printed = run(*arguments, "-o", "first")
start, end = map(int, re.findall(r"penalty (\d+)", printed))
assert end < start * 0.9, printed
assert end == sum(checked_penalty(Path("first"), *named, 8, LOCKS) for named in pictures.items())
assert run(*arguments, "-o", "second") == printed and contents("first") == contents("second")

art = palette_art(512)
write_png("art", art)
run("art.png", "-o", "exact")
assert checked_penalty(Path("exact"), "art", art, 16, []) == 0

# With all of its colors locked, the same art leaves no slot free for a gradient.
inks = {pixel for row in art for pixel in row}
printed = run("art.png", "land.png", "-o", "full", "-l", every_color(art))
assert checked_penalty(Path("full"), "art", art, 16, inks) == 0

# These palettes come from a master palette of just 32 colors, so any two have about half in common.
art = palette_art(256, ink_count=32, in_a_tile=(2, 6))
write_png("master", art)
for options in [["-p", "14", "-l", every_color(art)], ["-l", every_color(art)], []]:
    run("master.png", "-o", "master", *options)
    assert checked_penalty(Path("master"), "master", art, 16, []) == 0

# Pixels whose red is off by 1 cost no more than drawing the art without them.
art, rng = palette_art(256, full_first=True), random.Random(2)
for spots in [[], [(3, 3)], *([(rng.randrange(256), rng.randrange(256)) for _ in range(10)] for _ in range(3))]:
    flawed = [list(row) for row in art]
    for x, y in spots:
        flawed[y][x] = (art[y][x][0] ^ 1, *art[y][x][1:])
    write_png("flawed", flawed)
    run("flawed.png", "-o", "flawed")
    assert checked_penalty(Path("flawed"), "flawed", flawed, 16, []) <= penalty_of(flawed, art, []), spots

# A level in four colorings needs just a tile for each drawing, however large the palettes are.
art = level(1, [f"000000 {hue.replace('x', '5')} {hue.replace('x', 'a')} {hue.replace('x', 'f')}"
                for hue in ["xx0000", "00xx00", "0000xx", "xxxx00"]], fewest_shades=2)
write_png("level", art)
for entries in [4, 8, 16, 256]:
    run("level.png", "-o", "recolored", "--share", "--max-tiles", "30", "-c", str(entries))
    assert checked_penalty(Path("recolored"), "level", art, entries, [], 30) == 0, entries

# At 3 bits, two of the darker coloring's shades round to one. It still gets a color for each.
colorings = ["273121 4f6243 769365 9ec487", "1b1215 36252b 513841 6c4b57"]
by_hand = ["242424 496d49 6d926d 92b692", "240024 242424 494949 6d4949"]
for seed in range(3):
    art = level(seed, colorings, fewest_shades=4)
    write_png("level", art)
    for depth, most in [(8, 0), (3, penalty_of(art, level(seed, by_hand, fewest_shades=4), []))]:
        run("level.png", "-o", "recolored", "--share", "--max-tiles", "30", "--depth", str(depth))
        found = checked_penalty(Path("recolored"), "level", art, 16, [], 30)
        assert found <= most, (seed, depth, found, most)
        check_palettes(Path("recolored"), 16, depth)

# A backdrop of 1,120 different places is brought within 256 tiles, and no round makes it worse.
art = backdrop(0)
write_png("meadow", art)
penalties = []
for rounds in range(11):
    printed = run("meadow.png", "-o", "shared", "--share", "--max-tiles", "256", "-l", "ff0044", "-r", str(rounds))
    start, end = map(int, re.findall(r"penalty (\d+)", printed))
    assert end == checked_penalty(Path("shared"), "meadow", art, 16, LOCKS[1:2], 256)
    penalties.append(end)
    assert start == penalties[0] and penalties == sorted(penalties, reverse=True), penalties
assert penalties[-1] < penalties[0]

# So are 40 of them, and one of 7,000 places, within 512. Either takes a few seconds.
for out, pictures in [
    (Path("forty"), {f"backdrop{i}": backdrop(i) for i in range(40)}),
    (Path("wide"), {"wide": backdrop(40, 1000, 448)}),
]:
    for name, picture in pictures.items():
        write_png(name, picture)
    names = [f"{name}.png" for name in pictures]
    printed = run(*names, "-o", out, "--share", "--max-tiles", "512", "-l", "ff0044", seconds=60)
    for name, line in zip(pictures, printed.splitlines()[3:], strict=True):
        count = (out / f"{name}.tiles").stat().st_size // 32
        assert count <= 512 and line.startswith(f"{name}: {count} tiles stored for "), line
    checked_penalty(out, name, picture, 16, LOCKS[1:2], 512)

# For a display with fewer bits, a smooth picture and a grainy one both beat rounding by hand.
for name, art in [("smooth", landscape(320)[96:]), ("grainy", backdrop(1))]:
    write_png(name, art)
    run(f"{name}.png", "-o", name)
    unrounded, out = draw(Path(name), name, 320, 224, 16, None), Path(name)
    for depth in [3, 4, 5]:
        nearest = [min(levels(depth), key=lambda level: abs(level - value)) for value in range(256)]
        by_hand = [[tuple(nearest[value] for value in pixel) for pixel in row] for row in unrounded]
        for max_tiles, options in [(None, []), (256, ["--share", "--max-tiles", "256"])]:
            printed = run(f"{name}.png", "-o", out, "--depth", str(depth), *options)
            _, end = map(int, re.findall(r"penalty (\d+)", printed))
            assert end == checked_penalty(out, name, art, 16, [], max_tiles)
            assert max_tiles or end < penalty_of(art, by_hand, []), (name, depth)
            check_palettes(out, 16, depth)

# Ten backdrops still take seconds, even in the unoptimized build that's tested without --thorough.
# Their locked color is one that 4 bits can show.
for options in [[], ["--share", "--max-tiles", "512"]]:
    names, out = [f"backdrop{i}.png" for i in range(10)], Path("shallow")
    run(*names, "-o", out, "--depth", "4", "-l", "ff0044", *options, seconds=60)
    checked_penalty(out, "backdrop0", backdrop(0), 16, LOCKS[1:2], 512 if options else None)
    check_palettes(out, 16, 4)

# A run is stopped once it has replaced one of 40 pictures' tiles. It may finish first.
many = [f"small{i}.png" for i in range(40)]
for i in range(40):
    write_png(f"small{i}", landscape(16 + i % 2 * 8))
run(*many, "-o", "whole", "-c", "4")
for stop in [signal.SIGINT, signal.SIGTERM, signal.SIGKILL]:
    run(*many, "-o", "stopped")
    watched = Path("stopped/small3.tiles")
    old = watched.read_bytes()
    child = subprocess.Popen([os.environ["PROGRAM"], *many, "-o", "stopped", "-c", "4"], stdout=subprocess.DEVNULL)
    while child.poll() is None and watched.read_bytes() == old:
        pass
    child.send_signal(stop)
    child.wait()
    assert not Path("stopped/palettes.bin").exists() or contents("stopped") == contents("whole")
    run(*many, "-o", "stopped", "-c", "4")
    assert contents("stopped") == contents("whole")
