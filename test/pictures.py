"""Paints pictures for real_size.py, and saves them as PNG files."""
import math
import random
import struct
import zlib
from pathlib import Path

TILE = 8
LOCKS = [(0, 0, 0), (255, 0, 68), (255, 245, 200)]


# A picture is a list of rows, and a pixel is (red, green, blue), or None if it's transparent.
def rgba(pixel):
    return bytes(4) if pixel is None else bytes(pixel) + b"\xff"


def scanlines(picture):
    return b"".join(b"\0" + b"".join(map(rgba, row)) for row in picture)


def write_png(name, picture):
    header = struct.pack(">IIBBBBB", len(picture[0]), len(picture), 8, 6, 0, 0, 0)
    file = b"\x89PNG\r\n\x1a\n"
    for kind, body in [(b"IHDR", header), (b"IDAT", zlib.compress(scanlines(picture))), (b"IEND", b"")]:
        file += struct.pack(">I", len(body)) + kind + body + struct.pack(">I", zlib.crc32(kind + body))
    Path(f"{name}.png").write_bytes(file)


def landscape(size):
    def pixel(u, v):
        from_sun = math.hypot(u - 0.7, v - 0.3)
        glow = math.exp(-40 * from_sun**2)
        color = (40 + 330 * v + 200 * glow, 70 + 130 * v + 160 * glow, 190 - 150 * v + 40 * u)
        if from_sun < 0.06:
            color = LOCKS[2]
        for i, hill in enumerate([(110, 90, 150), (60, 140, 50), (130, 90, 40)]):
            depth = v - 0.5 - 0.15 * i - 0.05 * math.sin(u * (7 + 3 * i))
            if depth > 0:
                color = [channel * (1.15 - 2.2 * depth) for channel in hill]
        return tuple(max(0, min(255, int(channel))) for channel in color)

    return [[pixel(x / size, y / size) for x in range(size)] for y in range(size)]


def ball(width, height):
    """A sprite with a black outline, and one pixel of a locked color."""

    def pixel(x, y):
        radius = math.hypot(x - width / 2, y - height / 2)
        if radius > 25:
            return None
        return LOCKS[0] if radius > 23.5 else LOCKS[1] if (x, y) == (20, 20) else (4 * x, 4 * y, 220)

    return [[pixel(x, y) for x in range(width)] for y in range(height)]


def backdrop(seed, width=320, height=224):
    """Grainy waves of color, so that no two tiles are alike, with a few flowers of a locked color."""
    rng = random.Random(seed)
    waves = [(rng.uniform(20, 60), rng.uniform(20, 60), rng.uniform(0, 7)) for _ in range(3)]
    across = [[60 * math.sin(x / wave[0] + wave[2]) for wave in waves] for x in range(width)]
    picture = []
    for y in range(height):
        r, g, b = (122 + 55 * math.cos(y / wave[1]) for wave in waves)
        grains = [byte % 16 for byte in rng.randbytes(width)]
        picture.append([(int(r + u + n), int(g + v + n), int(b + w + n)) for (u, v, w), n in zip(across, grains)])
    for _ in range(6):
        x, y = rng.randrange(1, width - 1), rng.randrange(1, height - 1)
        picture[y][x - 1] = picture[y][x + 1] = picture[y - 1][x] = picture[y + 1][x] = LOCKS[1]
    return picture


def palette_art(size, ink_count=64, palette_count=8, entries=16, in_a_tile=(1, 8), full_first=False):
    """Each tile uses some colors from one of a few hidden palettes, which overlap."""
    rng = random.Random(1)
    inks = [tuple(rng.randbytes(3)) for _ in range(ink_count)]
    palettes = [rng.sample(inks, entries) for _ in range(palette_count)]
    across = range(size // TILE)
    tiles = [[rng.sample(rng.choice(palettes), rng.randint(*in_a_tile)) for _ in across] for _ in across]
    picture = [[rng.choice(tiles[y // TILE][x // TILE]) for x in range(size)] for y in range(size)]
    if full_first:
        for i in range(TILE * TILE):
            picture[i // TILE][i % TILE] = palettes[0][i % entries]
    return picture


def level(seed, colorings, fewest_shades):
    """Each tile is one of 30 drawings, and each band of columns has its own coloring."""
    rng = random.Random(seed)
    colorings = [[tuple(bytes.fromhex(word)) for word in line.split()] for line in colorings]
    ranks = [rng.sample(range(4), rng.randint(fewest_shades, 4)) for _ in range(30)]
    drawings = [rng.choices(own, k=TILE * TILE) for own in ranks]
    tiles = [rng.choices(drawings, k=40) for _ in range(28)]

    def pixel(x, y):
        rank = tiles[y // TILE][x // TILE][y % TILE * TILE + x % TILE]
        return colorings[x * len(colorings) // 320][rank]

    return [[pixel(x, y) for x in range(320)] for y in range(224)]
