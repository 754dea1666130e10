"""Paints a game's art into a folder: 40 backdrops, a level and a sheet of sprites, in about 54,000
tiles. Some pixel art that's recolored or has strays goes in FOLDER/pixel. Run it as
`python3 slow/game_art.py FOLDER [SEED]`. The same seed gives the same pictures."""
import colorsys
import math
import random
import struct
import sys
import zlib
from pathlib import Path

OUTLINE, ACCENTS = (0, 0, 0), [(255, 0, 68), (0, 255, 204)]
OPTIONS = ["-p", "16", "-c", "16", "-l", "000000,ff0044,00ffcc"]


# A picture is a list of rows, and a pixel is (red, green, blue), or None if it's transparent.
def write_png(path, picture):
    has_alpha = any(None in row for row in picture)
    step, alpha = (4, b"\xff") if has_alpha else (3, b"")
    rows = [b"".join(bytes(4) if p is None else bytes(p) + alpha for p in row) for row in picture]
    lines, above = [], bytes(len(rows[0]))
    for y, row in enumerate(rows):
        lines.append(filtered(0 if has_alpha else 1 + y % 4, row, above, step))
        above = row
    header = struct.pack(">IIBBBBB", len(picture[0]), len(picture), 8, 6 if has_alpha else 2, 0, 0, 0)
    file = b"\x89PNG\r\n\x1a\n"
    for kind, body in [(b"IHDR", header), (b"IDAT", zlib.compress(b"".join(lines))), (b"IEND", b"")]:
        file += struct.pack(">I", len(body)) + kind + body + struct.pack(">I", zlib.crc32(kind + body))
    Path(path).write_bytes(file)


def filtered(kind, row, above, step):
    predict = [
        lambda a, b, c: 0,
        lambda a, b, c: a,
        lambda a, b, c: b,
        lambda a, b, c: (a + b) // 2,
        lambda a, b, c: min((a, b, c), key=lambda near: abs(a + b - c - near)),
    ][kind]
    neighbors = zip(row, bytes(step) + row, above, bytes(step) + above)
    return bytes([kind]) + bytes((x - predict(a, b, c)) & 255 for x, a, b, c in neighbors)


def ink(rng, saturation, value):
    return [255 * c for c in colorsys.hsv_to_rgb(rng.random(), rng.uniform(*saturation), rng.uniform(*value))]


def rounded(color):
    return tuple(max(0, min(255, round(channel))) for channel in color)


def backdrop(rng, width=320, height=224):
    """A smooth sky with a glow in it, above ridges of shaded, grainy ground."""
    zenith, horizon = ink(rng, (0.4, 0.9), (0.3, 0.9)), ink(rng, (0.1, 0.6), (0.7, 1))
    sun_x, sun_y = rng.uniform(0, width), rng.uniform(10, 90)
    ridges = []
    for i in range(3):
        waves = [(rng.uniform(2, 12), rng.uniform(0.01, 0.07), rng.uniform(0, 7)) for _ in range(3)]
        level = 105 + 38 * i + rng.uniform(-12, 12)
        tops = [level + sum(a * math.sin(f * x + p) for a, f, p in waves) for x in range(width)]
        ridges.append((tops, ink(rng, (0.25, 0.75), (0.35, 0.8))))

    def pixel(x, y):
        for tops, color in reversed(ridges):
            depth = y - tops[x]
            if depth >= 0:
                light = 1.1 - depth / 130 + 0.1 * math.sin(x / 17 + y / 9)
                grain = rng.uniform(-9, 9)
                return rounded(c * light + grain + rng.uniform(-3, 3) for c in color)
        glow = 90 * math.exp(-((x - sun_x) ** 2 + (y - sun_y) ** 2) / 3000)
        return rounded(a + (b - a) * y / 140 + glow for a, b in zip(zenith, horizon))

    return [[pixel(x, y) for x in range(width)] for y in range(height)]


def level(rng, width=2048, height=224):
    """About 60 pixel-art tiles, repeated and mirrored, under a transparent sky."""
    ramps = [[rounded(c * k / 6 for c in base) for k in range(2, 7)] for base in [ink(rng, (0.4, 0.9), (0.7, 1)) for _ in range(6)]]
    tiles = []
    for number in range(60):
        inks = ramps[number % 6] + [OUTLINE] * (number % 3 == 0)
        tile = [[rng.choice(inks) for _ in range(8)] for _ in range(8)]
        if number == 59:
            tile[3][4] = ACCENTS[0]
        tiles.append(tile)
    picture, top = [[None] * width for _ in range(height)], 16
    for left in range(0, width, 8):
        top = max(8, min(24, top + rng.choice([-1, 0, 0, 0, 1])))
        for y in range(8 * top, height, 8):
            tile, across, down = rng.choice(tiles), rng.choice([1, -1]), rng.choice([1, 1, -1])
            for dy, row in enumerate(tile[::down]):
                picture[y + dy][left : left + 8] = row[::across]
    return picture


def sprites(rng, width=512, height=256):
    """Shaded blobs with black outlines, a few of which have an accent."""
    picture = [[None] * width for _ in range(height)]
    for top in range(0, height, 32):
        for left in range(0, width, 32):
            color, wide, tall = ink(rng, (0.4, 1), (0.7, 1)), rng.uniform(9, 15), rng.uniform(11, 15)
            for y in range(32):
                for x in range(32):
                    u, v = (x - 15.5) / wide, (y - 15.5) / tall
                    radius = math.hypot(u, v)
                    if radius <= 1:
                        shade = rounded(c * (1.1 - 0.5 * math.hypot(u + 0.4, v + 0.4)) for c in color)
                        picture[top + y][left + x] = OUTLINE if radius > 0.89 else shade
            if rng.random() < 0.1:
                picture[top + 12][left + 13] = rng.choice(ACCENTS)
    return picture


def recolored(rng, colorings, width=320, height=224):
    """Each tile is one of 30 drawings of up to four shades, and each band of columns has its own coloring."""
    colorings = [[tuple(bytes.fromhex(word)) for word in line.split()] for line in colorings]
    drawings = [rng.choices(rng.sample(range(4), rng.randint(2, 4)), k=64) for _ in range(30)]
    tiles = [rng.choices(drawings, k=width // 8) for _ in range(height // 8)]
    return [
        [colorings[x * len(colorings) // width][tiles[y // 8][x // 8][y % 8 * 8 + x % 8]] for x in range(width)]
        for y in range(height)
    ]


def with_strays(rng, picture):
    """Ten pixels have their red off by 1."""
    flawed = [list(row) for row in picture]
    for _ in range(10):
        row, x = rng.choice(flawed), rng.randrange(len(flawed[0]))
        row[x] = (row[x][0] ^ 1, *row[x][1:])
    return flawed


def balanced(rng, tile_count):
    """A row of tiles that each have their own hue, but all have the same gray for their mean."""
    picture = [[] for _ in range(8)]
    for _ in range(tile_count):
        hue = [rng.uniform(-127, 127) for _ in range(3)]
        for row in picture:
            for _ in range(4):
                reach = rng.random()
                row += [tuple(128 + side * int(lean * reach) for lean in hue) for side in (1, -1)]
    return picture


def paint_pixel_art(rng, folder):
    """The colors of `hues` can all be shown with 2 or 4 bits. With 3, two of `dusk` round to one."""
    hues = recolored(rng, ["000000 550000 aa0000 ff0000", "000000 005500 00aa00 00ff00", "000000 555500 aaaa00 ffff00"])
    dusk = recolored(rng, ["273121 4f6243 769365 9ec487", "1b1215 36252b 513841 6c4b57"])
    write_png(f"{folder}/hues.png", hues)
    write_png(f"{folder}/dusk.png", dusk)
    write_png(f"{folder}/strays.png", with_strays(rng, hues))
    write_png(f"{folder}/balanced.png", balanced(rng, 24))


def paint(folder, seed=1):
    rng = random.Random(seed)
    Path(folder, "pixel").mkdir(parents=True, exist_ok=True)
    for number in range(40):
        write_png(f"{folder}/backdrop{number:02}.png", backdrop(rng))
    write_png(f"{folder}/level.png", level(rng))
    write_png(f"{folder}/sprites.png", sprites(rng))
    paint_pixel_art(rng, f"{folder}/pixel")


if __name__ == "__main__":
    paint(sys.argv[1], *map(int, sys.argv[2:]))
