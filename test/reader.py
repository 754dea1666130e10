"""Reads the program's files as README.md describes them, with none of the program's code."""
import struct
import zlib

from pictures import TILE, scanlines


def read_scanlines(path):
    file, at, compressed = path.read_bytes(), 8, b""
    while at < len(file):
        size, kind = struct.unpack_from(">I4s", file, at)
        if kind == b"IDAT":
            compressed += file[at + 8 : at + 8 + size]
        at += size + 12
    return zlib.decompress(compressed)


def draw(out, name, width, height, entries, max_tiles):
    """Draws a picture from its packed files, as a display would. `max_tiles` is None without --share."""
    index_bits = (entries - 1).bit_length()
    table, packed = (out / "palettes.bin").read_bytes(), (out / f"{name}.tiles").read_bytes()
    map_bytes, columns = (out / f"{name}.map").read_bytes(), -(-width // TILE)
    size = TILE * TILE * index_bits // 8
    stored = [int.from_bytes(packed[at : at + size], "little") for at in range(0, len(packed), size)]
    if max_tiles is None:
        cells = [(tile, palette, 0) for tile, palette in enumerate(map_bytes)]
    else:
        cells = list(struct.iter_unpack("<HBB", map_bytes))
        assert len(set(stored)) == len(stored) <= max_tiles
    assert len(cells) == columns * -(-height // TILE) and len(packed) == len(stored) * size
    assert list(dict.fromkeys(cell[0] for cell in cells)) == list(range(len(stored)))

    def pixel(x, y):
        number, palette, flips = cells[y // TILE * columns + x // TILE]
        across = TILE - 1 - x % TILE if flips & 1 else x % TILE
        down = TILE - 1 - y % TILE if flips & 2 else y % TILE
        index = stored[number] >> (down * TILE + across) * index_bits & (1 << index_bits) - 1
        assert index < entries
        at = 4 * (palette * entries + index)
        return tuple(table[at : at + 3]) if table[at + 3] else None

    return [[pixel(x, y) for x in range(width)] for y in range(height)]


def strength(a, b):
    return sum(weight * (one - other) ** 2 for weight, one, other in zip((3, 4, 2), a, b))


def checked_penalty(out, name, picture, entries, locks, max_tiles=None):
    drawn = draw(out, name, len(picture[0]), len(picture), entries, max_tiles)
    assert scanlines(drawn) == read_scanlines(out / f"{name}.preview.png")
    return penalty_of(picture, drawn, locks)


def penalty_of(picture, drawn, locks):
    penalty, misses = 0, {}
    for y, row in enumerate(picture):
        for x, original in enumerate(row):
            shown = drawn[y][x]
            assert (shown is None) == (original is None)
            assert shown == original or original not in locks
            if original is None:
                continue
            penalty += strength(shown, original)
            misses[x, y] = [a - b for a, b in zip(shown, original)]
            for is_edge, other in [(x % TILE == 0, (x - 1, y)), (y % TILE == 0, (x, y - 1))]:
                if is_edge and other in misses:
                    penalty += 2 * strength(misses[x, y], misses[other])
    return penalty


def levels(depth):
    return [round(level * 255 / (2**depth - 1)) for level in range(2**depth)]


def verify_palettes(out, entries, depth):
    table = list(struct.iter_unpack("4B", (out / "palettes.bin").read_bytes()))
    assert {value for entry in table for value in entry} <= set(levels(depth))
    for at in range(0, len(table), entries):
        colors = [entry for entry in table[at : at + entries] if entry[3]]
        assert len(set(colors)) == len(colors)
