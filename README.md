# tilepal

Reduces PNG pictures to a few small palettes, for a display on which each square tile uses just one
of them. It alternates between assigning tiles to palettes and refitting the palettes, with an extra
penalty for steps across tile edges.

    stet build -o tilepal
    ./tilepal level.png hero.png --out tiles
    ./tilepal level.png hero.png --out tiles --palettes 4 --colors 8 --lock 000000,ff0044
    ./tilepal level.png hero.png --out tiles --share --max-tiles 512
    ./tilepal level.png hero.png --out tiles --depth 5

| Option | Default | Meaning |
|-|-|-|
| `-o`, `--out` | required | The folder to write to |
| `-t`, `--tile` | 8 | A tile's width and height in pixels, up to 256 |
| `-p`, `--palettes` | 8 | How many palettes there are, up to 256 |
| `-c`, `--colors` | 16 | The entries in each palette, from 2 to 256, counting a transparent one |
| `--depth` | 8 | The display's bits for each of red, green and blue, from 1 to 8 |
| `-l`, `--lock` | | Colors that must come back exactly, wherever a pixel has one. It can be repeated |
| `--reserve-zero` | | Keeps index 0 for transparency even if no pixel needs it |
| `-s`, `--seam-weight` | 2 | How much seams count, from 0 to 100 |
| `-r`, `--rounds` | 100 | The most refinement rounds to try |
| `--worst` | 20 | How many tiles to list in worst.tsv |
| `--share` | | Stores each of a picture's tiles once, with a map that repeats and mirrors them |
| `--no-flips` | | With `--share`, never mirrors a tile |
| `--max-tiles` | 65536 | With `--share`, the most tiles that each picture may store, from 1 to 65536 |

It exits with 1 if it can't satisfy a tile's locked colors, or can't keep a picture's transparent and
locked pixels within `--max-tiles`, and names a tile. It exits with 2 for a wrong option or picture,
or if it would spoil other pictures in the folder, and with 3 if it couldn't write everything.

On four cores with AVX-512, a game's art of 54,000 tiles in 16 palettes takes one to two seconds,
depending on how many rounds it needs, and about 40 MB. With only AVX2 it takes about a third longer.
Judging the rounds by proved code adds about 5%. To time that run and some unusual runs, run
slow/timed_run.py in an empty folder, with `PROGRAM` set to the built program's path.

Two kinds of run are slow. Giving up on locks takes about 3 seconds for palettes of 16 colors, but 10
to 45 with hundreds of locks and palettes of 64 or more. And `-p 256 -c 256` takes about 30 seconds
for 4,500 tiles of backdrops, and over a minute for noise.

With `--share --max-tiles 512`, 40 backdrops of 320 by 224 take 3 to 6 seconds, and one picture of
7,000 different places takes 2 to 6. One picture's tiles are merged mostly on one core, so a picture
with 100,000 different places takes 20 seconds to a minute, and several times that many can take
minutes. Fewer `--rounds` shorten that.

Below `--depth 8`, a run takes up to about four times as long, so that game takes 5 to 8 seconds. It
begins with 100 rounds at 8 bits, in which no tiles are merged, and rounds their result. `--rounds`
doesn't shorten those, even at 0, and the summary doesn't count them.

Pixel art that gets extra starts, as described below, can take three or four times as long. So can a
run with a palette for each different tile.

## What art is safe
The search begins from one usual start, and from others for the sorts of art below. It refines each
promising one for up to `--rounds`, and keeps the best result, whose rounds and starting penalty the
summary gives. It never says whether it gave up on keeping the art exact, so look at the penalty.

**Art whose colors fit the palettes** is kept exactly, if a short search can fit them. That may give up
if there's no palette to spare and they have most of their colors in common, or if the art needs
hundreds of them. If a picture has to be brought within `--max-tiles`, see recolored art.

**Recolored art** uses the same drawings in several colorings. With `--share`, it's kept exactly if
there's a palette for each coloring, and `--max-tiles` allows a tile for each drawing. Larger palettes
do no harm. A palette may get filler colors that no pixel uses, to put its others at the right indices.
- Each coloring has to go from dark to light, as a palette does. **So a drawing and its negative need two
  tiles,** and a tight `--max-tiles` can spoil one of them.
- Colorings may share colors, such as a black outline. But the search can give up if many colors are a
  dark shade in one coloring and a light one in another, above all if there's no palette to spare.
- With more colorings than palettes, or far fewer tiles than drawings, the art can still be spoiled.

**Stray pixels** that are a shade off cost only their own error, if the art would be exact without them.
That holds for recolored art too. There may be up to about one in a hundred pixels, so long as their
colors are far rarer than the art's own, or far nearer to a commoner one. It can fail for a stray that
has a color which the art uses elsewhere, or with `--max-tiles` for one that's far off.

**Art that's exact at 8 bits** is never worse with `--depth` than rounding those palettes by hand, with
halves rounded up, so long as that breaks no rule. If it would repeat or swap two colors of a palette
that shares tiles, one goes to another level nearby, so that the shapes stay. A choice by hand can beat
that one a little, and a display of 1 or 2 bits may have too few colors.

**A few tiles** with a palette for each different one are no worse than converting each by itself, at the
default `--rounds` and with as many entries for colors, and putting them side by side. That's unless
`--max-tiles` makes it merge them. More tiles are spread over the palettes
even if they have the same mean color, but a palette may still end up unused.

Other art gets a low penalty, which may not be the lowest. A preview may not convert back to itself.

## What it writes
Tiles go row by row from the top left, and so do the pixels in a tile.

| File | Contents |
|-|-|
| palettes.bin | Every palette in turn. Each of its `--colors` entries is 4 bytes: red, green, blue and alpha. A transparent or spare entry is all zeros |
| NAME.map | A byte for each tile of NAME.png, which is the number of its palette. With `--share`, see below |
| NAME.tiles | Each tile's indices, in the fewest bits that can number the entries, so 4 for 16. Each byte is filled from its lowest bit, and each tile starts a new byte |
| NAME.preview.png | The picture, as drawn from those three files |
| palettes.png | A row of swatches for each palette |
| worst.tsv | The tiles with the highest penalties. Columns and rows count tiles from 0, and a seam counts for the tiles on both of its sides |

If any pixel is transparent, so is index 0 of every palette. A picture that isn't a whole number of
tiles is padded with transparent pixels, so that takes up index 0 too. If that's the only reason, and
`--reserve-zero` isn't given, a warning names the first such picture.

## A display's depth
With `--depth N`, a channel has the levels 0 to T, where T is 2^N − 1. Level k shows as k × 255 / T,
rounded to the nearest whole number, so 3 bits show 0, 36, 73, 109, 146, 182, 219 and 255. The palettes
only have colors whose three channels are among those, and none has a color twice. palettes.bin holds
each channel as it shows, so its top N bits are its level. The penalty is still measured against the
original pictures. A palette has entries to spare if the search finds no use for more colors.

Art that's kept exactly at 8 bits still is, if the display can show all of its colors. A locked color
is never rounded: if a pixel has one that the display can't show, the command names its tile, exits
with 1 and writes nothing.

## Sharing tiles
A *place* is a tile-sized square of a picture. With `--share`, NAME.tiles holds each of the picture's
tiles once, packed as above, and NAME.map has four bytes for each place:

| Byte | Meaning |
|-|-|
| 0 and 1 | The tile's number, low byte first |
| 2 | The palette's number |
| 3 | The flips: 0 for none, 1 for mirrored left to right, 2 for top to bottom, and 3 for both |

This draws the pixel at `x`, `y`, where `size` is `--tile` and `colors` is `--colors`:

```python
columns, bits = -(-width // size), (colors - 1).bit_length()
tile_bytes = (size * size * bits + 7) // 8

place = y // size * columns + x // size
low, high, palette, flips = map_file[4 * place : 4 * place + 4]
across = size - 1 - x % size if flips & 1 else x % size
down = size - 1 - y % size if flips & 2 else y % size

start = (low + 256 * high) * tile_bytes
tile = int.from_bytes(tiles_file[start : start + tile_bytes], "little")
index = (tile >> (down * size + across) * bits) % (1 << bits)
entry = 4 * (palette * colors + index)
red, green, blue, alpha = palettes_file[entry : entry + 4]
```

No two stored tiles have the same indices, plain or mirrored, and one tile may be used with several
palettes. Tiles are numbered in order of first use, and stored as that place shows them. Where several
flips fit, the lowest is used. Places with the same original pixels get the same four bytes, and
mirrored ones get the same tile and palette. With `--no-flips`, mirrored places and tiles count as
different. The summary ends with how many tiles each picture stores, but its first line and worst.tsv
count places.

If a picture has at most `--max-tiles` different places, each pixel gets its palette's nearest color.
Otherwise similar places are drawn from one tile, and only they may miss their nearest colors.
Transparency and locks stay exact, so a picture needs a tile for each *kind* of place. Two places are
of one kind if, plain or mirrored, they have transparent pixels in the same spots, and the same locked
colors in the same spots. A picture with too many kinds is refused, with the `--max-tiles` that it needs.

## Using a folder again
All of a folder's pictures share its palettes.bin. The folder holds *another picture* if it has both
NAME.map and NAME.tiles, and NAME isn't one of this run's pictures. Then the run goes ahead only if
palettes.bin is already, byte for byte, the one that it would write. Otherwise it changes nothing,
and names those pictures. Convert them too, remove their files, or use another folder.

A run removes the old palettes.bin before it changes any other file, and puts the new one in place
last. So one that fails, is interrupted or is killed leaves the old files as they were, or all of the
new ones, or a folder with no palettes.bin. Have your build ask for that file. Once the cause is gone,
the same command mends the folder, or names its other pictures, which have then lost their palettes.
None of your other files is ever removed. Files aren't synced, so a power cut can still leave a
mixture.

## The penalty
The distance between two colors is 3 × red² + 4 × green² + 2 × blue², of their difference. The
*color error* adds up each opaque pixel's distance from its original. The *seam error* adds up, for
each pair of opaque pixels that touch across a tile's edge, how far the step between them is from
the original's step. So an edge that the artist drew costs nothing. The penalty is the color error
plus the seam error times `--seam-weight`. The search lowers it, but may not find the lowest.

## How far it's checked
The proofs start from the pixels that the PNG reader returns, and end at the bytes that are passed to
be saved. They're about runs that finish, so they don't rule out a crash. A *layout* is the palettes,
and the choice of one for each tile. The rounds start from a first layout, and try to improve it. A run
may try several first layouts, and what follows is about the one whose result it keeps.

**Proved**
- Read as above, palettes.bin, NAME.map and NAME.tiles draw each opaque pixel of a picture, in its own
  place, in a color of the palette that the map names. Without `--share` none there is nearer, so
  a pixel keeps its own if that palette has it. For an extra start, this rests on a check that's listed
  below.
- Transparent pixels stay transparent, and no others become so, however tiles are shared.
- In the first layout, and after every round, each tile's palette has that tile's locked colors. So
  they come back exactly. If no first layout is found, nothing is saved. With `--share`, and for an
  extra start, this rests on a check that's listed below.
- The display can show every color in palettes.bin and in the previews, at the `--depth` that was
  given. No palette has a color twice.
- With `--share`, the map has four bytes for each place, and names only tiles that are stored. With
  `--no-flips` too, its flips are all 0.
- A run is refused if a tile has a locked color that the display can't show. That reason is never given
  wrongly, and the tile that's named has such a color. That it's the first is only tested.
- If the command says that the palettes can't hold the locked colors, then no layout could. If it says
  that one tile has too many for a palette, that tile does. This doesn't cover a search that gave up, or
  a refusal that asks for more `--max-tiles`. Deciding whether transparency takes up index 0, which
  leaves room for one color fewer, is only tested.
- A preview has just the pixels that its picture's files draw. Saving those as a PNG is only tested.
- A round is kept only if it lowers the penalty, as that's defined above. So the result is better than
  the first layout, or is that layout. That doesn't say how good either is. src/scoring.stet states
  the definition, tile by tile. That its seams are between pixels that touch is only tested.
- The only file that a run asks to remove is the folder's palettes.bin, and it saves no other output
  until that's gone. That the new palettes.bin appears last is only tested.

**Checked on every run**
- Before anything is saved, each place is drawn from its packed indices, and every pixel with a locked
  color has to have come back exactly.
- With `--share`, the first layout and each round's have to keep every locked pixel, and no picture
  may store more than `--max-tiles`. It's proved that no files are made unless both hold.
- An extra start has to keep every locked pixel too, and without `--share` to give each pixel one of
  its palette's nearest colors.
- With `--share`, places that were drawn alike have to have the same palette and indices, plain or
  mirrored. Finding those places is only tested.
- No palette has more colors than `--colors` allows.
- No output is the same file as a picture. It's proved that this check comes before any file is
  written or removed. That it recognizes a picture is only tested.
- The folder has no other pictures, or has these very palettes. It's proved that this check comes
  before any file is written or removed too. Finding those pictures and comparing the palettes are
  only tested.

**Only tested**
- Reading the options and the PNG files, naming each picture's files after it, the messages,
  palettes.png and the list of worst tiles.
- That the search finds good layouts. The usual start and the rounds are compared with the plain ones
  in src/plain.tests, on generated pictures. slow/timed_run.py checks that large runs write the same
  files as the untuned program did. Its own quick sums can pass over a good round, but can't keep a bad
  one.
- That art stays exact below 8 bits, if the display can show its colors.
- That `--depth` beats rounding an 8-bit run's palettes by hand, on two painted pictures without
  `--share`. Where rounding costs very little, it can end slightly worse.
- All of "What art is safe", and that an extra start never makes a run worse. src/pixel_art.tests draws
  art of each sort from a hidden answer, and the search has to do as well.
- That the search for room for locked colors finds it. It's compared with brute force on small
  cases, and has to find hidden palettes in larger ones. It may give up on locks that could be met,
  and then says so. That's likeliest if there's no palette to spare, or if the palettes that the tiles
  need have most of their colors in common. If it's the tiles together that can't be satisfied, which
  of them it names is only tested too.
- The rest of what "Sharing tiles" says: that no tile is stored twice, the order of the tiles, the
  choice of flips, which places get their nearest colors, and that a picture is refused for lack of
  tiles just when it has too many kinds. src/settling.tests reads the files of generated runs by those
  rules. That the places which share a tile are well chosen is only tested on a few sorts of picture.
- That runs repeat exactly.
- That a folder with a palettes.bin only has maps and tiles that were made for it. The tests try
  generated series of runs, two runs at once, and a kill or a failing disk at each file operation.
- test/real_size.py checks the built program's files with a separate reader, on over 4,000 tiles.
  It runs `--share` on 40 backdrops and on 7,000 places, `--depth` on 11,200 tiles, and whole levels
  that are recolored or have strays. It also stops the program with signals as it saves.
