# tilepal

Small displays often let each square *tile* of a picture use just one of a few short palettes. tilepal
converts PNG pictures for such a display. It chooses the palettes and gives one to each tile, so that the
colors stay close and the seams between tiles stay faint. You can lock colors that must not change.

## Try it
Build the program, and convert the two pictures in example/, with the ball's black and red locked:

```console
$ stet build -o tilepal
$ ./tilepal example/hills.png example/ball.png --out tiles --lock 000000,ff0044
145 tiles of 8x8, 8 palettes of 16, 4-bit indices, index 0 is transparent
kept 12 of 27 rounds, starting from penalty 3730576
penalty 2414644 = color error 1663340 + 2 x seam error 375652
```

Open tiles/hills.preview.png to see the result. The *penalty* measures how far it is from your pictures,
and 0 means that it's exact. The program makes a first attempt, called a *start*, and then tries *rounds*
of assigning tiles to palettes and refitting the palettes. It keeps a round only if the penalty goes down.

This run is for a display with 5 bits for each channel, and room for 32 tiles of each picture:

```console
$ ./tilepal example/hills.png example/ball.png --out tiles --depth 5 --share --max-tiles 32
145 tiles of 8x8, 8 palettes of 16, 4-bit indices, index 0 is transparent, 5 bits per channel
kept 4 of 20 rounds, starting from penalty 9409547
penalty 8744301 = color error 6082399 + 2 x seam error 1330951
hills: 32 tiles stored for 96 places
ball: 32 tiles stored for 49 places
```

## What it writes
Tiles go row by row from the top left, and so do the pixels in a tile.

| File | Contents |
|-|-|
| palettes.bin | Every palette in turn. Each of its `--colors` entries is 4 bytes: red, green, blue and alpha. A transparent or spare entry is all zeros |
| NAME.map | A byte for each tile of NAME.png, which is the number of its palette. `--share` changes this file and the next |
| NAME.tiles | Each tile's indices, in the fewest bits that can number the entries, so 4 for 16. Each byte is filled from its lowest bit, and each tile starts a new byte |
| NAME.preview.png | The picture, as drawn from those three files |
| palettes.png | A row of swatches for each palette |
| worst.tsv | The tiles with the highest penalties. Columns and rows count tiles from 0, and a seam counts for the tiles on both of its sides |

If any pixel is transparent, so is index 0 of every palette. A picture that isn't a whole number of
tiles is padded with transparent pixels, so that takes up index 0 too. If that's the only reason, and
`--reserve-zero` isn't given, a warning names the first such picture.

## Options
| Option | Default | Meaning |
|-|-|-|
| `-o`, `--out` | required | The folder to write to |
| `-t`, `--tile` | 8 | A tile's width and height in pixels, up to 256 |
| `-p`, `--palettes` | 8 | How many palettes there are, up to 256 |
| `-c`, `--colors` | 16 | The entries in each palette, from 2 to 256, counting a transparent one |
| `--depth` | 8 | The display's bits for each of red, green and blue, from 1 to 8 |
| `-l`, `--lock` | | Colors that must come back exactly, wherever a pixel has one. It can be repeated |
| `--reserve-zero` | | Keeps index 0 for transparency even if no pixel needs it |
| `-s`, `--seam-weight` | 2 | How much seams count, from 0 to 100 |
| `-r`, `--rounds` | 100 | The most refinement rounds to try |
| `--worst` | 20 | How many tiles to list in worst.tsv |
| `--share` | | Stores a picture's repeated and mirrored tiles just once |
| `--no-flips` | | With `--share`, never mirrors a tile |
| `--max-tiles` | 65536 | With `--share`, the most tiles that each picture may store, from 1 to 65536 |

It exits with 1 if it can't satisfy a tile's locked colors, or can't keep a picture's transparent and
locked pixels within `--max-tiles`, and it names a tile. It exits with 2 for a wrong option or picture,
or if it would spoil other pictures in the folder. It exits with 3 if it couldn't write everything.

## How far it's checked
A rule is *proved* if it holds for every input. It's *checked on every run* if the program stops before
saving rather than break it. The proofs go from the pixels that the PNG reader returns to the bytes that
are passed to be saved. They're about runs that finish, so they don't rule out a crash.

**Pixels.** It's proved that the files draw each opaque pixel, where it belongs, in a color of its tile's
palette. It's proved that transparent pixels stay transparent and no others become so, however tiles are
shared, and that a preview has just the pixels that the files draw. Without `--share`, each pixel gets the
nearest color in its palette, so it keeps its own if that's there. That's proved for the usual start, and
checked on every run for the extra starts that pixel art may get. It's also checked on every run that no
palette has more colors than `--colors` allows.

**Locks.** It's proved that locked colors come back exactly from the usual start without `--share`, after
any number of rounds, and that nothing is saved if no room is found for them. They're checked on every run
in each extra start, and with `--share` in every start and round, and it's proved that no files are made
unless they pass. Every run checks them again in the packed indices.

**Refusals of locks.** If the command says that a tile has too many locked colors, or that the palettes
can't hold them all, that's proved to be true. It's only tested that it knows when transparency takes up
index 0, and which tile it names when they only fail together. The search for room is only tested, against
brute force and hidden palettes. It may give up on locks that could be met, and then says so. That's
likeliest if there's no palette to spare, or if the palettes need most of their colors in common.

**The penalty.** It's proved that a round is kept only if it lowers the penalty, and that what's saved is
what the rounds made of one start. So it's better than that start, or is that start, and the starting
penalty that's passed to the summary is that start's true one. It's only tested that the penalty's seams
are between pixels that touch, and that an extra start never makes a run worse. No proof says how good a
result is. The usual search is tested against a slow, plain one, and each promise about safe art is tested
on art that's drawn from a hidden answer.

**Depth.** It's proved that the display can show every color in palettes.bin and the previews, and that no
palette has a color twice. It's proved that a run is refused if a tile has a locked color that the display
can't show, and that this reason is only given for such a tile. It's only tested that it's the first one,
and that exact art stays exact if the display can show it. `--depth` beats rounding by hand in tests on two
painted pictures without `--share`, but it can end slightly worse where rounding costs very little.

**Sharing.** It's proved that the map has four bytes for each tile, names only tiles that are stored, and
has no flips with `--no-flips`. It's checked on every run that no picture stores more than `--max-tiles`,
and that tiles which were drawn alike come out alike. Finding those tiles is only tested. So are the order
of the stored tiles, that none is stored twice, the choice of flips, which tiles get their nearest colors,
which are merged, and the refusal that asks for more `--max-tiles`.

**Your files.** It's proved that a run asks to remove no file but the folder's palettes.bin, and saves no
other output until that's gone. Every run checks that no output is one of its pictures, and that it spoils
no other picture in the folder. It's proved that those checks come before any file is written or removed,
but what they find is only tested. It's also only tested that palettes.bin appears last, beside only maps
and tiles that were made for it. Those tests try series of runs, two at once, kills and failing disks.

**The rest** is only tested: reading options and PNG files, writing PNG files, naming the outputs, the
messages, palettes.png, worst.tsv, and that runs repeat exactly.

That's enough for most uses. The sections below have the details, for when you need them.

## The penalty
The distance between two colors is 3 × red² + 4 × green² + 2 × blue², of their difference. The
*color error* adds up each opaque pixel's distance from its original. The *seam error* adds up, for
each pair of opaque pixels that touch across a tile's edge, how far the step between them is from
the original's step. So an edge that the artist drew costs nothing. The penalty is the color error
plus the seam error times `--seam-weight`. The search lowers it, but may not find the lowest.

## Sharing tiles
With `--share`, any number of a picture's tiles can be drawn from one *stored tile*. NAME.tiles holds the
stored tiles, packed as usual, and NAME.map has four bytes for each of the picture's tiles:

| Byte | Meaning |
|-|-|
| 0 and 1 | The stored tile's number, low byte first |
| 2 | The palette's number |
| 3 | The flips: 0 for none, 1 for mirrored left to right, 2 for top to bottom, and 3 for both |

This draws the pixel at `x`, `y`, where `size` is `--tile` and `colors` is `--colors`:

```python
columns, index_bits = -(-width // size), (colors - 1).bit_length()
tile_bytes = (size * size * index_bits + 7) // 8

tile = y // size * columns + x // size
low, high, palette, flips = map_file[4 * tile : 4 * tile + 4]
across = size - 1 - x % size if flips & 1 else x % size
down = size - 1 - y % size if flips & 2 else y % size

start = (low + 256 * high) * tile_bytes
stored = int.from_bytes(tiles_file[start : start + tile_bytes], "little")
index = (stored >> (down * size + across) * index_bits) % (1 << index_bits)
entry = 4 * (palette * colors + index)
red, green, blue, alpha = palettes_file[entry : entry + 4]
```

No two stored tiles have the same indices, plain or mirrored, and one may be used with several palettes.
They're numbered in order of first use, and stored as that tile shows them. Where several flips fit, the
lowest is used. Tiles with the same original pixels get the same four bytes, and mirrored ones get the same
stored tile and palette. With `--no-flips`, mirrored ones count as different. The summary ends with how many
tiles each picture stores, and there it calls the picture's own tiles *places*. Its first line and
worst.tsv count the picture's own.

If a picture has at most `--max-tiles` different tiles, each pixel gets its palette's nearest color.
Otherwise similar tiles are merged into one stored tile, and only they may miss their nearest colors.
Transparency and locks stay exact, so a picture needs a stored tile for each *kind* of tile. Two tiles are
of one kind if, plain or mirrored, they have transparent pixels in the same spots, and the same locked
colors in the same spots. A picture with too many kinds is refused, with the `--max-tiles` that it needs.

## A display's depth
With `--depth N`, a channel has the levels 0 to T, where T is 2^N − 1. Level k shows as k × 255 / T,
rounded to the nearest whole number, so 3 bits show 0, 36, 73, 109, 146, 182, 219 and 255. The palettes
only have colors whose three channels are among those, and none has a color twice. palettes.bin holds
each channel as it shows, so its top N bits are its level. The penalty is still measured against the
original pictures. A palette has entries to spare if the search finds no use for more colors.

Art that's kept exactly at 8 bits still is, if the display can show all of its colors. A locked color
is never rounded: if a pixel has one that the display can't show, the command names its tile, exits
with 1 and writes nothing.

## What art is safe
Every run has the usual start, and the sorts of art below get extra starts. The program refines each
promising start for up to `--rounds`, and keeps the best result, whose rounds and starting penalty the
summary gives. It never says whether it gave up on keeping the art exact, so look at the penalty.

**Art whose colors fit the palettes** is kept exactly, if a short search can fit them and no tiles have to
be merged. The search may give up if there's no palette to spare and they have most of their colors in
common, or if the art needs hundreds of them.

**Recolored art** uses the same drawings in several colorings. With `--share`, it's kept exactly if there's
a palette for each coloring, and `--max-tiles` allows a stored tile for each drawing. Larger palettes do no
harm. A palette may get filler colors that no pixel uses, to put its others at the right indices.
- Each coloring has to go from dark to light, as a palette does. **So a drawing and its negative need two
  stored tiles,** and a tight `--max-tiles` can spoil one of them.
- Colorings may share colors, such as a black outline. But the search can give up if many colors are a
  dark shade in one coloring and a light one in another, above all if there's no palette to spare.
- With more colorings than palettes, or far fewer stored tiles than drawings, the art can still be spoiled.

**Stray pixels** that are a shade off cost only their own error, if the art would be exact without them.
That holds for recolored art too. There may be up to about one in a hundred pixels, so long as their
colors are far rarer than the art's own, or far nearer to a commoner one. It can fail for a stray that
has a color which the art uses elsewhere, or with `--max-tiles` for one that's far off.

**Art that's exact at 8 bits** is never worse with `--depth` than rounding those palettes by hand, with
halves rounded up, so long as that breaks no rule. If it would repeat or swap two colors of a palette
that shares stored tiles, one goes to another level nearby, so that the shapes stay. A choice by hand can
beat that one a little, and a display of 1 or 2 bits may have too few colors.

**A few tiles** with a palette for each different one are no worse than converting each by itself, at the
default `--rounds` and with as many entries for colors, unless `--max-tiles` merges them. More tiles are
spread over the palettes even if they have the same mean color, but a palette may still end up unused.

Other art gets a low penalty, which may not be the lowest. A preview may not convert back to itself.

## Using a folder again
All of a folder's pictures share its palettes.bin. The folder holds *another picture* if it has both
NAME.map and NAME.tiles, and NAME isn't one of this run's pictures. Then the run goes ahead only if
palettes.bin is already, byte for byte, the one that it would write. Otherwise it changes nothing,
and names those pictures. Convert them too, remove their files, or use another folder.

A run removes the old palettes.bin before it changes any other file, and puts the new one in place
last. So one that fails, is interrupted or is killed leaves the old files as they were, or all of the
new ones, or a folder with no palettes.bin. Have your build ask for that file. Once the cause is gone,
the same command mends the folder, or names its other pictures, which have then lost their palettes.
None of your other files is ever removed. Files aren't synced, so a power cut can still leave a
mixture.

## How long it takes
These times are for four cores with AVX-512, and with only AVX2 the first is about a third longer. Options
that aren't shown have their defaults. The time depends on how many rounds the art needs, so it varies.
The *game* is what slow/game_art.py paints: 40 backdrops of 320 by 224, a level and a sheet of sprites.

| Pictures | Options | Seconds |
|-|-|-|
| The game, of 54,000 tiles | `-p 16` and three locks | 1 to 2, in about 40 MB |
| The game | `--depth 5 -p 16` and one lock | 5 to 9 |
| 40 backdrops | `--share --max-tiles 512` | 3 to 8 |
| 40 backdrops | `--share --max-tiles 512 -p 16` and three locks | 5 to 9 |
| One picture of 7,000 different tiles | `--share --max-tiles 512` | 2 to 6 |
| One picture of 100,000 different tiles | `--share --max-tiles 512` | 20 to 80 |
| Four backdrops, of 4,500 tiles | `-p 256 -c 256` | About 30, or over 60 for noise |
| Art whose locks it gives up on | `-c 16` | About 3 |
| The same, with hundreds of locks | `-c 64` or more | 10 to 45 |

One picture's tiles are merged mostly on one core, so a still larger one can take minutes, and fewer
`--rounds` shorten that. Extra starts can make a run three or four times as long, and so can a depth below 8.
Such a depth begins with 100 rounds at 8 bits, in which no tiles are merged, and rounds their result.
`--rounds` doesn't shorten those, even at 0, and the summary doesn't count them.

## Working on it
Read src/main.stet for the steps of a run, and src/search.stet for the starts. NOTES.md has the rules.
`stet prove --thorough` proves the claims, and `stet test --thorough --scripts` runs the tests, among them
test/real_size.py, which reads the built program's files with a separate reader. To time large runs and see
that their files haven't changed, run slow/timed_run.py in an empty folder, with `PROGRAM` set to the built
program's path.
