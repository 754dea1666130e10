# Notes

## Open questions
None.

## Rules that must always hold
1. Every pixel uses a color from its own tile's palette.
2. Transparent pixels stay transparent, and no other pixel becomes transparent.
3. My locked colors come back exactly. If they can't, the command names a tile that it couldn't
   satisfy, and writes nothing.
4. A refinement round is kept only if it lowers the total penalty, so more rounds never give me a
   worse result.
5. The preview shows just what a display would draw from the packed files.
6. My pictures are never overwritten or removed.
7. The same pictures and options always give the same files.
8. However my runs into a folder end, if it has a palettes.bin, then each picture's map and tiles
   there were made together, for just those palettes. Power cuts aren't covered.
9. With `--share`, no picture stores more tiles than I allowed, and its map names only tiles that
   are stored.
10. With `--share`, places that I drew alike in a picture come out alike.
11. However tiles are shared, transparency and locked colors come back exactly.
12. Every color in my palettes and previews is one that my display can show, by `--depth`.
13. If my art is exact at 8 bits, `--depth` is never worse than rounding those palettes by hand, so
    long as that rounding breaks no rule. A value that's halfway between two levels rounds up.

## Other rules
- A lock is a color, such as `ff0044`, and not a slot: every opaque pixel of just that color comes
  back unchanged. It doesn't put the color in every palette.
- A pixel with an alpha below 128 is transparent, and any other is opaque.
- If only the tiles together can't be satisfied, the tile that's named is the one that the search most
  often had no room for. Its locked colors would fit by themselves, and dropping them may not be enough.
- The search for room for the locks gives up after a fixed amount of work, however long that takes.
- The first tile with a locked color that the display can't show is named before any other refusal of
  a tile.
- A locked color that no pixel has gets a warning, and takes no slot, even if the display can't show it.
- The warning about padding comes after those about unused locks, and before any refusal of a tile.
- If the tiles' own colors can be fitted into the palettes by a short search, the art is kept exactly,
  unless the display can't show them. If a picture has to be brought within `--max-tiles`, that search
  also has to line up the palettes of its drawings.
- Art that would be exact but for a few stray pixels is drawn as if it had none, unless the search
  finds a lower penalty. A pixel of a locked color is never taken for a stray.
- With a palette for each different tile, a run is no worse than converting each tile by itself at the
  default `--rounds`, with the same entries for colors, unless `--max-tiles` makes it merge them.
- Below `--depth 8`, the usual first layout is the rounded result of a search at 8 bits, even with
  `--rounds 0`. The summary doesn't count that search's rounds.
- If rounding would repeat or swap two colors of a palette that shares tiles, one may go to another
  level nearby.
- A pixel with two equally near colors in its palette may get either.
- A palette's colors go from dark to light, and none is there twice. One that no tile uses holds
  only black.
- With `--max-tiles`, a palette may have colors that no pixel is drawn in, to give its others the
  indices that a shared tile needs.
- A run may refine several first layouts, with up to `--rounds` for each, and keeps the best result.
  The summary's rounds and starting penalty are those of that result.
- Seams are counted within a picture, and never between pictures or around a picture's border.
- Every kind of PNG is read. 16-bit samples are rounded to 8 bits, and gamma and profiles are ignored.
  Only the still picture of an animated PNG is read.
- Two pictures whose names differ only in folder, extension or ASCII case are refused, and so is a
  run whose output would replace one of its pictures. Any other file with an output's name is replaced.
- Anything in the folder that's named NAME.map or NAME.tiles counts toward another picture, even a
  link or a folder. Case matters, so Hero.map and Hero.tiles are another picture to a run on hero.png.
- A picture is refused for having more kinds of place than `--max-tiles` after any other refusal of a
  tile. That's so even if different palettes could have drawn two kinds from one tile.
- The refusal about other pictures comes after every other refusal.
- If `--max-tiles` and `--no-flips` are both given without `--share`, the refusal names `--max-tiles`.
- Tiles are shared within a picture, and never between pictures.
- A picture that's brought within `--max-tiles` may store a few tiles fewer. The palettes are then
  fitted to the shared tiles, even with `--rounds 0`, so the run's other pictures can change too.
- A control character in a picture's name is replaced in the summary, as it is in worst.tsv.
- Nothing in a folder says which maps were made with `--share`, and it may hold both sorts.
- Rounds stop early when the penalty is 0, or when every kind of round has failed in a row.
- A tile with no penalty is never listed in worst.tsv.
- Each file is replaced whole, and keeps its permissions. But a palettes.bin that a stopped run removed
  comes back with a new file's. If palettes.bin is read-only, a link or a folder, the run fails and
  changes nothing.
- A run that's killed or interrupted can leave hidden, unfinished files. The next run that saves the
  same outputs clears them away.
- Two runs with the same folder take turns, and the second is judged by what the first left.
