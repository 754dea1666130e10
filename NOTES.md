# Notes

## Open questions
None.

## Rules that must always hold
1. Every pixel uses a color from its own tile's palette.
2. Transparent pixels stay transparent, and no other pixel becomes transparent, however tiles are
   shared.
3. My locked colors come back exactly, however tiles are shared. If they can't, the command names a
   tile that it couldn't satisfy, and writes nothing.
4. A refinement round is kept only if it lowers the total penalty, so more rounds never give me a
   worse result.
5. The preview shows just what a display would draw from the packed files.
6. My pictures are never overwritten or removed.
7. The same pictures and options always give the same files.
8. However my runs into a folder end, if it has a palettes.bin, then each picture's map and tiles
   there were made together, for just those palettes. Power cuts aren't covered.
9. With `--share`, no picture stores more tiles than I allowed, and its map names only tiles that
   are stored.
10. With `--share`, tiles that I drew alike in a picture come out alike.
11. Every color in my palettes and previews is one that my display can show, by `--depth`.
12. If my art is exact at 8 bits, `--depth` is never worse than rounding those palettes by hand, so
    long as that rounding breaks no rule. A value that's halfway between two levels rounds up.

## Other rules
**Pictures**
- Every kind of PNG is read. 16-bit samples are rounded to 8 bits, and gamma and profiles are ignored.
  Only the still picture of an animated PNG is read.
- A pixel with an alpha below 128 is transparent, and any other is opaque.
- Two pictures whose names differ only in folder, extension or ASCII case are refused.

**Locks**
- A lock doesn't put its color in every palette. One that no pixel has gets a warning, and takes no
  entry, even if the display can't show it.
- A pixel of a locked color is never taken for a stray.
- The search for room for the locks gives up after a fixed amount of work, however long that takes.
- If only the tiles together can't be satisfied, the tile that's named is the one that the search most
  often had no room for. Its locked colors would fit by themselves, and dropping them may not be enough.

**The search**
- A pixel with two equally near colors in its palette may get either.
- A palette that no tile uses holds only black.
- Seams are counted within a picture, and never between pictures or around a picture's border.
- Rounds stop early when the penalty is 0, or when every kind of round has failed in a row.

**Sharing**
- Tiles are shared within a picture, and never between pictures.
- A picture with more kinds of tile than `--max-tiles` is refused even if different palettes could have
  drawn two kinds from one stored tile.
- A picture that's brought within `--max-tiles` may store a few tiles fewer. The palettes are then
  fitted to the stored tiles, even with `--rounds 0`, so the run's other pictures can change too.

**Messages**
- Warnings and refusals of tiles come in this order: unused locks, padding, the first tile with a locked
  color that the display can't show, locks that don't fit the palettes, and too many kinds of tile. The
  refusal about a folder's other pictures comes after every other refusal.
- If `--max-tiles` and `--no-flips` are both given without `--share`, the refusal names `--max-tiles`.
- A control character in a picture's name is replaced, in the summary and in worst.tsv.
- A tile with no penalty is never listed in worst.tsv.

**The folder**
- A run whose output would replace one of its pictures is refused. Any other file with an output's name
  is replaced whole, and keeps its permissions. But a palettes.bin that a stopped run removed comes back
  with a new file's.
- If palettes.bin is read-only, a link or a folder, the run fails and changes nothing.
- Anything in the folder that's named NAME.map or NAME.tiles counts toward another picture, even a
  link or a folder. Case matters, so Hero.map and Hero.tiles are another picture to a run on hero.png.
- Nothing in a folder says which maps were made with `--share`, and it may hold both sorts.
- A run that's killed or interrupted can leave hidden, unfinished files. The next run that saves the
  same outputs clears them away.
- Two runs with the same folder take turns, and the second is judged by what the first left.
