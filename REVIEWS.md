# Reviews

## 2027-01-07, at 9fff3b0

### Bug: with `--max-tiles`, `--depth` can ruin art that rounding by hand keeps
It happens where one drawing is used in several colorings.

**Input.** t.png is 24 by 8. Each of its three places has a 4 by 4 square in its middle, at pixels 2
to 5. From the left, they're a2a22d on d8d83c, 902d51 on c03c6c, and 902d51 on 300f1b.

    tilepal t.png -o out --share --max-tiles 2 --depth 5

**The right answer** shows all three squares, with a penalty of about 11232. Without `--depth`, the
program keeps this picture exactly, in 2 tiles. Rounding those palettes by hand gives that penalty,
and breaks no rule: they're a5a531 d6d63a, 311019 943152 and 943152 bd3a6b. The ticket asks for a low
penalty, in place of rounding by hand. README.md said that the search starts from those rounded
palettes, and at worst ends "slightly worse".

**The program** erases two of the squares. It draws the first place all in d6d63a and the second all in
943152, and leaves six of the eight palettes unused. The penalty is 914400, which is 81 times as much.
It exits with 0 and no warning, and `--rounds 1000` changes nothing.

**It also happens at full size.** A level of 320 by 224 has 30 random patterns of four shades. Its left
half is in 273121 4f6243 769365 9ec487, and its right half in 1b1215 36252b 513841 6c4b57. With
`--share --max-tiles 30` it's exact. Adding `--depth 3` gives a penalty of 526 million, and draws the
right half in two colors. Rounding by hand gives 123 million, but repeats a color. With 240024 for the
first of the two 242424s, it breaks no rule, and gives 133 million. Of 24 such levels in random colors,
2 were about twice as bad as rounding by hand, or worse.

### For the owner to decide
NOTES.md or README.md allows each of these.
- **Should a palette always go from dark to light?** Two places, a white square on black and a black one
  on white, could be one tile in two palettes. With `--share --max-tiles 1`, both come out as 6f6f6f on
  f7f7f7, so the first is inverted. Yellow on navy, beside maroon on white, is spoiled too.
- **Should a folder refuse a mixture of formats?** After `a.png b.png -o out`, the run
  `a.png -o out --share -t 4` goes ahead if its palettes are the same. Then a.map and b.map are read in
  different ways, and nothing in the folder says so.
- **Should a file of yours with an output's name be replaced?** Your own palettes.png in the folder is
  overwritten without a word, unless it's one of the run's pictures.

### What was tried, and found sound
- 25,000 random runs over all of the options, and five with tiles of 33 to 256. A separate reader checked
  the files, previews, penalties and worst.tsv, the rules for locks, depth and sharing, and that more
  rounds are never worse.
- About 85,000 pictures that are exact at 8 bits with `--max-tiles`, in a display's own colors. All
  stayed exact at its depth.
- 45 backdrops, levels and sprite sheets against rounding by hand, at 3 and 5 bits, with nine sets of
  options. None lost at the default options. The worst loss was 3% without `--max-tiles`, and 8% with it.
- 40 pictures drawn from hidden palettes, with every color locked. The search never gave up.
- 42 of Go's sample PNGs, against Go's reader. They agree, except that tilepal refuses one with a pixel
  that isn't in its palette.
- Cut and empty files, odd names, links, pipes, a preview as input, six runs at once, and one to four
  cores. Kills and power cuts weren't tried.
- About 75 runs on large or odd pictures. All took under 30 seconds, except for 58 at `-t 1` with 524,288
  places and `--max-tiles 4`.
