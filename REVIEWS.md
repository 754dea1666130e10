# Reviews

## 2027-01-07, at 9fff3b0

### Bug: with `--max-tiles`, `--depth` can ruin art that rounding by hand keeps
It happens where one drawing is used in several colorings.

**Input.** t.png is 24 by 8. Each of its three places has a 4 by 4 square in its middle, at pixels 2
to 5. From the left, they're a2a22d on d8d83c, 902d51 on c03c6c, and 902d51 on 300f1b.

    tilepal t.png -o out --share --max-tiles 2 --depth 5

**The right answer** shows all three squares, with a penalty of about 11232. Without `--depth`, the
program keeps this picture exactly, in 2 tiles. Rounding those palettes by hand gives that penalty,
and breaks no rule: they're a5a531 d6d63a, 311019 943152 and 943152 bd3a6b. The ticket asks for a low
penalty, in place of rounding by hand. README.md said that the search starts from those rounded
palettes, and at worst ends "slightly worse".

**The program** erases two of the squares. It draws the first place all in d6d63a and the second all in
943152, and leaves six of the eight palettes unused. The penalty is 914400, which is 81 times as much.
It exits with 0 and no warning, and `--rounds 1000` changes nothing.

**It also happens at full size.** A level of 320 by 224 has 30 random patterns of four shades. Its left
half is in 273121 4f6243 769365 9ec487, and its right half in 1b1215 36252b 513841 6c4b57. With
`--share --max-tiles 30` it's exact. Adding `--depth 3` gives a penalty of 526 million, and draws the
right half in two colors. Rounding by hand gives 123 million, but repeats a color. With 240024 for the
first of the two 242424s, it breaks no rule, and gives 133 million. Of 24 such levels in random colors,
2 were about twice as bad as rounding by hand, or worse.

### For the owner to decide
NOTES.md or README.md allows each of these.
- **Should a palette always go from dark to light?** Two places, a white square on black and a black one
  on white, could be one tile in two palettes. With `--share --max-tiles 1`, both come out as 6f6f6f on
  f7f7f7, so the first is inverted. Yellow on navy, beside maroon on white, is spoiled too.
- **Should a folder refuse a mixture of formats?** After `a.png b.png -o out`, the run
  `a.png -o out --share -t 4` goes ahead if its palettes are the same. Then a.map and b.map are read in
  different ways, and nothing in the folder says so.
- **Should a file of yours with an output's name be replaced?** Your own palettes.png in the folder is
  overwritten without a word, unless it's one of the run's pictures.

### What was tried, and found sound
- 25,000 random runs over all of the options, and five with tiles of 33 to 256. A separate reader checked
  the files, previews, penalties and worst.tsv, the rules for locks, depth and sharing, and that more
  rounds are never worse.
- About 85,000 pictures that are exact at 8 bits with `--max-tiles`, in a display's own colors. All
  stayed exact at its depth.
- 45 backdrops, levels and sprite sheets against rounding by hand, at 3 and 5 bits, with nine sets of
  options. None lost at the default options. The worst loss was 3% without `--max-tiles`, and 8% with it.
- 40 pictures drawn from hidden palettes, with every color locked. The search never gave up.
- 42 of Go's sample PNGs, against Go's reader. They agree, except that tilepal refuses one with a pixel
  that isn't in its palette.
- Cut and empty files, odd names, links, pipes, a preview as input, six runs at once, and one to four
  cores. Kills and power cuts weren't tried.
- About 75 runs on large or odd pictures. All took under 30 seconds, except for 58 at `-t 1` with 524,288
  places and `--max-tiles 4`.

## 2027-01-07, second review, at 1ec7092
README.md says that the search may not find the lowest penalty. These two count as bugs anyway, since
they plainly spoil a tiny picture while most of the palettes go unused. Both exit with 0 and no warning, and
`--rounds 1000` changes nothing in t.png or u.png.

### Bug: `--max-tiles` ruins recolored art that it keeps exactly with smaller palettes
Unlike the bug above, this needs no `--depth`, and every coloring goes from dark to light.

**Input.** t.png is 32 by 8, and has two drawings in red and then the same two in green. The first
place is 000000, with a square of 800000 at pixels 2 to 5. The second has four rows of ff0000 over four
of 800000. The third and fourth repeat those, with 008000 for 800000 and 00ff00 for ff0000.

    tilepal t.png -o out --share --max-tiles 2

**The right answer** has a penalty of 0, with two tiles and the palettes 000000 800000 ff0000 and
000000 008000 00ff00. The program gets 0 itself with `-c 3` or `-c 4`, and those colors fit in 16
entries too. The ticket for `--share` asked for tiles that are "chosen to keep the penalty low".

**The program** draws the green square in 711200, which is dark red. The fourth place loses its two
halves, and shows a square that nobody drew there. The penalty is 2818680, and six of the eight
palettes are unused. With 400 random pairs of colorings, a picture like this was never exact.

**It also happens at full size.** A level of 320 by 224 has 30 random patterns, each in two to four of
four shades. Each quarter of it has its own coloring, of black and three shades of one hue. Ten such
levels were all exact with `--share --max-tiles 30 -c 4`. At the default `-c 16`, their penalties were
400 to 1,100 million, and 24% to 57% of their pixels were off by more than 32 in a channel.

### Bug: one stray pixel can spoil art that's otherwise exact
**Input.** u.png is 16 by 8. Its left tile has four rows of 000000 over four of 00ffff, and its right
tile has 0000ff over 00ff00. Then the pixel at 0,0 is changed to 010000.

    tilepal u.png -o out -c 2

**The right answer** gives each tile its own palette, and has a penalty of 3, for that pixel. The
program gets 3 if the four colors are locked, and 0 without the stray pixel.

**The program** draws both tiles as 000080 over 00ff80, so every pixel is wrong and the two tiles can't
be told apart. The penalty is 6242467, and seven of the eight palettes are unused. Of 6,000 random
pictures of two to four tiles that fit two palettes but for one such pixel, 312 ended above 1,000.

**It also happens at the default options.**
- Take `palette_art(256)` from test/real_size.py, and fill its first tile with the 16 colors of the
  first hidden palette, repeated in order. That's exact. Change the pixel at 3,3 from 10e578 to 11e578,
  and the penalty is 11410909, with 6,283 pixels wrong by up to 34 in a channel. With the other
  colors locked, the program again gets 3.
- Palettes can go unused without a stray pixel too. In a picture of two tiles, pixel i of the left is
  v, v, v and of the right is 256 − v, v, v, where v is 4i + 2. Both get one palette, for a penalty of
  110526. Converting each tile by itself, and putting them side by side, gives 36864.

### For the owner to decide
NOTES.md or README.md allows each of these.
- **Should a run say when it gave up on keeping the art exact?** 10,000 tiles were drawn from 256
  palettes of 16, which have just two colors in common. `-p 256` takes 15 seconds, and gives a penalty of
  530 million. With every color locked, it's exact in about one second. With 54,000 tiles it takes 83
  seconds, and with the locks it gives up.
- **Should a preview convert back to itself?** It has an exact answer at the options that made it. With
  `--share --max-tiles` of 64 or 256, all four that were tried changed again, by penalties of up to 3.7
  million. Without `--share`, 18 of 20 were exact, and the other two had 64 and 256 palettes.

### What was tried, and found sound
- About 600 runs that were killed, interrupted, or given a full or failing disk, at each system call
  that opens, writes, renames or removes a file. Each left the old files, the new ones, or no
  palettes.bin, and the same command mended the folder. Power cuts weren't tried.
- 3,383 random runs at 8 bits, against the program from before `--depth`. Files and messages agree.
- Five runs under Valgrind, which hides AVX-512. They wrote the same files as without it.
- 13 pictures of up to 54,000 tiles, drawn from 4 to 256 hidden palettes, with and without locks. All
  were exact, except for the two above.
- More palettes, colors or tiles, on a backdrop, a level and sprites. None made the penalty higher. But
  the backdrop's penalty was 12% lower at `--depth 7` than at 8.
- Pictures of 200,000 by 1 and 1 by 200,000, 10,000 pictures in one run, black against white at `-t 256
  -s 100`, the longest names, and odd options. No run panicked.
- 12 runs on 4 or 42 pictures, most with many palettes or colors, and some with `--depth` or
  `--max-tiles`. The slowest took 21 seconds.
