# Notes

## Open questions
SPEC.md is a brief, so these were decided without the owner.

- **What does a lock hold?** It's taken to be a color, such as `ff0044`: every opaque pixel of just
  that color comes back unchanged. It doesn't fix a slot, or put the color in every palette.
- **What is a half-transparent pixel?** A palette has no partial alpha, so a pixel with an alpha
  below 128 is transparent, and any other is opaque.
- **Which display is it for?** None is named, so palettes have 8 bits for each channel, and the
  packed indices are plain rows of bits. Rounding to a display's own depth, such as RGB555, is left
  to the user, and would change a locked color that the display can't show.

## Rules that must always hold
1. Every pixel uses a color from its own tile's palette.
2. Transparent pixels stay transparent, and no other pixel becomes transparent.
3. My locked colors come back exactly. If they can't, the command names a tile that it couldn't
   satisfy, and writes nothing.
4. A refinement round is kept only if it lowers the total penalty, so more rounds never give me a
   worse result.
5. The preview shows just what a display would draw from the packed files.
6. My pictures are never overwritten.
7. The same pictures and options always give the same files.
