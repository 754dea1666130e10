// A set of palettes with a choice of one for each tile, and the penalty that it earns.
//
// The color error is the sum, over opaque pixels, of the distance from the original color to the
// one that's shown. The seam error is the sum, over pairs of opaque pixels that touch across a
// tile's edge, of how far the step between them is from the original's step. So an edge that the
// artist drew costs nothing. The penalty is the color error plus the seam error times its weight.
import parallel
import ./brush { Brush }
import ./color
import ./floors { Racks }
import ./palette { Palette }
import ./sheet { Edge, Sheet }

// A palette's number has to fit in a byte.
pub type PaletteCount = Int where 1 <= it <= 256
pub type SeamWeight = Int where 0 <= it <= 100

// `choices` has the number of each tile's palette.
pub data Layout { palettes: List<Palette>, choices: List<u8> }

// A tile as it looks in one palette.
pub data Coat { palette: u8, slots: List<u8>, color_error: Int }

pub fn Coat.of(sheet: Sheet, at: Size, brushes: [Brush], number: u8) -> Coat {
  (pixels, outline) = (sheet.pixels(at), sheet.outlines[at])
  var slots = List.filled(pixels.size, u8(0))
  brushes[number].paint(pixels, outline, edit slots)
  Coat { palette: number, slots, color_error: brushes[number].error(pixels, outline) }
}

pub fn Layout.brushes(self) -> List<Brush> { @palettes.map(colors => Brush(colors)) }

// The palettes, prepared for painting and for finding floors.
pub data Paints { brushes: List<Brush>, racks: Racks }

pub fn Layout.paints(self) -> Paints { Paints { brushes: @brushes(), racks: Racks(@palettes) } }

pub fn Layout.coats(self, sheet: Sheet) -> List<Coat> {
  brushes = @brushes()
  parallel.filled_by(sheet.tile_count(), at => Coat.of(sheet, at, brushes, @choices[at]))
}

// Returns the seam error on some edges of the tile `at`, if it wears `coat` and its neighbors wear
// theirs from `coats`.
pub fn seam_error(
  sheet: Sheet,
  palettes: [Palette],
  coats: [Coat],
  at: Size,
  coat: Coat,
  edges: [Edge] = Edge.all,
) -> Int {
  (pixels, colors) = (sheet.pixels(at), palettes[coat.palette][..])
  var error = 0
  for edge in edges {
    other = sheet.neighbor(at, edge) else continue
    other_pixels = sheet.pixels(other)
    (other_colors, other_slots) = (palettes[coats[other].palette][..], coats[other].slots[..])
    sheet.each_pair(edge, (here, there) => {
      if pixels[here] == color.transparent or other_pixels[there] == color.transparent { return }
      shown_step = color.shift(colors[coat.slots[here]], other_colors[other_slots[there]])
      error += shown_step.minus(color.shift(pixels[here], other_pixels[there])).strength()
    })
  }

  error
}

pub data Score { color_error: Int, seam_error: Int, penalty: Int }

fn Score.of(color_error: Int, seam_error: Int, seam_weight: SeamWeight) -> Score {
  Score { color_error, seam_error, penalty: color_error + seam_weight * seam_error }
}

// Every seam is on the right or the bottom of just one tile.
pub const forward_edges: [Edge; 2] = [:right, :bottom]

pub fn Layout.score(self, sheet: Sheet, seam_weight: SeamWeight) -> Score {
  coats = @coats(sheet)
  seam_errors = parallel.filled_by(
    coats.size,
    at => seam_error(sheet, @palettes, coats, at, coats[at], forward_edges),
  )
  Score.of(coats.sum(coat => coat.color_error), seam_errors.sum(), seam_weight)
}

// Returns each tile's own score. A seam counts for the tiles on both of its sides.
pub fn Layout.tile_scores(self, sheet: Sheet, seam_weight: SeamWeight) -> List<Score> {
  coats = @coats(sheet)
  parallel.filled_by(coats.size, at => {
    Score.of(coats[at].color_error, seam_error(sheet, @palettes, coats, at, coats[at]), seam_weight)
  })
}
