// A set of palettes with a choice of one for each tile, and the penalty that it earns.
//
// The color error is the sum, over opaque pixels, of the distance from the original color to the
// one that's shown. The seam error is the sum, over pairs of opaque pixels that touch across a
// tile's edge, of how far the step between them is from the original's step. So an edge that the
// artist drew costs nothing. The penalty is the color error plus the seam error times its weight.
import parallel
import ./brush { Brushes }
import ./floors { Floors }
import ./painter { Painter }
import ./palette { Palette }
import ./sheet { Band, Sheet }
import ./window { Window, is_usual, unusual, usual }

// A palette's number has to fit in a byte.
pub type PaletteCount = Int where 1 <= it <= 256
pub type SeamWeight = Int where 0 <= it <= 100

// `choices` has the number of each tile's palette.
pub data Layout { palettes: List<Palette>, choices: List<u8> }

pub fn Layout.brushes(self) -> Brushes { Brushes(@palettes) }

// The palettes, prepared for painting and for finding floors.
pub data Paints { brushes: Brushes, floors: Floors }

pub fn Layout.paints(self, sheet: Sheet) -> Paints {
  Paints { brushes: @brushes(), floors: Floors(sheet.corners, @palettes) }
}

pub fn Layout.painters(self) -> List<Painter> {
  claim are_for(result, @palettes)

  @palettes.map(colors => Painter(colors))
}

pub spec fn are_for(painters: [Painter], palettes: [Palette]) -> Bool {
  painters.size == palettes.size and every i, painter in painters { painter.colors == palettes[i] }
}

// Whether the tile has a choice, and that's one of the palettes.
pub spec fn Layout.has_palette_for(self, at: Int) -> Bool {
  0 <= at < @choices.size and @choices[at] < @palettes.size
}

pub spec fn Layout.palette_of(self, at: Int) -> Palette {
  if @has_palette_for(at) { @palettes[@choices[at]] } else { [0] }
}

// Finds the slot of each of a tile's pixels.
pub fn Layout.paint_tile(self, sheet: Sheet, painters: [Painter], at: Size, edit slots: [u8]) {
  proved require are_for(painters, @palettes)
  claim @has_palette_for(at) and slots.size == sheet.pixels(at).size

  // An opaque pixel is shown in the nearest color of its tile's palette.
  claim every i, pixel in sheet.pixels(at) { slots[i] == palette.slot_of(@palette_of(at), pixel) }

  painters[@choices[at]].paint(sheet.pixels(at), edit slots)
}

// Returns every pixel's slot, tile by tile.
pub fn Layout.slots(self, sheet: Sheet) -> List<u8> {
  (painters, area) = (@painters(), sheet.tile_size * sheet.tile_size)
  var slots = List.filled(sheet.tile_count() * area, u8(0))
  slots.parallel_chunks(
    area,
    (start, edit own) => @paint_tile(sheet, painters, start / area, edit own),
  )
  slots
}

pub data Score { color_error: Int, seam_error: Int, penalty: Int }

fn Score.of(color_error: Int, seam_error: Int, seam_weight: SeamWeight) -> Score {
  Score { color_error, seam_error, penalty: color_error + seam_weight * seam_error }
}

// Visits each of a band's tiles, with its color error and the seam error on all of its edges.
fn Layout.each_error(self, sheet: Sheet, band: Band, brushes: Brushes, visit: fn(Int, Int)) {
  if is_usual(sheet.tile_size, brushes) {
    @each_error_by<usual>(sheet, band, brushes, visit)
  } else {
    @each_error_by<unusual>(sheet, band, brushes, visit)
  }
}

simd fn Layout.each_error_by<n>(
  self,
  sheet: Sheet,
  band: Band,
  brushes: Brushes,
  visit: fn(Int, Int),
) {
  var window = Window<n>(sheet.tiles_of(band.picture), brushes)
  choices = @choices[window.tiles.first..]
  for row in max(band.top - 1, 0)..band.bottom + 1 {
    if row < window.tiles.rows {
      window.paint(row, choices[row * window.tiles.columns..][..window.tiles.columns])
    }

    if row <= band.top { continue }
    window.each_error(row - 1, 0, 1, (_, color_error, seam_error) => visit(color_error, seam_error))
  }
}

pub fn Layout.score(self, sheet: Sheet, seam_weight: SeamWeight) -> Score {
  brushes = @brushes()
  errors = parallel.map(sheet.bands, band => {
    var colors = 0, seams = 0
    @each_error(sheet, band, brushes, (color_error, seam_error) => {
      (colors, seams) = (colors + color_error, seams + seam_error)
    })

    (colors, seams)
  })

  // Each seam was counted from both of its sides.
  Score.of(errors.sum(both => both.0), errors.sum(both => both.1) / 2, seam_weight)
}

// Returns the own score of each of a band's tiles. A seam counts for the tiles on both of its
// sides.
pub fn Layout.tile_scores(
  self,
  sheet: Sheet,
  band: Band,
  brushes: Brushes,
  seam_weight: SeamWeight,
) -> List<Score> {
  var scores = List<Score>()
  @each_error(sheet, band, brushes, (color_error, seam_error) => {
    scores.push(Score.of(color_error, seam_error, seam_weight))
  })

  scores
}
