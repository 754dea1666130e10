// What --share asks for. A *place* is one of the sheet's tiles, and a *stored tile* is a square of
// indices that any number of a picture's places are drawn from. A picture's places have the same
// *motif* if the artist drew them alike, plain or mirrored.
import parallel
import ./catalog { Catalog }
import ./sheet { Sheet }

// `motifs` has a catalog of each picture's places.
pub data Sharing { has_flips: Bool, motifs: List<Catalog> }

pub fn Sharing.new(sheet: Sheet, has_flips: Bool) -> Sharing {
  motifs = parallel.map(sheet.frames, frame => {
    places =
      List.filled_by(frame.columns * frame.rows, i => copy sheet.pixels(frame.first_tile + i))
    Catalog.of(places, sheet.tile_size, has_flips)
  })

  Sharing { has_flips, motifs }
}
