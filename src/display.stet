// A tile as a display stores it: a table of colors, and a packed index into it for each pixel.
import cursor/low_bits
import ./color { Pixel }
import ./palette { ColorCount, Palette }

// The entries in each palette, counting the one for transparent pixels.
pub type EntryCount = Int where 2 <= it <= 256
pub type IndexBits = Int where 1 <= it <= 8

// If `has_clear_entry`, index 0 of every palette is transparent.
pub data Format { entries: EntryCount, has_clear_entry: Bool }

// How many opaque colors a palette can hold.
pub fn Format.capacity(self) -> ColorCount { @entries - Int(@has_clear_entry) }

pub fn Format.index_bits(self) -> IndexBits {
  claim 1 << (result - 1) < @entries <= 1 << result

  (@entries - 1).bit_width()
}

// The bytes in one packed tile.
pub fn Format.packed_size(self, pixel_count: Size) -> Size { (pixel_count * @index_bits() + 7) / 8 }

// Returns the table of colors that the display holds. Entries that aren't needed are transparent.
pub fn Format.entries_of(self, palette: Palette) -> List<Pixel> {
  require palette.size <= @capacity()
  claim result.size == @entries

  first = Int(@has_clear_entry)
  List.filled_by(@entries, index => {
    if first <= index < first + palette.size { palette[index - first] } else { color.transparent }
  })
}

// Returns the index in `entries_of(colors)` that a pixel is stored as.
pub fn Format.index_of(self, colors: Palette, pixel: Pixel) -> u8 {
  require colors.size <= @capacity(), @has_clear_entry or pixel != color.transparent
  claim result < @entries

  // A transparent pixel stays transparent, and no other pixel becomes so.
  claim (@entries_of(colors)[result] == color.transparent) == (pixel == color.transparent)

  // An opaque pixel is shown in a color of the palette, and none of the others is nearer.
  claim if pixel != color.transparent {
    shown = @entries_of(colors)[result]
    colors.has(shown)
      and every other in colors { color.distance(pixel, shown) <= color.distance(pixel, other) }
  }

  // A pixel whose color is in the palette comes back exactly.
  claim if pixel != color.transparent and colors.has(pixel) { @entries_of(colors)[result] == pixel }

  if pixel == color.transparent {
    0
  } else {
    palette.nearest(colors, pixel) + u8(Int(@has_clear_entry))
  }
}

// Packs a tile's indices, starting from the lowest bit of each byte, and pads the last with zeros.
pub fn Format.pack_tile(self, colors: Palette, pixels: [Pixel]) -> List<u8> {
  bits = @index_bits()
  var writer = low_bits.Writer.new()
  for pixel in pixels { writer.put(@index_of(colors, pixel), bits) }
  writer.finish()
}

// Draws a packed tile, as a display would.
pub fn Format.draw_tile(self, entries: [Pixel], packed: [u8], pixel_count: Size) -> List<Pixel> {
  bits = @index_bits()
  List.filled_by(
    pixel_count,
    i => entries[Int(low_bits.peek_at(packed, i * bits) & ((u64(1) << bits) - 1))],
  )
}
