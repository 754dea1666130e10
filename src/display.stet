// A tile as a display stores it: a table of colors, and a packed index into it for each pixel.
import ./color { Pixel }
import ./fields
import ./palette { ColorCount, Palette }

// The entries in each palette, counting the one for transparent pixels.
pub type EntryCount = Int where 2 <= it <= 256

// If `has_clear_entry`, index 0 of every palette is transparent.
pub data Format { entries: EntryCount, has_clear_entry: Bool }

// How many opaque colors a palette can hold.
pub fn Format.capacity(self) -> ColorCount { @entries - Int(@has_clear_entry) }

pub fn Format.index_bits(self) -> fields.Width {
  claim 1 << (result - 1) < @entries <= 1 << result

  (@entries - 1).bit_width()
}

// The bytes in one packed tile.
pub fn Format.packed_size(self, pixel_count: Size) -> Size { (pixel_count * @index_bits() + 7) / 8 }

// Whether the entries are a palette's colors, after the clear one. Those that aren't needed are
// transparent.
pub spec fn Format.is_table_of(self, colors: Palette, entries: [Pixel]) -> Bool {
  entries.size == @entries and every index, entry in entries {
    if colors.get(index - Int(@has_clear_entry)) is some(shade) {
      entry == shade
    } else {
      entry == color.transparent
    }
  }
}

// Returns the table of colors that the display holds.
pub fn Format.entries_of(self, palette: Palette) -> List<Pixel> {
  require palette.size <= @capacity()
  claim result.size == @entries and @is_table_of(palette, result)

  first = Int(@has_clear_entry)
  List.filled_by(@entries, index => {
    if first <= index < first + palette.size { palette[index - first] } else { color.transparent }
  })
}

// Returns the index in `entries_of(colors)` that a pixel is stored as, if it's shown in this slot.
pub inline fn Format.index_of(self, colors: Palette, pixel: Pixel, slot: u8) -> u8 {
  require colors.size <= @capacity(), @has_clear_entry or pixel != color.transparent
  require slot < colors.size
  claim result < @entries

  // A transparent pixel stays transparent, and any other is shown in that slot's color.
  claim @entries_of(colors)[result] == if pixel == color.transparent { pixel } else { colors[slot] }

  if pixel == color.transparent { 0 } else { slot + u8(Int(@has_clear_entry)) }
}

// `slots` has the slot of the palette that was chosen for each pixel.
pub simd fn Format.indices_of(self, colors: Palette, pixels: [Pixel], slots: [u8]) -> List<u8> {
  require colors.size <= @capacity(), @has_clear_entry or not pixels.has(color.transparent)
  require slots.size == pixels.size, every slot in slots { slot < colors.size }
  claim result.size == pixels.size
  claim every i in 0..pixels.size { result[i] == @index_of(colors, pixels[i], slots[i]) }

  List.filled_by(pixels.size, i => @index_of(colors, pixels[i], slots[i]))
}

pub simd fn Format.pack_tile(self, colors: Palette, pixels: [Pixel], slots: [u8]) -> List<u8> {
  require colors.size <= @capacity(), @has_clear_entry or not pixels.has(color.transparent)
  require slots.size == pixels.size, every slot in slots { slot < colors.size }
  claim result.size == @packed_size(pixels.size)
  claim every i in 0..pixels.size {
    fields.get(result, i * @index_bits(), @index_bits()) == @index_of(colors, pixels[i], slots[i])
  }

  fields.pack(@indices_of(colors, pixels, slots), @index_bits())
}

// Draws a packed tile, as a display would.
pub simd fn Format.draw_tile(
  self,
  entries: [Pixel],
  packed: [u8],
  pixel_count: Size,
) -> List<Pixel> {
  require packed.size == @packed_size(pixel_count)
  claim result.size == pixel_count
  claim every i in 0..pixel_count {
    result[i] == entries[fields.get(packed, i * @index_bits(), @index_bits())]
  }

  fields.unpack(packed, pixel_count, @index_bits()).map(index => entries[index])
}

// The index that a packed tile has for a pixel.
pub spec fn Format.index_in(self, packed: [u8], i: Size) -> u8? {
  opaque

  if packed.size > 1 << 32 or (i + 1) * @index_bits() > 8 * packed.size { return none }
  fields.get(packed, i * @index_bits(), @index_bits())
}

// What `index_of` promises for a pixel still holds once its tile has been packed and drawn.
pub proof fn drawn_tile_is_faithful(
  format: Format,
  colors: Palette,
  pixels: [Pixel],
  slots: [u8],
  i: Size,
) {
  require colors.size <= format.capacity(),
    format.has_clear_entry or not pixels.has(color.transparent)
  require slots.size == pixels.size, every slot in slots { slot < colors.size }
  require i < pixels.size
  claim if format.draw_tile(
    format.entries_of(colors),
    format.pack_tile(colors, pixels, slots),
    pixels.size,
  ) returns drawn {
    if pixels[i] == color.transparent {
      drawn[i] == color.transparent
    } else {
      drawn[i] != color.transparent and drawn[i] == colors[slots[i]]
    }
  }
}
