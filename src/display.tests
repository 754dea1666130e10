import ./color { Color }

fn pack_nearest(format: Format, colors: Palette, pixels: [Pixel]) -> List<u8> {
  format.pack_tile(colors, pixels, pixels.map(pixel => palette.nearest(colors, pixel & 0xff_ffff)))
}

test "a tile, worked by hand" {
  format = Format { entries: 5, has_clear_entry: true }
  colors: Palette = [0x10, 0x20, 0x30]
  clear = Pixel(color.transparent)
  expect format.entries_of(colors) == [clear, 0x10, 0x20, 0x30, clear]

  // The indices are 3, 0, 2 and 1, at three bits each.
  packed = pack_nearest(format, colors, [0x31, clear, 0x1f, 0x00])
  expect packed == [0b10_000_011, 0b0000_001_0]
  expect format.draw_tile(format.entries_of(colors), packed, 4) == [0x30, clear, 0x20, 0x10]
}

test "with no transparency, index 0 is a color" {
  format = Format { entries: 16, has_clear_entry: false }
  expect pack_nearest(format, [0x10, 0x20], [0x10, 0x20, 0x20]) == [0x10, 0x01]
}

test "a palette's colors survive packing at every width" (format: Format, picks: List<u8>) {
  colors: Palette = List.filled_by(format.capacity(), slot => Color(u32(slot * 1000)))
  entries = format.entries_of(colors)
  pixels = picks.map(pick => entries[Int(pick) % entries.size])
  packed = pack_nearest(format, colors, pixels)
  expect packed.size == format.packed_size(pixels.size)
  expect format.draw_tile(entries, packed, pixels.size) == pixels
}
