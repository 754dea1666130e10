import ./color { Pixel }

// A width or a height. The upper limit is PNG's.
pub type Side = Int where 1 <= it < 1 << 31

// The pixels go row by row, from the top left.
pub data Picture { width: Side, height: Side, pixels: List<Pixel> }
  where pixels.size == width * height

// Beyond its border, a picture is transparent.
pub spec fn Picture.at(self, x: Int, y: Int) -> Pixel {
  opaque

  if 0 <= x < @width and 0 <= y < @height {
    @pixels.get(y * @width + x) else color.transparent
  } else {
    color.transparent
  }
}

pub fn Picture.drawn(width: Side, height: Side, pixel_at: fn(Int, Int) -> Pixel) -> Picture {
  Picture {
    width,
    height,
    pixels: List.filled_by(width * height, i => pixel_at(i % width, i / width)),
  }
}

pub fn Picture.row(self, y: Size) -> [Pixel] {
  require y < @height

  @pixels[y * @width..(y + 1) * @width]
}
