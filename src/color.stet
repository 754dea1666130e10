// Colors and pixels, and how different two of them look.

// An opaque color, as 0xRRGGBB.
pub type Color = u32 where it <= 0xff_ffff

// A Color, or `transparent`. It's one number so that rows of pixels fit in vector lanes.
pub type Pixel = u32 where it <= transparent

pub const transparent = 0x100_0000

// The eye is most sensitive to green, and least to blue.
pub const red_weight = 3
pub const green_weight = 4
pub const blue_weight = 2

pub fn rgb(r: u8, g: u8, b: u8) -> Color {
  claim red(result) == r and green(result) == g and blue(result) == b

  (u32(r) << 16) | (u32(g) << 8) | u32(b)
}

pub fn red(pixel: Pixel) -> u8 { u8.wrap(pixel >> 16) }
pub fn green(pixel: Pixel) -> u8 { u8.wrap(pixel >> 8) }
pub fn blue(pixel: Pixel) -> u8 { u8.wrap(pixel) }

// A palette has no partial alpha, so a pixel goes to whichever of the two ends is nearer.
pub fn with_alpha(color: Color, alpha: u8) -> Pixel {
  if alpha < 128 { transparent } else { color }
}

// A pixel's red, green, blue and alpha. A transparent one is all zeros.
pub spec fn bytes_of(pixel: Pixel) -> [u8; 4] {
  opaque

  if pixel == transparent { return [0; 4] }
  [u8(pixel / 65_536), u8(pixel / 256 % 256), u8(pixel % 256), 255]
}

pub fn rgba(pixel: Pixel) -> [u8; 4] {
  claim result == bytes_of(pixel)

  [red(pixel), green(pixel), blue(pixel), if pixel == transparent { 0 } else { 255 }]
}

// The difference between two colors, or between two such differences.
pub data Shift { red: Int, green: Int, blue: Int }

pub fn shift(from: Pixel, to: Pixel) -> Shift {
  Shift {
    red: Int(red(to)) - red(from),
    green: Int(green(to)) - green(from),
    blue: Int(blue(to)) - blue(from),
  }
}

pub fn Shift.minus(self, other: Shift) -> Shift {
  Shift { red: @red - other.red, green: @green - other.green, blue: @blue - other.blue }
}

// How visible the shift is: the weighted sum of its squares.
pub fn Shift.strength(self) -> Int {
  red_weight * @red * @red + green_weight * @green * @green + blue_weight * @blue * @blue
}

// README.md's measure of a difference between two colors, or between two steps.
pub spec fn weighed(reds: Int, greens: Int, blues: Int) -> Int {
  3 * reds * reds + 4 * greens * greens + 2 * blues * blues
}

pub spec fn apart(a: Pixel, b: Pixel) -> Int {
  opaque

  claim result >= 0
  claim (result == 0) == (red(a) == red(b) and green(a) == green(b) and blue(a) == blue(b))

  weighed(red(b) - red(a), green(b) - green(a), blue(b) - blue(a))
}

pub fn distance(a: Color, b: Color) -> Int {
  claim result == apart(a, b)

  // A color is nearer to itself than to any other.
  claim result >= 0 and (result == 0) == (a == b)

  shift(a, b).strength()
}

pub spec fn has_no_repeats(colors: [Color]) -> Bool {
  every j in 0..colors.size {
    every i in 0..j { colors[i] != colors[j] }
  }
}

// Reads a color such as ff8800 or #FF8800.
pub fn parse(text: Str) -> Color? {
  digits = text.trim_prefix("#")
  if digits.size != 6 { return none }
  Color.of(try digits.parse_digits(16))
}

pub fn hex(color: Color) -> Text { Int(color).hex(6) }
