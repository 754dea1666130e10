// When index 0 is kept for transparency, and the warning about padding.
import server/scenarios { run_command, write_file }
import ../color
import ../picture { Picture }
import ../png
import ./machine { saved, with_tool }

fn padding_warning(picture: Str) -> Text {
  "tilepal: warning: {picture} isn't a whole number of tiles, so index 0 is kept for its padding\n"
}

fn checkerboard() -> Picture {
  Picture.drawn(10, 10, (x, y) => if (x + y) % 2 == 0 { 0x000000 } else { 0xffffff })
}

type Small = Int where 1 <= it <= 6

// A picture that's all one color, or all but one transparent pixel.
data Sketch { width: Small, height: Small, hole: (Small, Small)? }
type Sketches = List<Sketch> where 1 <= it.size <= 3

fn Sketch.picture(self) -> Picture {
  Picture.drawn(@width, @height, (x, y) => if @hole == (x + 1, y + 1) {
    color.transparent
  } else {
    0
  })
}

test "index 0 is a color unless it's needed or reserved" with scenarios {
  with_tool(() => {
    expect run_command("sky.png -o out").stdout
      .starts_with("1 tile of 8x8, 8 palettes of 16, 4-bit indices\n")
    expect saved("out/palettes.bin")[3] == 255
    expect run_command("sky.png -o out --reserve-zero").exit_code == 0
    expect saved("out/palettes.bin")[3] == 0
  })
}

test "padding that takes up index 0 is pointed out" with scenarios {
  with_tool(() => {
    write_file("bw.png", png.encode(checkerboard()))
    command = "a.png bw.png -o out -l 000000,ffffff"
    refused = "tilepal: bw.png: can't satisfy the tile at column 0, row 0 (pixel 0,0), "
      + "which locks 000000,ffffff: a palette holds only 1 color\n"
    unused = "tilepal: warning: no pixel has the locked color 123456\n"
    (options, exit_code, stderr) = each(
      ("-c 2", 1, padding_warning("bw.png") + refused),
      ("-c 2 -l 123456", 1, unused + padding_warning("bw.png") + refused),
      ("-c 3", 0, padding_warning("bw.png")),
      ("-c 3 --reserve-zero", 0, ""),
      ("-c 2 -t 2", 0, ""),
    )

    result = run_command("{command} {options}")
    expect (result.exit_code, result.stderr) == (exit_code, stderr)
  })
}

test "index 0 is never kept unasked and unexplained" (
  sketches: Sketches,
  tile: Small,
  is_reserved: Bool,
) with scenarios {
  with_tool(() => {
    paths = List.filled_by(sketches.size, i => "./art/{9 - i}.png")
    for i, sketch in sketches { write_file(paths[i], png.encode(sketch.picture())) }
    options = "-o out -p 1 -c 2 -t {tile} {if is_reserved { "--reserve-zero" } else { "" }}"
    result = run_command("{paths.join(" ")} {options}")
    expect result.exit_code == 0

    is_kept = saved("out/palettes.bin")[3] == 0
    is_wanted =
      is_reserved or sketches.any(sketch => sketch.picture().pixels.has(color.transparent))
    if is_kept and not is_wanted {
      padded = sketches.find_where(sketch => sketch.width % tile + sketch.height % tile > 0)
      expect padded is some(first) and result.stderr == padding_warning(paths[first])
    } else {
      expect result.stderr == ""
    }
  })
}
