// Cases of README.md's "What art is safe".
import server/scenarios { run_command, write_file }
import ../color { Pixel }
import ../picture { Picture }
import ../png
import ./machine { preview_of, printed_penalty, saved, with_tool }
import ./pictures { row_of_tiles }

test "recolored art is exact, however large its palettes are" with scenarios {
  with_tool(() => {
    art = row_of_tiles([
      :boxed(0x800000, 0x000000),
      :halved(0xff0000, 0x800000),
      :boxed(0x008000, 0x000000),
      :halved(0x00ff00, 0x008000),
    ])

    write_file("t.png", png.encode(art))
    colors = each("", "-c 3", "-c 4", "-c 5", "-c 256")
    expect run_command("t.png -o out --share --max-tiles 2 {colors}").stdout
      .ends_with("\npenalty 0 = color error 0 + 2 x seam error 0\nt: 2 tiles stored for 4 places\n")
    expect preview_of("t") == art
  })
}

test "a stray pixel costs only its own error" with scenarios {
  with_tool(() => {
    art = row_of_tiles([:halved(0x000000, 0x00ffff), :halved(0x0000ff, 0x00ff00)])
    write_file("u.png", png.encode(Picture { ..art, pixels: [Pixel(0x010000)] + art.pixels[1..] }))
    expect run_command("u.png -o out -c 2 {each("", "--share")}").stdout.lines()[2]
      == "penalty 3 = color error 3 + 2 x seam error 0"
    expect preview_of("u") == art
  })
}

test "two tiles with the same mean color get a palette each" with scenarios {
  with_tool(() => {
    art = Picture.drawn(16, 8, (x, y) => {
      v = 4 * (8 * y + x % 8) + 2
      color.rgb(u8(if x < 8 { v } else { 256 - v }), u8(v), u8(v))
    })

    write_file("r.png", png.encode(art))
    expect printed_penalty(run_command("r.png -o out")) <= 36864
    expect Set.of(saved("out/r.map")).size == 2
  })
}

test "a drawing and its negative need two stored tiles" with scenarios {
  with_tool(() => {
    art = row_of_tiles([:boxed(0xffffff, 0x000000), :boxed(0x000000, 0xffffff)])
    write_file("n.png", png.encode(art))
    (max_tiles, stored, is_exact) = each((2, "2 tiles", true), (1, "1 tile", false))
    result = run_command("n.png -o out --share --max-tiles {max_tiles}")
    expect result.exit_code == 0 and result.stderr == ""
    expect result.stdout.ends_with("\nn: {stored} stored for 2 places\n")
    expect saved("out/n.tiles").size == 32 * max_tiles
    expect (printed_penalty(result) == 0) == is_exact
  })
}

test "a locked pixel is never taken for a stray, so the commoner color gives way" with scenarios {
  with_tool(() => {
    art = row_of_tiles([:halved(0x000000, 0x00ffff), :halved(0x0000ff, 0x00ff00)])
    write_file("u.png", png.encode(Picture { ..art, pixels: [Pixel(0x010000)] + art.pixels[1..] }))
    expect run_command("u.png -o out -c 2 -l 010000").stdout
      .ends_with("\npenalty 117 = color error 93 + 2 x seam error 12\n")
    expect preview_of("u")
      == row_of_tiles([:halved(0x010000, 0x00ffff), :halved(0x0000ff, 0x00ff00)])
  })
}
