// Runs for a display with fewer bits, by --depth.
import io
import server/scenarios { main_host, run_command, write_file }
import ../color { Pixel }
import ../picture { Picture }
import ../png
import ../samples
import ./machine { contents_of, preview_of, printed_penalty, refusal, saved_hex, with_tool }
import ./pictures { lettered, row_of_tiles, square }

test "a flat picture gets the display's nearest color" with scenarios {
  with_tool(() => {
    write_file("g.png", png.encode(square(8, 0x646464)))
    (depth, words, shade, penalty) = each(
      (3, "3 bits", Pixel(0x6d6d6d), 46656),
      (5, "5 bits", Pixel(0x636363), 576),
      (1, "1 bit", Pixel(0x000000), 5760000),
    )

    lines = run_command("g.png -o out -p 1 -c 2 --depth {depth}").stdout.lines()
    expect lines[0] == "1 tile of 8x8, 1 palette of 2, 1-bit indices, {words} per channel"
    expect lines[2] == "penalty {penalty} = color error {penalty} + 2 x seam error 0"
    expect preview_of("g") == square(8, shade)
  })
}

test "a depth of 8 changes nothing" with scenarios {
  with_tool(() => {
    write_file("g.png", png.encode(square(8, 0x646464)))
    command = "{each("g.png", "sky.png sprite.png -t 2")} -p 1 -c 2"
    expect run_command("{command} -o out --depth 8") == run_command("{command} -o plain")
    expect contents_of("out") == contents_of("plain") and contents_of("out").size >= 6
  })
}

test "two colors that the display shows alike take one entry" with scenarios {
  with_tool(() => {
    halves = Picture.drawn(16, 8, (x, _) => if x < 8 { 0x646464 } else { 0x666666 })
    write_file("p.png", png.encode(halves))
    (option, ending) = each(("", ""), ("--share", "p: 1 tile stored for 2 places\n"))
    expect run_command("p.png -o out -p 1 --depth 3 {option}").stdout
      .ends_with("\npenalty 75456 = color error 74880 + 2 x seam error 288\n{ending}")
    expect preview_of("p") == Picture.drawn(16, 8, (_, _) => 0x6d6d6d)
    expect saved_hex("out/palettes.bin") == "6d6d6dff" + " 00000000".repeat(15)
  })
}

test "art in the display's own colors is kept exactly" with scenarios {
  with_tool(() => {
    inks: List<Pixel> = [0x000000, 0xff0000, 0x2449b6, 0xdbdb92, color.transparent]
    art = Picture.drawn(8, 8, (x, y) => inks[(x + 2 * y) % 5])
    write_file("a.png", png.encode(art))
    lines = run_command("a.png -o out --depth 3").stdout.lines()
    expect lines[0].ends_with(", index 0 is transparent, 3 bits per channel")
    expect lines[2].starts_with("penalty 0 ") and preview_of("a") == art
  })
}

test "a ramp of grays changes halfway between the display's levels" with scenarios {
  with_tool(() => {
    write_file("r.png", png.encode(Picture.drawn(256, 8, (x, _) => u32(x * 0x010101))))
    expect run_command("r.png -o out -p 1 --depth 2").exit_code == 0
    expect preview_of("r") == Picture.drawn(256, 8, (x, _) => match x {
      0..=42 => 0x000000
      43..=127 => 0x555555
      128..=212 => 0xaaaaaa
      else => 0xffffff
    })
  })
}

test "a lock that the display can't show names a tile, and nothing is written" with scenarios {
  with_tool(() => {
    write_file("s.png", png.encode(lettered(["WK RN NN", "KK NN NN"])))

    // The first tile's locks don't fit in -c 2, and there are too many kinds for --max-tiles 1.
    options = each("", "-c 2", "--share --max-tiles 1")
    result =
      run_command("a.png s.png -o out -t 2 --depth 3 -l 000000,ffffff,ff0000,000080 {options}")
    expect result == refusal(
      1,
      "s.png: can't satisfy the tile at column 1, row 0 (pixel 2,0), which locks 000080,ff0000: "
        + "a display of --depth 3 can't show 000080",
    )
    main_host().run_function(() => { expect not io.exists("out") })
  })
}

test "a lock that the display can show comes back, and one that no pixel has is only pointed out"
    with scenarios {
  with_tool(() => {
    rare = Picture.drawn(8, 8, (x, y) => if x + y == 0 { 0x2449b6 } else { u32(x * 0x202020) })
    write_file("rare.png", png.encode(rare))
    command = "rare.png -o out -p 1 -c 2 --depth 3"
    expect run_command(command).exit_code == 0 and preview_of("rare").pixels[0] != 0x2449b6
    result = run_command("{command} -l 2449b6,123456")
    expect result.exit_code == 0 and preview_of("rare").pixels[0] == 0x2449b6
    expect result.stderr == "tilepal: warning: no pixel has the locked color 123456\n"
  })
}

test "one tile in two colorings is exact at its display's depth too" with scenarios {
  with_tool(() => {
    art = samples.two_colorings()
    write_file("e.png", png.encode(art))
    command = "e.png -o out -t 2 -p 4 -c 6 --share --max-tiles 1 --depth {each(8, 1)}"
    expect run_command(command).stdout.contains("\npenalty 0 ") and preview_of("e") == art
  })
}

test "--depth keeps the shapes that rounding by hand keeps" with scenarios {
  with_tool(() => {
    art = row_of_tiles([
      :boxed(0xa2a22d, 0xd8d83c),
      :boxed(0x902d51, 0xc03c6c),
      :boxed(0x902d51, 0x300f1b),
    ])

    command = "s.png -o out --share --max-tiles 2 --depth 5"
    expect run_command(command) == refusal(2, "s.png: no such file or folder")
    write_file("s.png", png.encode(art))
    expect printed_penalty(run_command(command)) <= 11232
    shown = preview_of("s")
    expect every tile in 0..3 { shown.row(3)[8 * tile] != shown.row(3)[8 * tile + 3] }
  })
}
