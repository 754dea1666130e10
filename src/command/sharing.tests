// Runs with --share, --no-flips and --max-tiles.
import io
import server/scenarios { CommandResult, main_host, run_command, write_file }
import ../color { Pixel }
import ../picture { Picture }
import ../png
import ../samples
import ../sheet
import ./machine { contents_of, refusal, saved, saved_hex, with_tool }
import ./pictures { lettered }

fn with_lettered_pictures(scene: fn()) {
  with_tool(() => {
    write_file("f.png", png.encode(lettered(["WK KW KK WK", "KK KK KW KK"])))
    write_file("v.png", png.encode(lettered(["WW KK", "KK WW"])))
    write_file("s.png", png.encode(lettered(["WK RN", "KK NN"])))
    write_file("h.png", png.encode(lettered([".W W. WW RW", "WW WW WW WW"])))
    scene()
  })
}

fn crowding(tile: Str, kind_count: Int) -> CommandResult {
  refusal(
    1,
    "h.png: can't satisfy the tile at {tile}: "
      + "this picture's transparent and locked pixels need --max-tiles {kind_count}",
  )
}

test "a tile is stored once, and the map mirrors it" with scenarios {
  with_lettered_pictures(() => {
    limit = each("", "--max-tiles 1")
    expect run_command("f.png v.png -o out -t 2 -p 1 -c 2 --share {limit}") == CommandResult {
      stdout: "6 tiles of 2x2, 1 palette of 2, 1-bit indices\n"
        + "kept 0 of 0 rounds, starting from penalty 0\n"
        + "penalty 0 = color error 0 + 2 x seam error 0\n"
        + "f: 1 tile stored for 4 places\n"
        + "v: 1 tile stored for 2 places\n",
    }

    expect saved_hex("out/f.tiles") == "01" and saved_hex("out/v.tiles") == "03"
    expect saved_hex("out/f.map") == "00000000 00000001 00000003 00000000"
    expect saved_hex("out/v.map") == "00000000 00000002"
    for name in ["f", "v"] {
      expect png.decode(saved("out/{name}.preview.png")) == png.decode(saved("{name}.png"))
    }
  })
}

test "without flips, mirrored tiles are stored apart" with scenarios {
  with_lettered_pictures(() => {
    expect run_command("f.png v.png -o out -t 2 -p 1 -c 2 --share --no-flips").stdout
      .ends_with("\nf: 3 tiles stored for 4 places\nv: 2 tiles stored for 2 places\n")
    expect saved_hex("out/f.tiles") == "010208" and saved_hex("out/v.tiles") == "030c"
    expect saved_hex("out/f.map") == "00000000 01000000 02000000 00000000"
    for name in ["f", "v"] {
      expect png.decode(saved("out/{name}.preview.png")) == png.decode(saved("{name}.png"))
    }
  })
}

test "one tile serves two palettes" with scenarios {
  with_lettered_pictures(() => {
    expect run_command("s.png -o out -t 2 -p 2 -c 2 --share").stdout.contains("\npenalty 0 ")
    expect saved_hex("out/s.tiles") == "01" and saved_hex("out/s.map") == "00000000 00000100"
  })
}

test "the summary counts one place, and a name can't break its line" with scenarios {
  with_tool(() => {
    write_file("a\nb.png", saved("a.png"))
    expect run_command("'a\nb.png' -o out --share").stdout
      .ends_with("\na\u{fffd}b: 1 tile stored for 1 place\n")
  })
}

test "each of a level's tiles has one palette, wherever it's used" with scenarios {
  set_time_limit(120s)
  with_tool(() => {
    level = samples.level(1, 30, 12, 60)
    write_file("level.png", png.encode(level))
    expect run_command("level.png -o out --share -r 8 -s {each(0, 2, 100)}").exit_code == 0
    expect saved("out/level.tiles").size <= 61 * 32

    // A tile is known by its pixels, in any order.
    map = saved("out/level.map")
    var uses = Map<List<Pixel>, List<u8>>()
    for tile, pixels in sheet.cut(level, 8).pixels.chunks(64).list() {
      use = map[4 * tile..][..3]
      expect uses.get_or_insert(pixels.sorted(), copy use) == use
    }
  })
}

test "a picture with too many kinds of tile is refused, and nothing is written" with scenarios {
  with_lettered_pictures(() => {
    command = "h.png -o out -t 2 --share -l ff0000"
    expect run_command("{command} --max-tiles 2") == crowding("column 3, row 0 (pixel 6,0)", 3)
    expect run_command("f.png {command} --max-tiles 2 --no-flips")
      == crowding("column 2, row 0 (pixel 4,0)", 4)
    main_host().run_function(() => { expect not io.exists("out") })

    stdout = run_command("{command} --max-tiles 3").stdout
    expect stdout.contains("\npenalty 0 ") and stdout.ends_with("h: 3 tiles stored for 4 places\n")
  })
}

test "too many kinds come after a refusal of a tile's locks, and before one about the folder"
    with scenarios {
  with_lettered_pictures(() => {
    expect run_command("b.png -o out").exit_code == 0
    before = contents_of("out")
    command = "h.png -o out -t 2 --share --max-tiles 1"
    expect run_command("{command} -c 2 -l ff0000,ffffff").stderr.ends_with("holds only 1 color\n")
    expect run_command(command) == crowding("column 2, row 0 (pixel 4,0)", 2)
    expect contents_of("out") == before
  })
}

test "tiles of one kind share a stored tile, and keep their transparent pixels" with scenarios {
  with_lettered_pictures(() => {
    expect run_command("h.png -o out -t 2 --share --max-tiles 2").stdout
      .ends_with("h: 2 tiles stored for 4 places\n")
    map = saved("out/h.map").chunks(4).list()
    expect map.map(bytes => bytes.le16(0) else 9) == [0, 0, 1, 1]
    expect map[0][3] == 0 and map[1][3] == 1
    expect png.decode(saved("out/h.preview.png")).pixels.map(pixel => pixel == color.transparent)
      == List.filled_by(16, i => i == 0 or i == 3)
  })
}

test "the most similar tiles are the ones that share a stored tile" with scenarios {
  with_tool(() => {
    flats: List<Pixel> = [0x646464, 0xffffff, 0x666666]
    write_file("g.png", png.encode(Picture.drawn(24, 8, (x, _) => flats[x / 8])))
    stdout = run_command("g.png -o out -p 1 --share --max-tiles 2").stdout
    expect stdout.ends_with("g: 2 tiles stored for 3 places\n")
      and not stdout.contains("\npenalty 0 ")
    expect saved_hex("out/g.map") == "00000000 01000000 00000000"
    expect png.decode(saved("out/g.preview.png"))
      == Picture.drawn(24, 8, (x, _) => if x / 8 == 1 { 0xffffff } else { 0x656565 })
    expect run_command("g.png -o out -p 1 --share --max-tiles 3").stdout.contains("\npenalty 0 ")
  })
}
