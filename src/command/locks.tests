// Runs with locked colors.
import server/scenarios { read_file_bytes, run_command }
import ../color
import ../png
import ./machine { refusal, saved, with_tool }

test "a locked color comes back exactly, where it would have been merged" with scenarios {
  with_tool(() => {
    expect run_command("sprite.png -o out -t 2 -p 1 -c 3").exit_code == 0
    expect not png.decode(saved("out/sprite.preview.png")).pixels.has(0x0000f0)
    expect run_command("sprite.png -o out -t 2 -p 1 -c 3 -l 0000F0 -l fe0000").exit_code == 0
    expect png.decode(saved("out/sprite.preview.png")).pixels
      == [0xfe0000, 0xfe0000, 0xf0, 0xf0, color.transparent, 0xfe0000, 0xf0, 0xf0]
  })
}

test "locks that can't be met name a tile, and nothing is written" with scenarios {
  with_tool(() => {
    tile =
      "sprite.png: can't satisfy the tile at column 1, row 0 (pixel 2,0), which locks 0000f0,0000ff"
    expect run_command("sky.png sprite.png -o out -t 2 -c 2 -l 0000ff,0000f0")
      == refusal(1, "{tile}: a palette holds only 1 color")
    expect run_command("sprite.png -o out -t 2 -p 1 -c 3 -l 0000ff,0000f0,ff0000") == refusal(
      1,
      "{tile}: the palettes can't hold these as well as the other tiles' locked colors",
    )
    expect read_file_bytes("out/palettes.bin") is none
  })
}

test "a mistyped lock is pointed out" with scenarios {
  with_tool(() => {
    expect run_command("sprite.png -o out -l ff0000,red")
      == refusal(2, "--lock: \"red\" isn't a color of six hex digits")
    result = run_command("sprite.png -o out -l 123456")
    expect result.exit_code == 0
    expect result.stderr == "tilepal: warning: no pixel has the locked color 123456\n"
  })
}
