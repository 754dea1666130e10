// One whole run. The rest of the command's tests are in command/, with a file for each topic.
import server/scenarios { CommandResult, run_command }
import ./command/machine { saved, with_tool }
import ./command/pictures { sprite }
import ./png

test "a sprite is reduced, and its files are saved" with scenarios {
  with_tool(() => {
    expect run_command("sprite.png -o out -t 2 -p 2 -c 3") == CommandResult {
      stdout: "2 tiles of 2x2, 2 palettes of 3, 2-bit indices, index 0 is transparent\n"
        + "kept 0 of 0 rounds, starting from penalty 0\n"
        + "penalty 0 = color error 0 + 2 x seam error 0\n",
    }

    expect png.decode(saved("out/sprite.preview.png")) == sprite()
    expect saved("out/sprite.map") == [0, 1]
    expect saved("out/sprite.tiles") == [0b10_00_01_10, 0b10_10_01_10]
  })
}
