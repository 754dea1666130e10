// The simulated machine on which the tests in this folder run the real main, and ways to read what
// it left there.
import codec
import server/scenarios { CommandResult, main_host, read_file_bytes, write_file }
import ../main
import ../picture { Picture }
import ../png
import ../samples
import ./pictures { sprite, square }

// Runs a test's commands on a machine that has some pictures.
pub fn with_tool(scene: fn()) {
  scenarios.run(main.main, autostart: false, () => {
    write_file("sprite.png", png.encode(sprite()))
    write_file("sky.png", png.encode(samples.gradient(8, 8)))
    for name in ["a", "c"] { write_file("{name}.png", png.encode(square(8, 0xff0000))) }
    for name in ["b", "d"] { write_file("{name}.png", png.encode(square(8, 0x0000ff))) }
    scene()
  })
}

pub fn saved(path: Str) -> List<u8> { read_file_bytes(path) else panic("{path} wasn't saved") }

// Shows a file in hex, four bytes to a word.
pub fn saved_hex(path: Str) -> Text { saved(path).chunks(4).map(word => codec.hex(word)).join(" ") }

pub fn preview_of(name: Str) -> Picture { png.decode(saved("out/{name}.preview.png")) }

pub type Contents = Map<Text, List<u8>>

// Returns every file in a folder, by its name.
pub fn contents_of(folder: Str) -> Contents {
  main_host().edit_disk(disk => {
    var found = Contents()
    for path, bytes in disk.files {
      if path.strip_prefix("{folder}/") is some(name) { found[name] = bytes }
    }

    found
  })
}

pub fn refusal(exit_code: Int, message: Str) -> CommandResult {
  CommandResult { exit_code, stderr: "tilepal: {message}\n" }
}

pub fn spoiling(folder: Str, names: Str) -> CommandResult {
  refusal(
    2,
    "{folder} holds other pictures that the new palettes would spoil: {names}. "
      + "Convert them too, remove their files, or use another folder",
  )
}

pub fn printed_penalty(result: CommandResult) -> Int {
  result.stdout.lines()[2].words().get(1)?.to_int() else panic("the third line has the penalty")
}
