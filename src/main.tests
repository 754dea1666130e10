// These tests run the real main on a simulated machine.
import codec
import file_details
import file_trees
import server/scenarios {
  CommandResult, check_concurrent, main_host, read_file_bytes, remove_file, run_command, write_file,
}
import ./color { Pixel }
import ./picture { Picture, Side }
import ./png
import ./samples
import ./sheet

fn sprite() -> Picture {
  Picture {
    width: 4,
    height: 2,
    pixels: [
      0xff0000,
      0xfe0000,
      0x0000ff,
      0x0000f0,
      color.transparent,
      0xff0000,
      0x0000ff,
      0x0000ff,
    ],
  }
}

fn square(side: Side, shade: Pixel) -> Picture { Picture.drawn(side, side, (_, _) => shade) }

// Runs a test's commands on a machine that has some pictures.
fn with_tool(scene: fn()) {
  scenarios.run(main, autostart: false, () => {
    write_file("sprite.png", png.encode(sprite()))
    write_file("sky.png", png.encode(samples.gradient(8, 8)))
    for name in ["a", "c"] { write_file("{name}.png", png.encode(square(8, 0xff0000))) }
    for name in ["b", "d"] { write_file("{name}.png", png.encode(square(8, 0x0000ff))) }
    scene()
  })
}

fn saved(path: Str) -> List<u8> { read_file_bytes(path) else panic("{path} wasn't saved") }

type Contents = Map<Text, List<u8>>

// Returns every file in a folder, by its name.
fn contents_of(folder: Str) -> Contents {
  main_host().edit_disk(disk => {
    var found = Contents()
    for path, bytes in disk.files {
      if path.strip_prefix("{folder}/") is some(name) { found[name] = bytes }
    }

    found
  })
}

fn refusal(exit_code: Int, message: Str) -> CommandResult {
  CommandResult { exit_code, stderr: "tilepal: {message}\n" }
}

test "a sprite is reduced, and its files are saved" with scenarios {
  with_tool(() => {
    expect run_command("sprite.png -o out -t 2 -p 2 -c 3") == CommandResult {
      stdout: "2 tiles of 2x2, 2 palettes of 3, 2-bit indices, index 0 is transparent\n"
        + "kept 0 of 0 rounds, starting from penalty 0\n"
        + "penalty 0 = color error 0 + 2 x seam error 0\n",
    }

    expect png.decode(saved("out/sprite.preview.png")) == sprite()
    expect saved("out/sprite.map") == [0, 1]
    expect saved("out/sprite.tiles") == [0b10_00_01_10, 0b10_10_01_10]
  })
}

test "index 0 is a color unless it's needed or reserved" with scenarios {
  with_tool(() => {
    expect run_command("sky.png -o out").stdout
      .starts_with("1 tile of 8x8, 8 palettes of 16, 4-bit indices\n")
    expect saved("out/palettes.bin")[3] == 255
    expect run_command("sky.png -o out --reserve-zero").exit_code == 0
    expect saved("out/palettes.bin")[3] == 0
  })
}

test "bad input is refused before anything is written" with scenarios {
  with_tool(() => {
    write_file("notes.png", "hello")
    expect run_command("sky.png x.png -o out") == refusal(2, "x.png: no such file or folder")
    expect run_command("sky.png notes.png -o out") == refusal(2, "notes.png: it isn't a PNG file")
    expect run_command("notes.png x.png -o out") == refusal(2, "notes.png: it isn't a PNG file")
    expect run_command("x.png notes.png -o out") == refusal(2, "x.png: no such file or folder")
    expect run_command("sky.png old/Sky.png -o out")
      == refusal(2, "sky.png and old/Sky.png would have the same output files")
    for options in ["-t 0", "-t 257", "-p 0", "-p 257", "-c 1", "-c 257", "-s -1", "-s 101"] {
      expect run_command("sky.png -o out {options}").exit_code == 2
    }

    expect run_command("-o out").exit_code == 2
    expect read_file_bytes("out/palettes.bin") is none
  })
}

test "a picture is never overwritten" with scenarios {
  with_tool(() => {
    write_file("palettes.png", png.encode(sprite()))
    expect run_command("palettes.png -o .")
      == refusal(2, "palettes.png would be overwritten by the output palettes.png")
    expect saved("palettes.png") == png.encode(sprite())
    expect read_file_bytes("palettes.bin") is none
  })
}

test "a picture is never removed, even if it's named palettes.bin" with scenarios {
  with_tool(() => {
    write_file("out/palettes.bin", png.encode(sprite()))
    expect run_command("out/palettes.bin -o out")
      == refusal(2, "out/palettes.bin would be overwritten by the output palettes.bin")
    expect saved("out/palettes.bin") == png.encode(sprite())
  })
}

test "a full disk is reported" with scenarios {
  with_tool(() => {
    scenarios.set_disk_fault(:full)
    result = run_command("sky.png -o out")
    expect result.exit_code == 3
      and result.stderr.starts_with("tilepal: the output is incomplete: ")
  })
}

test "two runs at once leave the files of just one" with scenarios {
  with_tool(
    () => check_concurrent("sprite.png -o out -t 2 -p 1 -c 2", "sprite.png -o out -t 2 -p 2 -c 3")
  )
}

test "a locked color comes back exactly, where it would have been merged" with scenarios {
  with_tool(() => {
    expect run_command("sprite.png -o out -t 2 -p 1 -c 3").exit_code == 0
    expect not png.decode(saved("out/sprite.preview.png")).pixels.has(0x0000f0)
    expect run_command("sprite.png -o out -t 2 -p 1 -c 3 -l 0000F0 -l fe0000").exit_code == 0
    expect png.decode(saved("out/sprite.preview.png")).pixels
      == [0xfe0000, 0xfe0000, 0xf0, 0xf0, color.transparent, 0xfe0000, 0xf0, 0xf0]
  })
}

test "locks that can't be met name a tile, and nothing is written" with scenarios {
  with_tool(() => {
    tile =
      "sprite.png: can't satisfy the tile at column 1, row 0 (pixel 2,0), which locks 0000f0,0000ff"
    expect run_command("sky.png sprite.png -o out -t 2 -c 2 -l 0000ff,0000f0")
      == refusal(1, "{tile}: a palette holds only 1 color")
    expect run_command("sprite.png -o out -t 2 -p 1 -c 3 -l 0000ff,0000f0,ff0000") == refusal(
      1,
      "{tile}: the palettes can't hold these as well as the other tiles' locked colors",
    )
    expect read_file_bytes("out/palettes.bin") is none
  })
}

test "a mistyped lock is pointed out" with scenarios {
  with_tool(() => {
    expect run_command("sprite.png -o out -l ff0000,red")
      == refusal(2, "--lock: \"red\" isn't a color of six hex digits")
    result = run_command("sprite.png -o out -l 123456")
    expect result.exit_code == 0
    expect result.stderr == "tilepal: warning: no pixel has the locked color 123456\n"
  })
}

fn padding_warning(picture: Str) -> Text {
  "tilepal: warning: {picture} isn't a whole number of tiles, so index 0 is kept for its padding\n"
}

fn checkerboard() -> Picture {
  Picture.drawn(10, 10, (x, y) => if (x + y) % 2 == 0 { 0x000000 } else { 0xffffff })
}

test "padding that takes up index 0 is pointed out" with scenarios {
  with_tool(() => {
    write_file("bw.png", png.encode(checkerboard()))
    command = "a.png bw.png -o out -l 000000,ffffff"
    refused = "tilepal: bw.png: can't satisfy the tile at column 0, row 0 (pixel 0,0), "
      + "which locks 000000,ffffff: a palette holds only 1 color\n"
    unused = "tilepal: warning: no pixel has the locked color 123456\n"
    (options, exit_code, stderr) = each(
      ("-c 2", 1, padding_warning("bw.png") + refused),
      ("-c 2 -l 123456", 1, unused + padding_warning("bw.png") + refused),
      ("-c 3", 0, padding_warning("bw.png")),
      ("-c 3 --reserve-zero", 0, ""),
      ("-c 2 -t 2", 0, ""),
    )

    result = run_command("{command} {options}")
    expect (result.exit_code, result.stderr) == (exit_code, stderr)
  })
}

type Small = Int where 1 <= it <= 6

// A picture that's all one color, or all but one transparent pixel.
data Sketch { width: Small, height: Small, hole: (Small, Small)? }
type Sketches = List<Sketch> where 1 <= it.size <= 3

fn Sketch.picture(self) -> Picture {
  Picture.drawn(@width, @height, (x, y) => if @hole == (x + 1, y + 1) {
    color.transparent
  } else {
    0
  })
}

test "index 0 is never kept unasked and unexplained" (
  sketches: Sketches,
  tile: Small,
  is_reserved: Bool,
) with scenarios {
  with_tool(() => {
    paths = List.filled_by(sketches.size, i => "./art/{9 - i}.png")
    for i, sketch in sketches { write_file(paths[i], png.encode(sketch.picture())) }
    options = "-o out -p 1 -c 2 -t {tile} {if is_reserved { "--reserve-zero" } else { "" }}"
    result = run_command("{paths.join(" ")} {options}")
    expect result.exit_code == 0

    is_kept = saved("out/palettes.bin")[3] == 0
    is_wanted =
      is_reserved or sketches.any(sketch => sketch.picture().pixels.has(color.transparent))
    if is_kept and not is_wanted {
      padded = sketches.find_where(sketch => sketch.width % tile + sketch.height % tile > 0)
      expect padded is some(first) and result.stderr == padding_warning(paths[first])
    } else {
      expect result.stderr == ""
    }
  })
}

fn spoiling(folder: Str, names: Str) -> CommandResult {
  refusal(
    2,
    "{folder} holds other pictures that the new palettes would spoil: {names}. "
      + "Convert them too, remove their files, or use another folder",
  )
}

test "a run that would spoil other pictures is refused" with scenarios {
  with_tool(() => {
    expect run_command("a.png d.png b.png -o out").exit_code == 0
    before = contents_of("out")
    expect before.size == 12
    expect run_command("a.png -o out") == spoiling("out", "b, d")
    expect contents_of("out") == before
    expect run_command("b.png d.png a.png -o out -c 4").exit_code == 0
  })
}

test "other pictures may stay only beside the very same palettes" with scenarios {
  with_tool(() => {
    expect run_command("a.png c.png -o out").exit_code == 0
    before = contents_of("out")
    expect run_command("a.png -o out").exit_code == 0
    expect contents_of("out") == before
    remove_file("out/palettes.bin")
    expect run_command("a.png -o out") == spoiling("out", "c")
  })
}

test "a map or tiles alone aren't a picture" with scenarios {
  with_tool(() => {
    (removed, left) = each(("b.tiles", "b.map"), ("b.map", "b.tiles"))
    expect run_command("a.png b.png -o out").exit_code == 0
    remove_file("out/{removed}")
    before = contents_of("out")
    expect run_command("a.png -o out").exit_code == 0
    for name in [left, "b.preview.png"] { expect before.get(name) == saved("out/{name}") }
  })
}

test "every other refusal comes before the one about other pictures" with scenarios {
  with_tool(() => {
    expect run_command("b.png -o out").exit_code == 0
    write_file("notes.png", "hello")
    write_file("out/palettes.png", png.encode(sprite()))
    before = contents_of("out")
    (arguments, exit_code, reason) = each(
      ("notes.png", 2, "it isn't a PNG file"),
      ("out/palettes.bin", 2, "it isn't a PNG file"),
      ("out/b.tiles", 2, "it isn't a PNG file"),
      ("missing.png", 2, "missing.png: no such file"),
      ("a.png -l crimson", 2, "\"crimson\" isn't a color"),
      ("a.png old/a.png", 2, "would have the same output files"),
      ("out/palettes.png", 2, "would be overwritten"),
      ("sprite.png -c 2 -l ff0000,0000ff", 1, "can't satisfy the tile"),
    )

    result = run_command("{arguments} -o out")
    expect result.exit_code == exit_code and result.stdout == "" and result.stderr.contains(reason)
    expect contents_of("out") == before
  })
}

test "a name has to match exactly, and the folder is named as it was given" with scenarios {
  with_tool(() => {
    write_file("A.png", saved("b.png"))
    expect run_command("A.png -o out").exit_code == 0
    expect run_command("a.png -o ./out/") == spoiling("./out/", "A")
  })
}

test "the second of two runs at once is judged by what the first left" with scenarios {
  set_time_limit(120s)
  with_tool(
    () => check_concurrent("a.png -o out -p 1 -c 2", "{each("b", "c")}.png -o out -p 1 -c 2")
  )
}

test "a run that fails while saving doesn't leave a folder that looks complete" with scenarios {
  with_tool(() => {
    expect run_command("a.png b.png -o out").exit_code == 0
    remove_file("out/b.preview.png")
    main_host().run_function(() => io.make_folders("out/b.preview.png"))
    before = contents_of("out")
    expect run_command("a.png b.png -o out -c 4")
      == refusal(3, "the output is incomplete: out/b.preview.png: it's a folder")
    expect read_file_bytes("out/palettes.bin") is none or contents_of("out") == before

    main_host().run_function(() => io.remove("out/b.preview.png"))
    for folder in ["out", "fresh"] {
      expect run_command("a.png b.png -o {folder} -c 4").exit_code == 0
    }

    expect contents_of("out") == contents_of("fresh")
  })
}

test "palettes.bin keeps its permissions, and isn't removed if it's read-only" with scenarios {
  with_tool(() => {
    expect run_command("a.png -o out").exit_code == 0
    main_host().run_function(() => file_details.chmod("out/palettes.bin", 0o640))
    expect run_command("a.png -o out -c 4").exit_code == 0
    main_host().run_function(() => {
      expect file_details.metadata("out/palettes.bin", false)?.mode == 0o640
      file_details.chmod("out/palettes.bin", 0o444)
    })

    before = contents_of("out")
    expect run_command("a.png -o out")
      == refusal(3, "the output is incomplete: out/palettes.bin: access is denied")
    expect contents_of("out") == before
  })
}

// What a display needs to draw a picture.
data Drawing { name: Text, palettes: List<u8>, map: List<u8>, tiles: List<u8> }

// Returns what a game's build would take from a folder, which is nothing if it has no palettes.
fn drawings_in(contents: Contents) -> List<Drawing> {
  palettes = contents.get("palettes.bin") else return []
  contents.filter_map((file, map) => {
    name = try file.strip_suffix(".map")
    some(Drawing { name, palettes, map, tiles: try contents.get("{name}.tiles") })
  })
}

// These are in byte order, which isn't the order of their files' names.
const story_names: List<Text> = ["B", "a", "a-1", "a.map"]

type Choice = Int where 0 <= it < 4

type ChangeCount = Int where 0 <= it <= 40

type Step =
  | convert(Conversion)
  | convert_on_bad_disk(Conversion, good_changes: ChangeCount)
  | repaint(picture: Choice, look: Choice)
  | delete(picture: Choice, is_map: Bool)
  | delete_palettes

data Conversion { first: Choice, others: [Bool; 4], is_small: Bool }

fn Conversion.names(self) -> List<Text> {
  var names: List<Text> = [story_names[@first]]
  for i, is_given in @others {
    if is_given { _ = names.push_unique(story_names[i]) }
  }

  names
}

fn Conversion.run(self, folder: Str) -> CommandResult {
  pictures = @names().map(name => "{name}.png").join(" ")
  run_command("{pictures} -t 2 -p 2 -c {if @is_small { 2 } else { 4 }} -o {folder}")
}

type Story = List<Step> where it.size <= 10

// Two tiles of 2 by 2. Different looks often need the same palettes.
fn stripes(look: Choice) -> Picture {
  inks: List<Pixel> = [0xff0000, 0x00ff00, 0x0000ff, if look == 3 { 0x808080 } else { 0xffffff }]
  Picture.drawn(4, 2, (x, y) => inks[(x + look * (2 + y)) % 4])
}

// Converts some pictures into the folder out, and checks all that the run did there. Returns the
// files that it makes in an empty folder.
fn convert_and_check(conversion: Conversion, empty_folder: Str) -> Contents {
  success = conversion.run(empty_folder)
  expect success.exit_code == 0
  (names, before, made) = (conversion.names(), contents_of("out"), contents_of(empty_folder))
  others = story_names.filter(
    name => not names.has(name) and before.has("{name}.map") and before.has("{name}.tiles")
  )

  result = conversion.run("out")
  if others.is_empty() or before.get("palettes.bin") == made.get("palettes.bin") {
    expect result == success and contents_of("out") == overlaid(before, made)
  } else {
    expect result == spoiling("out", others.join(", ")) and contents_of("out") == before
  }

  made
}

fn overlaid(before: Contents, made: Contents) -> Contents {
  var after = copy before
  for name, bytes in made { after[name] = bytes }
  after
}

test "after any runs, a folder has only what was made together" (story: Story) with scenarios {
  with_tool(() => {
    for name in story_names { write_file("{name}.png", png.encode(stripes(0))) }
    opening = Conversion { first: 0, others: [false, true, false, false], is_small: true }
    var made = drawings_in(convert_and_check(opening, "first"))
    for number, step in story {
      fresh = "fresh{number}"
      match step {
        :convert(conversion) => made.append(drawings_in(convert_and_check(conversion, fresh)))
        :convert_on_bad_disk(conversion, good_changes) => {
          expect conversion.run(fresh).exit_code == 0
          made.append(drawings_in(contents_of(fresh)))
          main_host().edit_disk(disk => { disk.failing_changes = [good_changes] })
          _ = conversion.run("out")
          main_host().edit_disk(disk => { disk.failing_changes = [] })
        }
        :repaint(picture, look) =>
          write_file("{story_names[picture]}.png", png.encode(stripes(look)))
        :delete(picture, is_map) =>
          remove_file("out/{story_names[picture]}.{if is_map { "map" } else { "tiles" }}")
        :delete_palettes => remove_file("out/palettes.bin")
      }

      for drawing in drawings_in(contents_of("out")) { expect made.has(drawing) }
    }
  })
}

// Tries a kill and a failing disk at each of a run's file operations. The pictures are kept in the
// folder that it writes to. `others` is what a second run may name, in place of mending the folder.
fn check_stopping(command: Str, others: Str? = none) {
  expect run_command("{command} -o fresh").exit_code == 0
  before = contents_of("out")
  after = overlaid(before, contents_of("fresh"))
  result = simulate(except: [:power_loss], () => run_command("{command} -o out"))

  var left = contents_of("out")
  left.retain((name, _) => not file_trees.is_unfinished(name))
  expect left == after
    or (result.exit_code != 0 and (left == before or not left.has("palettes.bin")))
  for name, bytes in before {
    if name != "palettes.bin" {
      expect left.get(name) == bytes or left.get(name) == after[name]
    }
  }

  again = run_command("{command} -o out")
  if others is some(names) and not left.has("palettes.bin") {
    expect again == spoiling("out", names)
  } else {
    expect again.exit_code == 0 and contents_of("out") == after
  }
}

test "a stopped run leaves the old files, the new ones or no palettes" with scenarios {
  with_tool(() => {
    write_file("out/a.png", png.encode(stripes(0)))
    if each(false, true) {
      expect run_command("out/a.png -t 2 -p 2 -c 3 -o out").exit_code == 0
    }

    check_stopping("out/a.png -t 2 -p 1 -c 2")
  })
}

test "so does one whose palettes are the same as the old ones" with scenarios {
  with_tool(() => {
    has_other = each(false, true)
    for name in ["a", "b"] { write_file("out/{name}.png", png.encode(stripes(0))) }
    command = "out/a.png -t 2 -p 2 -c 2"
    expect run_command("{command} {if has_other { "out/b.png" } else { "" }} -o out").exit_code == 0

    // The picture gets a third tile, which is like its first.
    write_file("out/a.png", png.encode(Picture.drawn(6, 2, (x, y) => stripes(0).row(y)[x % 4])))
    expect run_command("{command} -o repainted").exit_code == 0
    expect saved("repainted/palettes.bin") == saved("out/palettes.bin")
    for name in ["a.map", "a.tiles"] { expect saved("repainted/{name}") != saved("out/{name}") }
    check_stopping(command, if has_other { "b" } else { none })
  })
}

// A picture of K for black, W for white, R for red, N for navy and a dot for transparent. Spaces
// only set its tiles apart.
fn lettered(rows: [Str]) -> Picture {
  inks: List<Pixel> = [0x000000, 0xffffff, 0xff0000, 0x000080, color.transparent]
  pixels = rows.join("").bytes.filter_map(letter => some(inks[try "KWRN.".find(letter)]))
  Picture { width: pixels.size / rows.size, height: rows.size, pixels }
}

fn with_lettered_pictures(scene: fn()) {
  with_tool(() => {
    write_file("f.png", png.encode(lettered(["WK KW KK WK", "KK KK KW KK"])))
    write_file("v.png", png.encode(lettered(["WW KK", "KK WW"])))
    write_file("s.png", png.encode(lettered(["WK RN", "KK NN"])))
    write_file("h.png", png.encode(lettered([".W W. WW RW", "WW WW WW WW"])))
    scene()
  })
}

// Shows a file in hex, four bytes to a word.
fn saved_hex(path: Str) -> Text { saved(path).chunks(4).map(word => codec.hex(word)).join(" ") }

test "a tile is stored once, and the map mirrors it" with scenarios {
  with_lettered_pictures(() => {
    limit = each("", "--max-tiles 1")
    expect run_command("f.png v.png -o out -t 2 -p 1 -c 2 --share {limit}") == CommandResult {
      stdout: "6 tiles of 2x2, 1 palette of 2, 1-bit indices\n"
        + "kept 0 of 0 rounds, starting from penalty 0\n"
        + "penalty 0 = color error 0 + 2 x seam error 0\n"
        + "f: 1 tile stored for 4 places\n"
        + "v: 1 tile stored for 2 places\n",
    }

    expect saved_hex("out/f.tiles") == "01" and saved_hex("out/v.tiles") == "03"
    expect saved_hex("out/f.map") == "00000000 00000001 00000003 00000000"
    expect saved_hex("out/v.map") == "00000000 00000002"
    for name in ["f", "v"] {
      expect png.decode(saved("out/{name}.preview.png")) == png.decode(saved("{name}.png"))
    }
  })
}

test "without flips, mirrored tiles are stored apart" with scenarios {
  with_lettered_pictures(() => {
    expect run_command("f.png v.png -o out -t 2 -p 1 -c 2 --share --no-flips").stdout
      .ends_with("\nf: 3 tiles stored for 4 places\nv: 2 tiles stored for 2 places\n")
    expect saved_hex("out/f.tiles") == "010208" and saved_hex("out/v.tiles") == "030c"
    expect saved_hex("out/f.map") == "00000000 01000000 02000000 00000000"
    for name in ["f", "v"] {
      expect png.decode(saved("out/{name}.preview.png")) == png.decode(saved("{name}.png"))
    }
  })
}

test "one tile serves two palettes" with scenarios {
  with_lettered_pictures(() => {
    expect run_command("s.png -o out -t 2 -p 2 -c 2 --share").stdout.contains("\npenalty 0 ")
    expect saved_hex("out/s.tiles") == "01" and saved_hex("out/s.map") == "00000000 00000100"
  })
}

test "the summary counts one place, and a name can't break its line" with scenarios {
  with_tool(() => {
    write_file("a\nb.png", saved("a.png"))
    expect run_command("'a\nb.png' -o out --share").stdout
      .ends_with("\na\u{fffd}b: 1 tile stored for 1 place\n")
  })
}

test "the options for sharing need --share, before any picture is read" with scenarios {
  with_tool(() => {
    write_file("notes.png", "hello")
    picture = each("a.png", "notes.png", "missing.png")
    expect run_command("{picture} -o out --no-flips") == refusal(2, "--no-flips needs --share")
    expect run_command("{picture} -o out --max-tiles {each("512", "65536", "1 --no-flips")}")
      == refusal(2, "--max-tiles needs --share")
    expect contents_of("out").is_empty()
  })
}

test "each of a level's tiles has one palette, wherever it's used" with scenarios {
  set_time_limit(120s)
  with_tool(() => {
    level = samples.level(1, 30, 12, 60)
    write_file("level.png", png.encode(level))
    expect run_command("level.png -o out --share -r 8 -s {each(0, 2, 100)}").exit_code == 0
    expect saved("out/level.tiles").size <= 61 * 32

    // A tile is known by its pixels, in any order.
    map = saved("out/level.map")
    var uses = Map<List<Pixel>, List<u8>>()
    for tile, pixels in sheet.cut(level, 8).pixels.chunks(64).list() {
      use = map[4 * tile..][..3]
      expect uses.get_or_insert(pixels.sorted(), copy use) == use
    }
  })
}

test "the limit on tiles is from 1 to 65536" with scenarios {
  with_tool(() => {
    write_file("notes.png", "hello")
    (arguments, reason) = each(
      ("notes.png --max-tiles 0", "65536"),
      ("notes.png --max-tiles 65537", "65536"),
      ("notes.png --no-flips --max-tiles 65536", "it isn't a PNG file"),
      ("missing.png --max-tiles 1", "missing.png: no such file"),
    )

    result = run_command("{arguments} -o out --share")
    expect result.exit_code == 2 and result.stdout == "" and result.stderr.contains(reason)
  })
}

fn crowding(tile: Str, kind_count: Int) -> CommandResult {
  refusal(
    1,
    "h.png: can't satisfy the tile at {tile}: "
      + "this picture's transparent and locked pixels need --max-tiles {kind_count}",
  )
}

test "a picture with too many kinds of tile is refused, and nothing is written" with scenarios {
  with_lettered_pictures(() => {
    command = "h.png -o out -t 2 --share -l ff0000"
    expect run_command("{command} --max-tiles 2") == crowding("column 3, row 0 (pixel 6,0)", 3)
    expect run_command("f.png {command} --max-tiles 2 --no-flips")
      == crowding("column 2, row 0 (pixel 4,0)", 4)
    main_host().run_function(() => { expect not io.exists("out") })

    stdout = run_command("{command} --max-tiles 3").stdout
    expect stdout.contains("\npenalty 0 ") and stdout.ends_with("h: 3 tiles stored for 4 places\n")
  })
}

test "that comes after a refusal of a tile's locks, and before one about the folder"
    with scenarios {
  with_lettered_pictures(() => {
    expect run_command("b.png -o out").exit_code == 0
    before = contents_of("out")
    command = "h.png -o out -t 2 --share --max-tiles 1"
    expect run_command("{command} -c 2 -l ff0000,ffffff").stderr.ends_with("holds only 1 color\n")
    expect run_command(command) == crowding("column 2, row 0 (pixel 4,0)", 2)
    expect contents_of("out") == before
  })
}

test "tiles of one kind share a stored tile, and keep their transparent pixels" with scenarios {
  with_lettered_pictures(() => {
    expect run_command("h.png -o out -t 2 --share --max-tiles 2").stdout
      .ends_with("h: 2 tiles stored for 4 places\n")
    map = saved("out/h.map").chunks(4).list()
    expect map.map(bytes => bytes.le16(0) else 9) == [0, 0, 1, 1]
    expect map[0][3] == 0 and map[1][3] == 1
    expect png.decode(saved("out/h.preview.png")).pixels.map(pixel => pixel == color.transparent)
      == List.filled_by(16, i => i == 0 or i == 3)
  })
}

test "the most similar tiles are the ones that share a stored tile" with scenarios {
  with_tool(() => {
    flats: List<Pixel> = [0x646464, 0xffffff, 0x666666]
    write_file("g.png", png.encode(Picture.drawn(24, 8, (x, _) => flats[x / 8])))
    stdout = run_command("g.png -o out -p 1 --share --max-tiles 2").stdout
    expect stdout.ends_with("g: 2 tiles stored for 3 places\n")
      and not stdout.contains("\npenalty 0 ")
    expect saved_hex("out/g.map") == "00000000 01000000 00000000"
    expect png.decode(saved("out/g.preview.png"))
      == Picture.drawn(24, 8, (x, _) => if x / 8 == 1 { 0xffffff } else { 0x656565 })
    expect run_command("g.png -o out -p 1 --share --max-tiles 3").stdout.contains("\npenalty 0 ")
  })
}

fn preview_of(name: Str) -> Picture { png.decode(saved("out/{name}.preview.png")) }

test "the depth is from 1 to 8, and is checked before any picture is read" with scenarios {
  with_tool(() => {
    write_file("notes.png", "hello")
    for picture in ["a.png", "notes.png", "missing.png"] {
      for wrong in ["0", "9", "555", "-1"] {
        expect run_command("{picture} -o out --depth {wrong}")
          == refusal(2, "--depth must be 1 to 8 (see --help)")
      }
    }

    expect run_command("notes.png -o out --depth 1") == refusal(2, "notes.png: it isn't a PNG file")
    expect run_command("missing.png -o out --depth 8 --share --max-tiles 512")
      == refusal(2, "missing.png: no such file or folder")
    expect run_command("notes.png -o out --depth 5 --max-tiles 512")
      == refusal(2, "--max-tiles needs --share")
    expect contents_of("out").is_empty()
  })
}

test "a flat picture gets the display's nearest color" with scenarios {
  with_tool(() => {
    write_file("g.png", png.encode(square(8, 0x646464)))
    (depth, words, shade, penalty) = each(
      (3, "3 bits", Pixel(0x6d6d6d), 46656),
      (5, "5 bits", Pixel(0x636363), 576),
      (1, "1 bit", Pixel(0x000000), 5760000),
    )

    lines = run_command("g.png -o out -p 1 -c 2 --depth {depth}").stdout.lines()
    expect lines[0] == "1 tile of 8x8, 1 palette of 2, 1-bit indices, {words} per channel"
    expect lines[2] == "penalty {penalty} = color error {penalty} + 2 x seam error 0"
    expect preview_of("g") == square(8, shade)
  })
}

test "a depth of 8 changes nothing" with scenarios {
  with_tool(() => {
    write_file("g.png", png.encode(square(8, 0x646464)))
    command = "{each("g.png", "sky.png sprite.png -t 2")} -p 1 -c 2"
    expect run_command("{command} -o out --depth 8") == run_command("{command} -o plain")
    expect contents_of("out") == contents_of("plain") and contents_of("out").size >= 6
  })
}

test "two colors that the display shows alike take one entry" with scenarios {
  with_tool(() => {
    halves = Picture.drawn(16, 8, (x, _) => if x < 8 { 0x646464 } else { 0x666666 })
    write_file("p.png", png.encode(halves))
    (option, ending) = each(("", ""), ("--share", "p: 1 tile stored for 2 places\n"))
    expect run_command("p.png -o out -p 1 --depth 3 {option}").stdout
      .ends_with("\npenalty 75456 = color error 74880 + 2 x seam error 288\n{ending}")
    expect preview_of("p") == Picture.drawn(16, 8, (_, _) => 0x6d6d6d)
    expect saved_hex("out/palettes.bin") == "6d6d6dff" + " 00000000".repeat(15)
  })
}

test "art in the display's own colors is kept exactly" with scenarios {
  with_tool(() => {
    inks: List<Pixel> = [0x000000, 0xff0000, 0x2449b6, 0xdbdb92, color.transparent]
    art = Picture.drawn(8, 8, (x, y) => inks[(x + 2 * y) % 5])
    write_file("a.png", png.encode(art))
    lines = run_command("a.png -o out --depth 3").stdout.lines()
    expect lines[0].ends_with(", index 0 is transparent, 3 bits per channel")
    expect lines[2].starts_with("penalty 0 ") and preview_of("a") == art
  })
}

test "a ramp of grays changes halfway between the display's levels" with scenarios {
  with_tool(() => {
    write_file("r.png", png.encode(Picture.drawn(256, 8, (x, _) => u32(x * 0x010101))))
    expect run_command("r.png -o out -p 1 --depth 2").exit_code == 0
    expect preview_of("r") == Picture.drawn(256, 8, (x, _) => match x {
      0..=42 => 0x000000
      43..=127 => 0x555555
      128..=212 => 0xaaaaaa
      else => 0xffffff
    })
  })
}

test "a lock that the display can't show names a tile, and nothing is written" with scenarios {
  with_tool(() => {
    write_file("s.png", png.encode(lettered(["WK RN NN", "KK NN NN"])))

    // The first tile's locks don't fit in -c 2, and there are too many kinds for --max-tiles 1.
    options = each("", "-c 2", "--share --max-tiles 1")
    result =
      run_command("a.png s.png -o out -t 2 --depth 3 -l 000000,ffffff,ff0000,000080 {options}")
    expect result == refusal(
      1,
      "s.png: can't satisfy the tile at column 1, row 0 (pixel 2,0), which locks 000080,ff0000: "
        + "a display of --depth 3 can't show 000080",
    )
    main_host().run_function(() => { expect not io.exists("out") })
  })
}

test "a lock that it can show comes back, and one that no pixel has is only pointed out"
    with scenarios {
  with_tool(() => {
    rare = Picture.drawn(8, 8, (x, y) => if x + y == 0 { 0x2449b6 } else { u32(x * 0x202020) })
    write_file("rare.png", png.encode(rare))
    command = "rare.png -o out -p 1 -c 2 --depth 3"
    expect run_command(command).exit_code == 0 and preview_of("rare").pixels[0] != 0x2449b6
    result = run_command("{command} -l 2449b6,123456")
    expect result.exit_code == 0 and preview_of("rare").pixels[0] == 0x2449b6
    expect result.stderr == "tilepal: warning: no pixel has the locked color 123456\n"
  })
}

test "one tile in two colorings is exact at its display's depth too" with scenarios {
  with_tool(() => {
    (magenta, yellow, green) = (Pixel(0xff00ff), Pixel(0xffff00), Pixel(0x00ff00))
    top: List<Pixel> = [magenta, yellow, green, magenta, magenta, yellow]
    art = Picture {
      width: 6,
      height: 2,
      pixels: top + [yellow, magenta, magenta, green, yellow, magenta],
    }

    write_file("e.png", png.encode(art))
    command = "e.png -o out -t 2 -p 4 -c 6 --share --max-tiles 1 --depth {each(8, 1)}"
    expect run_command(command).stdout.contains("\npenalty 0 ") and preview_of("e") == art
  })
}

// What a tile looks like: a square on a ground, or four rows of one color over four of another.
type Pattern = boxed(Pixel, Pixel) | halved(Pixel, Pixel)

fn row_of_tiles(patterns: [Pattern]) -> Picture {
  Picture.drawn(8 * patterns.size, 8, (x, y) => match patterns[x / 8] {
    :boxed(inside, ground) => if 2 <= x % 8 <= 5 and 2 <= y <= 5 { inside } else { ground }
    :halved(upper, lower) => if y < 4 { upper } else { lower }
  })
}

test "recolored art is exact, however large its palettes are" with scenarios {
  with_tool(() => {
    art = row_of_tiles([
      :boxed(0x800000, 0x000000),
      :halved(0xff0000, 0x800000),
      :boxed(0x008000, 0x000000),
      :halved(0x00ff00, 0x008000),
    ])

    write_file("t.png", png.encode(art))
    colors = each("", "-c 3", "-c 4", "-c 5", "-c 256")
    expect run_command("t.png -o out --share --max-tiles 2 {colors}").stdout
      .ends_with("\npenalty 0 = color error 0 + 2 x seam error 0\nt: 2 tiles stored for 4 places\n")
    expect preview_of("t") == art
  })
}

test "a palette has from 2 to 256 colors" with scenarios {
  with_tool(() => {
    write_file("t.png", "hello")
    command = "t.png -o out {each("", "--share --max-tiles 2")}"
    expect run_command("{command} -c 256") == refusal(2, "t.png: it isn't a PNG file")
    expect run_command("{command} -c {each(1, 257)}")
      == refusal(2, "--colors must be 2 to 256 (see --help)")
  })
}

test "a stray pixel costs only its own error" with scenarios {
  with_tool(() => {
    art = row_of_tiles([:halved(0x000000, 0x00ffff), :halved(0x0000ff, 0x00ff00)])
    write_file("u.png", png.encode(Picture { ..art, pixels: [Pixel(0x010000)] + art.pixels[1..] }))
    expect run_command("u.png -o out -c 2 {each("", "--share")}").stdout.lines()[2]
      == "penalty 3 = color error 3 + 2 x seam error 0"
    expect preview_of("u") == art
  })
}

test "--depth keeps the shapes that rounding by hand keeps" with scenarios {
  with_tool(() => {
    art = row_of_tiles([
      :boxed(0xa2a22d, 0xd8d83c),
      :boxed(0x902d51, 0xc03c6c),
      :boxed(0x902d51, 0x300f1b),
    ])

    command = "s.png -o out --share --max-tiles 2 --depth 5"
    expect run_command(command) == refusal(2, "s.png: no such file or folder")
    write_file("s.png", png.encode(art))
    expect printed_penalty(run_command(command)) <= 11232
    shown = preview_of("s")
    expect every tile in 0..3 { shown.row(3)[8 * tile] != shown.row(3)[8 * tile + 3] }
  })
}

fn printed_penalty(result: CommandResult) -> Int {
  result.stdout.lines()[2].words().get(1)?.to_int() else panic("the third line has the penalty")
}

test "two tiles with the same mean color get a palette each" with scenarios {
  with_tool(() => {
    art = Picture.drawn(16, 8, (x, y) => {
      v = 4 * (8 * y + x % 8) + 2
      color.rgb(u8(if x < 8 { v } else { 256 - v }), u8(v), u8(v))
    })

    write_file("r.png", png.encode(art))
    expect printed_penalty(run_command("r.png -o out")) <= 36864
    expect Set.of(saved("out/r.map")).size == 2
  })
}
