// What a folder holds after a series of runs, and after one that was stopped.
import file_trees
import server/scenarios { CommandResult, main_host, remove_file, run_command, write_file }
import ../color { Pixel }
import ../picture { Picture }
import ../png
import ./machine { Contents, contents_of, saved, spoiling, with_tool }

type Choice = Int where 0 <= it < 4

// Two tiles of 2 by 2. Different looks often need the same palettes.
fn stripes(look: Choice) -> Picture {
  inks: List<Pixel> = [0xff0000, 0x00ff00, 0x0000ff, if look == 3 { 0x808080 } else { 0xffffff }]
  Picture.drawn(4, 2, (x, y) => inks[(x + look * (2 + y)) % 4])
}

fn overlaid(before: Contents, made: Contents) -> Contents {
  var after = copy before
  for name, bytes in made { after[name] = bytes }
  after
}

// What a display needs to draw a picture.
data Drawing { name: Text, palettes: List<u8>, map: List<u8>, tiles: List<u8> }

// Returns what a game's build would take from a folder, which is nothing if it has no palettes.
fn drawings_in(contents: Contents) -> List<Drawing> {
  palettes = contents.get("palettes.bin") else return []
  contents.filter_map((file, map) => {
    name = try file.strip_suffix(".map")
    some(Drawing { name, palettes, map, tiles: try contents.get("{name}.tiles") })
  })
}

// These are in byte order, which isn't the order of their files' names.
const story_names: List<Text> = ["B", "a", "a-1", "a.map"]

type ChangeCount = Int where 0 <= it <= 40

type Step =
  | convert(Conversion)
  | convert_on_bad_disk(Conversion, good_changes: ChangeCount)
  | repaint(picture: Choice, look: Choice)
  | delete(picture: Choice, is_map: Bool)
  | delete_palettes

data Conversion { first: Choice, others: [Bool; 4], is_small: Bool }

fn Conversion.names(self) -> List<Text> {
  var names: List<Text> = [story_names[@first]]
  for i, is_given in @others {
    if is_given { _ = names.push_unique(story_names[i]) }
  }

  names
}

fn Conversion.run(self, folder: Str) -> CommandResult {
  pictures = @names().map(name => "{name}.png").join(" ")
  run_command("{pictures} -t 2 -p 2 -c {if @is_small { 2 } else { 4 }} -o {folder}")
}

type Story = List<Step> where it.size <= 10

// Converts some pictures into the folder out, and checks all that the run did there. Returns the
// files that it makes in an empty folder.
fn convert_and_check(conversion: Conversion, empty_folder: Str) -> Contents {
  success = conversion.run(empty_folder)
  expect success.exit_code == 0
  (names, before, made) = (conversion.names(), contents_of("out"), contents_of(empty_folder))
  others = story_names.filter(
    name => not names.has(name) and before.has("{name}.map") and before.has("{name}.tiles")
  )

  result = conversion.run("out")
  if others.is_empty() or before.get("palettes.bin") == made.get("palettes.bin") {
    expect result == success and contents_of("out") == overlaid(before, made)
  } else {
    expect result == spoiling("out", others.join(", ")) and contents_of("out") == before
  }

  made
}

// Tries a kill and a failing disk at each of a run's file operations. The pictures are kept in the
// folder that it writes to. `others` is what a second run may name, in place of mending the folder.
fn check_stopping(command: Str, others: Str? = none) {
  expect run_command("{command} -o fresh").exit_code == 0
  before = contents_of("out")
  after = overlaid(before, contents_of("fresh"))
  result = simulate(except: [:power_loss], () => run_command("{command} -o out"))

  var left = contents_of("out")
  left.retain((name, _) => not file_trees.is_unfinished(name))
  expect left == after
    or (result.exit_code != 0 and (left == before or not left.has("palettes.bin")))
  for name, bytes in before {
    if name != "palettes.bin" {
      expect left.get(name) == bytes or left.get(name) == after[name]
    }
  }

  again = run_command("{command} -o out")
  if others is some(names) and not left.has("palettes.bin") {
    expect again == spoiling("out", names)
  } else {
    expect again.exit_code == 0 and contents_of("out") == after
  }
}

test "after any runs, a folder has only what was made together" (story: Story) with scenarios {
  with_tool(() => {
    for name in story_names { write_file("{name}.png", png.encode(stripes(0))) }
    opening = Conversion { first: 0, others: [false, true, false, false], is_small: true }
    var made = drawings_in(convert_and_check(opening, "first"))
    for number, step in story {
      fresh = "fresh{number}"
      match step {
        :convert(conversion) => made.append(drawings_in(convert_and_check(conversion, fresh)))
        :convert_on_bad_disk(conversion, good_changes) => {
          expect conversion.run(fresh).exit_code == 0
          made.append(drawings_in(contents_of(fresh)))
          main_host().edit_disk(disk => { disk.failing_changes = [good_changes] })
          _ = conversion.run("out")
          main_host().edit_disk(disk => { disk.failing_changes = [] })
        }
        :repaint(picture, look) =>
          write_file("{story_names[picture]}.png", png.encode(stripes(look)))
        :delete(picture, is_map) =>
          remove_file("out/{story_names[picture]}.{if is_map { "map" } else { "tiles" }}")
        :delete_palettes => remove_file("out/palettes.bin")
      }

      for drawing in drawings_in(contents_of("out")) { expect made.has(drawing) }
    }
  })
}

test "a stopped run leaves the old files, the new ones or no palettes" with scenarios {
  with_tool(() => {
    write_file("out/a.png", png.encode(stripes(0)))
    if each(false, true) {
      expect run_command("out/a.png -t 2 -p 2 -c 3 -o out").exit_code == 0
    }

    check_stopping("out/a.png -t 2 -p 1 -c 2")
  })
}

test "so does a stopped run whose palettes are the same as the old ones" with scenarios {
  with_tool(() => {
    has_other = each(false, true)
    for name in ["a", "b"] { write_file("out/{name}.png", png.encode(stripes(0))) }
    command = "out/a.png -t 2 -p 2 -c 2"
    expect run_command("{command} {if has_other { "out/b.png" } else { "" }} -o out").exit_code == 0

    // The picture gets a third tile, which is like its first.
    write_file("out/a.png", png.encode(Picture.drawn(6, 2, (x, y) => stripes(0).row(y)[x % 4])))
    expect run_command("{command} -o repainted").exit_code == 0
    expect saved("repainted/palettes.bin") == saved("out/palettes.bin")
    for name in ["a.map", "a.tiles"] { expect saved("repainted/{name}") != saved("out/{name}") }
    check_stopping(command, if has_other { "b" } else { none })
  })
}
