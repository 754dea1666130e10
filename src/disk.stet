// Reads the pictures, and saves a run's files by the rules in README.md's "Using a folder again".
// No other module may use files, and only main.stet may call this one.
import cli
import io
import system
import ./bundle { Bundle, File }
import ./decoding { decode_sheet }
import ./messages { Failure }
import ./sheet { Sheet, TileSize }

// If several pictures are bad, it names the first.
pub fn read_sheet(pictures: [cli.File], tile_size: TileSize) -> Sheet {
  var contents = List<List<u8>>(), unread: Text? = none
  for file in pictures {
    contents.push(io.read(file.path()) catch e {
      unread = "{e.unquoted()}"
      break
    })
  }

  decoded = decode_sheet(pictures, contents, tile_size)
  if unread is some(message) { fail Failure.bad_input(message) }
  decoded
}

fn path_in(folder: Path, file: File) -> Path { "{folder}/{file.name}" }

// Compares files by their identity, since one file can go by many paths.
fn refuse_overwriting(pictures: [cli.File], folder: Path, files: Bundle) {
  var inputs = Map<(Int, Int), Text>()
  for picture in pictures {
    if io.stat(picture.path()) is some(stat) { inputs[(stat.device, stat.inode)] = picture.text() }
  }

  var outputs = files.all_but_palettes()
  outputs.insert(0, files.palettes)
  for file in outputs {
    stat = io.stat(path_in(folder, file)) else continue
    if inputs.get((stat.device, stat.inode)) is some(input) {
      fail Failure.bad_input("{input} would be overwritten by the output {file.name}")
    }
  }
}

// Returns the names of the pictures in the folder that aren't among `names`, in byte order. It
// takes both a map and tiles to be one, since linkers write .map files too.
fn other_pictures(folder: Path, names: [Text]) -> List<Text> {
  own = Set.of(names)
  var others = List<Text>()
  for entry in io.list_names(folder) {
    name = entry.strip_suffix(".tiles") else continue
    map = "{name}.map"
    if not own.has(name) and io.exists("{folder}/{map}") { others.push(name) }
  }

  others.sorted_by(name => system.raw_name_bytes(name))
}

fn is_already_saved(folder: Path, file: File) -> Bool {
  path = path_in(folder, file)
  io.stat(path) is some(stat)
    and stat.kind is :file
    and stat.size == file.bytes.size
    and io.read(path) == file.bytes
}

fn refuse_spoiling(out: cli.File, names: [Text], palettes: File) {
  if is_already_saved(out.path(), palettes) { return }
  others = other_pictures(out.path(), names)
  if others.is_empty() { return }
  fail Failure.bad_input(
    "{out.text()} holds other pictures that the new palettes would spoil: {others.join(", ")}. "
      + "Convert them too, remove their files, or use another folder"
  )
}

// A build takes a folder with a palettes.bin to be complete. So the old one goes before any other
// file changes, even if the new one is the same, and the new one only appears after all the rest.
fn replace_files(folder: Path, files: Bundle) {
  claim never uses files except [io.save_with, io.remove, io.save]
  claim before io.save_with(begun, _, _) { begun == path_in(folder, files.palettes) }
  claim before io.remove(removed, _) { removed == path_in(folder, files.palettes) }
  claim before io.save(_, _, _) { io.remove returned _ }

  // Its save begins first, so that it keeps the old file's permissions, and so that nothing is
  // removed if it can't be replaced, as when it's read-only or a link.
  io.save_with(path_in(folder, files.palettes), durable: false, add => {
    add(files.palettes.bytes)
    io.remove(path_in(folder, files.palettes), durable: false)
    for file in files.all_but_palettes() {
      io.save(path_in(folder, file), file.bytes, durable: false)
    }
  })
}

pub fn save(pictures: [cli.File], out: cli.File, names: [Text], files: Bundle) {
  proved require files.palettes.name == "palettes.bin"

  // No file is written or removed until all of them have been checked against the pictures, and the
  // palettes against the folder's other pictures.
  claim never uses files except [files.read, io.make_folders, io.lock, replace_files]
  claim before replace_files(folder, saved) {
    (folder == out.path() and saved == files)
      and refuse_overwriting(pictures, folder, files) returned _
      and refuse_spoiling(out, names, files.palettes) returned _
  }

  folder = out.path()
  io.make_folders(folder)

  // Two runs take turns, or one's tiles could end up beside the other's palettes.
  _lock = io.lock("{folder}/")
  refuse_overwriting(pictures, folder, files)
  refuse_spoiling(out, names, files.palettes)
  replace_files(folder, files)
}
