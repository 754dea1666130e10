// The command: reads the options and the pictures, and saves the results.
import cli
import io
import parallel
import printf
import system
import ./bundle { Bundle, File }
import ./color { Color }
import ./gamut { Depth }
import ./display { EntryCount, Format }
import ./job { Job }
import ./layout { Layout, PaletteCount, SeamWeight }
import ./locks { Locks, Unshowable }
import ./output
import ./png
import ./refine { Refined }
import ./scoring
import ./search
import ./sharing { Crowded, Sharing, TileLimit }
import ./sheet { Sheet, TileSize }
import ./planning { Unsatisfied }

// Reduces PNG pictures to a few shared palettes, with one palette for each tile.
data Options {
  pictures: Pictures,
  out: cli.File,  // the folder to write to
  tile: TileSize = 8,  // a tile's width and height, in pixels
  palettes: PaletteCount = 8,  // how many palettes there are
  colors: EntryCount = 16,  // the entries in each palette, counting a transparent one
  depth: Depth = 8,  // the display's bits for each of red, green and blue
  lock: List<Text>,  // colors that must come back exactly, as in ff0044,000000
  reserve_zero: Bool,  // keep index 0 for transparency even if no pixel needs it
  seam_weight: SeamWeight = 2,  // how much a step across a tile's edge counts
  rounds: Size = search.default_rounds,  // the most refinement rounds to try
  worst: Size = 20,  // how many tiles to list in worst.tsv
  share: Bool,  // store each of a picture's tiles once, and mirror them in its map
  no_flips: Bool,  // with --share, never mirror a tile
  max_tiles: TileLimit?,  // with --share, the most tiles that each picture may store
}

type Pictures = List<cli.File> where it.size > 0

Options is cli.Cli {
  pictures as "PICTURE",
  out as "-o --out FOLDER",
  tile as "-t --tile",
  palettes as "-p --palettes",
  colors as "-c --colors",
  lock as "-l --lock COLORS",
  rounds as "-r --rounds",
  seam_weight as "-s --seam-weight"
}

claim never uses files except [files.read, save]

// Each case holds the message for the user.
type Failure = unsatisfied(Text) | bad_input(Text) | write_failed(Text)

fn refuse_stray_options(options: Options) {
  if options.share { return }
  if options.max_tiles is not none { fail Failure.bad_input("--max-tiles needs --share") }
  if options.no_flips { fail Failure.bad_input("--no-flips needs --share") }
}

// Returns a file's name without its folder or its extension.
fn stem(path: Str) -> Str {
  name = path.cut_last('/').1 else path
  before_dot = name.cut_last('.').0
  if before_dot.is_empty() { name } else { before_dot }
}

// A picture's outputs are named after it. Some disks ignore case, so names must differ in more.
fn picture_names(pictures: [cli.File]) -> List<Text> {
  var names = List<Text>(), owners = Map<Text, Text>()
  for file in pictures {
    name = stem(file.setting().path_text())
    if owners.get(name.lower_ascii()) is some(other) {
      fail Failure.bad_input("{other} and {file.text()} would have the same output files")
    }

    owners[name.lower_ascii()] = file.text()
    names.push(name)
  }

  names
}

fn parse_locks(lists: [Text]) -> Set<Color> {
  var colors = Set<Color>()
  for list in lists {
    for word in list.split(',') {
      shade = color.parse(word)
        else fail Failure.bad_input("--lock: \"{word}\" isn't a color of six hex digits")
      _ = colors.add(shade)
    }
  }

  colors
}

fn name_unsatisfied(at: Size, job: Job, pictures: [cli.File]) -> Text {
  tile = job.sheet.tile(at)
  (x, y) = (tile.column * job.sheet.tile_size, tile.row * job.sheet.tile_size)
  "{pictures[tile.picture].text()}: can't satisfy the tile at column {tile.column}, row {tile.row} "
    + "(pixel {x},{y})"
}

fn name_with_locks(at: Size, job: Job, pictures: [cli.File]) -> Text {
  needs = job.locks.needs(at).map(color.hex).join(",")
  "{name_unsatisfied(at, job, pictures)}, which locks {needs}"
}

fn explain(unsatisfied: Unsatisfied, job: Job, pictures: [cli.File]) -> Text {
  why = match unsatisfied.reason {
    :too_many_colors => "a palette holds only {job.capacity().with_noun("color", "colors")}"
    :no_room => "the palettes can't hold these as well as the other tiles' locked colors"
    :gave_up => "the search gave up on fitting these beside the other tiles' locked colors"
  }

  "{name_with_locks(unsatisfied.tile, job, pictures)}: {why}"
}

fn explain_unshowable(unshowable: Unshowable, job: Job, pictures: [cli.File]) -> Text {
  "{name_with_locks(unshowable.tile, job, pictures)}: "
    + "a display of --depth {job.depth} can't show {color.hex(unshowable.shade)}"
}

fn explain_crowding(crowded: Crowded, job: Job, pictures: [cli.File]) -> Text {
  "{name_unsatisfied(crowded.tile, job, pictures)}: "
    + "this picture's transparent and locked pixels need --max-tiles {crowded.kind_count}"
}

// If several pictures are bad, it names the first.
fn read_sheet(pictures: [cli.File], tile_size: TileSize) -> Sheet {
  var contents = List<List<u8>>(), unread: Text? = none
  for file in pictures {
    contents.push(io.read(file.path()) catch e {
      unread = "{e.unquoted()}"
      break
    })
  }

  decoded = decode_sheet(pictures, contents, tile_size)
  if unread is some(message) { fail Failure.bad_input(message) }
  decoded
}

// `contents` has the bytes of the first few pictures, or of them all.
fn decode_sheet(pictures: [cli.File], take contents: List<List<u8>>, tile_size: TileSize) -> Sheet {
  claim if succeeds { result.tile_size == tile_size }

  // The sheet has each file's own pixels.
  claim if succeeds {
    result.frames.size == contents.size and every number, file in contents {
      if png.decode(file) returns picture { result.has_picture(number, picture) }
    }
  }

  // Each file is dropped as soon as it has been decoded.
  spec given = contents
  var files = contents
  var tiled = List.filled(files.size, Loaded.refused(:not_png))
  parallel.each_index(files.size, i => {
    invariant every earlier in 0..i { tiled[earlier].is_from(given[earlier], tile_size) }

    tiled[i] = load(replace(edit files[i], []), tile_size)
  })

  var all = List<sheet.Tiled>()
  spec loaded = tiled
  for i, outcome in take tiled {
    invariant all.size == i
      and every earlier in 0..i { loaded[earlier] is :cut(own) and own == all[earlier] }

    match take outcome {
      :cut(own) => all.push(own)
      :refused(problem) => fail Failure.bad_input("{pictures[i].text()}: {problem.message}")
    }
  }

  spec cuts = all
  whole = Sheet(tile_size, all)
  prove every number, file in given {
    if png.decode(file) returns picture { whole.has_picture(number, picture) }
  } by {
    if png.decode(file) returns picture {
      sheet.keeps_the_picture(whole, number, cuts[number], picture)
    }
  }

  whole
}

type Loaded = cut(sheet.Tiled) | refused(png.Problem)

spec fn Loaded.is_from(self, file: [u8], tile_size: TileSize) -> Bool {
  if self is :cut(tiled) and png.decode(file) returns picture {
    tiled.is_cut_from(picture, tile_size)
  }
}

fn load(file: [u8], tile_size: TileSize) -> Loaded {
  claim result.is_from(file, tile_size)

  picture = png.decode(file) catch problem { return :refused(problem) }
  :cut(sheet.cut(picture, tile_size))
}

fn read_job(options: Options) -> Job {
  claim if succeeds { result.locks.are_for(result.sheet) }

  // The job has the pictures that were decoded, and the locks and limits that were asked for.
  claim if succeeds {
    (last decode_sheet returned decoded and identical(decoded, result.sheet))
      and (last parse_locks returned locked and identical(locked, result.locks.colors))
  }

  claim if succeeds {
    (result.sheet.tile_size, result.palette_count) == (options.tile, options.palettes)
      and (result.format.entries, result.seam_weight) == (options.colors, options.seam_weight)
      and result.depth == options.depth
  }

  claim if succeeds {
    (result.sharing is not none) == options.share
      and if result.sharing is some(shared) {
        shared.has_flips != options.no_flips and shared.max_tiles == (options.max_tiles else 65_536)
      }
  }

  locked = parse_locks(options.lock)
  sheet = read_sheet(options.pictures, options.tile)
  format = Format {
    entries: options.colors,
    has_clear_entry: options.reserve_zero or sheet.has_transparency(),
  }

  locks = Locks(sheet, locked)
  max_tiles = options.max_tiles else sharing.most_tiles
  shared: Sharing? = if options.share {
    Sharing(sheet, locks, not options.no_flips, max_tiles)
  } else {
    none
  }

  Job {
    sheet,
    format,
    locks,
    sharing: shared,
    palette_count: options.palettes,
    seam_weight: options.seam_weight,
    depth: options.depth,
  }
}

fn path_in(folder: Path, file: File) -> Path { "{folder}/{file.name}" }

// Compares files by their identity, since one file can go by many paths.
fn refuse_overwriting(pictures: [cli.File], folder: Path, files: Bundle) {
  var inputs = Map<(Int, Int), Text>()
  for picture in pictures {
    if io.stat(picture.path()) is some(stat) { inputs[(stat.device, stat.inode)] = picture.text() }
  }

  var outputs = files.all_but_palettes()
  outputs.insert(0, files.palettes)
  for file in outputs {
    stat = io.stat(path_in(folder, file)) else continue
    if inputs.get((stat.device, stat.inode)) is some(input) {
      fail Failure.bad_input("{input} would be overwritten by the output {file.name}")
    }
  }
}

// Returns the names of the pictures in the folder that aren't among `names`, in byte order. It
// takes both a map and tiles to be one, since linkers write .map files too.
fn other_pictures(folder: Path, names: [Text]) -> List<Text> {
  own = Set.of(names)
  var others = List<Text>()
  for entry in io.list_names(folder) {
    name = entry.strip_suffix(".tiles") else continue
    map = "{name}.map"
    if not own.has(name) and io.exists("{folder}/{map}") { others.push(name) }
  }

  others.sorted_by(name => system.raw_name_bytes(name))
}

fn is_already_saved(folder: Path, file: File) -> Bool {
  path = path_in(folder, file)
  io.stat(path) is some(stat)
    and stat.kind is :file
    and stat.size == file.bytes.size
    and io.read(path) == file.bytes
}

fn refuse_spoiling(out: cli.File, names: [Text], palettes: File) {
  if is_already_saved(out.path(), palettes) { return }
  others = other_pictures(out.path(), names)
  if others.is_empty() { return }
  fail Failure.bad_input(
    "{out.text()} holds other pictures that the new palettes would spoil: {others.join(", ")}. "
      + "Convert them too, remove their files, or use another folder"
  )
}

// A build takes a folder with a palettes.bin to be complete. So the old one goes before any other
// file changes, even if the new one is the same, and the new one only appears after all the rest.
fn replace_files(folder: Path, files: Bundle) {
  claim never uses files except [io.save_with, io.remove, io.save]
  claim before io.save_with(begun, _, _) { begun == path_in(folder, files.palettes) }
  claim before io.remove(removed, _) { removed == path_in(folder, files.palettes) }
  claim before io.save(_, _, _) { io.remove returned _ }

  // Its save begins first, so that it keeps the old file's permissions, and so that nothing is
  // removed if it can't be replaced, as when it's read-only or a link.
  io.save_with(path_in(folder, files.palettes), durable: false, add => {
    add(files.palettes.bytes)
    io.remove(path_in(folder, files.palettes), durable: false)
    for file in files.all_but_palettes() {
      io.save(path_in(folder, file), file.bytes, durable: false)
    }
  })
}

fn save(pictures: [cli.File], out: cli.File, names: [Text], files: Bundle) {
  proved require files.palettes.name == "palettes.bin"

  // No file is written or removed until all of them have been checked against the pictures, and the
  // palettes against the folder's other pictures.
  claim never uses files except [files.read, io.make_folders, io.lock, replace_files]
  claim before replace_files(folder, saved) {
    (folder == out.path() and saved == files)
      and refuse_overwriting(pictures, folder, files) returned _
      and refuse_spoiling(out, names, files.palettes) returned _
  }

  folder = out.path()
  io.make_folders(folder)

  // Two runs take turns, or one's tiles could end up beside the other's palettes.
  _lock = io.lock("{folder}/")
  refuse_overwriting(pictures, folder, files)
  refuse_spoiling(out, names, files.palettes)
  replace_files(folder, files)
}

fn summary(job: Job, refined: Refined, names: [Text], files: Bundle) -> Text {
  size = job.sheet.tile_size
  var text = "{job.sheet.tile_count().with_noun("tile", "tiles")} of {size}x{size}, "
  text.add("{job.palette_count.with_noun("palette", "palettes")} of {job.format.entries}, ")
  text.add("{job.format.index_bits()}-bit indices")
  if job.format.has_clear_entry { text.add(", index 0 is transparent") }
  if job.depth < gamut.full_depth {
    text.add(", {job.depth.with_noun("bit", "bits")} per channel")
  }

  score = scoring.score(job.sheet, refined.layout, job.seam_weight)
  text.add(
    "\nkept {refined.penalties.size - 1} of {refined.rounds_tried.with_noun("round", "rounds")}, "
  )
  text.add("starting from penalty {refined.penalties[0]}\n")
  text.add("penalty {score.penalty} = color error {score.color_error} ")
  text.add("+ {job.seam_weight} x seam error {score.seam_error}")
  if job.sharing is none { return text }
  for number, frame in job.sheet.frames {
    bytes = files.pictures[number].stored_tiles.bytes.size
    stored = (bytes / job.format.packed_size(job.area())).with_noun("tile")
    tiles = (frame.columns * frame.rows).with_noun("place")
    text.add("\n{printf.replace_control_chars(names[number])}: {stored} stored for {tiles}")
  }

  text
}

fn print_warnings(job: Job, options: Options) {
  for shade in job.locks.unused() { warn("no pixel has the locked color {color.hex(shade)}") }

  padded = job.sheet.first_padded() else return
  if not options.reserve_zero and job.sheet.are_pictures_opaque() {
    picture = options.pictures[padded].text()
    warn("{picture} isn't a whole number of tiles, so index 0 is kept for its padding")
  }
}

// Prints the message on standard error, with any control characters escaped.
fn warn(message: Str) {
  Log.line("tilepal: warning: {system.unquoted_line(message)}")
}

// The search calls itself for smaller jobs, so `run` needs this to name the outermost call.
fn run_search(job: Job, first: Layout, max_rounds: Size) -> Refined {
  proved require job.locks.can_be_shown(job.depth), job.is_met_by(first)
  claim result.layout.suits(job.depth) and job.is_met_by(result.layout)
  claim search.is_refined_from_a_start(job, max_rounds, result)
  claim result.penalties.size > 0 and result.penalty() == scoring.true_penalty(job, result.layout)
  claim every i in 1..result.penalties.size { result.penalties[i] < result.penalties[i - 1] }

  search.best_layout(job, first, max_rounds)
}

fn run(options: Options) {
  // What's saved is the files of the search's result, for the job that was read. That came from
  // `refine`, so it's no worse than its start.
  claim before output.files(job, layout, _, _) {
    (last read_job returned given and identical(given, job))
      and (last run_search returned refined
        and refined.layout == layout
        and search.is_refined_from_a_start(job, options.rounds, refined))
  }

  // The summary is of that same job and result, so it prints the true penalty of its start.
  claim before summary(job, refined, _, _) {
    (last read_job returned given and identical(given, job))
      and (last run_search returned found and found == refined)
  }

  claim before save(_, _, _, saved) { last output.files returned made and made == saved }

  // Nothing is written if a tile's locks weren't met.
  claim before save(_, _, _, _) { planning.first_plan returned _ }
  claim if succeeds { save returned _ }

  refuse_stray_options(options)
  names = picture_names(options.pictures)
  job = read_job(options)
  print_warnings(job, options)
  job.locks.refuse_unshowable(job.depth) catch unshowable {
    fail Failure.unsatisfied(explain_unshowable(unshowable, job, options.pictures))
  }

  first = planning.first_plan(job) catch unsatisfied {
    fail Failure.unsatisfied(explain(unsatisfied, job, options.pictures))
  }

  if job.sharing is some(shared) {
    shared.refuse_crowding(job.sheet) catch crowded {
      fail Failure.unsatisfied(explain_crowding(crowded, job, options.pictures))
    }
  }

  refined = run_search(job, first, options.rounds)
  files = output.files(job, refined.layout, names, options.worst)
  save(options.pictures, options.out, names, files) catch io.Error(e) {
    fail Failure.write_failed("the output is incomplete: {e.unquoted()}")
  }

  io.write_stdout("{summary(job, refined, names, files)}\n") catch e {
    fail Failure.write_failed(
      "the files were saved, but the summary wasn't printed: {e.unquoted()}"
    )
  }
}

// Prints the message on standard error, with any control characters escaped, and returns the code.
fn report_error(exit_code: u8, message: Str) -> u8 {
  io.report(exit_code, "tilepal: {system.unquoted_line(message)}")
}

fn main() -> u8 {
  options = cli.read<Options>("tilepal") catch e { return cli.report(e) }
  run(options) catch failure {
    return match failure {
      :unsatisfied(message) => report_error(1, message)
      :bad_input(message) => report_error(2, message)
      :write_failed(message) => report_error(3, message)
    }
  }

  0
}
