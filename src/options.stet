// The command line, and what can be refused from it alone.
import cli
import ./color { Color }
import ./display { EntryCount }
import ./gamut { Depth }
import ./layout { PaletteCount, SeamWeight }
import ./messages { Failure }
import ./search
import ./sharing { TileLimit }
import ./sheet { TileSize }

// Reduces PNG pictures to a few shared palettes, with one palette for each tile.
pub data Options {
  pictures: Pictures,
  out: cli.File,  // the folder to write to
  tile: TileSize = 8,  // a tile's width and height, in pixels
  palettes: PaletteCount = 8,  // how many palettes there are
  colors: EntryCount = 16,  // the entries in each palette, counting a transparent one
  depth: Depth = 8,  // the display's bits for each of red, green and blue
  lock: List<Text>,  // colors that must come back exactly, as in ff0044,000000
  reserve_zero: Bool,  // keep index 0 for transparency even if no pixel needs it
  seam_weight: SeamWeight = 2,  // how much a step across a tile's edge counts
  rounds: Size = search.default_rounds,  // the most refinement rounds to try
  worst: Size = 20,  // how many tiles to list in worst.tsv
  share: Bool,  // store each of a picture's tiles once, and mirror them in its map
  no_flips: Bool,  // with --share, never mirror a tile
  max_tiles: TileLimit?,  // with --share, the most tiles that each picture may store
}

pub type Pictures = List<cli.File> where it.size > 0

pub Options is cli.Cli {
  pictures as "PICTURE",
  out as "-o --out FOLDER",
  tile as "-t --tile",
  palettes as "-p --palettes",
  colors as "-c --colors",
  lock as "-l --lock COLORS",
  rounds as "-r --rounds",
  seam_weight as "-s --seam-weight"
}

pub fn refuse_stray_options(options: Options) {
  if options.share { return }
  if options.max_tiles is not none { fail Failure.bad_input("--max-tiles needs --share") }
  if options.no_flips { fail Failure.bad_input("--no-flips needs --share") }
}

// Returns a file's name without its folder or its extension.
fn stem(path: Str) -> Str {
  name = path.cut_last('/').1 else path
  before_dot = name.cut_last('.').0
  if before_dot.is_empty() { name } else { before_dot }
}

// A picture's outputs are named after it. Some disks ignore case, so names must differ in more.
pub fn picture_names(pictures: [cli.File]) -> List<Text> {
  var names = List<Text>(), owners = Map<Text, Text>()
  for file in pictures {
    name = stem(file.setting().path_text())
    if owners.get(name.lower_ascii()) is some(other) {
      fail Failure.bad_input("{other} and {file.text()} would have the same output files")
    }

    owners[name.lower_ascii()] = file.text()
    names.push(name)
  }

  names
}

pub fn parse_locks(lists: [Text]) -> Set<Color> {
  var colors = Set<Color>()
  for list in lists {
    for word in list.split(',') {
      shade = color.parse(word)
        else fail Failure.bad_input("--lock: \"{word}\" isn't a color of six hex digits")
      _ = colors.add(shade)
    }
  }

  colors
}
