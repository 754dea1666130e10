// The files that a run writes. README.md describes them.

pub data File { name: Text, bytes: List<u8> }

// NAME.tiles, NAME.map and NAME.preview.png.
pub data PictureFiles { stored_tiles: File, map: File, preview: File }

// The first three are palettes.bin, palettes.png and worst.tsv.
pub data Bundle { palettes: File, chart: File, worst: File, pictures: List<PictureFiles> }

// Returns every file but palettes.bin, in the order in which they're saved.
pub fn Bundle.all_but_palettes(self) -> List<read File> {
  claim result.size == 2 + 3 * @pictures.size and result[0] == @chart and result[1] == @worst
  claim every n, own in @pictures {
    result[3 * n + 2] == own.stored_tiles
      and result[3 * n + 3] == own.map
      and result[3 * n + 4] == own.preview
  }

  var files: List<read File> = [@chart, @worst]
  for own in @pictures {
    files.push(own.stored_tiles)
    files.push(own.map)
    files.push(own.preview)
  }

  files
}
