import sim
import tasks
import ./locks { Locks }
import ./palette
import ./picture { Picture }
import ./samples

const heading = "picture\tcolumn\trow\tpalette\tpenalty\tcolor_error\tseam_error\n"

fn by_name(made: Bundle) -> Map<Text, List<u8>> {
  var found = Map.of(made.all_but_palettes(), file => (file.name, file.bytes))
  found[made.palettes.name] = made.palettes.bytes
  found
}

test "every file, worked by hand" {
  clear = Pixel(color.transparent)
  pictures = [
    Picture { width: 3, height: 2, pixels: [10, 20, 90, 20, clear, 93] },
    samples.row_of([20]),
  ]
  layout = Layout { palettes: [[10, 20], [90]], choices: [0, 1, 0] }
  made = by_name(files(samples.job_of(2, pictures, 2, 3), layout, ["a", "b"], 9))

  expect made.size == 9
  expect made["palettes.bin"]
    == concat([[0, 0, 0, 0, 0, 0, 10, 255, 0, 0, 20, 255], [0, 0, 0, 0, 0, 0, 90, 255, 0, 0, 0, 0]])
  expect png.decode(made["palettes.png"])
    == Picture.drawn(48, 32, (x, y) => [[clear, 10, 20], [clear, 90, clear]][y / 16][x / 16])
  expect made["a.tiles"] == [0b00_10_10_01, 0b00_01_00_01] and made["a.map"] == [0, 1]
  expect png.decode(made["a.preview.png"]).pixels == [10, 20, 90, 20, clear, 90]
  expect made["b.tiles"] == [0b10] and made["b.map"] == [0]
  expect png.decode(made["b.preview.png"]) == pictures[1]
  expect made["worst.tsv"].utf8() == heading + "a\t1\t0\t1\t18\t18\t0\n"
}

test "a layout that loses a locked color gives no files" {
  job = samples.job_of(1, [samples.row_of([7])], 1, 2, locked: [7])
  expect by_name(files(job, Layout { palettes: [[7]], choices: [0] }, ["a"], 0)).size == 6
  sim.allow_panics(1)
  wrong = Layout { palettes: [[8]], choices: [0] }
  expect tasks.isolated(() => by_name(files(job, wrong, ["a"], 0)).size) fails tasks.StopReport {
    ..,
  }
}

test "each preview shows the nearest colors of its tiles' palettes" (seed: u64) {
  base = samples.any_job(seed)
  job = Job { ..base, locks: Locks(base.sheet, Set()) }
  (layout, size) = (samples.any_layout(job, seed), job.sheet.tile_size)
  made = by_name(files(job, layout, ["0", "1"], 0))
  for number, frame in job.sheet.frames {
    expect png.decode(made["{number}.preview.png"])
      == Picture.drawn(frame.width, frame.height, (x, y) => {
        at = frame.first_tile + y / size * frame.columns + x / size
        (pixel, colors) =
          (job.sheet.pixels(at)[y % size * size + x % size], layout.palettes[layout.choices[at]])
        if pixel == color.transparent { pixel } else { colors[palette.nearest(colors, pixel)] }
      })
  }
}

test "a stand-in is drawn in place of a tile's opaque pixels" {
  clear = Pixel(color.transparent)
  job = samples.job_of(2, [samples.row_of([10, clear, 10, 20])], 1, 3)
  layout = Layout { palettes: [[10, 20]], choices: [0, 0], stand_ins: [[19, 10, 10, 10], []] }
  made = by_name(files(job, layout, ["a"], 9))
  expect png.decode(made["a.preview.png"]).pixels == [20, clear, 10, 20]
  expect made["worst.tsv"].utf8() == heading + "a\t0\t0\t0\t200\t200\t0\n"
}

test "a layout that has too many tiles, or draws alike tiles differently, gives no files" {
  job = samples.shared(samples.job_of(1, [samples.row_of([7, 7, 9])], 2, 2), 1)
  good = Layout { palettes: [[7, 8], [9, 10]], choices: [0, 0, 1] }
  expect by_name(files(job, good, ["a"], 0)).size == 6
  sim.allow_panics(1)
  wrong = Layout { ..good, choices: each([0, 0, 0], [0, 1, 1]) }
  expect tasks.isolated(() => by_name(files(job, wrong, ["a"], 0)).size) fails tasks.StopReport {
    ..,
  }
}
