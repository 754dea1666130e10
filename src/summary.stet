// What a run prints once its files are saved.
import printf
import ./bundle { Bundle }
import ./gamut
import ./job { Job }
import ./refine { Refined }
import ./scoring

pub fn of(job: Job, refined: Refined, names: [Text], files: Bundle) -> Text {
  size = job.sheet.tile_size
  var text = "{job.sheet.tile_count().with_noun("tile", "tiles")} of {size}x{size}, "
  text.add("{job.palette_count.with_noun("palette", "palettes")} of {job.format.entries}, ")
  text.add("{job.format.index_bits()}-bit indices")
  if job.format.has_clear_entry { text.add(", index 0 is transparent") }
  if job.depth < gamut.full_depth {
    text.add(", {job.depth.with_noun("bit", "bits")} per channel")
  }

  score = scoring.score(job.sheet, refined.layout, job.seam_weight)
  text.add(
    "\nkept {refined.penalties.size - 1} of {refined.rounds_tried.with_noun("round", "rounds")}, "
  )
  text.add("starting from penalty {refined.penalties[0]}\n")
  text.add("penalty {score.penalty} = color error {score.color_error} ")
  text.add("+ {job.seam_weight} x seam error {score.seam_error}")
  if job.sharing is none { return text }
  for number, frame in job.sheet.frames {
    bytes = files.pictures[number].stored_tiles.bytes.size
    stored = (bytes / job.format.packed_size(job.area())).with_noun("tile")

    // This line alone calls a picture's tiles its places, to tell them from those that it stores.
    tiles = (frame.columns * frame.rows).with_noun("place")
    text.add("\n{printf.replace_control_chars(names[number])}: {stored} stored for {tiles}")
  }

  text
}
