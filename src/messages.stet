// What goes to standard error: failures, the wording for a tile that's refused, and warnings.
import cli
import io
import system
import ./color
import ./job { Job }
import ./locks { Unshowable }
import ./planning { Unsatisfied }
import ./sharing { Crowded }

// Each case holds the message for the user.
pub type Failure = unsatisfied(Text) | bad_input(Text) | write_failed(Text)

// Prints the message, with any control characters escaped, and returns the exit code.
pub fn Failure.report(self) -> u8 {
  (exit_code, message) = match self {
    :unsatisfied(text) => (u8(1), text)
    :bad_input(text) => (u8(2), text)
    :write_failed(text) => (u8(3), text)
  }

  io.report(exit_code, "tilepal: {system.unquoted_line(message)}")
}

pub fn unsatisfied(refusal: Unsatisfied, job: Job, pictures: [cli.File]) -> Failure {
  why = match refusal.reason {
    :too_many_colors => "a palette holds only {job.capacity().with_noun("color", "colors")}"
    :no_room => "the palettes can't hold these as well as the other tiles' locked colors"
    :gave_up => "the search gave up on fitting these beside the other tiles' locked colors"
  }

  :unsatisfied("{name_with_locks(refusal.tile, job, pictures)}: {why}")
}

pub fn unshowable(refusal: Unshowable, job: Job, pictures: [cli.File]) -> Failure {
  :unsatisfied(
    "{name_with_locks(refusal.tile, job, pictures)}: "
      + "a display of --depth {job.depth} can't show {color.hex(refusal.shade)}"
  )
}

pub fn crowded(refusal: Crowded, job: Job, pictures: [cli.File]) -> Failure {
  :unsatisfied(
    "{name_unsatisfied(refusal.tile, job, pictures)}: "
      + "this picture's transparent and locked pixels need --max-tiles {refusal.kind_count}"
  )
}

fn name_unsatisfied(at: Size, job: Job, pictures: [cli.File]) -> Text {
  tile = job.sheet.tile(at)
  (x, y) = (tile.column * job.sheet.tile_size, tile.row * job.sheet.tile_size)
  "{pictures[tile.picture].text()}: can't satisfy the tile at column {tile.column}, row {tile.row} "
    + "(pixel {x},{y})"
}

fn name_with_locks(at: Size, job: Job, pictures: [cli.File]) -> Text {
  needs = job.locks.needs(at).map(color.hex).join(",")
  "{name_unsatisfied(at, job, pictures)}, which locks {needs}"
}

pub fn print_warnings(job: Job, pictures: [cli.File], is_zero_reserved: Bool) {
  for shade in job.locks.unused() { warn("no pixel has the locked color {color.hex(shade)}") }

  padded = job.sheet.first_padded() else return
  if not is_zero_reserved and job.sheet.are_pictures_opaque() {
    picture = pictures[padded].text()
    warn("{picture} isn't a whole number of tiles, so index 0 is kept for its padding")
  }
}

// Prints the message on standard error, with any control characters escaped.
fn warn(message: Str) {
  Log.line("tilepal: warning: {system.unquoted_line(message)}")
}
