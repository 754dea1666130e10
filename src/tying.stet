// Gives all of a motif's tiles the same palette.
import ./catalog { Catalog }
import ./job { Job }
import ./palette { Palette }
import ./sharing { Sharing }

// Each motif gets the palette that most of its tiles chose. They all have the same locked colors,
// so a palette that suits one suits the rest.
pub fn tie(job: Job, sharing: Sharing, choices: [u8]) -> List<u8> {
  claim every palettes: List<Palette> {
    if job.locks.are_held(palettes, choices) { job.locks.are_held(palettes, result) }
  }

  var leaders = List<Size>()
  for picture, frame in job.sheet.frames {
    motifs = sharing.pictures[picture].motifs
    own = leaders_of(motifs, choices[frame.first_tile..frame.end_tile()])
    for entry in motifs.entries { leaders.push(frame.first_tile + own[entry.number]) }
  }

  sets = job.locks.set_of_tile[..]
  List.filled_by(choices.size, at => {
    if sets[leaders[at]] != sets[at] { panic("a motif's tiles have the same locked colors") }
    choices[leaders[at]]
  })
}

// Returns a tile for each motif, whose choice is the commonest among that motif's.
fn leaders_of(motifs: Catalog, choices: [u8]) -> List<Size> {
  var leaders = copy motifs.firsts, most = List.filled(motifs.count(), 0)
  var votes = Map<(Size, u8), Int>()
  for tile, entry in motifs.entries {
    edit count = votes.get_or_insert((entry.number, choices[tile]), 0)
    count += 1
    if count > most[entry.number] { (leaders[entry.number], most[entry.number]) = (tile, count) }
  }

  leaders
}
