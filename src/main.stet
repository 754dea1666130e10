// The command: reads the job, searches for a layout, and saves its files.
import cli
import io
import ./decoding
import ./disk
import ./display { Format }
import ./job { Job }
import ./layout { Layout }
import ./locks { Locks }
import ./messages { Failure }
import ./options { Options, parse_locks, picture_names, refuse_stray_options }
import ./output
import ./planning
import ./refine { Refined }
import ./scoring
import ./search
import ./sharing { Sharing }
import ./summary

claim never uses files except [files.read, disk.save]

fn read_job(options: Options) -> Job {
  claim if succeeds { result.locks.are_for(result.sheet) }

  // The job has the pictures that were decoded, and the locks and limits that were asked for.
  claim if succeeds {
    (last decoding.decode_sheet returned decoded and identical(decoded, result.sheet))
      and (last parse_locks returned locked and identical(locked, result.locks.colors))
  }

  claim if succeeds {
    (result.sheet.tile_size, result.palette_count) == (options.tile, options.palettes)
      and (result.format.entries, result.seam_weight) == (options.colors, options.seam_weight)
      and result.depth == options.depth
  }

  claim if succeeds {
    (result.sharing is not none) == options.share
      and if result.sharing is some(shared) {
        shared.has_flips != options.no_flips and shared.max_tiles == (options.max_tiles else 65_536)
      }
  }

  locked = parse_locks(options.lock)
  sheet = disk.read_sheet(options.pictures, options.tile)
  format = Format {
    entries: options.colors,
    has_clear_entry: options.reserve_zero or sheet.has_transparency(),
  }

  locks = Locks(sheet, locked)
  max_tiles = options.max_tiles else sharing.most_tiles
  shared: Sharing? = if options.share {
    Sharing(sheet, locks, not options.no_flips, max_tiles)
  } else {
    none
  }

  Job {
    sheet,
    format,
    locks,
    sharing: shared,
    palette_count: options.palettes,
    seam_weight: options.seam_weight,
    depth: options.depth,
  }
}

// The search calls itself for smaller jobs, so `run` needs this to name the outermost call.
fn run_search(job: Job, first: Layout, max_rounds: Size) -> Refined {
  proved require job.locks.can_be_shown(job.depth), job.is_met_by(first)
  claim result.layout.suits(job.depth) and job.is_met_by(result.layout)
  claim search.is_refined_from_a_start(job, max_rounds, result)
  claim result.penalties.size > 0 and result.penalty() == scoring.true_penalty(job, result.layout)
  claim every i in 1..result.penalties.size { result.penalties[i] < result.penalties[i - 1] }

  search.best_layout(job, first, max_rounds)
}

fn run(options: Options) {
  // What's saved is the files of the search's result, for the job that was read. That came from
  // `refine`, so it's no worse than its start.
  claim before output.files(job, layout, _, _) {
    (last read_job returned given and identical(given, job))
      and (last run_search returned refined
        and refined.layout == layout
        and search.is_refined_from_a_start(job, options.rounds, refined))
  }

  // The summary is of that same job and result, so it prints the true penalty of its start.
  claim before summary.of(job, refined, _, _) {
    (last read_job returned given and identical(given, job))
      and (last run_search returned found and found == refined)
  }

  claim before disk.save(_, _, _, saved) { last output.files returned made and made == saved }

  // Nothing is written if a tile's locks weren't met.
  claim before disk.save(_, _, _, _) { planning.first_plan returned _ }
  claim if succeeds { disk.save returned _ }

  refuse_stray_options(options)
  names = picture_names(options.pictures)
  job = read_job(options)
  messages.print_warnings(job, options.pictures, options.reserve_zero)
  job.locks.refuse_unshowable(job.depth) catch unshowable {
    fail messages.unshowable(unshowable, job, options.pictures)
  }

  first = planning.first_plan(job) catch unsatisfied {
    fail messages.unsatisfied(unsatisfied, job, options.pictures)
  }

  if job.sharing is some(shared) {
    shared.refuse_crowding(job.sheet) catch crowded {
      fail messages.crowded(crowded, job, options.pictures)
    }
  }

  refined = run_search(job, first, options.rounds)
  files = output.files(job, refined.layout, names, options.worst)
  disk.save(options.pictures, options.out, names, files) catch io.Error(e) {
    fail Failure.write_failed("the output is incomplete: {e.unquoted()}")
  }

  io.write_stdout("{summary.of(job, refined, names, files)}\n") catch e {
    fail Failure.write_failed(
      "the files were saved, but the summary wasn't printed: {e.unquoted()}"
    )
  }
}

fn main() -> u8 {
  options = cli.read<Options>("tilepal") catch e { return cli.report(e) }
  run(options) catch failure { return failure.report() }

  0
}
