// Applies a patch, in one pass over it and the old snapshot. The cores take turns to read a job,
// carry it out side by side, and write the results in the same order.
import cores
import io
import ./baton { Baton, in_turn }
import ./checksum { Checksum }
import ./format { Header }
import ./input { Input }
import ./rewrite { Rewriter }
import ./rules { RuleBook, read_rules }
import ./script { Job, OldSnapshot, Script }
import ./sink { Place, Sink }
import ./wire { DamagedPatch }

pub data WrongSnapshot {}

// `fits` turns false at the first job whose edits don't fit its lines.
type Results { sink: Sink, old_checksum: Checksum = Checksum {}, fits: Bool = true }

// The system takes one write to a file at a time, so more cores would only get in the way of the
// sync.
const max_cores = 3

locked port Reading = Baton<Script>
locked port Writing = Baton<Results>

// Adds the new snapshot to the sink. The checksums come last, so if this fails, the caller has to
// throw away what was added.
pub fn apply_patch(
  take before: OldSnapshot,
  take patch: Input,
  take sink: Sink,
  job_size: Size = 1 << 18,
) -> Sink {
  // All three checksums have matched. `read_trailer` answers for the patch's own.
  claim if succeeds {
    any format.read_trailer(_) returned trailer {
      result.written.crc == trailer.new_snapshot
        and any Baton<Results>.finish(_) returned results {
          results.old_checksum.crc == trailer.old_snapshot
        }
    }
  }

  // It can only read on from where it has got to.
  claim never uses io.Reader.seek
  claim never uses files except [
    io.Reader.fill,
    OldSnapshot.read,
    OldSnapshot.size,
    Sink.admit,
    Place.write,
  ]

  header = format.read_header(edit patch)
  book = RuleBook(read_rules(edit patch))
  is_one_job = before.size() is some(size) and size <= job_size
  core_count = if is_one_job { 1 } else { min(cores.count(), max_cores) }
  old_share = header.layout.map(layout => layout.old_share(job_size)) else job_size
  with Reading = Baton(Script(before, patch, header.separator, old_share)),
      Writing = Baton(Results { sink }) {
    cores.each(core_count, core => run_jobs(header, book, core > 0))
    var script = Reading.finish(), results = Writing.finish()
    if not results.fits or script.progress is :mismatched {
      // Either input could be at fault, and only the patch's checksum can tell which.
      format.require_intact(edit script.patch)
      fail WrongSnapshot {}
    }

    checksums = format.read_trailer(edit script.patch)
    if results.old_checksum.crc != checksums.old_snapshot { fail WrongSnapshot {} }
    if results.sink.written.crc != checksums.new_snapshot { fail DamagedPatch {} }
    take results.sink
  }
}

fn run_jobs(header: Header, book: RuleBook, is_helper: Bool) {
  var job = Job {}, rewriter = Rewriter(), working = 0s
  started = Clock.monotonic()
  while in_turn(Reading, none, (edit script, turn) => (script.read_job(edit job), turn))
      is some((true, turn)) {
    job_started = Clock.monotonic()
    old_checksum = Checksum.of_bytes(job.block.bytes())
    job.block.split(header.separator)
    fits = rewriter.run(job, header, book)
    new_checksum = Checksum.of_bytes(rewriter.lines())
    now = Clock.monotonic()
    working += now - job_started
    place = in_turn(Writing, turn, (edit results, _) => {
      results.fits &= fits
      results.old_checksum.append(old_checksum)
      if results.fits { results.sink.admit(rewriter.lines(), new_checksum) } else { none }
    }) else return

    if take place is some(where_to) { where_to.write(rewriter.lines()) }
    if is_helper and is_in_the_way(now - started, working) { return }
  }
}

// On an overloaded machine, each turn waits for a core that isn't running, and one core alone is
// quicker. So a helper leaves once it has spent nearly all of its time waiting, as it also does for
// a slow pipe or disk.
fn is_in_the_way(elapsed: Duration, working: Duration) -> Bool { elapsed > 50ms + working * 5 }
