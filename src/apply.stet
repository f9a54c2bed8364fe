// Applies a patch, in one pass over it and the old snapshot.
import io
import ./delta { Mismatch }
import ./format
import ./input { Input }
import ./output { Output }
import ./rewrite { Rewriter }
import ./rules { RuleBook, read_rules }
import ./script { Script }
import ./wire { DamagedPatch }

pub data WrongSnapshot {}

// Passes the new snapshot to `add`. The checksums come last, so if this fails, the caller has to
// throw away what it was given.
pub fn apply_patch<E>(
  take before: io.Reader,
  take patch: Input,
  job_size: Size = 1 << 17,
  add: fn([u8]) fails E,
) {
  separator = format.read_header(edit patch)
  book = RuleBook(read_rules(edit patch))
  var script = Script(before, patch, separator, job_size), rewriter = Rewriter()
  var output = Output(), fits = true
  while script.next() is some(job) {
    output.pending = rewriter.run(job, separator, book) catch Mismatch(_) {
      fits = false
      break
    }

    output.send(add)
  }

  if not fits or script.progress is :mismatched {
    // Either input could be at fault, and only the patch's checksum can tell which.
    format.require_intact(edit script.patch)
    fail WrongSnapshot {}
  }

  checksums = format.read_trailer(edit script.patch)
  if script.old_checksum != checksums.old_snapshot { fail WrongSnapshot {} }
  if output.sent_checksum != checksums.new_snapshot { fail DamagedPatch {} }
}
