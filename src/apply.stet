// Applies a patch, in one pass over it and the old snapshot.
import ./delta { Mismatch, read_delta }
import ./format { Arrivals, FieldTag }
import ./input { Input }
import ./output { Output }
import ./records { Record, Snapshot }
import ./wire { DamagedPatch }

pub data WrongSnapshot {}

// Passes the new snapshot to `add`. The checksums come last, so if this fails, the caller has to
// throw away what it was given.
pub fn apply_patch<E>(take old_input: Input, take patch: Input, add: fn([u8]) fails E) {
  separator = format.read_header(edit patch)
  var before = Snapshot(old_input, separator), output = Output()
  apply_steps(edit before, edit patch, edit output, add) catch Mismatch(_) {
    // Either input could be at fault, and only the patch's checksum can tell which.
    format.require_intact(edit patch)
    fail WrongSnapshot {}
  }

  checksums = format.read_trailer(edit patch)
  if before.input.checksum != checksums.old_snapshot { fail WrongSnapshot {} }
  output.send(add)
  if output.sent_checksum != checksums.new_snapshot { fail DamagedPatch {} }
}

fn apply_steps<E>(
  edit before: Snapshot,
  edit patch: Input,
  edit output: Output,
  add: fn([u8]) fails E,
) {
  var arrivals = Arrivals()
  loop {
    step = format.read_step(edit patch)
    for _ in 0..step.gap {
      if not before.load() { fail Mismatch {} }
      output.pending.extend(before.record().line)
      before.skip()
      output.send_if_full(add)
    }

    match step.kind {
      :change => {
        if not before.load() { fail Mismatch {} }
        write_edited(before.record(), edit patch, edit output.pending)
        before.skip()
      }
      :removal => {
        if not before.load() { fail Mismatch {} }
        before.skip()
      }
      :arrival => arrivals.read(edit patch, before.separator, edit output.pending)
      :end => {
        if before.load() { fail Mismatch {} }
        return
      }
    }

    output.send_if_full(add)
  }
}

// Appends the record, with the edits that come next in the patch.
fn write_edited(record: Record, edit patch: Input, edit out: List<u8>) {
  var copied = 0, first_free_column = 0
  loop {
    FieldTag { column, is_last } = format.read_field_tag(edit patch)
    if column < first_free_column { fail DamagedPatch {} }
    if column >= record.field_count() { fail Mismatch {} }
    out.extend(record.line[copied..record.start_of(column)])
    read_delta(edit patch, record.field(column), edit out)
    copied = record.end_of(column)
    first_free_column = column + 1
    if is_last { break }
  }

  out.extend(record.line[copied..])
}
