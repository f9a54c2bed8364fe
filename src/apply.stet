// Applies a patch, in one pass over it and the old snapshot.
import ./delta { Mismatch, read_delta }
import ./format { Arrivals, FieldTag }
import ./input { Input }
import ./output { Output }
import ./records { Record, Snapshot }
import ./rules { Match, RuleBook, read_rules, split_column }
import ./wire { DamagedPatch }

pub data WrongSnapshot {}

// Passes the new snapshot to `add`. The checksums come last, so if this fails, the caller has to
// throw away what it was given.
pub fn apply_patch<E>(take old_input: Input, take patch: Input, add: fn([u8]) fails E) {
  separator = format.read_header(edit patch)
  var before = Snapshot(old_input, separator), output = Output()
  apply_steps(edit before, edit patch, edit output, add) catch Mismatch(_) {
    // Either input could be at fault, and only the patch's checksum can tell which.
    format.require_intact(edit patch)
    fail WrongSnapshot {}
  }

  checksums = format.read_trailer(edit patch)
  if before.input.checksum != checksums.old_snapshot { fail WrongSnapshot {} }
  output.send(add)
  if output.sent_checksum != checksums.new_snapshot { fail DamagedPatch {} }
}

fn apply_steps<E>(
  edit before: Snapshot,
  edit patch: Input,
  edit output: Output,
  add: fn([u8]) fails E,
) {
  book = RuleBook(read_rules(edit patch))
  var arrivals = Arrivals(), matches = List<Match>()
  loop {
    step = format.read_step(edit patch)
    for _ in 0..step.gap {
      if not before.load() { fail Mismatch {} }
      book.find_matches(before.record(), edit matches)
      if matches.is_empty() {
        output.pending.extend(before.record().line())
      } else {
        write_record(before.record(), book, matches, none, edit patch, edit output.pending)
      }

      before.skip()
      output.send_if_full(add)
    }

    match step.kind {
      :change => {
        if not before.load() { fail Mismatch {} }
        book.find_matches(before.record(), edit matches)
        first_edit = format.read_field_tag(edit patch)
        write_record(before.record(), book, matches, first_edit, edit patch, edit output.pending)
        before.skip()
      }
      :removal => {
        if not before.load() { fail Mismatch {} }
        before.skip()
      }
      :arrival => arrivals.read(edit patch, before.separator, edit output.pending)
      :end => {
        if before.load() { fail Mismatch {} }
        return
      }
    }

    output.send_if_full(add)
  }
}

// Appends the record as its rules and its edits leave it. An edit overrides the rules for its
// field.
fn write_record(
  record: Record,
  book: RuleBook,
  matches: [Match],
  first_edit: FieldTag?,
  edit patch: Input,
  edit out: List<u8>,
) {
  var copied = 0, later_matches = matches, next_edit = first_edit
  for column in 0..record.field_count() {
    (field_matches, rest) = split_column(later_matches, column)
    later_matches = rest
    is_edited = next_edit?.column == column
    if not is_edited and field_matches.is_empty() { continue }
    out.extend(record.text[copied..record.start_of(column)])
    copied = record.end_of(column)
    if is_edited {
      read_delta(edit patch, record.field(column), edit out)
      next_edit = if next_edit?.is_last == true { none } else { format.read_field_tag(edit patch) }
      if next_edit is some(tag) and tag.column <= column { fail DamagedPatch {} }
    } else {
      book.write_field(field_matches, record.field(column), edit out)
    }
  }

  if next_edit is not none { fail Mismatch {} }
  out.extend(record.text[copied..record.stop])
}
