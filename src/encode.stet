// Writes a patch, in one pass over both snapshots.
import ./format { Arrivals, Checksums, FieldEdits, Step, StepKind }
import ./merge { KeyOrder, merge }
import ./output { Output }
import ./records { Record, Snapshot }
import ./rules

pub data Totals { edits: Int = 0, arrivals: Int = 0, removals: Int = 0, patch_size: Int = 0 }

type Encoder {
  output: Output = Output(),
  gap: Int = 0,
  edits: FieldEdits = FieldEdits(),
  arrivals: Arrivals = Arrivals(),
  totals: Totals = Totals {},
}

pub fn write_patch<E>(
  take before: Snapshot,
  take after: Snapshot,
  order: KeyOrder,
  add: fn([u8]) fails E,
) -> Totals {
  var encoder = Encoder {}
  format.put_header(edit encoder.output.pending, before.separator)
  rules.put_rules(edit encoder.output.pending, [])
  merge(edit before, edit after, order, pairing => {
    match pairing {
      :paired(old_record, new_record) => encoder.put_pair(old_record, new_record)
      :removed => encoder.put_removal()
      :arrived(record) => encoder.put_arrival(record)
    }

    encoder.output.send_if_full(add)
  })

  encoder.put_step(:end)
  checksums = Checksums { old_snapshot: before.input.checksum, new_snapshot: after.input.checksum }
  checksums.put(edit encoder.output.pending)
  encoder.output.send(add)
  encoder.output.pending.put_le64(encoder.output.sent_checksum)
  encoder.output.send(add)
  Totals { ..encoder.totals, patch_size: encoder.output.sent_size }
}

fn Encoder.put_step(edit self, kind: StepKind) {
  Step { gap: @gap, kind }.put(edit @output.pending)
  @gap = 0
}

fn Encoder.put_removal(edit self) {
  @put_step(:removal)
  @totals.removals += 1
}

fn Encoder.put_arrival(edit self, record: Record) {
  @put_step(:arrival)
  @arrivals.put(edit @output.pending, record)
  @totals.arrivals += 1
}

fn Encoder.put_pair(edit self, before: Record, after: Record) {
  if before.line != after.line {
    for column in 0..before.field_count() {
      (old_value, new_value) = (before.field(column), after.field(column))
      if old_value != new_value { @edits.add(column, old_value, new_value) }
    }
  }

  if @edits.is_empty() {
    @gap += 1
    return
  }

  @put_step(:change)
  @edits.move_to(edit @output.pending)
  @totals.edits += 1
}
