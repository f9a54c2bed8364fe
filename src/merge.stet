// Walks two snapshots in step, and pairs their records by key.
import ./keys { KeyOrder }
import ./records { Record, Snapshot }
import ./sorting { Unsorted }

// A record that has `changed` has the same key and shape on both days.
pub type Pairing =
  | unchanged(Record)
  | changed(before: Record, after: Record)
  | removed
  | arrived(Record)

// Visits every record of both snapshots once, in order. Their headers are paired like records, but
// come first whatever their keys are.
pub inline fn merge<E>(
  edit before: Snapshot,
  edit after: Snapshot,
  order: KeyOrder,
  visit: fn(Pairing) fails E,
) {
  // The merged keys rise exactly when each snapshot's do, so one check covers both.
  var keys = RisingKeys { order }
  loop {
    has_before = before.load()

    // Most records are unchanged, and the new copy of one needn't be split.
    if has_before and after.skip_copy_of(before.record()) {
      keys.check(before)
      visit(:unchanged(before.record()))
      before.skip()
      continue
    }

    has_after = after.load()
    if not has_before and not has_after { return }
    is_removal = not has_after or (has_before and comes_first(order, before, after))
    is_arrival = not has_before or (has_after and comes_first(order, after, before))
    keys.check(if is_arrival { after } else { before })
    if not is_removal and not is_arrival and before.record().shape() == after.record().shape() {
      (old_record, new_record) = (before.record(), after.record())
      is_same = old_record.line() == new_record.line()
      visit(if is_same { :unchanged(old_record) } else { :changed(old_record, new_record) })
    } else {
      if not is_arrival { visit(:removed) }
      if not is_removal { visit(:arrived(after.record())) }
    }

    if not is_arrival { before.skip() }
    if not is_removal { after.skip() }
  }
}

fn comes_first(order: KeyOrder, first: Snapshot, second: Snapshot) -> Bool {
  first.line_number > 1 and order.is_less(first.record().key(), second.record().key())
}

type RisingKeys { order: KeyOrder, last: List<u8> = [] }

// Fails unless the snapshot's next key is above the last one that was checked.
inline fn RisingKeys.check(edit self, snapshot: Snapshot) {
  if snapshot.line_number == 1 { return }
  key = snapshot.record().key()
  if snapshot.line_number > 2 and not @order.is_less(@last, key) {
    fail Unsorted { file: snapshot.input.name(), line_number: snapshot.line_number }
  }

  @last.clear()
  @last.extend(key)
}
