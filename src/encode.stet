// Writes a patch with given rules, in one pass over both snapshots, and weighs the rules as it
// goes.
import ./format { Arrivals, Checksums, FieldEdits, Step, StepKind }
import ./ledger { Effect, Entry }
import ./keys { KeyOrder }
import ./merge { merge }
import ./output { Output }
import ./records { Record, Snapshot }
import ./rules { Match, Rule, RuleBook, put_rules, split_column }

pub data Totals {
  rules: List<Entry> = [],
  edits: Int = 0,
  arrivals: Int = 0,
  removals: Int = 0,
  patch_size: Int = 0,
}

type Encoder {
  output: Output = Output(),
  gap: Int = 0,
  position: Int = 0,  // How many records have been paired.
  predicted: List<u8> = [],
  edits: FieldEdits = FieldEdits(),
  arrivals: Arrivals = Arrivals(),
  totals: Totals,
}

pub fn write_patch<E>(
  take before: Snapshot,
  take after: Snapshot,
  order: KeyOrder,
  rules: [Rule],
  add: fn([u8]) fails E,
) -> Totals {
  book = RuleBook(rules)
  var encoder = Encoder { totals: Totals { rules: rules.map(rule => Entry(rule)) } }
  var matches = List<Match>()
  format.put_header(edit encoder.output.pending, before.separator)
  put_rules(edit encoder.output.pending, rules)
  merge(edit before, edit after, order, pairing => {
    match pairing {
      :unchanged(record) => {
        book.find_matches(record, edit matches)
        if matches.is_empty() {
          encoder.pass_on()
        } else {
          encoder.put_pair(record, record, matches)
        }
      }
      :changed(old_record, new_record) => {
        book.find_matches(old_record, edit matches)
        encoder.put_pair(old_record, new_record, matches)
      }
      :removed => encoder.put_removal()
      :arrived(record) => encoder.put_arrival(record)
    }

    encoder.output.send_if_full(add)
  })

  encoder.put_step(:end)
  checksums = Checksums { old_snapshot: before.input.checksum, new_snapshot: after.input.checksum }
  checksums.put(edit encoder.output.pending)
  encoder.output.send(add)
  encoder.output.pending.put_le64(encoder.output.sent_checksum)
  encoder.output.send(add)
  Totals { ..encoder.totals, patch_size: encoder.output.sent_size }
}

fn Encoder.put_step(edit self, kind: StepKind) {
  Step { gap: @gap, kind }.put(edit @output.pending)
  @gap = 0
}

fn Encoder.put_removal(edit self) {
  @put_step(:removal)
  @totals.removals += 1
}

fn Encoder.put_arrival(edit self, record: Record) {
  @put_step(:arrival)
  @arrivals.put(edit @output.pending, record)
  @totals.arrivals += 1
}

inline fn Encoder.pass_on(edit self) {
  @position += 1
  @gap += 1
}

fn Encoder.put_pair(edit self, before: Record, after: Record, matches: [Match]) {
  @position += 1
  var later_matches = matches
  for column in 0..before.field_count() {
    (field_matches, rest) = split_column(later_matches, column)
    later_matches = rest
    (old_value, new_value) = (before.field(column), after.field(column))
    is_right = if field_matches.is_empty() {
      old_value == new_value
    } else {
      @try_rules(field_matches, old_value, new_value)
    }

    if not is_right { @edits.add(column, old_value, new_value) }
  }

  if @edits.is_empty() {
    @gap += 1
    return
  }

  @put_step(:change)
  @edits.move_to(edit @output.pending)
  @totals.edits += 1
}

// Returns whether these rules, which are all for one field, leave it with its new value.
fn Encoder.try_rules(edit self, matches: [Match], old_value: [u8], new_value: [u8]) -> Bool {
  edit_size = @edits.measure(matches[0].column, old_value, new_value)
  var is_right = old_value == new_value, decision: (Int, Effect)? = none
  for each in matches {
    edit entry = @totals.rules[each.rule]
    @predicted.clear()
    if not entry.rule.change.rewrite(old_value, edit @predicted) { continue }
    effect = Effect {
      was_right: is_right,
      is_right: @predicted == new_value,
      edit_size,
      position: @position,
    }

    entry.post_fit(effect)
    is_right = effect.is_right
    decision = (each.rule, effect)
  }

  if decision is some((rule, effect)) { @totals.rules[rule].post_decision(effect) }
  is_right
}
