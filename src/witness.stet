// The tally knows a rule only by its hash. A witness says where to find it again, which is much
// quicker to note than the rule itself, and most are never needed.
import cores
import ./ballots { Field, each_tested_column }
import ./block { Block }
import ./change { Change, each_change }
import ./comparison { Comparison }
import ./conditions { Condition }
import ./explain { max_value_size }
import ./layout { laid_out_count, laid_out_field }
import ./pairing { read_lines }
import ./records { Record }
import ./rules { Rule }
import ./spans { Range }

// A field that voted, and the positions of the condition and the change on its ballot.
pub data Witness { field: Field, condition: u8, change: u8 }

// Reads old records by their offsets, and keeps the last, since one may be long and have many
// fields.
pub type RecordReader { block: Block = Block(), at: Int = -1 }

pub fn RecordReader.new() -> RecordReader { RecordReader {} }
pub fn RecordReader.record(self) -> Record { @block.record(0) }

pub fn RecordReader.read(edit self, comparison: Comparison, field: Field) {
  if @at != field.record_at {
    range = Range { start: field.record_at, stop: comparison.old_size() }
    _ = read_lines(comparison.old_file, range, 128, edit @block)
    @block.split(comparison.old_separator)
    @at = field.record_at
  }

  if field.column >= laid_out_count(comparison.layout, @record()) {
    fail comparison.old_file.error(:changed)
  }
}

// Returns each witness's rule, which it works out by reading both snapshots again.
pub fn recover_rules(comparison: Comparison, witnesses: [Witness]) -> List<Rule> {
  // In the order of the files, a long record is read once, however many witnesses it has.
  var order = List.filled_by(witnesses.size, position => position)
  order.sort_by_int(position => witnesses[position].field.value_at)
  batches = order.chunks(512).list().map(batch => batch.map(position => witnesses[position]))
  var rules = List<Rule>()
  rules.reserve_exact(witnesses.size)
  for batch in take cores.map(batches, batch => recover_batch(comparison, batch)) {
    rules.append(batch)
  }

  // This puts them back in the witnesses' order, without a copy.
  for at in 0..order.size {
    while order[at] != at {
      other = order[at]
      rules.swap(at, other)
      order.swap(at, other)
    }
  }

  rules
}

fn recover_batch(comparison: Comparison, witnesses: [Witness]) -> List<Rule> {
  var reader = RecordReader(), value = Block(), last: Field? = none
  var tested_columns = List<Int>(), changes = List<Change>()
  witnesses.map(witness => {
    field = witness.field
    if last != field {
      last = field
      reader.read(comparison, field)
      read_value(comparison, field.value_at, edit value)
      tested_columns.clear()
      changes.clear()
      each_tested_column(
        comparison.layout,
        reader.record(),
        field.column,
        tested => tested_columns.push(tested),
      )
      each_change(
        laid_out_field(comparison.layout, reader.record(), field.column),
        value.bytes(),
        max_value_size,
        change => changes.push(change),
      )
    }

    tested = tested_columns.get(witness.condition) else fail comparison.old_file.error(:changed)
    change = changes.get(witness.change) else fail comparison.new_file.error(:changed)
    condition = Condition { column: tested, value: reader.record().field(tested) }
    Rule { condition, column: field.column, change }
  })
}

// Reads the new snapshot's field that begins at `at`.
fn read_value(comparison: Comparison, at: Size, edit value: Block) {
  value.truncate(0)
  loop {
    (from, wanted) = (at + value.size, max(value.size, 64))
    count = value.read_more(wanted, (edit into) => comparison.new_file.read_at(from, edit into))
    stop = value.field_end(0, comparison.new_separator)
    if stop < value.size or count < wanted { return value.truncate(stop) }
  }
}
