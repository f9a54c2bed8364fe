// Prepares the votes of a span's changed fields, so that the tally, which takes them one at a time,
// has little left to do.
import ./change { Change }
import ./explain { Explainer, max_value_size }
import ./hashing { fingerprint }
import ./pairing { Difference, Part }
import ./records { Record }
import ./spans { Range }

// This bounds the work for each changed field. What it leaves out is sent as edits.
const max_tested_columns = 64

// A field that has changed. `changes[..count]` are the hashes of the changes that would explain it.
// `text` holds its old record and then, from `value_start`, its new value.
pub data Ballot {
  changes: [u64; 3],
  count: Int,
  column: Int,
  record: Range,
  value: Range,
  conditions: Range,
}

// A ballot's `record` and `value` are in `text`. Its `conditions` are hashes, unless it's so
// unlikely to get a vote that they were left out.
pub data Ballots { ballots: List<Ballot> = [], text: List<u8> = [], conditions: List<u64> = [] }

// The hash covers the change and its column.
fn hash_of(column: Int, change: Change) -> u64 {
  var bytes = List<u8>()
  change.put(edit bytes)
  fingerprint(~u64(column), bytes)
}

// Visits the columns that a rule for `column` may test. No two records share a key, so none tests
// that.
pub inline fn each_tested_column(record: Record, column: Int, visit: fn(Int)) {
  for position in 0..min(record.field_count(), max_tested_columns) {
    // The key's turn goes to the changed column, if that would otherwise have none.
    if position == 0 and column < max_tested_columns { continue }
    tested = if position == 0 { column } else { position }
    if record.field(tested).size <= max_value_size { visit(tested) }
  }
}

pub inline fn hash_conditions(record: Record, column: Int, edit hashes: List<u64>) {
  each_tested_column(
    record,
    column,
    tested => hashes.push(fingerprint(u64(tested), record.field(tested))),
  )
}

// Once one core has seen a change this often, few of its fields get a vote.
const overexposed = 8192

// One core's state. `sightings` counts changes by their hashes.
pub type Canvasser {
  explainer: Explainer = Explainer(),
  sightings: List<Int> = List.filled(1 << 10, 0),
}

pub fn Canvasser.new() -> Canvasser { Canvasser {} }

pub simd fn Canvasser.add_part(edit self, part: Part, edit out: Ballots) {
  var record = Range { start: 0, stop: 0 }, last_line = -1
  for difference in part.differences {
    if difference.column == 0 { continue }
    explanation = @explainer.explain(part, difference, hash_of)
    if explanation.count == 0 { continue }
    old_record = part.before.record(difference.line)
    if difference.line != last_line { record = out.keep(old_record.line()) }
    last_line = difference.line
    edit sightings = @sightings[Int(explanation.labels[explanation.count - 1] % (1 << 10))]
    sightings += 1
    start = out.conditions.size
    if sightings < overexposed {
      hash_conditions(old_record, difference.column, edit out.conditions)
    }

    value = out.keep(part.new_value(difference))
    out.ballots.push(Ballot {
      changes: explanation.labels,
      count: explanation.count,
      column: difference.column,
      record,
      value,
      conditions: Range { start, stop: out.conditions.size },
    })
  }
}

inline fn Ballots.keep(edit self, bytes: [u8]) -> Range {
  @text.extend(bytes)
  Range { start: @text.size - bytes.size, stop: @text.size }
}
