// Prepares the votes of a span's changed fields, so that the tally, which takes them one at a time,
// has little left to do.
import ./change { Change }
import ./explain { Explainer, max_value_size }
import ./hashing { fingerprint }
import ./layout { Layout, old_column_of, takes_rules }
import ./leads { Focus, Role }
import ./pairing { Part }
import ./records { Record }

// This bounds the work for each changed field, and lets a role have a bit for each column. What it
// leaves out is sent as edits.
const max_tested_columns = 64

// A changed field, by where its old record and its new value begin in their files.
pub data Field { record_at: Size, value_at: Size, column: Size }

// Where the hashes of a ballot's conditions are. `next(n)` is the next n of its span's. They're
// left out for a field that's unlikely to get a vote, or that would need a list of its own.
pub type Conditions = next(u8) | same_as_last | left_out

// `changes[..change_count]` are the hashes of the changes that would explain the field.
pub data Ballot {
  field: Field,
  changes: [u64; 3],
  change_count: u8,
  conditions: Conditions,
  is_explained: Bool,  // By some lead.
  is_wanted: Bool,     // By some lead that doesn't explain it.
}

// `wanted` has the role's bits for each ballot that `is_wanted`. Few are, and a ballot's size
// decides the peak memory of a busy day.
pub data Ballots { ballots: List<Ballot> = [], conditions: List<u64> = [], wanted: List<u64> = [] }

// Returns about how many bytes they hold.
pub fn Ballots.weight(self) -> Int { 56 * @ballots.size + 8 * (@conditions.size + @wanted.size) }

// The hash covers the change and its column.
pub fn hash_of(column: Int, change: Change) -> u64 {
  var bytes = List<u8>()
  bytes.reserve(32)
  change.put(edit bytes)
  fingerprint(~u64(column), bytes)
}

// Visits the old columns that a rule for a new one may test. No two records share a key, so none
// tests that.
pub inline fn each_tested_column(layout: Layout?, record: Record, column: Int, visit: fn(Int)) {
  far = far_column(layout, record, column)
  for position in 0..min(record.field_count(), max_tested_columns) {
    // The key's turn goes to the changed column, if that would otherwise have none.
    tested = if position > 0 { position } else { far else continue }
    if record.field(tested).size <= max_value_size { visit(tested) }
  }
}

// Returns the old column that a new one comes from, if that's too far for other columns' rules.
inline fn far_column(layout: Layout?, record: Record, column: Int) -> Int? {
  old_column = try old_column_of(layout, record, column)
  if old_column >= max_tested_columns { old_column } else { none }
}

pub inline fn hash_conditions(
  layout: Layout?,
  record: Record,
  column: Int,
  edit hashes: List<u64>,
) {
  each_tested_column(
    layout,
    record,
    column,
    tested => hashes.push(fingerprint(u64(tested), record.field(tested))),
  )
}

// Once one core has seen a change this often, so few of its fields get a vote that it's quicker to
// read those again than to hash them all.
const overexposed = 1 << 13

const sighting_slots = 1 << 10

// One core's state. `sightings` counts changes by their hashes.
pub type Canvasser {
  explainer: Explainer = Explainer(),
  sightings: List<Int> = List.filled(sighting_slots, 0),
  largest_edits: List<Int> = [],  // By column.
  box: Ballots = Ballots {},
}

pub fn Canvasser.new() -> Canvasser { Canvasser {} }

// Returns 0 if this core has seen no change to the column.
pub fn Canvasser.largest_edit(self, column: Int) -> Int { @largest_edits.get(column) else 0 }

// Many spans' ballots may be waiting at once, so each gets a copy with no room to spare.
pub fn Canvasser.finish_span(edit self) -> Ballots {
  ballots = copy @box
  @box.ballots.clear()
  @box.conditions.clear()
  @box.wanted.clear()
  ballots
}

// Only a further survey has a `focus`.
pub simd fn Canvasser.add_part(edit self, part: Part, focus: Focus? = none) {
  edit out = @box
  var hashed_line = -1
  for difference in part.differences {
    record = part.before.record(difference.line)
    if difference.column == 0 or not takes_rules(part.layout, record) { continue }
    explanation = @explainer.explain(part, difference, hash_of)
    if explanation.count == 0 { continue }
    var role = Role {}
    if focus is some(given) {
      changes = explanation.labels[..explanation.count]
      role = given.role(part.layout, record, difference.column, changes) else continue
    }

    is_wanted = role.wanted != 0
    if is_wanted { out.wanted.push(role.wanted) }
    @largest_edits.grow_to(difference.column + 1, 0)
    edit largest = @largest_edits[difference.column]
    largest = max(largest, explanation.edit_size)
    edit sightings = @sightings[Int(explanation.labels[explanation.count - 1] % sighting_slots)]
    sightings += 1
    conditions: Conditions = if (sightings >= overexposed and not is_wanted)
        or far_column(part.layout, record, difference.column) is not none {
      :left_out
    } else if difference.line == hashed_line {
      :same_as_last
    } else {
      start = out.conditions.size
      hash_conditions(part.layout, record, difference.column, edit out.conditions)
      hashed_line = difference.line
      :next(u8(out.conditions.size - start))
    }

    field = Field {
      record_at: part.old_offset + record.start,
      value_at: part.new_offset + difference.start,
      column: difference.column,
    }

    out.ballots.push(Ballot {
      field,
      changes: explanation.labels,
      change_count: u8(explanation.count),
      conditions,
      is_explained: role.is_explained,
      is_wanted,
    })
  }
}
