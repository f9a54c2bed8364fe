// Finds which of many conditions records meet, with one lookup for each column that they test.
import masks
import ./block { Block, Line }
import ./hashing { Head, Shift, no_head, shift_for, slot_count }

// A record meets this if its field in `column` is exactly `value`.
pub data Condition { column: Int, value: List<u8> }

// The id that stands for no condition.
pub const unmet = u32(0)

// The conditions that test one column. `slots` is an open-addressed table of their ids, by their
// values' heads. A value that's longer than its head only makes sure that its slot isn't empty.
type Column { column: Size, shift: Shift, slots: List<u32>, long_values: Map<List<u8>, u32> }

// Gives each distinct condition an id below `id_limit()`.
pub type ConditionIndex { columns: List<Column> = [], heads: List<Head> = [no_head] }

pub fn ConditionIndex.new(conditions: [Condition]) -> ConditionIndex {
  var index = ConditionIndex {}, by_column = Map<Int, Set<List<u8>>>()
  for each in conditions { by_column.get_or_insert(each.column, Set()).add(each.value) }
  for column in by_column.keys().sorted() {
    // No record has more fields than a size can count.
    if Size.of(column) is some(position) { index.add_column(position, by_column[column]) }
  }

  index
}

fn ConditionIndex.add_column(edit self, position: Size, values: Set<List<u8>>) {
  shift = shift_for(values.size)
  slots = List.filled(slot_count(shift), unmet)
  var column = Column { column: position, shift, slots, long_values: Map() }
  for value in values {
    (head, id) = (Head.of_value(value), u32(@heads.size))
    if head.is_whole() {
      column.slots[column.probe(@heads, head)] = id
      @heads.push(head)
    } else {
      edit slot = column.slots[Int(head.hash() >> shift)]
      if slot == unmet { slot = id }
      column.long_values[value] = id
      @heads.push(no_head)
    }
  }

  @columns.push(column)
}

pub fn ConditionIndex.id_limit(self) -> Size { @heads.size }

// Returns the row of findings that has this column, if it's tested.
pub fn ConditionIndex.row_of(self, column: Int) -> Size? {
  row = @columns.partition_point(each => each.column < column)
  if @columns.get(row)?.column == column { row } else { none }
}

pub fn ConditionIndex.id_of(self, condition: Condition) -> u32 {
  row = @row_of(condition.column) else return unmet
  @columns[row].find(@heads, condition.value)
}

// Lines are tested in groups, a column at a time, so that much of the work is done in vectors.
pub const group_size = 64

// For each line of a group, the id of the condition that it meets in one column, or `unmet`.
pub type Row = [u32; group_size]

// Tests the group that begins at line `first`. Gives `rows` one for each tested column, as far as
// any of those lines reaches. Returns a bit for each line that meets a condition.
pub fn ConditionIndex.test_group(self, block: Block, first: Size, edit rows: List<Row>) -> u64 {
  lines = block.lines[first..=min(first + group_size, block.line_count)]
  var met = u64(0)
  for position, column in @columns {
    rows.grow_to(position + 1, [unmet; group_size])
    edit row = rows[position]
    var verdict = column.test_heads(@heads, block.text, block.ends, lines, edit row)
    if verdict.is_out_of_reach {
      rows.truncate(position)
      break
    }

    met |= verdict.met
    while verdict.in_doubt != 0 {
      line = masks.first_set_bit(verdict.in_doubt)
      verdict.in_doubt = masks.clear_first_set_bit(verdict.in_doubt)
      row[line] = column.find(@heads, block.record(first + line).field(column.column))
      met |= u64(row[line] != unmet) << line
    }
  }

  met
}

// A line is in doubt if its slot belongs to some other head.
type Verdict { met: u64, in_doubt: u64, is_out_of_reach: Bool }

// The last of `lines` only says where the others end.
simd fn Column.test_heads(
  self,
  heads: [Head],
  text: [u8],
  ends: [Size],
  lines: [Line],
  edit row: Row,
) -> Verdict {
  require 1 <= lines.size <= group_size + 1

  var lows = [u64(0); group_size], highs = [u64(0); group_size], sizes = [-1; group_size]
  column = @column
  for k in 0..lines.size - 1 {
    field = lines[k].first_field + column
    if field >= lines[k + 1].first_field { continue }
    start = if column == 0 { lines[k].start } else { ends[field - 1] + 1 }
    bytes = text[start..start + 16]
    (lows[k], highs[k], sizes[k]) = (bytes.load_le64(0), bytes.load_le64(8), ends[field] - start)
  }

  var homes = [u64(0); group_size]
  (shift, slots) = (@shift, @slots[..])
  for k in 0..group_size {
    head = Head.of_words(lows[k], highs[k], sizes[k])
    (lows[k], highs[k], homes[k]) = (head.low, head.high, head.hash() >> shift)
  }

  var slot_lows = [u64(0); group_size], slot_highs = [u64(0); group_size]
  for k in 0..group_size {
    id = slots[Int(homes[k])]
    (row[k], slot_lows[k], slot_highs[k]) = (id, heads[id].low, heads[id].high)
  }

  for k in 0..group_size {
    row[k] = if sizes[k] < 0 { unmet } else { row[k] }
  }

  occupied = masks.bitmask_x64(k => row[k] != unmet)
  same = masks.bitmask_x64(k => ((lows[k] ^ slot_lows[k]) | (highs[k] ^ slot_highs[k])) == 0)
  reached = masks.bitmask_x64(k => sizes[k] >= 0)
  Verdict { met: occupied & same, in_doubt: occupied & ~same, is_out_of_reach: reached == 0 }
}

fn Column.find(self, heads: [Head], value: [u8]) -> u32 {
  head = Head.of_value(value)
  if head.is_whole() { @slots[@probe(heads, head)] } else { @long_values.get(value) else unmet }
}

// Returns the slot where this head is or would go.
fn Column.probe(self, heads: [Head], head: Head) -> Int {
  var at = Int(head.hash() >> @shift)
  while @slots[at] != unmet and heads[@slots[at]] != head { at = (at + 1) & (@slots.size - 1) }
  at
}
