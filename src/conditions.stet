// Finds which of many conditions a record meets, with one lookup for each column that they test.
import ./block { Block }
import ./hashing { Head, Shift, no_head, shift_for, slot_count }
import ./records { Record }

// A record meets this if its field in `column` is exactly `value`.
pub data Condition { column: Int, value: List<u8> }

// The id that stands for no condition.
pub const unmet = u32(0)

// The conditions that test one column. `slots` is an open-addressed table of their ids, by their
// values' heads. Long values may share a head, and only the first of those is in it.
type Column { column: Size, shift: Shift, slots: List<u32>, long_values: Map<List<u8>, u32> }

// Gives each distinct condition an id below `id_limit()`.
pub type ConditionIndex { columns: List<Column> = [], heads: List<Head> = [no_head] }

pub fn ConditionIndex.new(conditions: [Condition]) -> ConditionIndex {
  var index = ConditionIndex {}, by_column = Map<Int, Set<List<u8>>>()
  for each in conditions { by_column.get_or_insert(each.column, Set()).add(each.value) }
  for column in by_column.keys().sorted() {
    // No record has more fields than a size can count.
    if Size.of(column) is some(position) { index.add_column(position, by_column[column]) }
  }

  index
}

fn ConditionIndex.add_column(edit self, position: Size, values: Set<List<u8>>) {
  shift = shift_for(values.size)
  slots = List.filled(slot_count(shift), unmet)
  var column = Column { column: position, shift, slots, long_values: Map() }
  for value in values {
    (head, id) = (Head.of_value(value), u32(@heads.size))
    at = column.probe(@heads, head)
    if column.slots[at] == unmet { column.slots[at] = id }
    if not head.is_whole() { column.long_values[value] = id }
    @heads.push(head)
  }

  @columns.push(column)
}

pub fn ConditionIndex.id_limit(self) -> Size { @heads.size }

pub fn ConditionIndex.id_of(self, condition: Condition) -> u32 {
  column =
    @columns.get(@columns.partition_point(each => each.column < condition.column)) else return unmet
  if column.column != condition.column { return unmet }
  column.find(@heads, Head.of_value(condition.value), () => column.find_long(condition.value))
}

// Visits each field of the block whose column is tested, in order. Passes its line, its position in
// the block, and the id of the condition that it meets, or `unmet`.
pub inline fn ConditionIndex.each_tested(self, block: Block, visit: fn(Size, Size, u32)) {
  if @columns.is_empty() { return }
  (text, ends, heads) = (block.text[..], block.ends[..], @heads[..])
  lines = block.lines[..=block.line_count]
  for line in 0..lines.size - 1 {
    first = lines[line].first_field
    line_ends = ends[first..lines[line + 1].first_field]
    for column in @columns {
      if column.column >= line_ends.size { break }
      start = if column.column == 0 { lines[line].start } else { line_ends[column.column - 1] + 1 }
      stop = line_ends[column.column]
      id = column.find(heads, Head.at(text, start, stop), () => column.find_long(text[start..stop]))
      visit(line, first + column.column, id)
    }
  }
}

pub inline fn ConditionIndex.each_met(self, record: Record, visit: fn(u32)) {
  for column in @columns {
    if column.column >= record.field_count() { break }
    value = record.field(column.column)
    id = column.find(@heads, Head.of_value(value), () => column.find_long(value))
    if id != unmet { visit(id) }
  }
}

inline fn Column.find(self, heads: [Head], head: Head, find_long: fn() -> u32) -> u32 {
  id = @slots[Int(head.hash() >> @shift)]

  // The usual answers are an empty slot and an exact match. They share a branch, since which of
  // them it will be is hard to predict.
  doubt = heads[id].difference(head) | u64(not head.is_whole())
  if min(doubt, u64(id)) == 0 { return id }
  if head.is_whole() { @slots[@probe(heads, head)] } else { find_long() }
}

fn Column.find_long(self, value: [u8]) -> u32 { @long_values.get(value) else unmet }

// Returns the slot where this head is or would go.
fn Column.probe(self, heads: [Head], head: Head) -> Int {
  var at = Int(head.hash() >> @shift)
  while @slots[at] != unmet and heads[@slots[at]] != head { at = (at + 1) & (@slots.size - 1) }
  at
}
