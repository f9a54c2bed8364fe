// Finds which of many conditions records meet, with one lookup for each column that they test.
import masks
import ./block { Block, Line, has_field }
import ./hashing { Head, Shift, no_head, shift_for, slot_count }

// A record meets this if its field in `column` is exactly `value`.
pub data Condition { column: Int, value: List<u8> }

pub spec fn Condition.is_met(self, block: Block, line: Int) -> Bool {
  has_field(block.text, block.ends, block.lines, line, @column, @value)
}

// The id that stands for no condition.
pub const unmet = u32(0)

// The conditions that test one column. `slots` is an open-addressed table of their ids, by their
// values' heads. A value that's longer than its head only makes sure that its slot isn't empty.
type Column { column: Size, shift: Shift, slots: List<u32>, long_values: Map<List<u8>, u32> }

// Gives each distinct condition an id below `id_limit()`.
pub type ConditionIndex {
  columns: List<Column> = [],
  heads: List<Head> = [no_head],
  pub readonly by_id: ProofOnly<List<Condition>> =
    proof_only([Condition { column: -1, value: [] }]),
}
  claim are_heads_of(@heads, @by_id)
  claim every column in @columns { column.has_ids_from(@by_id) }

spec fn are_heads_of(heads: [Head], by_id: [Condition]) -> Bool {
  heads.size == by_id.size
    and every id, head in heads { head == no_head or head.holds(by_id[id].value) }
}

spec fn Column.has_ids_from(self, by_id: [Condition]) -> Bool {
  (every id in @slots {
    id == unmet or (id < by_id.size and by_id[id].column == @column)
  })
    and every value, id in @long_values {
      id < by_id.size and by_id[id].column == @column and by_id[id].value == value
    }
}

pub fn ConditionIndex.new(conditions: [Condition]) -> ConditionIndex {
  var index = ConditionIndex {}, by_column = Map<Int, Set<List<u8>>>()
  for each in conditions { by_column.get_or_insert(each.column, Set()).add(each.value) }
  for column in by_column.keys().sorted() {
    // No record has more fields than a size can count.
    if Size.of(column) is some(position) { index.add_column(position, by_column[column]) }
  }

  index
}

fn ConditionIndex.add_column(edit self, position: Size, values: Set<List<u8>>) {
  shift = shift_for(values.size)
  slots = List.filled(slot_count(shift), unmet)
  var column = Column { column: position, shift, slots, long_values: Map() }
  for value in values {
    invariant are_heads_of(@heads, @by_id)
      and column.has_ids_from(@by_id)
      and column.column == position

    @by_id = proof_only(@by_id + [Condition { column: position, value }])
    (head, id) = (Head.of_value(value), u32(@heads.size))
    if head.is_whole() {
      column.slots[column.probe(@heads, head)] = id
      @heads.push(head)
    } else {
      edit slot = column.slots[Int(head.hash() >> shift)]
      if slot == unmet { slot = id }
      column.long_values[value] = id
      @heads.push(no_head)
    }
  }

  @columns.push(column)
}

pub fn ConditionIndex.id_limit(self) -> Size { @heads.size }

// Returns the row of findings that has this column, if it's tested.
pub fn ConditionIndex.row_of(self, column: Int) -> Size? {
  row = @columns.partition_point(each => each.column < column)
  if @columns.get(row)?.column == column { row } else { none }
}

pub fn ConditionIndex.id_of(self, condition: Condition) -> u32 {
  claim result == unmet or @by_id.get(result) == condition

  row = @row_of(condition.column) else return unmet
  @columns[row].find(@heads, condition.value)
}

// Lines are tested in groups, a column at a time, so that much of the work is done in vectors.
pub const group_size = 64

// For each line of a group, the id of the condition that it meets in one column, or `unmet`.
pub type Row = [u32; group_size]

// Whether each line meets the condition that the row has for it.
pub spec fn ConditionIndex.bears_out(self, row: Row, block: Block, first: Int) -> Bool {
  every k in 0..group_size { @is_met(row[k], block, first + k) }
}

pub spec fn ConditionIndex.is_met(self, id: u32, block: Block, line: Int) -> Bool {
  id == unmet or (id < @by_id.size and @by_id[id].is_met(block, line))
}

// Tests the group that begins at line `first`. Gives `rows` one for each tested column, as far as
// any of those lines reaches. Returns a bit for each line that meets a condition.
pub fn ConditionIndex.test_group(self, block: Block, first: Size, edit rows: List<Row>) -> u64 {
  claim every row in rows { @bears_out(row, block, first) }

  rows.truncate(@columns.size)
  lines = block.lines[first..=min(first + group_size, block.line_count)]
  var met = u64(0)
  for position, column in @columns {
    invariant position <= rows.size <= @columns.size
    invariant every done in 0..position { @bears_out(rows[done], block, first) }

    rows.grow_to(position + 1, [unmet; group_size])
    spec earlier = rows[..position]
    prove every row in earlier { @bears_out(row, block, first) }
    edit row = rows[position]
    var verdict = column.test_heads(@heads, block.text, block.ends, lines, edit row)
    if verdict.is_out_of_reach {
      rows.truncate(position)
      break
    }

    met |= verdict.met
    while verdict.in_doubt != 0 {
      invariant every k in 0..group_size {
        (verdict.in_doubt >> k) & 1 == 1 or @is_met(row[k], block, first + k)
      }

      line = masks.first_set_bit(verdict.in_doubt)
      verdict.in_doubt = masks.clear_first_set_bit(verdict.in_doubt)
      row[line] = column.find(@heads, block.record(first + line).field(column.column))
      met |= u64(row[line] != unmet) << line
    }

    prove every k in 0..group_size { @is_met(row[k], block, first + k) }
    prove @bears_out(row, block, first)
    prove rows[..position] == earlier
  }

  met
}

// A line is in doubt if its slot belongs to some other head.
type Verdict { met: u64, in_doubt: u64, is_out_of_reach: Bool }

spec fn is_head_of_field(
  head: Head,
  text: [u8],
  ends: [Size],
  lines: [Line],
  line: Int,
  column: Int,
) -> Bool {
  head != no_head and every value: List<u8> {
    if head.holds(value) { has_field(text, ends, lines, line, column, value) }
  }
}

// The last of `lines` only says where the others end.
simd fn Column.test_heads(
  self,
  heads: [Head],
  text: [u8],
  ends: [Size],
  lines: [Line],
  edit row: Row,
) -> Verdict {
  require 1 <= lines.size <= group_size + 1

  claim every k in 0..group_size {
    if row[k] != unmet and (result.in_doubt >> k) & 1 == 0 {
      @slots.has(row[k])
        and row[k] < heads.size
        and is_head_of_field(heads[row[k]], text, ends, lines, k, @column)
    }
  }

  var lows = [u64(0); group_size], highs = [u64(0); group_size], sizes = [-1; group_size]
  column = @column
  for k in 0..lines.size - 1 {
    field = lines[k].first_field + column
    if field >= lines[k + 1].first_field { continue }
    start = if column == 0 { lines[k].start } else { ends[field - 1] + 1 }
    bytes = text[start..start + 16]
    (lows[k], highs[k], sizes[k]) = (bytes.load_le64(0), bytes.load_le64(8), ends[field] - start)
    spec head = Head.of_words(lows[k], highs[k], sizes[k])
    prove if 0 <= sizes[k] < 16 { head.holds(text[start..ends[field]]) }
    prove sizes[k] < 0 or is_head_of_field(head, text, ends, lines, k, column)
  }

  var homes = [u64(0); group_size]
  (shift, slots) = (@shift, @slots[..])
  for k in 0..group_size {
    invariant every j in 0..k {
      sizes[j] < 0
        or is_head_of_field(Head { low: lows[j], high: highs[j] }, text, ends, lines, j, column)
    }

    invariant every j in k..group_size {
      sizes[j] < 0
        or is_head_of_field(
          Head.of_words(lows[j], highs[j], sizes[j]),
          text,
          ends,
          lines,
          j,
          column,
        )
    }

    head = Head.of_words(lows[k], highs[k], sizes[k])
    (lows[k], highs[k], homes[k]) = (head.low, head.high, head.hash() >> shift)
  }

  var slot_lows = [u64(0); group_size], slot_highs = [u64(0); group_size]
  for k in 0..group_size {
    invariant every j in 0..k {
      slots.has(row[j]) and heads.get(row[j]) == Head { low: slot_lows[j], high: slot_highs[j] }
    }

    id = slots[Int(homes[k])]
    (row[k], slot_lows[k], slot_highs[k]) = (id, heads[id].low, heads[id].high)
  }

  for k in 0..group_size {
    row[k] = if sizes[k] < 0 { unmet } else { row[k] }
  }

  occupied = masks.bitmask_x64(k => row[k] != unmet)
  same = masks.bitmask_x64(k => ((lows[k] ^ slot_lows[k]) | (highs[k] ^ slot_highs[k])) == 0)
  reached = masks.bitmask_x64(k => sizes[k] >= 0)
  prove every k in 0..group_size {
    if row[k] != unmet and ((occupied & ~same) >> k) & 1 == 0 {
      heads.get(row[k]) == Head { low: lows[k], high: highs[k] }
    }
  } by {
    prove lows[k] == slot_lows[k] and highs[k] == slot_highs[k]
  }

  Verdict { met: occupied & same, in_doubt: occupied & ~same, is_out_of_reach: reached == 0 }
}

fn Column.find(self, heads: [Head], value: [u8]) -> u32 {
  claim every by_id: List<Condition> {
    if are_heads_of(heads, by_id) and @has_ids_from(by_id) and result != unmet {
      result < by_id.size and by_id[result].column == @column and by_id[result].value == value
    }
  }

  head = Head.of_value(value)
  if head.is_whole() { @slots[@probe(heads, head)] } else { @long_values.get(value) else unmet }
}

// Returns the slot where this head is or would go.
fn Column.probe(self, heads: [Head], head: Head) -> Int {
  var at = Int(head.hash() >> @shift)
  while @slots[at] != unmet and heads[@slots[at]] != head { at = (at + 1) & (@slots.size - 1) }
  at
}
