// Finds which of many conditions a record meets, with one lookup for each column that they test.
import ./records { Record }

// A record meets this if its field in `column` is exactly `value`.
pub data Condition { column: Int, value: List<u8> }

// A quick hash, for short values.
pub inline fn fingerprint(seed: u64, bytes: [u8]) -> u64 {
  var hash = mix(seed) +% u64(bytes.size), rest = bytes
  while rest.size > 8 {
    hash = mix(hash ^ rest.load_le64(0))
    rest = rest[8..]
  }

  mix(hash ^ rest.load_le64_padded())
}

pub inline fn mix(bits: u64) -> u64 {
  (multiplier, salted) = (u64(0x9e37_79b9_7f4a_7c15), bits ^ 0x2d35_8dcc_aa6c_78a5)
  (salted *% multiplier) ^ salted.mul_high(multiplier)
}

// `tag` is the top of the condition's hash, with its lowest bit set. It's 0 in an empty slot.
type Slot { tag: u32 = 0, id: u32 = 0 }

// Gives each distinct condition an id below `size()`.
pub type ConditionIndex {
  conditions: List<Condition> = [],
  columns: List<Int>,
  slots: List<Slot>,  // An open-addressed table, which is at most a quarter full.
}

pub fn ConditionIndex.new(conditions: [Condition]) -> ConditionIndex {
  var columns = conditions.map(condition => condition.column).sorted()
  columns.dedup()
  slot_count = 1 << u64(4 * conditions.size).bit_width()
  var index = ConditionIndex { columns, slots: List.filled(slot_count, Slot {}) }
  for condition in conditions {
    (at, tag) = index.probe(condition.column, condition.value)
    if index.slots[at].tag == 0 {
      index.slots[at] = Slot { tag, id: u32(index.conditions.size) }
      index.conditions.push(condition)
    }
  }

  index
}

pub fn ConditionIndex.size(self) -> Size { @conditions.size }

pub fn ConditionIndex.id_of(self, condition: Condition) -> Int {
  @find(condition.column, condition.value) else panic("the condition wasn't indexed")
}

pub inline fn ConditionIndex.each_met(self, record: Record, visit: fn(Int)) {
  for column in @columns {
    if column >= record.field_count() { break }
    if @find(column, record.field(column)) is some(id) { visit(id) }
  }
}

inline fn ConditionIndex.find(self, column: Int, value: [u8]) -> Int? {
  slot = @slots[@probe(column, value).0]
  if slot.tag == 0 { none } else { Int(slot.id) }
}

// Returns where the condition is or would go, and its tag.
inline fn ConditionIndex.probe(self, column: Int, value: [u8]) -> (Int, u32) {
  hash = fingerprint(u64(column), value)
  tag = u32(hash >> 32) | 1
  var at = Int.wrap(hash) & (@slots.size - 1)
  while @slots[at].tag != 0 {
    if @slots[at].tag == tag {
      condition = @conditions[@slots[at].id]
      if condition.column == column and condition.value == value { break }
    }

    at = (at + 1) & (@slots.size - 1)
  }

  (at, tag)
}
