// Counts the fields that each nominee explains, and the records that meet its condition.
import masks
import ./appraise { Nominee }
import ./change { ChangeIndex }
import ./conditions { ConditionIndex, Row, unmet }
import ./explain { Explainer }
import ./hashing { Shift, shift_for, slot_count }
import ./layout { laid_out_count, laid_out_field }
import ./pairing { Part }
import ./rules { Rule }

// A rough look counts every record that meets a nominee's condition as within its reach. A close
// one tries the change on each, and counts only those that it would alter, which is much slower.
pub type Look = rough | close

// Some changed fields, and the size of their edits.
pub data Edits { fields: Int = 0, size: Int = 0 }

fn Edits.add(edit self, other: Edits) {
  @fields += other.fields
  @size += other.size
}

// For one nominee: how many records it reaches, how many fields it explains, and the size of
// their edits. `bare_fields` are those that its change explains by way of its bare form, and
// `alike` all that its change explains, under any condition.
pub data Support {
  reached: Int = 0,
  fields: Int = 0,
  bare_fields: Int = 0,
  edit_size: Int = 0,
  alike: Edits = Edits {},
}

pub fn Support.misses(self) -> Int { @reached - @fields }

pub fn Support.add(edit self, other: Support) {
  @reached += other.reached
  @fields += other.fields
  @bare_fields += other.bare_fields
  @edit_size += other.edit_size
  @alike.add(other.alike)
}

// `key` has a change's label and a condition's id. It's 0 in an empty slot.
type Slot { key: u64 = 0, nominee: Int = 0 }

// Where to look for a nominee: by its change's label, and the condition in a row of findings.
type Pointer { label: u64, row: Size }

// Finds nominees by their changes and conditions.
pub type Census {
  conditions: ConditionIndex,
  condition_ids: List<u32>,  // One for each nominee.
  changes: ChangeIndex = ChangeIndex(),
  is_changed: List<Bool> = [],           // For each column, whether a nominee changes it.
  pointers: List<List<Pointer>> = [[]],  // For each label that a field may have.
  shift: Shift,
  slots: List<Slot>,
  to_try: List<List<(Int, Rule)>> = [],  // For a close look, the nominees of each condition.
}

pub fn Census.new(nominees: [Nominee], look: Look) -> Census {
  conditions = ConditionIndex(nominees.map(each => each.rule.condition))
  condition_ids = nominees.map(each => conditions.id_of(each.rule.condition))
  shift = shift_for(nominees.size)
  var census = Census {
    conditions,
    condition_ids,
    shift,
    slots: List.filled(slot_count(shift), Slot {}),
  }

  for nominee, each in nominees {
    rule = each.rule
    label = census.changes.add(rule.column, rule.change)
    census.is_changed.grow_to(rule.column + 1, false)
    census.is_changed[rule.column] = true
    row = census.conditions.row_of(rule.condition.column) else panic("the column wasn't indexed")
    census.add_pointer(label, Pointer { label, row })
    if rule.change.bare_form() is some(bare) {
      census.add_pointer(census.changes.add(rule.column, bare), Pointer { label, row })
    }

    key = key_of(label, census.condition_ids[nominee])
    census.slots[census.probe(key)] = Slot { key, nominee }
    if look is :close {
      census.to_try.grow_to(census.conditions.id_limit(), [])
      census.to_try[census.condition_ids[nominee]].push((nominee, rule))
    }
  }

  census
}

fn Census.add_pointer(edit self, label: u64, pointer: Pointer) {
  @pointers.grow_to(Int(label) + 1, [])
  @pointers[Int(label)].push_unique(pointer)
}

inline fn key_of(label: u64, condition: u32) -> u64 { (label << 32) | u64(condition) }

// Returns the slot where this key is or would go.
inline fn Census.probe(self, key: u64) -> Int {
  var at = Int((key *% 0x9e37_79b9_7f4a_7c15) >> @shift)
  while @slots[at].key != key and @slots[at].key != 0 { at = (at + 1) & (@slots.size - 1) }
  at
}

// `spared` counts records that meet the condition, and that a close look found it wouldn't alter.
type Explained { fields: Int = 0, bare_fields: Int = 0, edit_size: Int = 0, spared: Int = 0 }

// One core's counts.
pub type Counter {
  explainer: Explainer = Explainer(),
  findings: List<Row> = [],
  pub readonly old_lines: Int = 0,
  met: List<Int>,              // By condition.
  explained: List<Explained>,  // By nominee.
  alike: List<Edits>,          // By label.
}

pub fn Counter.new(census: Census) -> Counter {
  Counter {
    met: List.filled(census.conditions.id_limit(), 0),
    explained: List.filled(census.condition_ids.size, Explained {}),
    alike: List.filled(census.pointers.size, Edits {}),
  }
}

pub simd fn Counter.add_part(edit self, part: Part, census: Census) {
  @old_lines += part.before.line_count
  part.each_group(group => {
    busy = census.conditions.test_group(part.before, group.first, edit @findings) & group.ruled
    for row in @findings {
      var hits = masks.bitmask_x64(k => row[k] != unmet) & group.ruled
      while hits != 0 {
        @met[row[masks.first_set_bit(hits)]] += 1
        hits = masks.clear_first_set_bit(hits)
      }
    }

    if not census.to_try.is_empty() { @count_spared(part, census, group.first, busy) }

    for difference in group.differences {
      lane = difference.line - group.first
      if (group.ruled >> lane) & 1 == 0 or census.is_changed.get(difference.column) != true {
        continue
      }

      explanation = @explainer.explain(
        part,
        difference,
        (column, change) => census.changes.label_of(column, change),
      )
      for label in explanation.labels {
        @alike[Int(label)].add(Edits { fields: 1, size: explanation.edit_size })
        if (busy >> lane) & 1 == 0 { continue }
        for pointer in census.pointers[Int(label)] {
          if pointer.row >= @findings.size { continue }
          slot = census.slots[census.probe(key_of(pointer.label, @findings[pointer.row][lane]))]
          if slot.key == 0 { continue }
          @explained[slot.nominee].fields += 1
          @explained[slot.nominee].bare_fields += Int(pointer.label != label)
          @explained[slot.nominee].edit_size += explanation.edit_size
        }
      }
    }
  })
}

// `lanes` has a bit for each line of the group to try.
fn Counter.count_spared(edit self, part: Part, census: Census, first: Size, lanes: u64) {
  var rest = lanes
  while rest != 0 {
    lane = masks.first_set_bit(rest)
    rest = masks.clear_first_set_bit(rest)
    record = part.before.record(first + lane)
    for row in @findings {
      for (nominee, rule) in census.to_try[row[lane]] {
        is_altered = rule.column < laid_out_count(part.layout, record)
          and rule.change.alters(laid_out_field(part.layout, record, rule.column))
        @explained[nominee].spared += Int(not is_altered)
      }
    }
  }
}

pub fn Counter.support(self, census: Census, nominee: Int, rule: Rule) -> Support {
  var alike = copy @alike[Int(census.changes.label_of(rule.column, rule.change))]
  if rule.change.bare_form() is some(bare) {
    alike.add(@alike[Int(census.changes.label_of(rule.column, bare))])
  }

  Explained { fields, bare_fields, edit_size, spared } = @explained[nominee]
  Support {
    reached: @met[census.condition_ids[nominee]] - spared,
    fields,
    bare_fields,
    edit_size,
    alike,
  }
}
