// The second pass of discovery. It counts the fields that each candidate explains, and the records
// that meet its condition.
import masks
import ./change { ChangeIndex }
import ./conditions { ConditionIndex, Row, unmet }
import ./explain { Explainer }
import ./hashing { Shift, shift_for, slot_count }
import ./pairing { Part }
import ./rules { Rule }

// For one candidate: how many records meet its condition, how many fields it explains, and the size
// of their edits.
pub data Support { met: Int = 0, fields: Int = 0, edit_size: Int = 0 }

pub fn Support.add(edit self, other: Support) {
  @met += other.met
  @fields += other.fields
  @edit_size += other.edit_size
}

// The edits that `rule` explains take no more than `most_saved` bytes.
pub data Candidate { rule: Rule, most_saved: Int, support: Support = Support {} }

// `key` has a change's label and a condition's id. It's 0 in an empty slot.
type Slot { key: u64 = 0, candidate: Int = 0 }

// Finds candidates by their changes and conditions.
pub type Census {
  conditions: ConditionIndex,
  condition_ids: List<u32>,  // One for each candidate.
  changes: ChangeIndex = ChangeIndex(),
  rows: List<List<Size>> = [[]],  // For each label, the rows of findings that its candidates test.
  shift: Shift,
  slots: List<Slot>,
}

pub fn Census.new(candidates: [Candidate]) -> Census {
  conditions = ConditionIndex(candidates.map(each => each.rule.condition))
  condition_ids = candidates.map(each => conditions.id_of(each.rule.condition))
  shift = shift_for(candidates.size)
  var census = Census {
    conditions,
    condition_ids,
    shift,
    slots: List.filled(slot_count(shift), Slot {}),
  }

  for candidate, each in candidates {
    rule = each.rule
    label = census.changes.add(rule.column, rule.change)
    row = census.conditions.row_of(rule.condition.column) else panic("the column wasn't indexed")
    census.rows.grow_to(Int(label) + 1, [])
    census.rows[Int(label)].push_unique(row)
    key = key_of(label, census.condition_ids[candidate])
    census.slots[census.probe(key)] = Slot { key, candidate }
  }

  census
}

inline fn key_of(label: u64, condition: u32) -> u64 { (label << 32) | u64(condition) }

// Returns the slot where this key is or would go.
inline fn Census.probe(self, key: u64) -> Int {
  var at = Int((key *% 0x9e37_79b9_7f4a_7c15) >> @shift)
  while @slots[at].key != key and @slots[at].key != 0 { at = (at + 1) & (@slots.size - 1) }
  at
}

type Explained { fields: Int = 0, edit_size: Int = 0 }

// One core's counts.
pub type Counter {
  explainer: Explainer = Explainer(),
  findings: List<Row> = [],
  met: List<Int>,              // By condition.
  explained: List<Explained>,  // By candidate.
}

pub fn Counter.new(census: Census) -> Counter {
  Counter {
    met: List.filled(census.conditions.id_limit(), 0),
    explained: List.filled(census.condition_ids.size, Explained {}),
  }
}

pub simd fn Counter.add_part(edit self, part: Part, census: Census) {
  part.each_group(group => {
    busy = census.conditions.test_group(part.before, group.first, edit @findings)
    for row in @findings {
      var hits = masks.bitmask_x64(k => row[k] != unmet) & group.paired
      while hits != 0 {
        @met[row[masks.first_set_bit(hits)]] += 1
        hits = masks.clear_first_set_bit(hits)
      }
    }

    for difference in group.differences {
      lane = difference.line - group.first
      if (busy >> lane) & 1 == 0 { continue }
      explanation = @explainer.explain(
        part,
        difference,
        (column, change) => census.changes.label_of(column, change),
      )
      for label in explanation.labels {
        for row in census.rows[Int(label)] {
          if row >= @findings.size { continue }
          slot = census.slots[census.probe(key_of(label, @findings[row][lane]))]
          if slot.key == 0 { continue }
          @explained[slot.candidate].fields += 1
          @explained[slot.candidate].edit_size += explanation.edit_size
        }
      }
    }
  })
}

pub fn Counter.support(self, census: Census, candidate: Int) -> Support {
  Explained { fields, edit_size } = @explained[candidate]
  Support { met: @met[census.condition_ids[candidate]], fields, edit_size }
}
