type Position = Int where 0 <= it < 4

// These lie on both sides of each word of a head, and the last four have the same one.
const values: List<Text> = [
  "", "a", "a\0", "b", "12345678", "123456789", "123456789012345", "123456789012346",
  "1234567890123456", "1234567890123456a", "1234567890123456b", "1234567890123456c",
]

type Value = Int where 0 <= it < values.size

test "a field meets just the condition that has its column and value" (
  tests: List<(Position, Value)>,
  rows: List<(Value, List<Value>)>,
) {
  conditions = tests.map(((column, value)) => Condition { column, value: values[value].bytes })
  index = ConditionIndex(conditions)
  var block = Block(), expected = List<(Size, u32)>(), found = List<(Size, u32)>(), text = ""
  for line, (key, others) in rows.repeat(5) {
    fields = ([key] + others).map(value => values[value])
    text.add(fields.join(",") + "\n")
    for column, field in fields {
      condition = Condition { column, value: field.bytes }
      id = index.id_of(condition)
      expect (id != unmet) == conditions.has(condition)
      expect conditions.all(other => (index.id_of(other) == id) == (other == condition))
      if id != unmet { expected.push((line, id)) }
    }
  }

  block.set(text)
  block.split(:comma)
  var findings = List<Row>()
  for first in 0..block.line_count by group_size {
    met = index.test_group(block, first, edit findings)
    for lane in 0..group_size {
      ids = findings.map(row => row[lane]).filter(id => id != unmet)
      expect ids.is_empty() == ((met >> lane) & 1 == 0)
      for id in ids { found.push((first + lane, id)) }
    }
  }

  expect found == expected
}

test "conditions that share slots keep their own ids" {
  conditions = List.filled_by(20_000, i => Condition { column: 1, value: "{2 * i}".bytes })
  index = ConditionIndex(conditions)
  for i in 0..conditions.size {
    expect Int(index.id_of(conditions[i])) == i + 1
    expect index.id_of(Condition { column: 1, value: "{2 * i + 1}".bytes }) == unmet
  }
}
