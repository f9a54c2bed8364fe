import crc
import system { FakeDisk }
import ./format { Checksums, Header, Step }
import ./helpers { applied, patch_of, set_rule }

with Fs, Disk, FileInfo, FileControl = FakeDisk.new()

// Checks that a patch with just these rules, and no edits, turns one text into the other. Returns
// that patch.
fn expect_rules_give(rules: [Rule], old_text: Str, new_text: Str) -> List<u8> {
  var patch = List<u8>()
  Header { separator: :comma }.put(edit patch)
  put_rules(edit patch, rules)
  Step { gap: old_text.lines().size, kind: :end }.put(edit patch)
  Checksums { old_snapshot: crc.crc64(0, old_text), new_snapshot: crc.crc64(0, new_text) }.put(
    edit patch
  )
  patch.put_le64(crc.crc64(0, patch))
  expect applied(old_text, patch) == new_text
  patch
}

test "the format, worked by hand" {
  var out = List<u8>()
  put_rules(edit out, [set_rule(2, "ab", 3, "c")])
  expect out == [1, 1, 'c', 3, 2, 2, 'a', 'b', 0]
}

test "one rule never triggers another" {
  swap_names = [set_rule(1, "A", 1, "B"), set_rule(1, "B", 1, "A"), set_rule(1, "B", 2, "was B")]
  _ = expect_rules_give(swap_names, "1,A,x\n2,B,x\n3,C,x\n", "1,B,x\n2,A,was B\n3,C,x\n")
}

type Column = Int where 0 <= it < 4
type Word = a | b | longer_than_eight_bytes
data SmallRule { tested: Column, expected: Word, column: Column, value: Word }

test "rules act as in a plain model" (
  small_rules: List<SmallRule>,
  rows: List<(Word, List<Word>)>,
) {
  var old_text = "", new_text = ""
  for (key, others) in rows {
    old_fields = [key] + others
    var new_fields = copy old_fields
    for rule in small_rules {
      if old_fields.get(rule.tested) == rule.expected and rule.column < old_fields.size {
        new_fields[rule.column] = rule.value
      }
    }

    old_text.add(old_fields.map(word => word.name).join(",") + "\n")
    new_text.add(new_fields.map(word => word.name).join(",") + "\n")
  }

  rules =
    small_rules.map(each => set_rule(each.tested, each.expected.name, each.column, each.value.name))
  _ = expect_rules_give(rules, old_text, new_text)
}

// Each kind of change turns one of these codes into another, which other rules test for.
const codes: List<Text> = ["11", "12", "21", "22", "x1"]
type Code = Int where 0 <= it < codes.size
type Field = Int where 0 <= it < 3
type Kind = set_to_11 | two_for_one | add_one | add_ten_units
data ChainRule { tested: Field, expected: Code, field: Field, kind: Kind }

table change_of(kind: Kind) -> Change {
  :set_to_11     => :set("11".bytes)
  :two_for_one   => :replace_prefix("1".bytes, "2".bytes)
  :add_one       => :add(1)
  :add_ten_units => :add_units(0, 10)
}

fn changed(kind: Kind, code: Str) -> Text? {
  match kind {
    :set_to_11 => "11"
    :two_for_one => "2{try code.strip_prefix("1")}"
    :add_one => "{(try code.to_int()) + 1}"
    :add_ten_units => "{(try code.to_int()) + 10}"
  }
}

test "diff and apply both keep to old values, where rules of every kind could chain" (
  chain: List<ChainRule>,
) {
  var old_text = "id\n", new_text = "id\n"
  for key in 0..codes.size.pow(3) {
    old_fields = [key, key / 5, key / 25].map(digit => codes[digit % 5])
    var new_fields = copy old_fields
    for rule in chain {
      if old_fields[rule.tested] != codes[rule.expected] { continue }
      new_fields[rule.field] = changed(rule.kind, old_fields[rule.field]) else continue
    }

    old_text.add("{100 + key},{old_fields.join(",")}\n")
    new_text.add("{100 + key},{new_fields.join(",")}\n")
  }

  rules = chain.map(each => Rule {
    ..set_rule(each.tested + 1, codes[each.expected], each.field + 1, ""),
    change: change_of(each.kind),
  })

  expect expect_rules_give(rules, old_text, new_text) == patch_of(old_text, new_text, rules)
}
