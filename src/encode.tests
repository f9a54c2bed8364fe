import crc
import system { FakeDisk }
import ./helpers { Reshaping, Value, applied, encoded, expect_rules_pay, patch_of, set_rule }
import ./layout { Layout }
import ./plain

with Fs, Disk, FileInfo, FileControl = FakeDisk.new()

test "the format, worked by hand" {
  old_text = "id,a,b\nk1,x,x\nk2,x,x\nk3,x,x\n"
  new_text = "id,a,b\nk1,y,z\nk3,x,x\nkk4,x\nkk5,x"
  var expected = concat([
    "RCS1,",
    [0],                                // There are no rules.
    [4, 2, 5, 'y', 5, 5, 'z'],          // Pass the header on, and edit two fields of k1.
    [1],                                // Remove k2.
    [6, 3, 13, 'k', 'k', '4', 5, 'x'],  // Pass k3 on, and add kk4.
    [2, 5, 7, 2, '5', 0],               // Add kk5, which shares most of kk4 and has no ending.
    [3],
    crc.crc64(0, old_text).le_bytes(),
    crc.crc64(0, new_text).le_bytes(),
  ])

  expected.put_le64(crc.crc64(0, expected))
  expect patch_of(old_text, new_text) == expected
}

// A wrong memory would leave out an exception. Each of these differs from a field that follows the
// rule in just one way: its old value, its new value, its column, or what's past the 15th byte.
test "what's remembered of one field isn't taken for another's" {
  set_time_limit(120s)
  base = each(0, 10_000_000_000_000_000)
  var old_text = "id,a,b,c\n", new_text = "id,a,b,c\n"
  for n in base + 1000..base + 1600 {
    old_text.add("{n}a,x,{n},{n}\n{n}b,x,{n - 1},{n}\n{n}c,x,{n},{n}\n{n}d,x,{n},{n}\n")
    new_text.add("{n}a,x,{n + 1},{n}\n{n}b,x,{n + 1},{n}\n{n}c,x,{n + 2},{n}\n{n}d,x,{n},{n + 1}\n")
  }

  (patch, totals) =
    encoded(old_text, new_text, [Rule { ..set_rule(1, "x", 2, ""), change: :add(1) }])
  expect totals.edits == 3 * 600 and applied(old_text, patch) == new_text
}

const fill_seven = Layout { old_count: 2, sources: [:added("7".bytes), :kept(1)] }

test "with a layout, a rule changes a fill but never tests one, and leaves a ragged record alone" {
  (old_text, new_text) = ("id,a\n1,x\n2,7\n3,x,y\n4,x\n", "id,n,a\n1,8,x\n2,7,!\n3,x,y\n4,8,x\n")
  rules = [
    Rule { ..set_rule(1, "x", 1, ""), change: :add(1) },
    set_rule(1, "7", 2, "!"),
    set_rule(1, "x", 2, "x"),
  ]
  (patch, totals) = encoded(old_text, new_text, rules, fill_seven)
  expect totals.edits == 1 and totals.rules.map(entry => entry.followed) == [2, 1, 2]
  expect applied(old_text, patch) == new_text
}

test "fields that a layout moves aren't split again" {
  swap = Layout { old_count: 3, sources: [:kept(2), :kept(1)] }
  (old_text, new_text) = ("id,a,b\n1,x,\"y\n2,x\r,y\n", "id,b,a\n1,\"y,x\n2,y,x\r\n")
  (patch, totals) = encoded(old_text, new_text, [], swap)
  expect totals.arrivals == 2 and applied(old_text, patch) == new_text
}

type Column = Int where 0 <= it <= 5

test "any layout and any rules give an exact patch, and the rules that are kept make it smaller" (
  days: Reshaping,
  fill: Value,
  drawn: List<(Column, Value, Column, Value)>,
) {
  (old_text, new_text) = (days.text(0), days.text(1))
  matched = plain.match_columns(plain.split(old_text)[0].fields, plain.split(new_text)[0].fields)
  sources = matched.sources.map(source => if source is :added(_) {
    :added(fill.text.bytes)
  } else {
    source
  })

  layout = Layout { old_count: matched.old_count, sources }
  var rules = drawn.first_items(4).map(((tested, expected, column, value)) => {
    set_rule(tested, expected.text, column, value.text)
  })

  expect applied(old_text, patch_of(old_text, new_text, rules, layout)) == new_text
  while ledger.rules_to_retry(encoded(old_text, new_text, rules, layout).1.rules) is some(fewer) {
    rules = fewer
  }

  expect_rules_pay(old_text, new_text, rules, layout)
}
