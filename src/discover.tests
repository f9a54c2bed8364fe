// The kinds of rule that the search finds, and its limits. src/districts.tests has the choice of
// a rule's condition.
import decimal
import io
import system { FakeDisk }
import ./change { Change }
import ./diff
import ./helpers {
  Copies, Reshaping, Row, applied, comparison_of, register, rules_between, set_rule, test_sizes,
  texts_of, ward_names,
}
import ./invent
import ./layout { Layout, Source }
import ./plain
import ./plain_search
import ./rules { Rule }
import ./survey { well_known }

with Fs, Disk, FileInfo, FileControl = FakeDisk.new()

test "a far column is tested only for its own changes, and a long value not at all" {
  padding = ",".repeat(70)
  far = rules_between(
    register("id,a,b", 120, i => "{i}{padding}Harbour"),
    register("id,a,b", 120, i => "{i}{padding}Quayside"),
  )
  expect far.size == 1
  expect rules_between(
    register("id,a,b", 120, _ => "a"),
    register("id,a,b", 120, _ => "b".repeat(256)),
  ) == []
}

test "whatever changes, the patch is exact and its rules pay" (groups: List<(Row, Copies)>) {
  rows = groups.first_items(8).flat_map(((row, copies)) => List.filled(copies, row))
  (old_text, new_text) = texts_of(rows)
  _ = rules_between(old_text, new_text)
}

test "new postcodes and a raise are one rule each" {
  before = register("id,a,b", 120, i => "{ward_names[i % 3]},{31_000 + 7 * i}")
  raised = register("id,a,b", 120, i => {
    "{ward_names[i % 3]},{31_000 + 7 * i + if i % 3 == 1 { 35 } else { 0 }}"
  })

  expect rules_between(before, raised).map(rule => rule.change) == [:add(35)]
  lettered = register("id,a,b", 120, i => {
    "{ward_names[i % 3]},{if i % 3 == 1 { "Q" } else { "31" }}{(7 * i).zero_pad(3)}"
  })

  expect rules_between(before, lettered).map(rule => rule.change)
    == [:replace_prefix("31".bytes, "Q".bytes)]
}

// Makes 240 records in two wards. A quarter of each have an allowance, which `amount` gives.
fn allowances(others: Str, amount: fn(Int) -> Text) -> Text {
  register("id,ward,allowance", 240, i => {
    "{ward_names[i % 2]},{if i % 8 < 2 { amount(i) } else { others }}"
  })
}

test "a raise is one rule, though most in the ward have no allowance" {
  before = allowances("", i => "{1100 + 7 * i}")
  raised = allowances("", i => "{1100 + 7 * i + if i % 2 == 0 { 35 } else { 0 }}")
  expect rules_between(before, raised)
    == [Rule { ..set_rule(1, "Harbour", 2, ""), change: :add(35) }]
}

test "an allowance that's stopped is one rule, though most in the ward are at 0 already" {
  before = allowances("0", i => "{1100 + 7 * i}")
  stopped = allowances("0", i => if i % 2 == 0 { "0" } else { "{1100 + 7 * i}" })
  expect rules_between(before, stopped) == [set_rule(1, "Harbour", 2, "0")]
}

type DecimalCount = Int where 0 <= it <= 17
type Money = Int where -400_000_000_000_000_000 <= it <= 400_000_000_000_000_000
type Quoting = none_of_them | all_of_them | some_of_them

// How an export writes its amounts. With a semicolon between fields, a comma needs no quotes.
data Style { decimals: DecimalCount, has_comma: Bool, quoting: Quoting }

fn Style.text(self, units: Int, person: Int) -> Text {
  text = decimal.text(units, @decimals).replace(".", if @has_comma { "," } else { "." })
  is_quoted = @quoting is :all_of_them or (@quoting is :some_of_them and person % 3 == 0)
  if is_quoted { "\"{text}\"" } else { text }
}

test "a raise or a cut is one rule, however the amounts are written" (
  style: Style,
  lowest: Money,
  raise: Money,
) {
  var old_text = "id;ward;allowance\n", new_text = "id;ward;allowance\n"
  for i in 0..60 {
    (start, before) = ("{100 + i};{ward_names[i % 2]}", lowest + 37 * i * i)
    old_text.add("{start};{style.text(before, i)}\n")
    new_text.add("{start};{style.text(if i % 2 == 0 { before + raise } else { before }, i)}\n")
  }

  totals = diff.save_patch(comparison_of(old_text, new_text, test_sizes[2]), "saved")
  expect totals.rules.size == Int(raise != 0) and totals.edits == 0
  expect applied(old_text, io.read("saved")) == new_text
}

// Of one ward's allowances, the first `quoted` are in quotes, and `raised` of those rise by 35, as
// do all of the rest. The ward also has `without` people who have none.
fn partly_quoted(quoted: Int, raised: Int, without: Int) -> (Text, Text) {
  var old_text = "id,ward,allowance\n", new_text = "id,ward,allowance\n"
  for i in 0..150 + without {
    (before, quote) = (1100 + 7 * i, if i < quoted { "\"" } else { "" })
    after = if i < raised or i >= quoted { before + 35 } else { before }
    old_text.add("{1000 + i},Harbour,{if i < 150 { "{quote}{before}{quote}" } else { "" }}\n")
    new_text.add("{1000 + i},Harbour,{if i < 150 { "{quote}{after}{quote}" } else { "" }}\n")
  }

  (old_text, new_text)
}

test "where some amounts are quoted, a raise is the one rule that gives the smaller patch" {
  set_time_limit(120s)
  (quoted, raised, change) = each(
    (0, 0, Change.add(35)),
    (7, 0, Change.add(35)),
    (7, 2, Change.add(35)),
    (60, 15, Change.add(35)),
    (60, 20, Change.add_units(0, 35)),
    (2, 2, Change.add_units(0, 35)),
    (7, 6, Change.add_units(0, 35)),
    (75, 75, Change.add_units(0, 35)),
    (149, 149, Change.add_units(0, 35)),
  )

  (before, after) = partly_quoted(quoted, raised, each(0, 400))
  forms = [Change.add(35), :add_units(0, 35)].map(form => Rule {
    ..set_rule(1, "Harbour", 2, ""),
    change: form,
  })

  best =
    forms.min_by(rule => plain.encode(before, after, [rule]).bytes.size) else panic("there are two")
  expect best.change == change
  comparison = comparison_of(before, after, test_sizes[2])
  expect proposed_rules(propose_rules(comparison).prospects) == plain_search.propose(before, after)
  expect diff.save_patch(comparison, "saved").rules.map(entry => entry.rule) == [best]
  expect applied(before, io.read("saved")) == after
}

test "a rule that doesn't fit a field leaves it to an earlier one" {
  raise = Rule { ..set_rule(1, "a", 2, ""), change: :add(1) }
  rules = [set_rule(1, "a", 2, "unknown"), raise]
  (before, after) = ("id\n1,a,7\n2,a,?\n", "id\n1,a,8\n2,a,unknown\n")
  (patch, totals) = helpers.encoded(before, after, rules)
  expect totals.edits == 0 and applied(before, patch) == after
}

fn invented(day: invent.Day, people: Size) -> Text {
  var bytes = List<u8>()
  invent.write_snapshot(day, people, 1, piece => bytes.extend(piece))
  bytes.utf8_lossy()
}

test "an invented register gets the plain version's patch" {
  set_time_limit(120s)
  expect rules_between(invented(:yesterday, 500), invented(:today, 500)).size == 3
}

test "changes that become well known are sampled as in the plain version" {
  set_time_limit(120s)
  var old_text = "id,a,b\n", new_text = "id,a,b\n"
  for i in 0..3 * well_known {
    late = if i > 2 * well_known { i % 40 } else { i % 3 }
    old_text.add("{10_000 + i},zone {late},{10 + i % 4}\n")
    new_text.add("{10_000 + i},zone {late},{10 + i % 4 + if i % 50 == 0 { 0 } else { 5 }}\n")
  }

  expect not rules_between(old_text, new_text).is_empty()
}

test "the first pass makes a quiet day's patch, but gives up on a busy one" {
  set_time_limit(120s)
  (count, is_quiet) = each((50, true), (5000, false))
  var old_text = "id,a\n", new_text = "id,a\n"
  for i in 0..count {
    old_text.add("{10_000 + i},a{i}\n")
    new_text.add("{10_000 + i},{7 * i}b\n")
  }

  proposal = propose_rules(comparison_of(old_text, new_text, test_sizes[2]))
  expect proposal.prospects.is_empty() and (proposal.patch is not none) == is_quiet
  expect rules_between(old_text, new_text).is_empty()
}

test "with a layout, a rule may test a dropped column, and change an added or a moved one" {
  var old_text = "id,ward,code,pay\n", new_text = "id,pay,region,code\n"
  for i in 0..120 {
    (ward, pay) = (ward_names[i % 3], 1100 + 7 * i)
    old_text.add("{100 + i},{ward},c{i},{pay}\n")
    new_text.add(
      "{100 + i},{pay + 35 * Int(i % 3 == 1)},{if i % 3 == 0 { "coast" } else { "inland" }},c{i}\n"
    )
  }

  layout = Layout { old_count: 4, sources: [:kept(3), :added("inland".bytes), :kept(2)] }
  expect rules_between(old_text, new_text, layout).sorted_by(rule => rule.column) == [
    Rule { ..set_rule(1, "Old Town", 1, ""), change: :add(35) },
    set_rule(1, "Harbour", 2, "coast"),
  ]
}

test "records that a layout doesn't fit neither suggest a rule nor count against one" {
  (old_text, new_text) = (
    register("id,a,b", 120, i => if i % 8 == 0 { "Harbour,{i}" } else { "Harbour,{i},North" }),
    register("id,a,b", 120, i => if i % 8 == 0 { "{i},Quayside" } else { "Harbour,{i},South" }),
  )

  swap = Layout { old_count: 3, sources: [:kept(2), :kept(1)] }
  expect rules_between(old_text, new_text, swap) == [set_rule(1, "Harbour", 2, "Quayside")]
}

test "a far column is tested for its own changes, wherever a layout has put it" {
  padding = ",".repeat(70)
  far = register("id,a,b", 120, i => "{i}{padding}{ward_names[i % 2]}")
  near = register("id,a,b", 120, i => "{if i % 2 == 0 { "Quayside" } else { ward_names[1] }},{i}")
  layout = Layout { old_count: 72, sources: [:kept(71), :kept(1)] }
  expect rules_between(far, near, layout) == [set_rule(71, "Harbour", 1, "Quayside")]

  back = Layout {
    old_count: 3,
    sources: [Source.kept(2)] + List.filled(69, Source.added([])) + [Source.kept(1)],
  }

  expect rules_between(near, far, back) == [set_rule(1, "Quayside", 71, "Harbour")]
}

test "whatever changes beside a layout, the patch is exact and its rules pay" (days: Reshaping) {
  (old_text, new_text) = (days.text(0), days.text(1))
  _ = rules_between(old_text, new_text, plain.layout_between(old_text, new_text))
}
