import system { FakeDisk }
import ./format { Step }
import ./helpers { applied, encoded, expect_rules_pay, patch_of, set_rule }

with Fs, Disk, FileInfo, FileControl = FakeDisk.new()

test "step_size is the size of a step" (gap: u32, kind: format.StepKind) {
  for each_gap in [Int(gap), 31, 32, 4095, 4096] {
    var bytes = List<u8>()
    Step { gap: each_gap, kind }.put(edit bytes)
    expect step_size(each_gap) == bytes.size
  }
}

fn text_of(values: [Str]) -> Text {
  var text = "id,ward\n"
  for key, value in values { text.add("{key},{value}\n") }
  text
}

fn retried(old_values: [Str], new_values: [Str], rules: [Rule]) -> List<Rule>? {
  rules_to_retry(encoded(text_of(old_values), text_of(new_values), rules).1.rules)
}

test "a rule has to be strictly smaller, with its exceptions" {
  // This rule takes 9 bytes, each edit 3 and each exception 3.
  rules = [set_rule(1, "Old", 1, "N")]
  expect retried(["Old"; 3], ["N"; 3], rules) == []
  expect retried(["Old"; 4], ["N"; 4], rules) is none
  expect retried(["Old"; 5], ["N", "N", "Old", "N", "N"], rules) == []
  expect retried(["Old"; 6], ["N", "N", "Old", "N", "N", "N"], rules) is none

  // A record that changes in some other way needs its edit anyway.
  expect retried(["Old"; 5], ["N", "N", "X", "N", "N"], rules) is none
}

test "of two rules that do the same work, one stays" {
  rule = set_rule(1, "Old", 1, "N")
  expect retried(["Old"; 9], ["N"; 9], [rule, rule]) == [rule]
}

type Word = a | b | a_long_value | another_long_value
type Column = Int where 1 <= it <= 2
type Count = Int where 1 <= it <= 36  // This is enough for a gap of two bytes.
data SmallRule { tested: Column, expected: Word, column: Column, value: Word }

// Some consecutive records, which are all alike.
data Run { before: (Word, Word), after: (Word, Word)?, count: Count, has_rule: Column? }

// Returns the two snapshots, and some rules that are right for one run or another.
fn story_of(runs: [Run]) -> (Text, Text, List<Rule>) {
  var old_text = "id,x,y\n", new_text = "id,x,y\n", rules = List<Rule>()
  for index, run in runs.first_items(5) {
    for offset in 0..run.count {
      key = 100 + 40 * index + offset
      old_text.add("{key},{run.before.0.name},{run.before.1.name}\n")
      if run.after is some((x, y)) { new_text.add("{key},{x.name},{y.name}\n") }
    }

    if run.has_rule is some(tested) and run.after is some((_, y)) {
      expected = if tested == 1 { run.before.0 } else { run.before.1 }
      rules.push(set_rule(tested, expected.name, 2, y.name))
    }
  }

  (old_text, new_text, rules)
}

test "any rules give an exact patch, and those that are kept make it smaller" (
  runs: List<Run>,
  first_rule: SmallRule?,
) {
  var (old_text, new_text, rules) = story_of(runs)
  if first_rule is some(rule) {
    rules.insert(0, set_rule(rule.tested, rule.expected.name, rule.column, rule.value.name))
  }

  expect applied(old_text, patch_of(old_text, new_text, rules)) == new_text
  while rules_to_retry(encoded(old_text, new_text, rules).1.rules) is some(fewer) { rules = fewer }
  expect_rules_pay(old_text, new_text, rules)
}

// Three rules test different columns, and do the same. Each bit of a group says whether its records
// meet one of them, and every choice of groups is tried.
test "however rules overlap, what they get right isn't left to edits" {
  groups = [1, 2, 3, 4, 5, 6, 7].filter(_ => each(false, true))
  var old_text = "id,a,b,c,status\n", new_text = copy old_text
  for at, group in groups.flat_map(group => List.filled(3, group)) {
    start = "{100 + at},{group % 2},{group / 2 % 2},{group / 4}"
    old_text.add("{start},open\n")
    new_text.add("{start},closed\n")
  }

  var rules = List.filled_by(3, at => set_rule(at + 1, "1", 4, "closed"))
  while rules_to_retry(encoded(old_text, new_text, rules).1.rules) is some(fewer) { rules = fewer }
  expect encoded(old_text, new_text, rules).1.edits == 0
}
