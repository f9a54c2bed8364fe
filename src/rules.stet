// Rules, and which of them apply to a record.
import io
import masks { Lane64 }
import ./block { Block, has_field }
import ./change { Change, ChangeIndex, read_change }
import ./conditions { Condition, ConditionIndex, Row, unmet }
import ./input { Input }
import ./layout { Layout }
import ./wire { number_bytes, put_bytes, put_number, read_bytes, read_number, string_bytes }

// In each old record that meets `condition`, the field in `column` undergoes `change`. With a
// layout, the condition's column is the old header's, and `column` is the new one's.
pub data Rule { condition: Condition, column: Int, change: Change }

pub spec fn Rule.bytes(self) -> List<u8> {
  @change.bytes()
    + number_bytes(@column)
    + number_bytes(@condition.column)
    + string_bytes(@condition.value)
}

pub spec fn Rule.can_be_written(self) -> Bool { @column >= 0 and @condition.column >= 0 }

pub fn Rule.put(self, edit out: List<u8>) {
  claim @can_be_written() and out == old out + @bytes()

  @change.put(edit out)
  put_number(edit out, @column)
  put_number(edit out, @condition.column)
  put_bytes(edit out, @condition.value)
}

pub fn Rule.size(self) -> Int {
  claim result == @bytes().size

  var bytes = List<u8>()
  @put(edit bytes)
  bytes.size
}

// Returns none at the end of the rules.
fn read_rule(edit patch: Input) -> Rule? {
  claim patch.seen.follows(old patch.seen)
  claim every whole: List<u8> {
    every rule: Rule {
      if rule.can_be_written() and patch.came_to(old patch, whole, rule.bytes()) {
        fails io.Error or (succeeds and result == rule and patch.went_past(old patch, rule.bytes()))
      }
    }
  }

  claim every whole: List<u8> {
    if patch.came_to(old patch, whole, number_bytes(0)) {
      fails io.Error
        or (succeeds and result is none and patch.went_past(old patch, number_bytes(0)))
    }
  }

  change = try read_change(edit patch)
  column = read_number(edit patch)
  condition = Condition { column: read_number(edit patch), value: read_bytes(edit patch) }
  Rule { condition, column, change }
}

pub spec fn rules_bytes(rules: [Rule]) -> List<u8> {
  rules.flat_map(rule => rule.bytes()) + number_bytes(0)
}

pub fn put_rules(edit out: List<u8>, rules: [Rule]) {
  claim every rule in rules { rule.can_be_written() }
  claim out == old out + rules_bytes(rules)

  for rule in rules { rule.put(edit out) }
  put_number(edit out, 0)
}

pub fn read_rules(edit patch: Input) -> List<Rule> {
  claim patch.seen.follows(old patch.seen)
  claim every whole: List<u8> {
    every written: List<Rule> {
      if written.all(rule => rule.can_be_written())
          and patch.came_to(old patch, whole, rules_bytes(written)) {
        fails io.Error
          or (succeeds and result == written and patch.went_past(old patch, rules_bytes(written)))
      }
    }
  }

  var rules = List<Rule>()
  loop {
    invariant every whole: List<u8> {
      every written: List<Rule> {
        if written.all(rule => rule.can_be_written())
            and patch.came_to(old patch, whole, rules_bytes(written)) {
          rules.is_prefix_of(written)
            and appears_at(whole, rules_bytes(written[rules.size..]), patch.position())
            and patch.position() + rules_bytes(written[rules.size..]).size
              == (old patch).position() + rules_bytes(written).size
        }
      }
    }

    prove every written: List<Rule> {
      if rules.size < written.size {
        rules_bytes(written[rules.size..])
          == written[rules.size].bytes() + rules_bytes(written[rules.size + 1..])
      }
    }

    rules.push(read_rule(edit patch) else return rules)
  }
}

// A patch's rules. Where several fit one field, the last of them decides.
pub type RuleBook {
  pub readonly rules: List<Rule>,
  pub readonly changes: ChangeIndex,
  index: ConditionIndex,
  by_condition: List<List<Match>>,
}
  claim are_filed_rightly(@by_condition, @rules, @index.by_id)

spec fn are_filed_rightly(by_condition: [List<Match>], rules: [Rule], by_id: [Condition]) -> Bool {
  every id, matches in by_condition {
    every each in matches {
      rules.get(each.rule) is some(rule)
        and rule.column == each.column
        and by_id.get(id) == rule.condition
    }
  }
}

pub spec fn RuleBook.is_met(self, each: Match, block: Block, line: Int) -> Bool {
  @rules.get(each.rule) is some(rule)
    and rule.column == each.column
    and rule.condition.is_met(block, line)
}

// Whether one of the block's lines meets a rule with this change, and once it's laid out, has
// `value` in the rule's column.
pub spec fn RuleBook.calls_for(
  self,
  change: Change,
  value: [u8],
  block: Block,
  layout: Layout?,
) -> Bool {
  any line: Int {
    any rule in @rules {
      rule.change == change
        and rule.condition.is_met(block, line)
        and is_laid_out_with(block, line, layout, rule.column, value)
    }
  }
}

// It's false for a line that the layout doesn't fit.
spec fn is_laid_out_with(
  block: Block,
  line: Int,
  given: Layout?,
  column: Int,
  value: [u8],
) -> Bool {
  (text, ends, lines) = (block.text, block.ends, block.lines)
  layout = given else return has_field(text, ends, lines, line, column, value)
  if not 0 <= line < lines.size - 1 { return false }
  if lines[line + 1].first_field - lines[line].first_field != layout.old_count { return false }
  match layout.sources.get(column - 1) {
    some(:kept(old_column)) => has_field(text, ends, lines, line, old_column, value)
    some(:added(fill)) => value == fill
    none => column == 0 and has_field(text, ends, lines, line, 0, value)
  }
}

// `rule` is a position in the book. `column` is the one that it changes, and `label` its change's.
pub data Match { column: Int, rule: Int, label: u64 }

pub fn RuleBook.new(take rules: List<Rule>) -> RuleBook {
  index = ConditionIndex(rules.map(rule => rule.condition))
  var changes = ChangeIndex(), by_condition = List.filled(index.id_limit(), List<Match>())
  for position, rule in rules {
    invariant are_filed_rightly(by_condition, rules, index.by_id)

    label = changes.add(rule.column, rule.change)
    id = index.id_of(rule.condition)
    if id != unmet {
      by_condition[id].push(Match { column: rule.column, rule: position, label })
    }
  }

  for edit matches in by_condition { matches.sort_by(each => each.column) }
  RuleBook { rules, changes, index, by_condition }
}

// Finds the rules for a group of lines. They're all found before any is carried out, which is why
// no rule can trigger another.
pub type Matcher { rows: List<Row> = [], only: u32 = unmet, merged: List<Match> = [] }

pub fn Matcher.new() -> Matcher { Matcher {} }

pub spec fn Matcher.has_found(self, book: RuleBook, line: Lane64, each: Match) -> Bool {
  any row in @rows {
    row[line] != unmet and (book.by_condition.get(row[line]) else []).has(each)
  }
}

// Whether each line of the group meets the rules that were found for it.
pub spec fn Matcher.is_about(self, book: RuleBook, block: Block, first: Int) -> Bool {
  every line: Lane64 {
    every each: Match {
      if @has_found(book, line, each) { book.is_met(each, block, first + line) }
    }
  }
}

// Returns a bit for each line of the group that meets some rule's condition.
pub inline fn Matcher.test_group(edit self, book: RuleBook, block: Block, first: Size) -> u64 {
  claim @is_about(book, block, first)

  book.index.test_group(block, first, edit @rows)
}

// Visits the rules whose conditions a line of the group meets, in no particular order.
pub inline fn Matcher.each_match(self, book: RuleBook, line: Lane64, visit: fn(Match)) {
  for row in @rows {
    if row[line] == unmet { continue }
    for each in book.by_condition[row[line]] { visit(each) }
  }
}

// Chooses the line of the group that `matches` is about.
pub inline fn Matcher.select(edit self, book: RuleBook, line: Lane64) {
  claim @rows == old @rows
  claim if @only == unmet {
    every each in @merged { @has_found(book, line, each) }
  } else {
    any row in @rows { row[line] == @only }
  }

  var count = 0, ids = unmet
  for row in @rows {
    invariant count >= 0 and (count > 0 or ids == unmet)

    count += Int(row[line] != unmet)
    ids |= row[line]
  }

  @only = if count == 1 { ids } else { unmet }
  if count != 1 { @merge(book, line) }
}

fn Matcher.merge(edit self, book: RuleBook, line: Lane64) {
  claim every each in @merged { @has_found(book, line, each) }

  @merged.clear()
  for row in @rows {
    if row[line] != unmet { @merged.extend(book.by_condition[row[line]]) }
  }

  if @merged.size > 1 { @merged.sort_by(each => (each.column, each.rule)) }
}

// Returns the rules whose conditions the line meets, by column and then in the book's order.
pub inline fn Matcher.matches(self, book: RuleBook) -> [Match] {
  if @only == unmet { @merged } else { book.by_condition[@only] }
}

// Splits off the matches at the front that are for this column.
pub inline fn split_column(matches: [Match], column: Int) -> ([Match], [Match]) {
  count = matches.find_where(each => each.column != column) else matches.size
  (matches[..count], matches[count..])
}

// The last rule that fits decides, and each is tried on the old value.
pub spec fn RuleBook.outcome(self, matches: [Match], old_value: [u8]) -> List<u8> {
  last = matches.last() else return old_value
  if @rules.get(last.rule) is some(rule) and rule.change.applied(old_value) is some(value) {
    return value
  }

  @outcome(matches[..matches.size - 1], old_value)
}

// Appends what these rules, which are all for one field, make of its old value.
pub fn RuleBook.write_field(self, matches: [Match], old_value: [u8], edit out: List<u8>) {
  claim out == old out + @outcome(matches, old_value)

  for at, each in reverse matches {
    invariant out == old out and @outcome(matches, old_value) == @outcome(matches[..at], old_value)

    if @rules[each.rule].change.rewrite(old_value, edit out) { return }
  }

  out.extend(old_value)
}
