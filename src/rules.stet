// Rules, and which of them apply to a record.
import masks { Lane64 }
import ./block { Block }
import ./change { Change, ChangeIndex, read_change }
import ./conditions { Condition, ConditionIndex, Row, unmet }
import ./input { Input }
import ./wire { put_bytes, put_number, read_bytes, read_number }

// In each old record that meets `condition`, the field in `column` undergoes `change`.
pub data Rule { condition: Condition, column: Int, change: Change }

pub fn Rule.put(self, edit out: List<u8>) {
  @change.put(edit out)
  put_number(edit out, @column)
  put_number(edit out, @condition.column)
  put_bytes(edit out, @condition.value)
}

pub fn Rule.size(self) -> Int {
  var bytes = List<u8>()
  @put(edit bytes)
  bytes.size
}

pub fn put_rules(edit out: List<u8>, rules: [Rule]) {
  for rule in rules { rule.put(edit out) }
  put_number(edit out, 0)
}

pub fn read_rules(edit patch: Input) -> List<Rule> {
  var rules = List<Rule>()
  while read_change(edit patch) is some(change) {
    column = read_number(edit patch)
    condition = Condition { column: read_number(edit patch), value: read_bytes(edit patch) }
    rules.push(Rule { condition, column, change })
  }

  rules
}

// A patch's rules. Where several fit one field, the last of them decides.
pub type RuleBook {
  pub readonly rules: List<Rule>,
  pub readonly changes: ChangeIndex,
  index: ConditionIndex,
  by_condition: List<List<Match>>,
}

// `rule` is a position in the book. `column` is the one that it changes, and `label` its change's.
pub data Match { column: Int, rule: Int, label: u64 }

pub fn RuleBook.new(take rules: List<Rule>) -> RuleBook {
  index = ConditionIndex(rules.map(rule => rule.condition))
  var changes = ChangeIndex(), by_condition = List.filled(index.id_limit(), List<Match>())
  for position, rule in rules {
    label = changes.add(rule.column, rule.change)
    id = index.id_of(rule.condition)
    if id != unmet {
      by_condition[id].push(Match { column: rule.column, rule: position, label })
    }
  }

  for edit matches in by_condition { matches.sort_by(each => each.column) }
  RuleBook { rules, changes, index, by_condition }
}

// Finds the rules for a group of lines. They're all found before any is carried out, which is why
// no rule can trigger another.
pub type Matcher { rows: List<Row> = [], only: u32 = unmet, merged: List<Match> = [] }

pub fn Matcher.new() -> Matcher { Matcher {} }

// Returns a bit for each line of the group that meets some rule's condition.
pub inline fn Matcher.test_group(edit self, book: RuleBook, block: Block, first: Size) -> u64 {
  book.index.test_group(block, first, edit @rows)
}

// Visits the rules whose conditions a line of the group meets, in no particular order.
pub inline fn Matcher.each_match(self, book: RuleBook, line: Lane64, visit: fn(Match)) {
  for row in @rows {
    if row[line] == unmet { continue }
    for each in book.by_condition[row[line]] { visit(each) }
  }
}

// Chooses the line of the group that `matches` is about.
pub inline fn Matcher.select(edit self, book: RuleBook, line: Lane64) {
  var count = 0, ids = unmet
  for row in @rows {
    count += Int(row[line] != unmet)
    ids |= row[line]
  }

  @only = if count == 1 { ids } else { unmet }
  if count != 1 { @merge(book, line) }
}

fn Matcher.merge(edit self, book: RuleBook, line: Lane64) {
  @merged.clear()
  for row in @rows {
    if row[line] != unmet { @merged.extend(book.by_condition[row[line]]) }
  }

  if @merged.size > 1 { @merged.sort_by(each => (each.column, each.rule)) }
}

// Returns the rules whose conditions the line meets, by column and then in the book's order.
pub inline fn Matcher.matches(self, book: RuleBook) -> [Match] {
  if @only == unmet { @merged } else { book.by_condition[@only] }
}

// Splits off the matches at the front that are for this column.
pub inline fn split_column(matches: [Match], column: Int) -> ([Match], [Match]) {
  count = matches.find_where(each => each.column != column) else matches.size
  (matches[..count], matches[count..])
}

// Appends what these rules, which are all for one field, make of its old value.
pub fn RuleBook.write_field(self, matches: [Match], old_value: [u8], edit out: List<u8>) {
  for each in reverse matches {
    if @rules[each.rule].change.rewrite(old_value, edit out) { return }
  }

  out.extend(old_value)
}
