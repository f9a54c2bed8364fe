// A plain version of `diff`, which holds both snapshots in memory and takes one field at a time.
// Given the same rules, the real one has to write the same bytes. src/plain_search.tests finds the
// rules.
import crc
import ./conditions { Condition }
import ./delta { put_delta }
import ./format { Step, step_size }
import ./layout { Layout, Source }
import ./records { Ending }
import ./rules { Rule, put_rules }
import ./wire { put_bytes, put_number }

// These are written out again here, so that a slip in the real ones is noticed.
const max_fill_size = 255
const patient_weighings = 16  // After this many, each also drops the worse half of the rules.

pub data Line { fields: List<List<u8>>, ending: Ending }

// It knows only commas.
pub fn split(text: [u8]) -> List<Line> {
  text.split_inclusive('\n').map(line => {
    ending: Ending = if line.ends_with("\r\n") {
      :crlf
    } else if line.ends_with("\n") {
      :lf
    } else {
      :end_of_file
    }

    var fields: List<List<u8>> = [[]]
    for byte in line[..line.size - ending.bytes.size] {
      edit field = fields[fields.size - 1]
      is_quoted = field.starts_with("\"") and field.count(each => each == '"') % 2 == 1
      if byte == ',' and not is_quoted { fields.push([]) } else { field.push(byte) }
    }

    Line { fields, ending }
  })
}

// The nth column that has some name is the old header's nth with that name. Fills are left empty.
pub fn match_columns(old_names: [List<u8>], new_names: [List<u8>]) -> Layout {
  by_name = List.filled_by(new_names.size - 1, at => {
    name = new_names[at + 1]
    namesakes = List.filled_by(old_names.size, i => i).filter(i => i > 0 and old_names[i] == name)
    namesakes.get(new_names[1..at + 1].count(each => each == name)) else 0
  })

  sources = List.filled_by(by_name.size, at => if by_name[at] > 0 {
    Source.kept(by_name[at])
  } else if at + 1 < old_names.size and not by_name.has(at + 1) {
    Source.kept(at + 1)
  } else {
    Source.added([])
  })

  Layout { old_count: old_names.size, sources }
}

// An added column's fill is the value that more than half of the new records have. Both snapshots
// have to have a header.
pub fn layout_between(old_text: [u8], new_text: [u8]) -> Layout {
  new_lines = split(new_text)
  matched = match_columns(split(old_text)[0].fields, new_lines[0].fields)
  var sources = matched.sources
  for at, edit source in sources {
    if source is :kept(_) { continue }
    values = new_lines[1..].filter_map(line => line.fields.get(at + 1).map(field => copy field))
    for value in values {
      is_majority = 2 * values.count(each => each == value) > new_lines.size - 1
      if is_majority and value.size <= max_fill_size { source = :added(value) }
    }
  }

  Layout { ..matched, sources }
}

// An old line as the layout leaves it. `tested` are the fields that a rule may test, and `sources`
// has each laid-out field's old column, or 0 for a fill.
pub data OldLine {
  fields: List<List<u8>>,
  ending: Ending,
  tested: List<List<u8>>,
  sources: List<Int>,
}

pub fn lay_out(line: Line, layout: Layout?) -> OldLine {
  sources = List.filled_by(line.fields.size, column => column)
  var laid = OldLine { fields: line.fields, ending: line.ending, tested: line.fields, sources }
  given = layout else return laid
  if line.fields.size != given.old_count { return OldLine { ..laid, tested: [] } }
  (laid.fields, laid.sources) = ([line.fields[0]], [0])
  for source in given.sources {
    laid.sources.push(if source is :kept(column) { column } else { 0 })
    laid.fields.push(match source {
      :kept(column) => line.fields[column]
      :added(fill) => fill
    })
  }

  laid
}

pub type Pairing = paired(OldLine, Line) | removed | arrived(Line)

// The keys have to rise in byte order.
pub fn pair(old_text: [u8], new_text: [u8], layout: Layout?) -> List<Pairing> {
  (old_lines, new_lines) = (split(old_text).map(line => lay_out(line, layout)), split(new_text))
  var pairings = List<Pairing>(), i = 0, j = 0
  while i < old_lines.size or j < new_lines.size {
    is_removal = j == new_lines.size
      or (0 < i < old_lines.size and old_lines[i].fields[0].less(new_lines[j].fields[0]))
    is_arrival = i == old_lines.size
      or (0 < j < new_lines.size and new_lines[j].fields[0].less(old_lines[i].fields[0]))
    if not is_removal
        and not is_arrival
        and old_lines[i].ending == new_lines[j].ending
        and old_lines[i].fields.size == new_lines[j].fields.size {
      pairings.push(:paired(old_lines[i], new_lines[j]))
    } else {
      if not is_arrival { pairings.push(:removed) }
      if not is_removal { pairings.push(:arrived(new_lines[j])) }
    }

    i += Int(not is_arrival)
    j += Int(not is_removal)
  }

  pairings
}

// Returns a field's edit, which isn't marked as its record's last.
pub fn edit_of(column: Int, before: OldLine, after: Line) -> List<u8> {
  var bytes = List<u8>()
  put_number(edit bytes, 2 * column)
  put_delta(edit bytes, before.fields[column], after.fields[column])
  bytes
}

pub fn meets(line: OldLine, condition: Condition) -> Bool {
  condition.column < line.tested.size and line.tested[condition.column] == condition.value
}

// `balance` is the size of the edits that a rule replaces, less that of its exceptions.
pub data Account { replaced: Int = 0, balance: Int = 0, last_exception: Int = 0 }

// The field `was_right` without the rule, and `is_right` with it.
fn Account.post(edit self, was_right: Bool, is_right: Bool, edit_size: Int, position: Int) {
  if is_right and not was_right {
    (@replaced, @balance) = (@replaced + edit_size, @balance + edit_size)
  }

  if was_right and not is_right {
    @balance -= edit_size + step_size(position - @last_exception - 1)
    @last_exception = position
  }
}

type Accounts { beside_earlier: Account = Account {}, beside_others: Account = Account {} }

fn header_of(layout: Layout?) -> List<u8> {
  given = layout else return copy "RCS1,".bytes
  var bytes = copy "RCS2,".bytes
  for count in [given.old_count, given.sources.size + 1] { put_number(edit bytes, count) }
  for source in given.sources {
    put_number(edit bytes, if source is :kept(column) { column } else { 0 })
    if source is :added(fill) { put_bytes(edit bytes, fill) }
  }

  bytes
}

fn never_share_a_field(first: Rule, second: Rule) -> Bool {
  first.column != second.column
    or (first.condition.column == second.condition.column and first.condition != second.condition)
}

// `decided` has, for each rule, how many records it got right and how many wrong. `accounts` are
// beside the earlier rules.
pub data Patch {
  bytes: List<u8>,
  decided: List<(Int, Int)>,
  rules_that_pay: List<Rule>,
  accounts: List<Account>,
  edited: Int,
}

// For each rule, its accounts, and how many records it got right and how many wrong.
type Books { rules: List<Rule>, accounts: List<Accounts>, decided: List<(Int, Int)> }

// Tries each rule on a field, and returns whether they leave it with its new value. `position`
// counts the paired records from 1.
fn Books.try_rules(edit self, column: Int, before: OldLine, after: Line, position: Int) -> Bool {
  (old_value, new_value) = (before.fields[column], after.fields[column])
  edit_size = edit_of(column, before, after).size
  var is_right = old_value == new_value, decision: (Int, Bool)? = none
  for at, rule in @rules {
    var value = List<u8>()
    if rule.column != column or not meets(before, rule.condition) { continue }
    if not rule.change.rewrite(old_value, edit value) { continue }
    was_right = replace(edit is_right, value == new_value)
    @accounts[at].beside_earlier.post(was_right, is_right, edit_size, position)
    decision = (at, was_right)
  }

  if decision is some((at, was_right)) {
    @accounts[at].beside_others.post(was_right, is_right, edit_size, position)
    if is_right { @decided[at].0 += 1 } else { @decided[at].1 += 1 }
  }

  is_right
}

// Drops the rules that don't pay beside the earlier ones. If they all do, it drops those that don't
// pay beside the others, from the last, but never two that could share a field.
fn Books.rules_that_pay(self) -> List<Rule> {
  var kept = List.filled_by(@rules.size, at => at)
  kept.retain(at => @accounts[at].beside_earlier.balance > @rules[at].size())
  if kept.size == @rules.size {
    var dropped = List<Int>()
    for at, rule in reverse @rules {
      if @accounts[at].beside_others.balance <= rule.size()
          and dropped.all(other => never_share_a_field(rule, @rules[other])) {
        dropped.push(at)
      }
    }

    kept.retain(at => not dropped.has(at))
  }

  kept.map(at => @rules[at])
}

// `latest` has the latest arrival's value in each column.
fn put_arrival(edit bytes: List<u8>, line: Line, edit latest: List<List<u8>>) {
  put_number(edit bytes, 3 * (line.fields.size - 1) + Int(line.ending))
  latest.grow_to(line.fields.size, [])
  for column, field in line.fields {
    put_delta(edit bytes, latest[column], field)
    latest[column] = field
  }
}

// Writes a patch with all of these rules, as FORMAT.md says, and weighs them.
pub fn encode(old_text: [u8], new_text: [u8], rules: [Rule], layout: Layout? = none) -> Patch {
  var bytes = header_of(layout), gap = 0, position = 0, edited = 0, latest = List<List<u8>>()
  var books = Books {
    rules,
    accounts: List.filled(rules.size, Accounts {}),
    decided: List.filled(rules.size, (0, 0)),
  }

  put_rules(edit bytes, rules)
  for pairing in pair(old_text, new_text, layout) {
    match pairing {
      :removed => Step { gap, kind: :removal }.put(edit bytes)
      :arrived(line) => {
        Step { gap, kind: :arrival }.put(edit bytes)
        put_arrival(edit bytes, line, edit latest)
      }
      :paired(before, after) => {
        position += 1
        var edits = List<List<u8>>()
        for column in 0..before.fields.size {
          if not books.try_rules(column, before, after, position) {
            edits.push(edit_of(column, before, after))
          }
        }

        if edits.is_empty() {
          gap += 1
          continue
        }

        edited += 1
        Step { gap, kind: :change }.put(edit bytes)
        edits[edits.size - 1][0] |= 1  // This marks the last.
        bytes.extend(edits.flatten())
      }
    }

    gap = 0
  }

  Step { gap, kind: :end }.put(edit bytes)
  bytes.put_le64(crc.crc64(0, old_text))
  bytes.put_le64(crc.crc64(0, new_text))
  bytes.put_le64(crc.crc64(0, bytes))
  Patch {
    bytes,
    decided: books.decided,
    rules_that_pay: books.rules_that_pay(),
    accounts: books.accounts.map(each => each.beside_earlier),
    edited,
  }
}

// Drops rules until all that are left pay.
pub fn settle(old_text: [u8], new_text: [u8], proposed: [Rule], layout: Layout? = none) -> Patch {
  var rules = copy proposed, attempts = 0
  loop {
    patch = encode(old_text, new_text, rules, layout)
    if patch.rules_that_pay.size == rules.size { return patch }
    attempts += 1
    rules = patch.rules_that_pay
    if attempts >= patient_weighings { rules.truncate(rules.size / 2) }
  }
}
