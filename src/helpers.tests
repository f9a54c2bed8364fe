// Helpers for tests that have a fake disk.
import io
import ./apply
import ./appraise { proposed_rules }
import ./assemble { Totals }
import ./comparison { Comparison, Sizes }
import ./conditions { Condition }
import ./diff
import ./discover
import ./encode { Docket }
import ./input { Input }
import ./keys { KeyOrder }
import ./layout { Layout }
import ./ledger
import ./plain
import ./plain_search
import ./rules { Rule }
import ./script { OldSnapshot }
import ./sink
import ./write { Written, write_patch }

pub fn input_of(name: Str, bytes: [u8]) -> Input {
  io.save("./{name}", bytes, durable: false)
  Input(io.reader("./{name}"))
}

// The smallest make every record a span of its own, and the largest make one part of everything.
pub const test_sizes: List<Sizes> = [
  Sizes { span: 1, part: 1 },
  Sizes { span: 150, part: 40 },
  Sizes {},
]

pub fn comparison_of(
  old_text: [u8],
  new_text: [u8],
  sizes: Sizes,
  order: KeyOrder = :bytewise,
  layout: Layout? = none,
) -> Comparison {
  io.save("old", old_text, durable: false)
  io.save("new", new_text, durable: false)
  var comparison = Comparison("old", "new", order, sizes)
  comparison.layout = layout
  comparison
}

// Encodes with each size of span, and compares the patch and the ledger with the plain version's.
pub fn encoded(
  old_text: [u8],
  new_text: [u8],
  rules: [Rule],
  layout: Layout? = none,
) -> (List<u8>, Totals) {
  expected = plain.encode(old_text, new_text, rules, layout)
  var totals = Totals {}
  for sizes in test_sizes {
    written = write_file(
      comparison_of(old_text, new_text, sizes, layout: layout),
      Docket.sending_all(rules),
    )
    expect io.read("patch") == expected.bytes
    expect sizes == test_sizes[0] or written.totals == totals
    totals = written.totals
  }

  // A trial gives the entries that a patch would, and leaves the patch that's sent as it would be.
  if rules.size > 1 {
    docket = Docket(rules, List.filled_by(rules.size, rule => rule % 2 == 1))
    written = write_file(comparison_of(old_text, new_text, test_sizes[1], layout: layout), docket)
    expect written.trial == totals.rules
    expect io.read("patch") == plain.encode(old_text, new_text, docket.select(rules), layout).bytes
    expect written.totals
      == write_file(
        comparison_of(old_text, new_text, Sizes {}, layout: layout),
        Docket.sending_all(docket.select(rules)),
      ).totals
  }

  expect totals.patch_size == expected.bytes.size
  expect totals.rules.map(entry => (entry.followed, entry.exceptions)) == expected.decided
  expect (ledger.rules_to_retry(totals.rules) else copy rules) == expected.rules_that_pay
  (expected.bytes, totals)
}

fn write_file(comparison: Comparison, docket: Docket) -> Written {
  var found: Written? = none
  sink.save("patch", (take output) => {
    (filled, written) = write_patch(comparison, docket, :unchecked, output)
    found = written
    filled
  })

  found else panic("nothing was written")
}

pub fn patch_of(
  old_text: [u8],
  new_text: [u8],
  rules: [Rule] = [],
  layout: Layout? = none,
) -> List<u8> {
  encoded(old_text, new_text, rules, layout).0
}

// Applies the patch in jobs of several sizes, which have to agree.
pub fn applied(old_text: [u8], patch: [u8]) -> Text {
  outcomes = [1, 40, 1 << 17].map(job_size => {
    applied_in_jobs(old_text, patch, job_size).utf8_lossy() catch e { "{e}" }
  })

  expect outcomes.all(outcome => outcome == outcomes[0])
  applied_in_jobs(old_text, patch, 1).utf8_lossy()
}

pub fn applied_in_jobs(old_text: [u8], patch: [u8], job_size: Size) -> List<u8> {
  io.save("old", old_text, durable: false)
  sink.save("out", (take output) => {
    apply.apply_patch(OldSnapshot.open("old"), input_of("patch", patch), output, job_size)
  })

  io.read("out")
}

// With few values, fields often agree. Some of these change how a line is split.
pub table Value | text: Str {
  empty         | ""
  north         | "North Ward"
  south         | "South Ward"
  seven         | "7"
  twelve        | "12"
  quoted_seven  | "\"7\""
  quoted_twelve | "\"12\""
  half          | "0.50"
  debt          | "-1.25"
  quoted        | "\"a,b\""
  open_quote    | "\""
  cr            | "\r"
}

// One key's fields on each day, or none if it has no record that day.
pub data Row { before: List<Value>?, after: List<Value>? }

pub fn texts_of(rows: [Row]) -> (Text, Text) {
  var old_text = "id,a,b\n", new_text = "id,a,b\n"
  for index, row in rows {
    if row.before is some(values) { old_text.add(line_of(index, values)) }
    if row.after is some(values) { new_text.add(line_of(index, values)) }
  }

  (old_text, new_text)
}

fn line_of(index: Int, values: [Value]) -> Text {
  index.zero_pad(4) + values.map(value => ",{value.text}").join("") + "\n"
}

// With so few names, two headers often share some, or repeat one.
pub type Name = a | b | c | d

// A record's value for each name, on both days. If it `stays`, its old values are kept. `extra` is
// how many more fields it has than its header, on each day.
pub data Resident {
  values: [[Value; 4]; 2],
  stays: Bool,
  extra: [Extra; 2],
  presence: Presence,
  copies: Copies,
}

pub type Copies = Int where 1 <= it <= 6

pub table Extra | count: Int {
  usual         | 0
  common        | 0
  normal        | 0
  fewer         | -1
  more          | 1
}

pub type Presence = both_days | still_here | leaves | arrives

// Two snapshots whose headers may differ in any way.
pub data Reshaping {
  headers: [List<Name>; 2],
  residents: List<Resident>,
  has_crlf: Bool,
  is_cut: [Bool; 2],
}

pub fn Reshaping.text(self, day: Int) -> Text {
  (names, ending) = (@headers[day].first_items(4), if @has_crlf { "\r\n" } else { "\n" })
  var text = "id" + names.map(name => ",{name.name}").join(""), key = 100
  for each in @residents.first_items(8).flat_map(each => List.filled(each.copies, each)) {
    key += 1
    if each.presence == (if day == 0 { Presence.arrives } else { Presence.leaves }) { continue }
    values = each.values[if each.stays { 0 } else { day }]
    fields = (names + [Name.a]).first_items(max(names.size + each.extra[day].count, 0))
    text.add("{ending}{key}" + fields.map(name => ",{values[Int(name)].text}").join(""))
  }

  if @is_cut[day] { text } else { text + ending }
}

// If the field in column `tested` is `expected`, the one in `column` becomes `value`.
pub fn set_rule(tested: Int, expected: Str, column: Int, value: Str) -> Rule {
  condition = Condition { column: tested, value: expected.bytes }
  Rule { condition, column, change: :set(value.bytes) }
}

// Checks the sizes of real patches, with no help from the ledger.
pub fn expect_rules_pay(old_text: Str, new_text: Str, rules: [Rule], layout: Layout? = none) {
  size = patch_of(old_text, new_text, rules, layout).size
  expect rules.is_empty() or size < patch_of(old_text, new_text, [], layout).size
  for at in 0..rules.size {
    expect size < patch_of(old_text, new_text, rules[..at] + rules[at + 1..], layout).size
  }
}

// Makes `count` records with keys from 100, of which `fields` gives all but the key.
pub fn register(header: Str, count: Int, fields: fn(Int) -> Text) -> Text {
  "{header}\n" + List.filled_by(count, i => "{100 + i},{fields(i)}\n").join("")
}

pub const ward_names: List<Text> = ["Harbour", "Old Town", "Uplands"]

// Saves a patch as the command does, in `saved`. Checks it, and returns its rules.
pub fn rules_between(old_text: Str, new_text: Str, layout: Layout? = none) -> List<Rule> {
  proposed = plain_search.propose(old_text, new_text, layout)
  expected = plain_search.diff(old_text, new_text, layout)
  var totals = Totals {}
  for sizes in test_sizes {
    comparison = comparison_of(old_text, new_text, sizes, layout: layout)
    expect proposed_rules(discover.propose_rules(comparison).prospects) == proposed
    totals = diff.save_patch(comparison, "saved")
    expect io.read("saved") == expected.bytes
  }

  expect applied(old_text, io.read("saved")) == new_text
  rules = totals.rules.map(entry => entry.rule)
  expect_rules_pay(old_text, new_text, rules, layout)
  rules
}
