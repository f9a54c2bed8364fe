// Helpers for tests that have a fake disk.
import io
import ./apply
import ./assemble { Totals }
import ./comparison { Comparison, Sizes }
import ./conditions { Condition }
import ./encode { Docket }
import ./input { Input }
import ./keys { KeyOrder }
import ./ledger
import ./plain
import ./rules { Rule }
import ./script { OldSnapshot }
import ./sink
import ./write { Written, write_patch }

pub fn input_of(name: Str, bytes: [u8]) -> Input {
  io.save("./{name}", bytes, durable: false)
  Input(io.reader("./{name}"))
}

// The smallest make every record a span of its own, and the largest make one part of everything.
pub const test_sizes: List<Sizes> = [
  Sizes { span: 1, part: 1 },
  Sizes { span: 150, part: 40 },
  Sizes {},
]

pub fn comparison_of(
  old_text: [u8],
  new_text: [u8],
  sizes: Sizes,
  order: KeyOrder = :bytewise,
) -> Comparison {
  io.save("old", old_text, durable: false)
  io.save("new", new_text, durable: false)
  Comparison("old", "new", order, sizes)
}

// Encodes with each size of span, and compares the patch and the ledger with the plain version's.
pub fn encoded(old_text: [u8], new_text: [u8], rules: [Rule]) -> (List<u8>, Totals) {
  expected = plain.encode(old_text, new_text, rules)
  var totals = Totals {}
  for sizes in test_sizes {
    written = write_file(comparison_of(old_text, new_text, sizes), Docket.sending_all(rules))
    expect io.read("patch") == expected.bytes
    expect sizes == test_sizes[0] or written.totals == totals
    totals = written.totals
  }

  // A trial gives the entries that a patch would, and leaves the patch that's sent as it would be.
  if rules.size > 1 {
    docket = Docket(rules, List.filled_by(rules.size, rule => rule % 2 == 1))
    written = write_file(comparison_of(old_text, new_text, test_sizes[1]), docket)
    expect written.trial == totals.rules
    expect io.read("patch") == plain.encode(old_text, new_text, docket.select(rules)).bytes
    expect written.totals
      == write_file(
        comparison_of(old_text, new_text, Sizes {}),
        Docket.sending_all(docket.select(rules)),
      ).totals
  }

  expect totals.patch_size == expected.bytes.size
  expect totals.rules.map(entry => (entry.followed, entry.exceptions)) == expected.decided
  expect (ledger.rules_to_retry(totals.rules) else copy rules) == expected.rules_that_pay
  (expected.bytes, totals)
}

fn write_file(comparison: Comparison, docket: Docket) -> Written {
  var found: Written? = none
  sink.save("patch", (take output) => {
    (filled, written) = write_patch(comparison, docket, true, output)
    found = written
    filled
  })

  found else panic("nothing was written")
}

pub fn patch_of(old_text: [u8], new_text: [u8], rules: [Rule] = []) -> List<u8> {
  encoded(old_text, new_text, rules).0
}

// Applies the patch in jobs of several sizes, which have to agree.
pub fn applied(old_text: [u8], patch: [u8]) -> Text {
  outcomes = [1, 40, 1 << 17].map(job_size => {
    applied_in_jobs(old_text, patch, job_size).utf8_lossy() catch e { "{e}" }
  })

  expect outcomes.all(outcome => outcome == outcomes[0])
  applied_in_jobs(old_text, patch, 1).utf8_lossy()
}

fn applied_in_jobs(old_text: [u8], patch: [u8], job_size: Size) -> List<u8> {
  io.save("old", old_text, durable: false)
  sink.save("out", (take output) => {
    apply.apply_patch(OldSnapshot.open("old"), input_of("patch", patch), output, job_size)
  })

  io.read("out")
}

// With few values, fields often agree. Some of these change how a line is split.
pub table Value | text: Str {
  empty         | ""
  north         | "North Ward"
  south         | "South Ward"
  seven         | "7"
  twelve        | "12"
  quoted_seven  | "\"7\""
  quoted_twelve | "\"12\""
  half          | "0.50"
  debt          | "-1.25"
  quoted        | "\"a,b\""
  open_quote    | "\""
  cr            | "\r"
}

// One key's fields on each day, or none if it has no record that day.
pub data Row { before: List<Value>?, after: List<Value>? }

pub fn texts_of(rows: [Row]) -> (Text, Text) {
  var old_text = "id,a,b\n", new_text = "id,a,b\n"
  for index, row in rows {
    if row.before is some(values) { old_text.add(line_of(index, values)) }
    if row.after is some(values) { new_text.add(line_of(index, values)) }
  }

  (old_text, new_text)
}

fn line_of(index: Int, values: [Value]) -> Text {
  index.zero_pad(4) + values.map(value => ",{value.text}").join("") + "\n"
}

// If the field in column `tested` is `expected`, the one in `column` becomes `value`.
pub fn set_rule(tested: Int, expected: Str, column: Int, value: Str) -> Rule {
  condition = Condition { column: tested, value: expected.bytes }
  Rule { condition, column, change: :set(value.bytes) }
}

// Checks the sizes of real patches, with no help from the ledger.
pub fn expect_rules_pay(old_text: Str, new_text: Str, rules: [Rule]) {
  size = patch_of(old_text, new_text, rules).size
  expect rules.is_empty() or size < patch_of(old_text, new_text).size
  for at in 0..rules.size {
    expect size < patch_of(old_text, new_text, rules[..at] + rules[at + 1..]).size
  }
}
