import system { FakeDisk }
import ./comparison { Sizes }
import ./helpers { Row, comparison_of, test_sizes, texts_of }
import ./layout { Source }
import ./plain
import ./sorting { Disorder, RisingKeys }
import ./spans { Cutter }

with Fs, Disk, FileInfo, FileControl = FakeDisk.new()

// Rebuilds each pairing from what the parts hold, and checks the keys' order.
fn pairings(comparison: Comparison) -> List<plain.Pairing> {
  var cutter = Cutter(comparison), part = Part(), all = List<plain.Pairing>()
  while cutter.next(comparison, comparison.sizes.span) is some(whole) {
    var span = copy whole, keys = RisingKeys(whole)
    while part.read(comparison, edit span) {
      keys.check(comparison, part)
      part.each_group(
        group => for lane in 0..group_size { all.append(pairings_at(part, group, lane)) }
      )
    }
  }

  all
}

fn pairings_at(part: Part, group: Group, lane: Size) -> List<plain.Pairing> {
  line = group.first + lane
  var found = group.unpaired.filter(each => each.line() == line).map(each => match each {
    :removal(_) => plain.Pairing.removed
    :arrival(_, start, stop) => :arrived(plain.split(part.after.text[start..stop])[0])
  })

  if (group.paired >> lane) & 1 == 1 {
    before = plain.lay_out(plain.split(part.before.record(line).line())[0], part.layout)
    expect ((group.ruled >> lane) & 1 == 1) == not before.tested.is_empty()
    var after = plain.Line { fields: before.fields, ending: before.ending }
    for each in group.differences.filter(each => each.line == line) {
      expect before.fields[each.column] == part.old_value(each)
      expect part.old_value(each) != part.new_value(each)
      after.fields[each.column] = part.new_value(each)
    }

    found.push(:paired(before, after))
  }

  found
}

fn story(old_text: Str, new_text: Str, order: KeyOrder = :bytewise) -> Text {
  pairings(comparison_of(old_text, new_text, Sizes {}, order))
    .map(pairing => match pairing {
      :paired(before, after) =>
        "{if before.fields == after.fields { "=" } else { "~" }}{after.fields[0].utf8_lossy()}"
      :removed => "-"
      :arrived(line) => "+{line.fields[0].utf8_lossy()}"
    })
    .join(" ")
}

test "records are paired by key" {
  expect story("id,x\na,1\nb,1\nd,1\n", "id,x\nb,2\nc,1\nd,1\ne,1\n") == "=id - ~b +c =d +e"
  expect story("", "") == "" and story("", "id\na\n") == "+id +a" and story("id\na\n", "") == "- -"
  expect story("id\na\n", "key\na\n") == "~key =a"
}

test "a record whose shape changes is removed and arrives again" {
  expect story("id\na,1\nb\nc\n", "id\na\nb\r\nc") == "=id - +a - +b - +c"
  expect story("id\na", "id\nab\n") == "=id - +ab"
}

test "numbers of different lengths need the numeric order" {
  expect story("id\n9\n10\n", "id\n10\n11\n", :numeric) == "=id - =10 +11"
  expect story("id\n9\n10\n", "id\n9\n10\n") fails Disorder {}
}

fn expect_plain_pairings(old_text: Str, new_text: Str, layout: Layout? = none) {
  expected = plain.pair(old_text, new_text, layout)
  for sizes in test_sizes {
    expect pairings(comparison_of(old_text, new_text, sizes, :bytewise, layout)) == expected
  }
}

test "records are paired as in the plain version, however they're cut" (
  groups: List<(Row, u8)>,
  cut_old: Bool,
  cut_new: Bool,
) {
  rows = groups.first_items(6).flat_map(((row, copies)) => List.filled(copies % 24 + 1, row))
  var (old_text, new_text) = texts_of(rows)
  if cut_old { _ = old_text.pop() }
  if cut_new { _ = new_text.pop() }
  expect_plain_pairings(old_text, new_text)
}

table Byte | text: Str {
  a        | "a"
  b        | "b"
  space    | " "
  comma    | ","
  quote    | "\""
  cr       | "\r"
  lf       | "\n"
}

test "texts that stay in step for long are paired as in the plain version" (
  edits: List<(u16, Byte)>,
  has_crlf: Bool,
) {
  ending = if has_crlf { "\r\n" } else { "\n" }
  old_text = "id\n" + List.filled_by(60, i => "{10 + i},aaa,a,\"a,a\",aaaaa{ending}").join("")
  var bytes = copy old_text.replace("aaa,a,", "bab,b,").bytes
  for (at, byte) in edits.first_items(8) { bytes[Int(at) % bytes.size] = byte.text[0] }
  keys = plain.split(bytes)[1..].map(line => line.fields[0])
  if every i in 1..keys.size { keys[i - 1].less(keys[i]) } {
    expect_plain_pairings(old_text, bytes.utf8_lossy())
  } else {
    expect pairings(comparison_of(old_text, bytes, Sizes {})) fails Disorder {}
  }
}

const odd_texts: List<Text> = [
  "", "\n", "id", "z,a\n", "z\n\n", "id,a\nb", "id,a\nb,", "id,a\nb,\r", "id,a\r\nb,\r\n",
  "b,a\nb,\rx\n", "id,a\nb,x\0", "id,a\nb,x", "id\n\"b,\"\"\",1\nb\n", "id\n\"b,c\",1\nb\r\nbb\n",
]

test "headers, endings and quoted keys" { expect_plain_pairings(each(odd_texts), each(odd_texts)) }

test "headers, endings and quoted keys, with a layout" {
  sources: List<List<Source>> = [[], [:added("x".bytes)], [:kept(1), :added([])]]
  expect_plain_pairings(each(odd_texts), each(odd_texts), Layout {
    old_count: 2,
    sources: each(sources),
  })
}

type Key = Int where 0 <= it < 12

fn text_of(records: [(Key, Bool)]) -> Text {
  "id\n" + records.map(((key, is_wide)) => "{key}{if is_wide { ",x" } else { "" }}\n").join("")
}

// Sorted keys with one slip are the hardest to refuse.
fn nearly_sorted(records: [(Key, Bool)], slip: (u8, Key)?, order: KeyOrder) -> List<(Key, Bool)> {
  var sorted = records.sorted_by(((key, _)) => (if order is :numeric { key } else { 0 }, "{key}"))
  sorted.dedup_by(each => each.0)
  if slip is some((at, key)) { sorted.insert(Int(at) % (sorted.size + 1), (key, at >= 128)) }
  sorted
}

test "keys are refused exactly when they don't rise, however they're cut" (
  days: [(List<(Key, Bool)>, (u8, Key)?); 2],
  order: KeyOrder,
  span: u8,
  drops_column: Bool,
) {
  before = nearly_sorted(days[0].0, days[0].1, order)
  after = nearly_sorted(days[1].0, days[1].1, order)
  do_rise = [before, after].all(records => {
    every i in 1..records.size { order.is_less("{records[i - 1].0}", "{records[i].0}") }
  })

  layout: Layout? = if drops_column { Layout { old_count: 2, sources: [] } } else { none }
  for sizes in test_sizes + [Sizes { span: span % 16 + 1, part: span / 16 + 1 }] {
    both = comparison_of(text_of(before), text_of(after), sizes, order, layout)
    if do_rise { _ = pairings(both) } else { expect pairings(both) fails Disorder {} }
  }
}

test "a span is small even where one snapshot has far more records" {
  many = "id\n" + List.filled_by(300, i => "{100 + i}\n").join("") + "9\n"
  (old_text, new_text) = each((many, "id\n9\n"), ("id\n9\n", many), ("", many))
  both = comparison_of(old_text, new_text, Sizes {})
  var cutter = Cutter(both)
  while cutter.next(both, 50) is some(span) {
    for range in [span.before, span.after] { expect range.stop - range.start <= 2 * 50 + 4 }
  }
}

test "spans are whole lines that cover both files, whatever those hold" (
  days: [List<Byte>; 2],
  size: u8,
) {
  texts = days.map(bytes => bytes.map(byte => byte.text).join("").repeat(3))
  both = comparison_of(texts[0], texts[1], Sizes {})
  var cutter = Cutter(both), covered = [0, 0]
  while cutter.next(both, size % 16 + 1) is some(span) {
    for day, range in [span.before, span.after] {
      expect range.start == covered[day]
      expect range.stop == texts[day].size or is_line_start(texts[day], range.stop)
      covered[day] = range.stop
    }
  }

  expect covered == [texts[0].size, texts[1].size]
}
