import system { FakeDisk }
import ./comparison { Sizes }
import ./helpers { Row, Value, applied, comparison_of, register, set_rule, test_sizes, texts_of }
import ./keys { KeyOrder }
import ./plain
import ./records { Separator }

with Fs, Disk, FileInfo, FileControl = FakeDisk.new()

const old_text = register("id,zone,ward", 200, i => {
  "zone {i % 4},{if i % 2 == 0 { "Harbour" } else { "Uplands" }}"
})

const new_text = old_text.replace("Harbour", "Quayside")

// The first pays until it's weighed beside the second. The third adds nothing, and the last is
// wrong.
const sample_rules = [
  set_rule(1, "zone 0", 2, "Quayside"),
  set_rule(2, "Harbour", 2, "Quayside"),
  set_rule(1, "zone 2", 2, "Quayside"),
  set_rule(1, "zone 1", 2, "Quayside"),
]

test "whatever is forecast, the patch is the one that weighing in turn would give" {
  proposed = sample_rules.filter(_ => each(false, true))
  docket = Docket(proposed, proposed.map(_ => each(false, true)))
  _ = save_weighed(comparison_of(old_text, new_text, Sizes {}), docket, :unchecked, "saved")
  expect io.read("saved") == plain.settle(old_text, new_text, proposed).bytes
}

test "a sample foresees which rules add nothing to the earlier ones" {
  comparison = comparison_of(old_text, new_text, Sizes { span: 100 })
  expect forecast.likely_to_pay(comparison, sample_rules) == [true, true, false, false]
}

test "a snapshot that changes after it's opened is refused" {
  comparison = comparison_of(old_text, new_text, each(test_sizes))
  (name, text) = each(("old", old_text), ("new", new_text))
  io.open_to_write("./{name}").resize(text.size + each(-100, 1))
  expect save_patch(comparison, "saved") fails io.Error { reason: :changed, .. }
  expect save_edits(comparison, "saved") fails io.Error { reason: :changed, .. }
  expect not io.exists("saved")
}

test "a snapshot that's still being written isn't called unsorted" {
  comparison = comparison_of(old_text, new_text + "300,zone 0,Harbour\n30", Sizes {})
  io.open_to_write("new").add("1,zone 1,Uplands\n30")
  expect save_patch(comparison, "saved") fails io.Error { reason: :changed, .. }
}

// The last write changes the size, since these may all come within one tick of the disk's clock.
test "whatever is written over an open snapshot, the failure says that it changed" (
  writes: List<(u16, Value)>,
  is_old: Bool,
) {
  comparison = comparison_of(old_text, new_text, each(test_sizes[1..]))
  file = io.open_to_write(if is_old { "old" } else { "new" })
  for (at, value) in writes { file.write_at(Int(at) % file.size(), value.text) }
  file.add("\n")
  expect save_patch(comparison, "saved") fails io.Error { reason: :changed, .. }
  expect save_edits(comparison, "saved") fails io.Error { reason: :changed, .. }
}

// The plain version knows only commas and the byte order, so this compares with the same snapshots
// in that form.
test "any separator and either order give an exact patch, with the same steps" (
  rows: List<Row>,
  separator: Separator,
  order: KeyOrder,
) {
  (with_commas, changed) = texts_of(rows.first_items(6).repeat(5))
  expected = save_edits(comparison_of(with_commas, changed, Sizes {}), "saved")
  texts = [with_commas, changed].map(text => {
    unpadded = if order is :numeric {
      text.replace("\n000", "\n").replace("\n00", "\n")
    } else {
      text
    }

    unpadded.replace(",", "{Char(separator.byte)}")
  })

  for sizes in test_sizes {
    comparison = comparison_of(texts[0], texts[1], sizes, order)
    totals = save_edits(comparison, "edits")
    expect Totals { ..totals, patch_size: expected.patch_size } == expected
    expect save_patch(comparison, "saved").patch_size <= totals.patch_size
    for patch in [io.read("edits"), io.read("saved")] {
      expect applied(texts[0], patch) == texts[1]
    }
  }
}

// `title` is the header's first field, in quotes. With no header, the file is empty.
data Export { separator: Separator, header: Header?, records: List<(u8, Bool)> }
type Header = plain | quoted(title: List<Separator>)

fn Export.text(self, order: KeyOrder) -> Text {
  header = @header else return ""
  title = match header {
    :plain => "id"
    :quoted(marks) => "\"{marks.map(mark => "a\"\"{Char(mark.byte)}").join("")}\""
  }

  var records = @records.sorted_by(((key, _)) => (if order is :numeric { key } else { 0 }, "{key}"))
  records.dedup_by(each => each.0)
  separator = "{Char(@separator.byte)}"
  lines =
    records.map(((key, is_long)) => "{key}{separator}{if is_long { "a,b;c|d" } else { "" }}\n")
  "{title}{separator}name\n{lines.join("")}"
}

test "any two snapshots that are each in order give an exact patch" (
  days: [Export; 2],
  order: KeyOrder,
) {
  (before, after) = (days[0].text(order), days[1].text(order))
  for sizes in test_sizes {
    _ = save_patch(comparison_of(before, after, sizes, order), "saved")
    expect applied(before, io.read("saved")) == after
  }
}
