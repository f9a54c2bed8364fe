import io
import system { FakeDisk }
import ./comparison { Sizes }
import ./diff
import ./helpers { Reshaping, Value, applied, comparison_of, register, test_sizes }
import ./plain
import ./sorting

with Fs, Disk, FileInfo, FileControl = FakeDisk.new()

fn choose_by_headers(edit comparison: Comparison) {
  names = comparison.column_names()
  choose_layout(edit comparison, names)
}

// Checks the choice against the sizes of the plain version's patches, and returns it.
fn chosen(old_text: Str, new_text: Str) -> Layout? {
  offered = plain.layout_between(old_text, new_text)
  with_layout = plain.encode(old_text, new_text, [], offered).bytes
  without = plain.encode(old_text, new_text, []).bytes
  pays = with_layout.size < without.size
  for sizes in test_sizes {
    var comparison = comparison_of(old_text, new_text, sizes)
    expect size_with_no_rules(comparison, without.size) == without.size
    expect size_with_no_rules(comparison, without.size - 1) is none
    choose_by_headers(edit comparison)
    _ = diff.save_edits(comparison, "saved")
    expect io.read("saved") == if pays { with_layout } else { without }
  }

  expect applied(old_text, io.read("saved")) == new_text
  if pays { offered } else { none }
}

test "a layout is sent just if it makes the patch smaller" (days: Reshaping) {
  _ = chosen(days.text(0), days.text(1))
}

test "a layout that would only break even isn't sent" {
  // The layout takes 4 bytes, and then the record needs the edits that the header no longer does.
  expect chosen("id,abcd,efgh\n1,x,yz\n", "id,efgh,abcd\n1,x,yz\n") is not none
  expect chosen("id,abcd,efg\n1,x,yz\n", "id,efg,abcd\n1,x,yz\n") is none
}

test "there's no layout for an empty snapshot, or for another separator" {
  text = "id,a,b\n1,x,y\n"
  (old_text, new_text) = each(("", text), (text, ""), ("id;b;a\n1;y;x\n", text))
  var comparison = comparison_of(old_text, new_text, Sizes {})
  choose_by_headers(edit comparison)
  expect comparison.layout is none
}

const monday = register("id,zone,ward", 100, i => {
  "zone {i % 4},{if i % 2 == 0 { "Harbour" } else { "Uplands" }}"
})

const tuesday = register("id,region,country,zone", 100, i => {
  "{if i % 2 == 0 { "Quayside" } else { "Uplands" }},SE,zone {i % 4}"
})

fn save_with_layout(edit comparison: Comparison) {
  choose_by_headers(edit comparison)
  _ = diff.save_patch(comparison, "saved")
}

test "keys that don't rise are refused, with their line" {
  var comparison = comparison_of(monday, tuesday.replace("\n150,", "\n149,"), each(test_sizes))
  expect save_with_layout(edit comparison) fails sorting.Unsorted { line_number: 52, .. }
}

// The last write changes the size, since these may all come within one tick of the disk's clock.
test "whatever is written over a snapshot, before or after the choice, the failure says so" (
  writes: List<(u16, Value)>,
  is_old: Bool,
  has_chosen: Bool,
) {
  var comparison = comparison_of(monday, tuesday, each(test_sizes[1..]))
  if has_chosen { choose_by_headers(edit comparison) }
  file = io.open_to_write(if is_old { "old" } else { "new" })
  for (at, value) in writes { file.write_at(Int(at) % file.size(), value.text) }
  file.add("\n")
  if has_chosen {
    expect diff.save_patch(comparison, "saved") fails io.Error { reason: :changed, .. }
  } else {
    expect save_with_layout(edit comparison) fails io.Error { reason: :changed, .. }
  }
}
