import system { FakeDisk }
import ./comparison { Sizes }
import ./discover
import ./helpers { comparison_of, test_sizes }

with Fs, Disk, FileInfo, FileControl = FakeDisk.new()

fn compare(old_text: Str, new_text: Str, sizes: Sizes) {
  _ = discover.propose_rules(comparison_of(old_text, new_text, sizes))
}

test "the first key that's out of order is the one that's named" {
  sizes = each(test_sizes)
  expect compare("id\n9\n10\n", "id\n9\n10\n", sizes) fails Unsorted {
    file: "old",
    line_number: 3,
    ..,
  }

  expect compare("id\na\nc\nb\n", "id\na\na\n", sizes) fails Unsorted {
    file: "new",
    line_number: 3,
    ..,
  }
}

type Key = Int where 0 <= it < 6

fn text_of(keys: [Key]) -> Text { "id\n" + keys.map(key => "{key}\n").join("") }

fn rises(keys: [Key]) -> Bool {
  every i in 1..keys.size { keys[i - 1] < keys[i] }
}

test "only a key that's out of order is refused, and it's named" (a: List<Key>, b: List<Key>) {
  compare(text_of(a), text_of(b), each(test_sizes)) catch Unsorted(e) {
    keys = if e.file.ends_with("old") { a } else { b }
    expect keys[e.line_number - 3] >= keys[e.line_number - 2]
    return
  }

  expect rises(a) and rises(b)
}
