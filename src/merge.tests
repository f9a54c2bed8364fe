import system { FakeDisk }
import ./helpers { snapshot_of }

with Fs, Disk, FileInfo, FileControl = FakeDisk.new()

fn story(old_text: Str, new_text: Str, order: KeyOrder = :bytewise) -> Text {
  var before = snapshot_of("old", old_text), after = snapshot_of("new", new_text)
  var steps = List<Text>()
  merge(edit before, edit after, order, pairing => {
    steps.push(match pairing {
      :unchanged(record) => "={record.key().utf8_lossy()}"
      :changed(_, record) => "~{record.key().utf8_lossy()}"
      :removed => "-"
      :arrived(record) => "+{record.key().utf8_lossy()}"
    })
  })

  steps.join(" ")
}

test "records are paired by key" {
  expect story("id,x\na,1\nb,1\nd,1\n", "id,x\nb,2\nc,1\nd,1\ne,1\n") == "=id - ~b +c =d +e"
  expect story("", "") == "" and story("", "id\na\n") == "+id +a" and story("id\na\n", "") == "- -"
  expect story("id\na\n", "key\na\n") == "~key =a"
}

test "a record whose shape changes is removed and arrives again" {
  expect story("id\na,1\nb\nc\n", "id\na\nb\r\nc") == "=id - +a - +b - +c"
  expect story("id\na", "id\nab\n") == "=id - +ab"
}

test "numbers of different lengths need the numeric order" {
  expect story("id\n9\n10\n", "id\n10\n11\n", :numeric) == "=id - =10 +11"
  expect story("id\n9\n10\n", "id\n9\n10\n") fails Unsorted { line_number: 3, .. }
}

type Key = Int where 0 <= it < 6

fn text_of(keys: [Key]) -> Text { "id\n" + keys.map(key => "{key}\n").join("") }

fn rises(keys: [Key]) -> Bool {
  every i in 1..keys.size { keys[i - 1] < keys[i] }
}

test "only a key that's out of order is refused, and it's named" (a: List<Key>, b: List<Key>) {
  _ = story(text_of(a), text_of(b)) catch Unsorted(e) {
    keys = if e.file.ends_with("old") { a } else { b }
    expect keys[e.line_number - 3] >= keys[e.line_number - 2]
    return
  }

  expect rises(a) and rises(b)
}
