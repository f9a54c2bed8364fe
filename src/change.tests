import system { FakeDisk }
import ./helpers { input_of }

with Fs, Disk, FileInfo, FileControl = FakeDisk.new()

fn rewritten(change: Change, value: Str) -> Text? {
  var out = List<u8>()
  if change.rewrite(value, edit out) { return out.utf8_lossy() }
  expect out.is_empty()
  none
}

fn changes_between(old_value: Str, new_value: Str) -> List<Change> {
  var changes = List<Change>()
  each_change(old_value, new_value, 255, change => changes.push(change))
  changes
}

test "a prefix is replaced only where it's there" {
  change: Change = :replace_prefix("31".bytes, "840".bytes)
  expect rewritten(change, "3107") == "84007" and rewritten(change, "4131") is none
}

test "an amount is added only to a plain number" {
  expect rewritten(:add(-5), "3") == "-2" and rewritten(:add(2), "-2") == "0"
  expect rewritten(:add(1), "999999999999999999") == "1000000000000000000"
  expect rewritten(:add(1), each("", "-", "-0", "007", "+7", "7.5", "1000000000000000000")) is none
}

test "all three kinds are proposed" {
  expect changes_between("3107", "8407")
    == [:set("8407".bytes), :replace_prefix("31".bytes, "84".bytes), :add(5300)]
}

test "a proposed change gives the new value" (a: Int, b: Int, prefix: Text, suffix: Text) {
  for (old_value, new_value) in [("{a}", "{b}"), ("{a}{suffix}", "{prefix}{suffix}")] {
    for change in changes_between(old_value, new_value) {
      expect rewritten(change, old_value) == new_value
    }
  }
}

fn read_back(bytes: [u8]) -> Change? {
  var patch = input_of("patch", bytes)
  read_change(edit patch)
}

test "reading undoes writing" (change: Change) {
  var bytes = List<u8>()
  change.put(edit bytes)
  expect read_back(bytes) == change
}

test "the format, worked by hand" {
  expect read_back([2, 1, 'a', 2, 'b', 'c']) == :replace_prefix("a".bytes, "bc".bytes)
  expect read_back([3, 5]) == :add(-3)
  expect read_back(each([4], concat([[3], [0xff; 8], [0x7f]]))) fails DamagedPatch {}
}
