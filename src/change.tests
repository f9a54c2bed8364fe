import system { FakeDisk }
import ./helpers { input_of }

with Fs, Disk, FileInfo, FileControl = FakeDisk.new()

fn rewritten(change: Change, value: Str) -> Text? {
  var out = List<u8>()
  if change.rewrite(value, edit out) { return out.utf8_lossy() }
  expect out.is_empty()
  none
}

fn changes_between(old_value: Str, new_value: Str) -> List<Change> {
  var changes = List<Change>()
  each_change(old_value, new_value, 255, change => changes.push(change))
  changes
}

test "a prefix is replaced only where it's there" {
  change: Change = :replace_prefix("31".bytes, "840".bytes)
  expect rewritten(change, "3107") == "84007" and rewritten(change, "4131") is none
}

test "an amount is added only to a plain number" {
  expect rewritten(:add(-5), "3") == "-2" and rewritten(:add(2), "-2") == "0"
  expect rewritten(:add(1), "999999999999999999") == "1000000000000000000"
  expect rewritten(:add(1), each("", "-", "-0", "007", "+7", "7.5", "1000000000000000000")) is none
}

test "an amount keeps its decimals, mark and quotes, and zero has no sign" {
  cut: Change = :add_units(2, -1275)
  expect rewritten(cut, "12,75") == "0,00" and rewritten(cut, "12,50") == "-0,25"
  expect rewritten(cut, `"1000.00"`) == `"987.25"`
  expect rewritten(cut, each("13", "13.5", "13.500", "013.50", "-0.00", "")) is none
  expect rewritten(:add_units(0, 1), `"-1"`) == `"0"` and rewritten(:add_units(0, 1), "9") == "10"
  expect rewritten(:add_units(1, 1), "99999999999999999.9") == "100000000000000000.0"
}

test "a raise is proposed only between amounts that are written alike" {
  expect changes_between("1180.50", "1216.01") == [:set("1216.01".bytes), :add_units(2, 3551)]
  other = each("1216,01", `"1216.01"`, "1216.1", "1216")
  expect changes_between("1180.50", other) == [:set(other.bytes)]
}

test "a bare whole number is offered the first three kinds" {
  expect changes_between("3107", "8407")
    == [:set("8407".bytes), :replace_prefix("31".bytes, "84".bytes), :add(5300)]
}

test "a proposed change gives the new value" (a: Int, b: Int, prefix: Text, suffix: Text) {
  for (old_value, new_value) in [
    ("{a}", "{b}"),
    ("{a}{suffix}", "{prefix}{suffix}"),
    ("{a}.5", "{b}.0"),
  ] {
    for change in changes_between(old_value, new_value) {
      expect rewritten(change, old_value) == new_value
    }
  }
}

fn read_back(bytes: [u8]) -> Change? {
  var patch = input_of("patch", bytes)
  read_change(edit patch)
}

test "reading undoes writing" (change: Change) {
  var bytes = List<u8>()
  change.put(edit bytes)
  expect read_back(bytes) == change
}

test "the format, worked by hand" {
  expect read_back([2, 1, 'a', 2, 'b', 'c']) == :replace_prefix("a".bytes, "bc".bytes)
  expect read_back([3, 5]) == :add(-3)
  expect read_back([4, 2, 0xbc, 0x37]) == :add_units(2, 3550)
  expect read_back([4, 17, 1]) == :add_units(17, -1)
  expect read_back(each([4], concat([[3], [0xff; 8], [0x7f]]))) fails DamagedPatch {}
  expect read_back(each([5, 0, 0], [4, 18, 1], concat([
    [4, 2],
    [0xff; 8],
    [0x7f],
  ]))) fails DamagedPatch {}
}
