import system { FakeDisk }
import ./helpers { input_of }

with Fs, Disk, FileInfo, FileControl = FakeDisk.new()

fn encoded(base: [u8], value: [u8]) -> List<u8> {
  var out = List<u8>()
  put_delta(edit out, base, value)
  expect delta_size(base, value) == out.size
  out
}

fn decoded(base: [u8], bytes: [u8]) -> List<u8> {
  var patch = input_of("patch", bytes), literals = List<u8>(), out = List<u8>()
  delta = read_delta(edit patch, edit literals)
  delta.apply(base, literals, edit out)
  expect not patch.fill(1)
  out
}

test "the format, worked by hand" {
  expect encoded("same", "same") == [0]
  expect encoded("gone", "") == [1]
  expect encoded("ab", "ac") == [9, 'a', 'c']
  expect encoded("12 Elm Road", "12 Oak Road") == [16, 3, 5, 'O', 'a', 'k']
  expect encoded("aaaa", "aaaaaa") == [11, 4, 'a', 'a']
}

// With only two letters, the ends that two values share often overlap.
type Letter = u8 where 'a' <= it <= 'b'

test "reading undoes writing" (base_letters: List<Letter>, value_letters: List<Letter>) {
  base = base_letters.map(letter => u8(letter))
  value = value_letters.map(letter => u8(letter))
  expect decoded(base, encoded(base, value)) == value
}

test "sizes are right where a number takes a second byte" {
  (shared, middle) = ("a".repeat(each(0, 127, 128)), "b".repeat(each(31, 32)))
  for (base, value) in [
    (shared, shared + middle),
    (shared, middle + shared),
    ("{shared}x{shared}", shared + middle + shared),
  ] {
    expect decoded(base, encoded(base, value)) == value.bytes
  }
}

test "a delta that's cut short, or needs a longer base, is refused" {
  expect decoded("abc", each([], [9, 'a'], [3], [0x80])) fails wire.DamagedPatch {}
  expect decoded("abc", [4, 2, 2]) fails Mismatch {}
}
