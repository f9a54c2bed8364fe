import crc
import system { FakeDisk }
import ./helpers { applied, encoded, patch_of, set_rule }

with Fs, Disk, FileInfo, FileControl = FakeDisk.new()

test "the format, worked by hand" {
  old_text = "id,a,b\nk1,x,x\nk2,x,x\nk3,x,x\n"
  new_text = "id,a,b\nk1,y,z\nk3,x,x\nkk4,x\nkk5,x"
  var expected = concat([
    "RCS1,",
    [0],                                // There are no rules.
    [4, 2, 5, 'y', 5, 5, 'z'],          // Pass the header on, and edit two fields of k1.
    [1],                                // Remove k2.
    [6, 3, 13, 'k', 'k', '4', 5, 'x'],  // Pass k3 on, and add kk4.
    [2, 5, 7, 2, '5', 0],               // Add kk5, which shares most of kk4 and has no ending.
    [3],
    crc.crc64(0, old_text).le_bytes(),
    crc.crc64(0, new_text).le_bytes(),
  ])

  expected.put_le64(crc.crc64(0, expected))
  expect patch_of(old_text, new_text) == expected
}

// A wrong memory would leave out an exception. Each of these differs from a field that follows the
// rule in just one way: its old value, its new value, its column, or what's past the 15th byte.
test "what's remembered of one field isn't taken for another's" {
  set_time_limit(120s)
  base = each(0, 10_000_000_000_000_000)
  var old_text = "id,a,b,c\n", new_text = "id,a,b,c\n"
  for n in base + 1000..base + 1600 {
    old_text.add("{n}a,x,{n},{n}\n{n}b,x,{n - 1},{n}\n{n}c,x,{n},{n}\n{n}d,x,{n},{n}\n")
    new_text.add("{n}a,x,{n + 1},{n}\n{n}b,x,{n + 1},{n}\n{n}c,x,{n + 2},{n}\n{n}d,x,{n},{n + 1}\n")
  }

  (patch, totals) =
    encoded(old_text, new_text, [Rule { ..set_rule(1, "x", 2, ""), change: :add(1) }])
  expect totals.edits == 3 * 600 and applied(old_text, patch) == new_text
}
