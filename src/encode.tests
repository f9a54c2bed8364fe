import crc
import system { FakeDisk }
import ./helpers { patch_of }

with Fs, Disk, FileInfo, FileControl = FakeDisk.new()

test "the format, worked by hand" {
  old_text = "id,a,b\nk1,x,x\nk2,x,x\nk3,x,x\n"
  new_text = "id,a,b\nk1,y,z\nk3,x,x\nkk4,x\nkk5,x"
  var expected = concat([
    "RCS1,",
    [0],                                // There are no rules.
    [4, 2, 5, 'y', 5, 5, 'z'],          // Pass the header on, and edit two fields of k1.
    [1],                                // Remove k2.
    [6, 3, 13, 'k', 'k', '4', 5, 'x'],  // Pass k3 on, and add kk4.
    [2, 5, 7, 2, '5', 0],               // Add kk5, which shares most of kk4 and has no ending.
    [3],
    crc.crc64(0, old_text).le_bytes(),
    crc.crc64(0, new_text).le_bytes(),
  ])

  expected.put_le64(crc.crc64(0, expected))
  expect patch_of(old_text, new_text) == expected
}
