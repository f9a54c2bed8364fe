import system { FakeDisk }
import ./helpers { input_of }

with Fs, Disk, FileInfo, FileControl = FakeDisk.new()

fn number_in(bytes: [u8]) -> Int {
  var patch = input_of("patch", bytes)
  read_number(edit patch)
}

test "a number is read up to the largest Int, and refused above it" {
  expect number_in([0xac, 0x02]) == 300
  expect number_in(concat([[0xff; 8], [0x7f]])) == Int.max_value()
  expect number_in(concat([[0x80; 9], [each(1, 2)]])) fails DamagedPatch {}
}
