import system { FakeDisk }
import ./helpers { input_of }

with Fs, Disk, FileInfo, FileControl = FakeDisk.new()

test "an input drops what has been skipped, but keeps it in the checksum" {
  bytes = List.filled(1_000_000, u8(7))
  var input = input_of("patch", bytes)
  for _ in 0..50 {
    expect input.fill(10_000) and input.buffer.size < 100_000
    input.skip(10_000)
  }

  input.skip_to_end()
  expect input.buffer.size < 100_000 and input.checksum == crc.crc64(0, bytes)
}
