// CRC-64/XZ, of bytes that are summed in pieces on several cores.
import crc

const xz = crc.Crc64.of(0xc96c_5795_d787_0f42)

pub data Checksum { crc: u64 = 0, size: Size = 0 }

pub fn Checksum.of_bytes(bytes: [u8]) -> Checksum {
  Checksum { crc: crc.crc64(0, bytes), size: bytes.size }
}

pub fn Checksum.add(edit self, bytes: [u8]) {
  @crc = crc.crc64(@crc, bytes)
  @size += bytes.size
}

pub fn Checksum.append(edit self, later: Checksum) {
  @crc = xz.combine(@crc, later.crc, later.size)
  @size += later.size
}

test "pieces add up to the whole" (first: List<u8>, second: List<u8>) {
  var appended = Checksum.of_bytes(first), added = Checksum.of_bytes(first)
  appended.append(Checksum.of_bytes(second))
  added.add(second)
  expect appended == Checksum.of_bytes(first + second) and added == appended
}
