// The numbers and byte strings that a patch is made of.
import leb128
import ./input { Input }

pub data DamagedPatch {}

pub inline fn put_number(edit out: List<u8>, number: Int) { leb128.put(edit out, u64(number)) }

pub inline fn number_size(number: Int) -> Int { (u64(number | 1).bit_width() + 6) / 7 }

pub fn put_bytes(edit out: List<u8>, bytes: [u8]) {
  put_number(edit out, bytes.size)
  out.extend(bytes)
}

pub fn read_number(edit patch: Input) -> Int {
  claim if succeeds { result >= 0 }

  _ = patch.fill(leb128.max_size)  // The last number may have fewer bytes after it.
  var size = 0
  number = leb128.read(patch.buffered(), edit size) else fail DamagedPatch {}
  patch.skip(size)
  Int.of(number) else fail DamagedPatch {}
}

// Memory is taken only as bytes arrive, so a damaged size can't ask for more than the patch has.
pub fn read_exactly(edit patch: Input, size: Int, edit out: List<u8>) {
  if not patch.fill(size) { fail DamagedPatch {} }
  out.extend(patch.buffered()[..size])
  patch.skip(size)
}

pub fn read_bytes(edit patch: Input) -> List<u8> {
  var bytes = List<u8>()
  size = read_number(edit patch)
  read_exactly(edit patch, size, edit bytes)
  bytes
}
