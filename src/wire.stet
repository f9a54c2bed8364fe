// The numbers and byte strings that a patch is made of.
//
// Here and in the other modules, each part of a patch has a spec function that gives its bytes.
// Its writer claims to append those. Its reader claims that if they come next, it returns the same
// value and moves just past them, however the input arrives, unless that can't be read.
import io
import leb128
import ./input { Input }

pub data DamagedPatch {}

pub spec fn number_bytes(number: Int) -> List<u8> { leb128.encoding(max(number, 0)) }
pub spec fn string_bytes(bytes: [u8]) -> List<u8> { number_bytes(bytes.size) + bytes }

pub inline fn put_number(edit out: List<u8>, number: Int) {
  claim number >= 0 and out == old out + number_bytes(number)

  leb128.put(edit out, u64(number))
}

pub inline fn number_size(number: Int) -> Int {
  claim result == number_bytes(number).size

  (u64(number | 1).bit_width() + 6) / 7
}

pub fn put_bytes(edit out: List<u8>, bytes: [u8]) {
  claim out == old out + string_bytes(bytes)

  put_number(edit out, bytes.size)
  out.extend(bytes)
}

pub fn read_number(edit patch: Input) -> Int {
  claim if succeeds { result >= 0 }
  claim patch.seen.follows(old patch.seen)
  claim every whole: List<u8> {
    every n: Int {
      if n >= 0 and patch.came_to(old patch, whole, number_bytes(n)) {
        fails io.Error or (succeeds and result == n and patch.went_past(old patch, number_bytes(n)))
      }
    }
  }

  _ = patch.fill(leb128.max_size)  // The last number may have fewer bytes after it.
  var size = 0
  number = leb128.read(patch.buffered(), edit size) else fail DamagedPatch {}
  patch.skip(size)
  Int.of(number) else fail DamagedPatch {}
}

// Memory is taken only as bytes arrive, so a damaged size can't ask for more than the patch has.
pub fn read_exactly(edit patch: Input, size: Int, edit out: List<u8>) {
  claim patch.seen.follows(old patch.seen)
  claim every whole: List<u8> {
    start = (old patch).position()
    if patch.seen.fits(whole) and start <= start + size <= whole.size {
      fails io.Error
        or (succeeds
          and out == old out + whole[start..start + size]
          and patch.position() == start + size)
    }
  }

  if not patch.fill(size) { fail DamagedPatch {} }
  out.extend(patch.buffered()[..size])
  patch.skip(size)
}

pub fn read_bytes(edit patch: Input) -> List<u8> {
  claim patch.seen.follows(old patch.seen)
  claim every whole: List<u8> {
    every value: List<u8> {
      if patch.came_to(old patch, whole, string_bytes(value)) {
        fails io.Error
          or (succeeds and result == value and patch.went_past(old patch, string_bytes(value)))
      }
    }
  }

  var bytes = List<u8>()
  size = read_number(edit patch)
  read_exactly(edit patch, size, edit bytes)
  bytes
}
