// Codes a field's value as its difference from a base value that the reader already has.
import ./input { Input }
import ./wire { number_size, put_number, read_number }

// The patch doesn't fit the data that it's being applied to.
pub data Mismatch {}

// A count takes a byte, so sharing fewer bytes than this saves nothing.
const min_shared = 2

// Returns how many bytes at the front of `base`, and how many at its back, `value` can reuse.
fn shared_ends(base: [u8], value: [u8]) -> (Size, Size) {
  // Those two ends, with the rest of `value` between them, are exactly `value`.
  claim result.0 + result.1 <= min(base.size, value.size)
  claim base[..result.0] + value[result.0..value.size - result.1] + base[base.size - result.1..]
    == value

  prefix = base.common_prefix(value).size
  front = if prefix >= min_shared { prefix } else { 0 }
  suffix = base[front..].common_suffix(value[front..]).size
  (front, if suffix >= min_shared { suffix } else { 0 })
}

pub fn put_delta(edit out: List<u8>, base: [u8], value: [u8]) {
  if value == base {
    put_number(edit out, 0)
    return
  }

  (front, back) = shared_ends(base, value)
  middle = value[front..value.size - back]
  put_number(edit out, 1 + 4 * middle.size + 2 * Int(front > 0) + Int(back > 0))
  if front > 0 { put_number(edit out, front) }
  if back > 0 { put_number(edit out, back) }
  out.extend(middle)
}

// Returns how many bytes `put_delta` would add.
pub fn delta_size(base: [u8], value: [u8]) -> Int {
  if value == base { return 1 }
  (front, back) = shared_ends(base, value)
  middle = value.size - front - back
  counts = (if front > 0 { number_size(front) } else { 0 })
    + (if back > 0 { number_size(back) } else { 0 })
  number_size(1 + 4 * middle + 2 * Int(front > 0) + Int(back > 0)) + counts + middle
}

// A delta that has been read. The bytes between the two ends are `literals[start..stop]`.
pub type Delta = keep | splice(front: Int, back: Int, start: Size, stop: Size)

// Reads a delta, and appends the bytes that it holds to `literals`.
pub fn read_delta(edit patch: Input, edit literals: List<u8>) -> Delta {
  head = read_number(edit patch)
  if head == 0 { return :keep }
  code = head - 1
  front = if code & 2 != 0 { read_number(edit patch) } else { 0 }
  back = if code & 1 != 0 { read_number(edit patch) } else { 0 }
  start = literals.size
  wire.read_exactly(edit patch, code / 4, edit literals)
  :splice(front, back, start, literals.size)
}

// Appends the value that the delta stands for.
pub fn Delta.apply(self, base: [u8], literals: [u8], edit out: List<u8>) {
  match self {
    :keep => out.extend(base)
    :splice(front, back, start, stop) => {
      if front > base.size - back { fail Mismatch {} }
      out.extend(base[..front])
      out.extend(literals[start..stop])
      out.extend(base[base.size - back..])
    }
  }
}
