// Hashes and short forms of values, for tables.

// A quick hash, for short values. It decides which rules the tally keeps, and the order of ties.
pub inline fn fingerprint(seed: u64, bytes: [u8]) -> u64 {
  var hash = mix(seed) +% u64(bytes.size), rest = bytes
  while rest.size > 8 {
    hash = mix(hash ^ rest.load_le64(0))
    rest = rest[8..]
  }

  mix(hash ^ rest.load_le64_padded())
}

pub inline fn mix(bits: u64) -> u64 {
  (multiplier, salted) = (u64(0x9e37_79b9_7f4a_7c15), bits ^ 0x2d35_8dcc_aa6c_78a5)
  (salted *% multiplier) ^ salted.mul_high(multiplier)
}

const head_size = 16

// A value's size and its first bytes, which can be read and compared without a branch.
pub data Head { low: u64, high: u64, size: Int }

// No value has this head.
pub const no_head = Head { low: 0, high: 0, size: -1 }

const kept_bits: List<(u64, u64)> = List.filled_by(head_size + 1, size => {
  bytes = List.filled_by(head_size, at => if at < size { u8(0xff) } else { 0 })
  (bytes.load_le64(0), bytes.load_le64(8))
})

// Returns the head of `text[start..stop]`. The text has to be padded, as a block's is.
pub inline fn Head.at(text: [u8], start: Size, stop: Size) -> Head {
  bytes = text[start..start + head_size]
  (low, high) = kept_bits[min(stop - start, head_size)]
  Head { low: bytes.load_le64(0) & low, high: bytes.load_le64(8) & high, size: stop - start }
}

pub fn Head.of_value(value: [u8]) -> Head {
  rest = value[min(value.size, 8)..]
  Head { low: value.load_le64_padded(), high: rest.load_le64_padded(), size: value.size }
}

// Whether the head has all of its value.
pub inline fn Head.is_whole(self) -> Bool { @size <= head_size }

// Returns 0 only if the two are equal.
pub inline fn Head.difference(self, other: Head) -> u64 {
  (@low ^ other.low) | (@high ^ other.high) | u64.wrap(@size ^ other.size)
}

// Only the top bits are well mixed.
pub inline fn Head.hash(self) -> u64 {
  (@low ^ (@high *% 0xd6e8_feb8_6659_fd93) ^ u64.wrap(@size)) *% 0x9e37_79b9_7f4a_7c15
}

// How far to shift a hash, to get a slot in a table whose size is a power of two.
pub type Shift = Int where 32 <= it < 64

// Returns the shift for an open-addressed table of this many items. While it's small it's kept
// sparse, so that a lookup seldom has to try a second slot.
pub fn shift_for(item_count: Size) -> Shift {
  wanted = max(2 * item_count, min(16 * item_count, 1 << 14))
  64 - max(u64(wanted).bit_width(), 1)
}

pub inline fn slot_count(shift: Shift) -> Size { 1 << (64 - shift) }
