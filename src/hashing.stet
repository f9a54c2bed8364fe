// Hashes and short forms of values, for tables.

// A quick hash, for short values. It decides which rules the tally keeps, and the order of ties.
pub inline fn fingerprint(seed: u64, bytes: [u8]) -> u64 {
  var hash = mix(seed) +% u64(bytes.size), rest = bytes
  while rest.size > 8 {
    hash = mix(hash ^ rest.load_le64(0))
    rest = rest[8..]
  }

  mix(hash ^ rest.load_le64_padded())
}

pub inline fn mix(bits: u64) -> u64 {
  (multiplier, salted) = (u64(0x9e37_79b9_7f4a_7c15), bits ^ 0x2d35_8dcc_aa6c_78a5)
  (salted *% multiplier) ^ salted.mul_high(multiplier)
}

// A value's first 15 bytes, and in the last byte its size, or 16 if it's longer than that. So short
// values can be compared without a branch.
pub data Head { low: u64, high: u64 }

const long_size = 16

// No value has this head.
pub const no_head = Head { low: 0, high: 0xff << 56 }

spec fn Head.byte(self, at: Int) -> u8 {
  u8.wrap((if at < 8 { @low } else { @high }) >> (8 * at.floor_mod(8)))
}

// Whether the head has all of this value. It can hold no other then.
pub spec fn Head.holds(self, value: [u8]) -> Bool {
  Int(@high >> 56) == value.size
    and value.size < long_size
    and every at, byte in value { @byte(at) == byte }
}

pub proof fn a_head_holds_one_value(head: Head, first: [u8], second: [u8]) {
  about head.holds(first), head.holds(second)

  claim if head.holds(first) and head.holds(second) { first == second }
}

// Takes the 16 bytes where a value begins, and drops those that come after it.
pub inline fn Head.of_words(low: u64, high: u64, size: Int) -> Head {
  claim Int(result.high >> 56) == size.clamp(0, long_size)
  claim every at in 0..15 { at >= size or result.byte(at) == Head { low, high }.byte(at) }

  bits = 8 * size.clamp(0, long_size)
  kept_low = if bits < 64 { low & ~(u64.max_value() <<% (bits & 63)) } else { low }
  high_bits = (bits - 64).clamp(0, 56)
  Head { low: kept_low, high: (high & ~(u64.max_value() <<% high_bits)) | (u64(bits) << 53) }
}

// Returns the head of `text[start..stop]`. The text has to be padded, as a block's is.
pub inline fn Head.at(text: [u8], start: Int, stop: Int) -> Head {
  claim if start <= stop and result.is_whole() {
    stop <= text.size and result.holds(text[start..stop])
  }

  bytes = text[start..start + 16]
  Head.of_words(bytes.load_le64(0), bytes.load_le64(8), stop - start)
}

pub fn Head.of_value(value: [u8]) -> Head {
  claim if result.is_whole() { result.holds(value) }

  rest = value[min(value.size, 8)..]
  Head.of_words(value.load_le64_padded(), rest.load_le64_padded(), value.size)
}

// Whether the head has all of its value.
pub inline fn Head.is_whole(self) -> Bool { @high >> 56 < long_size }

// Only the top bits are well mixed.
pub inline fn Head.hash(self) -> u64 {
  (@low ^ (@high *% 0xd6e8_feb8_6659_fd93)) *% 0x9e37_79b9_7f4a_7c15
}

// How far to shift a hash, to get a slot in a table whose size is a power of two.
pub type Shift = Int where 32 <= it < 64

// Returns the shift for an open-addressed table of this many items. While it's small it's kept
// sparse, so that a lookup seldom has to try a second slot.
pub fn shift_for(item_count: Size) -> Shift {
  wanted = max(2 * item_count, min(16 * item_count, 1 << 14))
  64 - max(u64(wanted).bit_width(), 1)
}

pub inline fn slot_count(shift: Shift) -> Size { 1 << (64 - shift) }
