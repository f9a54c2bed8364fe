// Reads a file or a pipe once, in order, and keeps a checksum of it.
import crc
import io

pub program_only unique type Input {
  reader: io.Reader,
  buffer: List<u8> = [],
  at: Size = 0,
  pub readonly checksum: u64 = 0,  // The CRC-64 of all that has been read, even if it's buffered.
  pub readonly seen: ProofOnly<Seen> = proof_only(Seen { bytes: [], end: none }),
}
  claim @at <= @buffer.size <= @seen.bytes.size
  claim @buffer == @seen.bytes[@seen.bytes.size - @buffer.size..]
  claim @checksum == crc.crc64_of(0, @seen.bytes)
  claim if @seen.end is some(end) { end <= @seen.bytes.size }

// All that the reader has given, and how much it had given when it first said that it had ended.
pub spec data Seen { bytes: List<u8>, end: Int? }

// Whether `whole` could be all of the input, going by what has been seen.
pub spec fn Seen.fits(self, whole: [u8]) -> Bool {
  @bytes.is_prefix_of(whole) and if @end is some(end) { whole.size <= end }
}

pub spec fn Seen.follows(self, earlier: Seen) -> Bool {
  earlier.bytes.is_prefix_of(@bytes) and (earlier.end is none or @end == earlier.end)
}

// How many bytes have been skipped.
pub spec fn Input.position(self) -> Int { @seen.bytes.size - @buffer.size + @at }

// Whether `whole` could be all of the input, and has `bytes` where the `earlier` input had got to.
pub spec fn Input.came_to(self, earlier: Input, whole: [u8], bytes: [u8]) -> Bool {
  @seen.fits(whole) and appears_at(whole, bytes, earlier.position())
}

pub spec fn Input.went_past(self, earlier: Input, bytes: [u8]) -> Bool {
  @position() == earlier.position() + bytes.size
}

pub fn Input.new(take reader: io.Reader) -> Input {
  claim result.position() == 0 and result.seen == Seen { bytes: [], end: none }

  Input { reader }
}

pub fn Input.name(self) -> Str { @reader.name }

// Returns the bytes that have been read but not yet skipped.
pub inline fn Input.buffered(self) -> [u8] { @buffer[@at..] }

pub inline fn Input.skip(edit self, count: Int) {
  require 0 <= count <= @buffer.size - @at

  @at += count
}

// Reads until `count` bytes are buffered. Returns false if the input ends first.
pub fn Input.fill(edit self, count: Int) -> Bool {
  claim @seen.follows(old @seen) and @position() == (old self).position()
  claim if succeeds {
    result == (@buffered().size >= count) and (result or @seen.end is not none)
  }

  while @buffered().size < count {
    if not @read_more() { return false }
  }

  true
}

// Reads until a whole line is buffered, or the input ends.
pub fn Input.fill_line(edit self) {
  var searched = 0
  while not @buffered()[searched..].has('\n') {
    searched = @buffered().size
    if not @read_more() { return }
  }
}

// Returns the buffered bytes up to and including the first newline.
pub fn Input.buffered_line(self) -> [u8] {
  @buffered().first_items(@buffered().find_or_end('\n') + 1)
}

// Skips the rest of the input, so that `checksum` covers all of it.
pub fn Input.skip_to_end(edit self) {
  claim @seen.follows(old @seen)
  claim if succeeds { @seen.end is not none }

  loop {
    @at = @buffer.size
    if not @read_more() { return }
  }
}

fn Input.read_more(edit self) -> Bool {
  claim @seen.follows(old @seen) and @position() == (old self).position()
  claim if succeeds and not result { @seen.end is not none }

  // What's seen is just what the reader gave.
  claim if succeeds {
    any io.Reader.fill(reader, _) returned size {
      @seen.bytes == old @seen.bytes + reader.buffered()
        and (size == 0 or @seen.end == old @seen.end)
    }
  }

  size = @reader.fill(1)
  if size == 0 {
    @seen = proof_only(Seen { bytes: @seen.bytes, end: @seen.end else @seen.bytes.size })
    return false
  }

  @seen = proof_only(Seen { bytes: @seen.bytes + @reader.buffered(), end: @seen.end })
  @buffer.remove_range(0, @at)
  @at = 0
  @buffer.extend(@reader.buffered())
  @checksum = crc.crc64(@checksum, @reader.buffered())
  @reader.skip(size)
  true
}
