// Reads a file or a pipe once, in order, and keeps a checksum of it.
import crc
import io

pub program_only unique type Input {
  reader: io.Reader,
  buffer: List<u8> = [],
  at: Size = 0,
  pub readonly checksum: u64 = 0,  // The CRC-64 of all that has been read, even if it's buffered.
}

pub fn Input.new(take reader: io.Reader) -> Input { Input { reader } }

pub fn Input.name(self) -> Str { @reader.name }

// Returns the bytes that have been read but not yet skipped.
pub inline fn Input.buffered(self) -> [u8] { @buffer[@at..] }

pub inline fn Input.skip(edit self, count: Int) {
  require 0 <= count <= @buffer.size - @at

  @at += count
}

// Reads until `count` bytes are buffered. Returns false if the input ends first.
pub fn Input.fill(edit self, count: Int) -> Bool {
  while @buffered().size < count {
    if not @read_more() { return false }
  }

  true
}

// Reads until a whole line is buffered, or the input ends.
pub fn Input.fill_line(edit self) {
  var searched = 0
  while not @buffered()[searched..].has('\n') {
    searched = @buffered().size
    if not @read_more() { return }
  }
}

// Returns the buffered bytes up to and including the first newline.
pub fn Input.buffered_line(self) -> [u8] {
  @buffered().first_items(@buffered().find_or_end('\n') + 1)
}

// Skips the rest of the input, so that `checksum` covers all of it.
pub fn Input.skip_to_end(edit self) {
  loop {
    @at = @buffer.size
    if not @read_more() { return }
  }
}

fn Input.read_more(edit self) -> Bool {
  size = @reader.fill(1)
  if size == 0 { return false }
  @buffer.remove_range(0, @at)
  @at = 0
  @buffer.extend(@reader.buffered())
  @checksum = crc.crc64(@checksum, @reader.buffered())
  @reader.skip(size)
  true
}
