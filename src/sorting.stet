// Checks that the keys of both snapshots rise, a span at a time.
import io
import masks
import ./block { Block }
import ./comparison { Comparison }
import ./input { Input }
import ./keys { KeyOrder }
import ./pairing { Part }
import ./records { Separator }
import ./spans { Span }

// Some key isn't above the one before it. A span can't tell which line that is.
pub data Disorder {}

// The keys of both snapshots rise exactly when the old ones do, and each arrival's is above the key
// before it in either.
pub type RisingKeys { floor: List<u8>?, ceiling: List<u8>?, last: List<u8>? = none }

pub fn RisingKeys.new(span: Span) -> RisingKeys {
  RisingKeys { floor: span.floor, ceiling: span.ceiling }
}

// Takes each of the span's parts in turn.
pub fn RisingKeys.check(edit self, comparison: Comparison, part: Part) {
  (order, block) = (comparison.order, part.before)
  var line: Size = Int(part.old_offset == 0 and block.line_count > 0)
  if not old_keys_rise(block, line, order) { fail Disorder {} }
  for at, each in part.unpaired {
    :arrival(next_line, start, _) = each else continue
    if part.new_offset + start == 0 { continue }
    key = part.after.text[start..part.after.field_end(start, comparison.new_separator)]
    if line < next_line {
      @pass(order, block.record(line).key(), block.record(next_line - 1).key())
      line = next_line
    }

    // A record whose shape changes arrives with the key that was just removed.
    is_reshaped = at > 0
      and part.unpaired[at - 1] is :removal(removed)
      and removed == next_line - 1
      and block.record(removed).key() == key
    if not is_reshaped { @pass(order, key, key) }
  }

  if line < block.line_count {
    @pass(order, block.record(line).key(), block.record(block.line_count - 1).key())
  }
}

// Moves past keys that are known to rise from `first` to `last`.
fn RisingKeys.pass(edit self, order: KeyOrder, first: [u8], last: [u8]) {
  if @last is some(previous) and not order.is_less(previous, first) { fail Disorder {} }
  if @floor is some(floor) and order.is_less(first, floor) { fail Disorder {} }
  if @ceiling is some(ceiling) and not order.is_less(last, ceiling) { fail Disorder {} }
  @last = last
}

simd fn old_keys_rise(block: Block, first: Size, order: KeyOrder) -> Bool {
  (text, ends) = (block.text[..], block.ends[..])
  if first >= block.line_count { return true }
  var last_start = block.lines[first].start, last_size = block.record(first).key().size
  for line in block.lines[first + 1..block.line_count] {
    size = ends[line.first_field] - line.start
    (left, right) = (text[last_start..last_start + 32], text[line.start..line.start + 32])
    at = masks.first_set_bit(u64(masks.bitmask_x32(k => left[k] != right[k])))

    // Keys of one size that differ early are ordered by that byte, whatever the order is.
    is_plain = size == last_size and at < min(size, 32) and left[at] < right[at]
    if not is_plain
        and not order.is_less(
          text[last_start..last_start + last_size],
          text[line.start..line.start + size],
        ) {
      return false
    }

    (last_start, last_size) = (line.start, size)
  }

  true
}

// `is_near_open_quote` is about this line and the one before it.
pub data Unsorted { file: Text, line_number: Int, is_blank: Bool, is_near_open_quote: Bool }

pub fn Unsorted.message(self) -> Text {
  reason = if @is_blank { "the line is blank" } else { "the key isn't above the one before it" }
  hint = if @is_near_open_quote { ", and a quoted field can't hold a newline" } else { "" }
  "{@file}: line {@line_number}: {reason}{hint}"
}

// Merges the keys from the start, to find the first that's out of order. A file that has changed
// may only be half written, so that fails instead.
pub fn find_unsorted(comparison: Comparison) -> Unsorted {
  var before = KeyReader(comparison.old_file, comparison.old_separator)
  var after = KeyReader(comparison.new_file, comparison.new_separator)
  var last = List<u8>()
  while before.has_key or after.has_key {
    is_removal =
      not after.has_key or (before.has_key and comparison.order.is_less(before.key, after.key))
    is_arrival =
      not before.has_key or (after.has_key and comparison.order.is_less(after.key, before.key))
    reader = if is_arrival { after } else { before }
    if reader.line_number > 2 and not comparison.order.is_less(last, reader.key) {
      comparison.require_unchanged()
      return reader.refusal()
    }

    last.clear()
    last.extend(reader.key)
    if not is_arrival { before.advance() }
    if not is_removal { after.advance() }
  }

  comparison.require_unchanged()
  fail comparison.new_file.error(:changed)
}

program_only unique type KeyReader {
  input: Input,
  separator: Separator,
  line: Block = Block(),
  has_key: Bool = false,
  key: List<u8> = [],
  line_number: Int = 0,
  follows_open_quote: Bool = false,
}

// Starts at the line after the header.
fn KeyReader.new(file: io.File, separator: Separator) -> KeyReader {
  var reader = KeyReader { input: Input(file.reader()), separator }
  for _ in 0..2 { reader.advance() }
  reader
}

fn KeyReader.advance(edit self) {
  @follows_open_quote = has_open_quote(@line.bytes())
  @input.fill_line()
  @line.set(@input.buffered_line())
  @input.skip(@line.size)
  @key.clear()
  @key.extend(@line.text[..@line.field_end(0, @separator)])
  (@has_key, @line_number) = (@line.size > 0, @line_number + 1)
}

fn KeyReader.refusal(self) -> Unsorted {
  line = @line.bytes()
  Unsorted {
    file: @input.name(),
    line_number: @line_number,
    is_blank: line == "\n".bytes or line == "\r\n".bytes,
    is_near_open_quote: @follows_open_quote or has_open_quote(line),
  }
}

fn has_open_quote(line: [u8]) -> Bool { line.count(byte => byte == '"') % 2 == 1 }
