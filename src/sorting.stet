// Checks that the keys of both snapshots rise, a span at a time.
import masks
import ./block { Block }
import ./comparison { Comparison }
import ./keys { KeyOrder }
import ./pairing { Part }
import ./spans { Span }

// Some key isn't above the one before it. A span can't tell which line that is.
pub data Disorder {}

// The keys of both snapshots rise exactly when the old ones do, and each arrival's is above the key
// before it in either.
pub type RisingKeys { floor: List<u8>?, ceiling: List<u8>?, last: List<u8>? = none }

pub fn RisingKeys.new(span: Span) -> RisingKeys {
  RisingKeys { floor: span.floor, ceiling: span.ceiling }
}

// Takes each of the span's parts in turn.
pub fn RisingKeys.check(edit self, comparison: Comparison, part: Part) {
  (order, block) = (comparison.order, part.before)
  var line: Size = Int(part.has_old_header)
  if not old_keys_rise(block, line, order) { fail Disorder {} }
  for at, each in part.unpaired {
    :arrival(next_line, start, _) = each else continue
    if start == 0 and part.has_new_header { continue }
    key = part.after.text[start..part.after.field_end(start, comparison.separator)]
    if line < next_line {
      @pass(order, block.record(line).key(), block.record(next_line - 1).key())
      line = next_line
    }

    // A record whose shape changes arrives with the key that was just removed.
    is_reshaped = at > 0
      and part.unpaired[at - 1] is :removal(removed)
      and removed == next_line - 1
      and block.record(removed).key() == key
    if not is_reshaped { @pass(order, key, key) }
  }

  if line < block.line_count {
    @pass(order, block.record(line).key(), block.record(block.line_count - 1).key())
  }
}

// Moves past keys that are known to rise from `first` to `last`.
fn RisingKeys.pass(edit self, order: KeyOrder, first: [u8], last: [u8]) {
  if @last is some(previous) and not order.is_less(previous, first) { fail Disorder {} }
  if @floor is some(floor) and order.is_less(first, floor) { fail Disorder {} }
  if @ceiling is some(ceiling) and not order.is_less(last, ceiling) { fail Disorder {} }
  @last = last
}

simd fn old_keys_rise(block: Block, first: Size, order: KeyOrder) -> Bool {
  (text, ends) = (block.text[..], block.ends[..])
  if first >= block.line_count { return true }
  var last_start = block.lines[first].start, last_size = block.record(first).key().size
  for line in block.lines[first + 1..block.line_count] {
    size = ends[line.first_field] - line.start
    (left, right) = (text[last_start..last_start + 32], text[line.start..line.start + 32])
    at = masks.first_set_bit(u64(masks.bitmask_x32(k => left[k] != right[k])))

    // Keys of one size that differ early are ordered by that byte, whatever the order is.
    is_plain = size == last_size and at < min(size, 32) and left[at] < right[at]
    if not is_plain
        and not order.is_less(
          text[last_start..last_start + last_size],
          text[line.start..line.start + size],
        ) {
      return false
    }

    (last_start, last_size) = (line.start, size)
  }

  true
}
