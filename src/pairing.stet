// Pairs the records of a span by key, a part at a time.
//
// It compares the two texts as plain bytes, and only looks at records and fields where they differ.
// With a layout they differ everywhere, so it takes a field at a time.
import io
import masks
import ./block { Block }
import ./comparison { Comparison }
import ./conditions { group_size }
import ./keys { KeyOrder }
import ./layout { Layout, laid_out_count, laid_out_field, old_column_of, takes_rules }
import ./records { Record, Separator }
import ./spans { Range, Span }

// A field of a paired record that differs. `line` is the old record's, and `start` and `stop` are
// the new value's. If its old value is a layout's fill, that has no place in the old text.
pub data Difference {
  line: Size,
  column: Size,
  old_start: Size,
  old_stop: Size,
  start: Size,
  stop: Size,
  is_fill: Bool = false,
}

// An old line that has no partner, or a new one that comes before that old line. A record whose
// number of fields, separator or ending changes is one of each.
pub type Unpaired = removal(line: Size) | arrival(line: Size, start: Size, stop: Size)

pub inline fn Unpaired.line(self) -> Size {
  match self {
    :removal(line) | :arrival(line, _, _) => line
  }
}

// Lines of the two snapshots that cover the same keys, and are few enough to stay in a core's
// cache. `before` is split, and is as it was read, even if there's a layout.
pub type Part {
  pub readonly before: Block = Block(),
  pub readonly after: Block = Block(),
  pub readonly layout: Layout? = none,
  pub readonly differences: List<Difference> = [],
  pub readonly unpaired: List<Unpaired> = [],
  pub readonly old_offset: Size = 0,  // Where each text begins in its file.
  pub readonly new_offset: Size = 0,
}

pub fn Part.new() -> Part { Part {} }

pub inline fn Part.old_value(self, difference: Difference) -> [u8] {
  if difference.is_fill {
    return laid_out_field(@layout, @before.record(difference.line), difference.column)
  }

  @before.text[difference.old_start..difference.old_stop]
}

pub inline fn Part.new_value(self, difference: Difference) -> [u8] {
  @after.text[difference.start..difference.stop]
}

// Reads and pairs the start of the span, and takes that off it. Returns false if it was empty.
pub fn Part.read(edit self, comparison: Comparison, edit span: Span) -> Bool {
  claim span.before.stop == old span.before.stop and span.after.stop == old span.after.stop
  claim if succeeds and result {
    span.before.start == old span.before.start + @before.size
      and span.after.start == old span.after.start + @after.size
  }

  claim if succeeds and not result {
    span == old span
      and span.before.start == span.before.stop
      and span.after.start == span.after.stop
  }

  if span.before.start == span.before.stop and span.after.start == span.after.stop { return false }
  is_last_old = read_lines(comparison.old_file, span.before, comparison.sizes.part, edit @before)
  is_last_new = read_lines(comparison.new_file, span.after, comparison.sizes.part, edit @after)
  (@old_offset, @new_offset) = (span.before.start, span.after.start)
  @before.split(comparison.old_separator)
  @differences.clear()
  @unpaired.clear()
  @layout = comparison.layout
  var (line, new_at) = if @layout is none { @pair(comparison) } else { @pair_laid_out(comparison) }
  while is_last_old and line == @before.line_count and new_at < @after.size {
    new_at = @add_arrival(line, new_at)
  }

  while is_last_new and new_at == @after.size and line < @before.line_count {
    @unpaired.push(:removal(line))
    line += 1
  }

  // What's left of the other text is read again, with the next part.
  @before.keep_lines(line)
  @after.truncate(new_at)
  span.before.start += @before.size
  span.after.start += @after.size
  true
}

// Reads about `size` bytes of whole lines. Returns whether they're all of the range.
pub fn read_lines(file: io.File, range: Range, size: Size, edit block: Block) -> Bool {
  block.truncate(0)
  loop {
    (searched, from) = (block.size, range.start + block.size)
    wanted = min(max(size, block.size), range.stop - from)
    count = block.read_more(wanted, (edit into) => file.read_at(from, edit into))
    if count < wanted { fail file.error(:changed) }
    if from + count == range.stop { return true }
    if block.bytes()[searched..].find_last('\n') is some(at) {
      block.truncate(searched + at + 1)
      return false
    }
  }
}

// Pairs lines until either text runs out. Returns the next old line, and where the next new one
// starts.
simd fn Part.pair(edit self, comparison: Comparison) -> (Size, Size) {
  (separator, order) = (comparison.new_separator, comparison.order)

  // `apply` finds the old fields by the new separator.
  can_edit = comparison.old_separator == separator
  var old_at: Size = 0, new_at: Size = 0
  loop {
    same = common_size(
      @before.text[old_at..],
      @after.text[new_at..],
      min(@before.size - old_at, @after.size - new_at),
    )
    old_at += same
    new_at += same
    if old_at == @before.size or new_at == @after.size {
      if old_at == @before.size and (new_at == @after.size or is_line_start(@before.text, old_at)) {
        return (@before.line_count, new_at)
      }

      if new_at == @after.size and is_line_start(@after.text, new_at) {
        return (@before.locate(old_at).line, new_at)
      }
    }

    place = @before.locate(old_at)
    column = place.field - @before.lines[place.line].first_field
    old_start = if column == 0 {
      @before.lines[place.line].start
    } else {
      @before.ends[place.field - 1] + 1
    }

    old_stop = @before.ends[place.field]
    start = new_at - (old_at - old_start)
    stop = @after.field_end(start, separator)
    is_header = @old_offset == 0 and place.line == 0
    if can_edit and (column > 0 or is_header) and @before.text[old_stop] == @after.text[stop] {
      @differences.push(Difference { line: place.line, column, old_start, old_stop, start, stop })
      is_same_size = stop - start == old_stop - old_start
      passed = if is_same_size { @pair_in_step(old_stop, stop, separator) } else { 0 }
      (old_at, new_at) = (old_stop + passed, stop + passed)
    } else {
      (line, next_start) = @separate(place.line, start, separator, order)
      if line == @before.line_count or next_start == @after.size { return (line, next_start) }
      (old_at, new_at) = (@before.lines[line].start, next_start)
    }
  }
}

// Where one field has changed but kept its size, others often follow. Taken one by one, each would
// wait for the last. So this finds many at once, for as long as the texts stay in step, and returns
// how many bytes it has dealt with.
simd fn Part.pair_in_step(edit self, old_at: Size, new_at: Size, separator: Separator) -> Size {
  var starts = [u16(0); 128]
  size = min(min(@before.size - old_at, @after.size - new_at), 4096)
  (count, checked) =
    find_runs(@before.text[old_at..], @after.text[new_at..], size, separator.byte, edit starts)
  var last_field = -1
  for offset in starts[..count] {
    place = @before.locate(old_at + offset)
    if place.field == last_field { continue }
    last_field = place.field
    column = place.field - @before.lines[place.line].first_field
    old_stop = @before.ends[place.field]

    // A field's ending may have two bytes, and both have to be known to match.
    if column == 0 or old_stop + 1 >= old_at + checked { return offset }
    old_start = @before.ends[place.field - 1] + 1
    (start, stop) = (old_start - old_at + new_at, old_stop - old_at + new_at)
    @differences.push(Difference { line: place.line, column, old_start, old_stop, start, stop })
  }

  checked
}

// Lists where each run of differing bytes starts, until a byte differs that might end a field or
// quote one. Returns how many it listed, and how far it went.
simd fn find_runs(
  first: [u8],
  second: [u8],
  size: Size,
  separator: u8,
  edit starts: [u16; 128],
) -> (Size, Size) {
  require size <= 4096

  var count: Size = 0, at: Size = 0
  while at + 64 <= size and count < 128 - 32 {
    var left = [u8(0); 64], right = [u8(0); 64]
    for k in 0..64 { (left[k], right[k]) = (first[at + k], second[at + k]) }
    differing = masks.bitmask_x64(k => left[k] != right[k])
    special = masks.bitmask_x64(
      k => (min(left[k], right[k]) <= '"') | (left[k] == separator) | (right[k] == separator)
    )
    unsafe = differing & special
    var runs = differing & ~(differing <<% 1) & ~unsafe & (unsafe -% 1)
    loop {
      starts[count] = u16(at + masks.first_set_bit(runs))
      count += Int(runs != 0)
      runs = masks.clear_first_set_bit(runs)
      if runs == 0 { break }
    }

    if unsafe != 0 { return (count, at + masks.first_set_bit(unsafe)) }
    at += 64
  }

  (count, at)
}

// Does what `pair` does, where there's a layout. The fields have to be compared, and not the lines
// that they'd make, since a field that has moved may hold an open quote or end in a CR.
fn Part.pair_laid_out(edit self, comparison: Comparison) -> (Size, Size) {
  @after.split(comparison.new_separator)
  var line: Size = 0, new_line: Size = 0
  while line < @before.line_count and new_line < @after.line_count {
    (before, after) = (@before.record(line), @after.record(new_line))
    is_header = @old_offset == 0 and line == 0
    if (is_header or before.key() == after.key())
        and laid_out_count(@layout, before) == after.field_count()
        and before.shape().ending == after.shape().ending {
      add_differences(@layout, line, before, after, edit @differences)
      (line, new_line) = (line + 1, new_line + 1)
    } else {
      new_at = after.start
      (next, next_start) = @separate(line, new_at, comparison.new_separator, comparison.order)
      (line, new_line) = (next, new_line + Int(next_start > new_at))
    }
  }

  (line, @after.lines[new_line].start)
}

inline fn add_differences(
  layout: Layout?,
  line: Size,
  before: Record,
  after: Record,
  edit differences: List<Difference>,
) {
  for column in 0..after.field_count() {
    if laid_out_field(layout, before, column) == after.field(column) { continue }
    (start, stop) = (after.start_of(column), after.end_of(column))
    differences.push(
      if old_column_of(layout, before, column) is some(old_column) {
        (old_start, old_stop) = (before.start_of(old_column), before.end_of(old_column))
        Difference { line, column, old_start, old_stop, start, stop }
      } else {
        Difference { line, column, old_start: 0, old_stop: 0, start, stop, is_fill: true }
      }
    )
  }
}

// Deals with two records whose keys or shapes differ. Returns where to go on, as `pair` does.
fn Part.separate(
  edit self,
  line: Size,
  new_at: Size,
  separator: Separator,
  order: KeyOrder,
) -> (Size, Size) {
  while @differences.last()?.line == line { _ = @differences.pop() }
  new_start = (@after.text[..new_at].find_last('\n') else -1) + 1
  old_key = @before.record(line).key()
  new_key = @after.text[new_start..@after.field_end(new_start, separator)]
  is_header = @old_offset == 0 and line == 0
  stays = not is_header and order.is_less(new_key, old_key)
  arrives = is_header or not order.is_less(old_key, new_key)
  if not stays { @unpaired.push(:removal(line)) }
  next = line + Int(not stays)
  (next, if arrives { @add_arrival(next, new_start) } else { new_start })
}

// Returns where the line stops.
fn Part.add_arrival(edit self, line: Size, start: Size) -> Size {
  stop = min(start + @after.bytes()[start..].find_or_end('\n') + 1, @after.size)
  @unpaired.push(:arrival(line, start, stop))
  stop
}

inline fn is_line_start(text: [u8], at: Size) -> Bool { at == 0 or text[at - 1] == '\n' }

// Returns how many bytes are the same at the start of two padded texts, up to `limit`.
inline fn common_size(first: [u8], second: [u8], limit: Size) -> Size {
  for at in 0..limit by 64 {
    (left, right) = (first[at..at + 64], second[at..at + 64])
    differing = masks.bitmask_x64(k => left[k] != right[k])
    if differing != 0 { return min(at + masks.first_set_bit(differing), limit) }
  }

  limit
}

// Up to 64 old lines, from `first`. `paired` has a bit for each that has a partner, and `ruled` for
// those of them that rules may change. The last group's `unpaired` includes any arrivals after the
// last line, and it may have no lines.
pub data Group {
  first: Size,
  paired: u64,
  ruled: u64,
  differences: [Difference],
  unpaired: [Unpaired],
}

pub inline fn Part.each_group(self, visit: fn(Group)) {
  var differences = @differences[..], unpaired = @unpaired[..]
  for first in 0..=@before.line_count by group_size {
    count = min(@before.line_count - first, group_size)
    var paired = if count == group_size { u64.max_value() } else { (u64(1) << count) - 1 }
    difference_count =
      differences.find_where(each => each.line >= first + group_size) else differences.size
    unpaired_count =
      unpaired.find_where(each => each.line() >= first + group_size) else unpaired.size
    for each in unpaired[..unpaired_count] {
      if each is :removal(line) { paired &= ~(u64(1) << (line - first)) }
    }

    visit(Group {
      first,
      paired,
      ruled: if @layout is none { paired } else { paired & @lines_that_take_rules(first, count) },
      differences: differences[..difference_count],
      unpaired: unpaired[..unpaired_count],
    })

    (differences, unpaired) = (differences[difference_count..], unpaired[unpaired_count..])
  }
}

fn Part.lines_that_take_rules(self, first: Size, count: Size) -> u64 {
  var lanes = u64(0)
  for lane in 0..count {
    lanes |= u64(takes_rules(@layout, @before.record(first + lane))) << lane
  }

  lanes
}
