// Cuts two snapshots at the same keys, into spans that can be compared by themselves.
//
// It reads only a few lines around each cut. If the keys are out of order, the spans still cover
// both files, and some span will have a key that's out of order or outside its bounds.
import ./block { Block }
import ./comparison { Comparison }

pub data Range { start: Size, stop: Size }

// Whole lines of each file. Apart from the headers, their keys should be at least `floor` and below
// `ceiling`.
pub data Span { before: Range, after: Range, floor: List<u8>?, ceiling: List<u8>? }

// Returns the size of its larger side.
pub fn Span.size(self) -> Int {
  max(@before.stop - @before.start, @after.stop - @after.start)
}

type Side = before | after

// Where a line starts, and its key. There's no key at the end of the file.
type Cut { at: Size, key: List<u8>? }

pub type Cutter {
  rest: Span,
  pub readonly is_done: Bool = false,
  stride: Int,
  pause_at: Size? = none,
  window: Block = Block(),
}
  claim @rest.before.start <= @rest.before.stop and @rest.after.start <= @rest.after.stop
  claim if @is_done { @rest.size() == 0 }

// Whether the range is `first` followed by `second`, with no gap or overlap.
spec fn Range.splits_into(self, first: Range, second: Range) -> Bool {
  @start == first.start
    and first.start <= first.stop
    and first.stop == second.start
    and second.stop == @stop
}

// Whether `span` has been taken off the front of what was left of both files.
spec fn Cutter.has_cut(self, earlier: Cutter, span: Span) -> Bool {
  earlier.rest.before.splits_into(span.before, @rest.before)
    and earlier.rest.after.splits_into(span.after, @rest.after)
    and (@is_done or span.size() > 0)
}

// It hands out one span in every `stride`.
pub fn Cutter.new(comparison: Comparison, stride: Int = 1) -> Cutter {
  claim result.rest.before == Range { start: 0, stop: comparison.old_size() }
  claim result.rest.after == Range { start: 0, stop: comparison.new_size() }

  before = Range { start: 0, stop: comparison.old_size() }
  after = Range { start: 0, stop: comparison.new_size() }
  Cutter { rest: Span { before, after, floor: none, ceiling: none }, stride }
}

// How many bytes of the two files have been handed out.
pub fn Cutter.progress(self) -> Size { @rest.before.start + @rest.after.start }

// Makes `next` return none once this many more bytes have been handed out, until it's called again.
pub fn Cutter.pause_after(edit self, size: Size) { @pause_at = @progress() + size }

// Neither side of a span is more than a line longer than twice `size`.
pub fn Cutter.next(edit self, comparison: Comparison, size: Size) -> Span? {
  require size > 0

  // Unless it samples or pauses, its spans cover both files exactly, even if keys are out of order.
  claim if succeeds and @stride == 1 and @pause_at is none {
    if result is some(span) { @has_cut(old self, span) } else { (old @rest).size() == 0 }
  }

  span = @cut(comparison, size)
  for _ in 1..@stride { _ = @cut(comparison, size) }
  span
}

fn Cutter.cut(edit self, comparison: Comparison, size: Size) -> Span? {
  claim if succeeds and result is some(span) { size == 0 or @has_cut(old self, span) }
  claim if succeeds and result is none { old @is_done or @pause_at is not none }

  if @is_done or (@pause_at is some(limit) and @progress() >= limit) { return none }
  (before, after) = (@rest.before, @rest.after)
  var cut = @line_from(comparison, :before, before.start + size, before.stop)
  var old_stop = cut.at, new_stop = after.stop
  if cut.key is some(key) {
    new_stop = @search(comparison, :after, after, key, cut.at - before.start)
  }

  // So many records arrive here that the new snapshot has to choose the cut.
  if new_stop - after.start > 2 * size {
    sooner = @line_from(comparison, :after, after.start + size, new_stop)
    if sooner.key is some(key) {
      old_stop = @search(comparison, :before, Range { ..before, stop: old_stop }, key, 0)
      (new_stop, cut) = (sooner.at, sooner)
    }
  }

  floor = replace(edit @rest.floor, cut.key)
  (@rest.before.start, @rest.after.start, @is_done) = (old_stop, new_stop, cut.key is none)
  Span {
    before: Range { ..before, stop: old_stop },
    after: Range { ..after, stop: new_stop },
    floor,
    ceiling: cut.key,
  }
}

// Returns the start of the first line in the range, other than a header, whose key isn't below
// `key`. It gallops outward from `guess` bytes into the range, and then bisects.
fn Cutter.search(
  edit self,
  comparison: Comparison,
  side: Side,
  range: Range,
  key: [u8],
  guess: Size,
) -> Size {
  claim if succeeds and range.start <= range.stop { range.start <= result <= range.stop }

  // Lines that start before `low` are below the key, and the first from `high` on is `found`.
  var low = max(range.start, 1), high = range.stop, found = range.stop
  var at = range.start + guess, stride = 128
  while low < high {
    if not low <= at < high { at = (low + high) / 2 }
    line = @line_from(comparison, side, at, high)
    if line.key is some(other) and comparison.order.is_less(other, key) {
      low = line.at + 1
      at = low + stride
    } else {
      if line.key is not none { found = line.at }
      high = at
      at = high - stride
    }

    stride = min(2 * stride, range.stop)
  }

  found
}

// Returns the first line that starts in `at..limit`, or else `limit`.
fn Cutter.line_from(edit self, comparison: Comparison, side: Side, at: Size, limit: Size) -> Cut {
  require at > 0

  claim if succeeds {
    if result.key is none { result.at == limit } else { at <= result.at < limit }
  }

  if at >= limit { return Cut { at: limit, key: none } }
  file = if side is :before { comparison.old_file } else { comparison.new_file }
  separator = if side is :before { comparison.old_separator } else { comparison.new_separator }
  @window.truncate(0)
  loop {
    wanted = max(@window.size, 256)
    from = at - 1 + @window.size
    is_at_end = @window.read_more(wanted, (edit into) => file.read_at(from, edit into)) < wanted
    start = @window.bytes().find_or_end('\n') + 1
    if at - 1 + start >= limit { return Cut { at: limit, key: none } }
    if start <= @window.size {
      stop = @window.field_end(start, separator)
      if stop < @window.size or is_at_end {
        return Cut { at: at - 1 + start, key: @window.text[start..stop] }
      }
    }

    if is_at_end { fail file.error(:changed) }
  }
}
