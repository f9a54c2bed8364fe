// Splits many lines at once, by finding every separator and newline in 64 bytes at a time.
import masks
import ./records { Record, Separator }

// A text is followed by this many zeros, so that a word or a vector can be read from anywhere in
// it.
pub const padding = 64

// Where a line begins, in the text and in the list of fields.
pub data Line { start: Size, first_field: Size }

// For 64 bytes of text, a bit for each that ends a line or a field, and how many came before.
type Strip { newlines: u64 = 0, marks: u64 = 0, line_count: Size = 0, field_count: Size = 0 }

// Whole lines of a snapshot. Its lists only grow, so that it can be used again without allocating.
pub type Block {
  pub readonly text: List<u8> = List.filled(padding, 0),
  pub readonly size: Size = 0,
  pub readonly line_count: Size = 0,
  pub readonly lines: List<Line> = [],  // One more than `line_count` are in use.
  strips: List<Strip> = [],
  pub readonly ends: List<Size> = [],  // Where each field stops.
}

pub fn Block.new() -> Block { Block {} }

pub inline fn Block.bytes(self) -> [u8] { @text[..@size] }

// Offers `read` this much space after the text, and keeps as many bytes as it returns.
pub inline fn Block.read_more<E>(
  edit self,
  space: Size,
  read: fn(edit [u8]) -> Int fails E,
) -> Int {
  @text.grow_to(@size + space + padding, 0)
  count = read(edit @text[@size..@size + space])
  @truncate(@size + count)
  count
}

// Like the other changes to the text, this leaves it to be split again.
pub fn Block.truncate(edit self, size: Size) {
  (@size, @line_count) = (size, 0)
  @text[size..size + padding].fill(0)
}

pub fn Block.set(edit self, text: [u8]) {
  @size = 0
  _ = @read_more(text.size, (edit into) => {
    into.copy_from(text)
    text.size
  })
}

pub fn Block.split(edit self, separator: Separator) {
  @strips.grow_to(@size / 64 + 1, Strip {})
  @line_count = split_lines(@text, @size, separator.byte, edit @lines, edit @ends, edit @strips)
}

pub fn Block.keep_lines(edit self, count: Size) {
  require count <= @line_count

  @truncate(@lines[count].start)
  @line_count = count
}

// `field` is a position in `ends`.
pub data Place { line: Size, field: Size }

// Returns the line and the field that a byte is in, or that it ends.
pub inline fn Block.locate(self, at: Size) -> Place {
  (strip, earlier) = (@strips[at / 64], (u64(1) << (at % 64)) - 1)
  Place {
    line: strip.line_count + (strip.newlines & earlier).count_ones(),
    field: strip.field_count + (strip.marks & earlier).count_ones(),
  }
}

// Returns where the field that begins at `start` stops. The block needn't be split.
pub inline fn Block.field_end(self, start: Size, separator: Separator) -> Size {
  var at = if @text[start] == '"' { @quoted_field_end(start, separator) } else { start }
  byte = separator.byte
  while at < @size {
    bytes = @text[at..at + 32]
    marks = masks.bitmask_x32(k => (bytes[k] == byte) | (bytes[k] == '\n'))
    if marks != 0 {
      at += marks.trailing_zeros()
      return at - Int(at > start and @text[at] == '\n' and @text[at - 1] == '\r')
    }

    at += 32
  }

  @size
}

fn Block.quoted_field_end(self, start: Size, separator: Separator) -> Size {
  var is_quoted = false
  for at in start..@size {
    if @text[at] == '"' { is_quoted = not is_quoted }
    if @text[at] == '\n' or (@text[at] == separator.byte and not is_quoted) { return at }
  }

  @size
}

// The same as `Record.has_field`, for one of a block's lines.
pub spec fn has_field(
  text: [u8],
  ends: [Size],
  lines: [Line],
  line: Int,
  column: Int,
  value: [u8],
) -> Bool {
  if column < 0 or not 0 <= line < lines.size - 1 { return false }
  field = lines[line].first_field + column
  if field >= min(lines[line + 1].first_field, ends.size) { return false }
  start = if column == 0 { lines[line].start } else { ends[field - 1] + 1 }
  start + value.size == ends[field] and appears_at(text, value, start)
}

pub inline fn Block.record(self, line: Int) -> Record {
  claim every column: Int {
    every value: List<u8> {
      result.has_field(column, value) == has_field(@text, @ends, @lines, line, column, value)
    }
  }

  (this, next) = (@lines[line], @lines[line + 1])
  ends = @ends[this.first_field..next.first_field]
  Record { text: @text, start: this.start, stop: next.start, ends }
}

// Returns the number of lines. Counts that vary make branches hard to predict, so this writes more
// items than there are, and then counts only the real ones.
simd fn split_lines(
  text: [u8],
  size: Size,
  separator: u8,
  edit lines: List<Line>,
  edit ends: List<Size>,
  edit strips: [Strip],
) -> Size {
  var line_count: Size = 0, field_count: Size = 0, is_quoted = false
  make_room(edit lines, edit ends, 0, 0)
  lines[0] = Line { start: 0, first_field: 0 }
  for number, edit strip in strips[..=size / 64] {
    at = 64 * number
    if lines.size < line_count + room or ends.size < field_count + room {
      make_room(edit lines, edit ends, line_count, field_count)
    }

    bytes = text[at..at + 64]
    var newlines = masks.bitmask_x64(k => bytes[k] == '\n')
    var marks = newlines | masks.bitmask_x64(k => bytes[k] == separator)
    quotes = masks.bitmask_x64(k => bytes[k] == '"')
    if quotes != 0 or is_quoted {
      field_start = if field_count == 0 { 0 } else { ends[field_count - 1] + 1 }
      (marks, is_quoted) = without_quoted(text, at, marks | quotes, field_start, is_quoted)
    }

    strip = Strip { newlines, marks, line_count, field_count }
    loop {
      fields_in_line = (marks & (newlines ^ (newlines -% 1))).count_ones()
      start = at + masks.first_set_bit(newlines) + 1
      lines[line_count + 1] = Line { start, first_field: field_count + fields_in_line }
      line_count += Int(newlines != 0)
      newlines = masks.clear_first_set_bit(newlines)
      if newlines == 0 { break }
    }

    var next = field_count
    field_count += marks.count_ones()
    loop {
      edit batch = ends[next..next + batch_size]
      for k in 0..batch_size {
        batch[k] = at + masks.first_set_bit(marks)
        marks = masks.clear_first_set_bit(marks)
      }

      if marks == 0 { break }
      next += batch_size
    }
  }

  for line in lines[1..=line_count] {
    if line.start >= 2 and text[line.start - 2] == '\r' { ends[line.first_field - 1] -= 1 }
  }

  if lines[line_count].start == size { return line_count }
  ends[field_count] = size
  lines[line_count + 1] = Line { start: size, first_field: field_count + 1 }
  line_count + 1
}

const batch_size = 10
const room = 64 + batch_size  // This is enough for the next 64 bytes, and a line with no ending.

fn make_room(edit lines: List<Line>, edit ends: List<Size>, line_count: Size, field_count: Size) {
  lines.grow_to(line_count + line_count / 8 + 2 * room, Line { start: 0, first_field: 0 })
  ends.grow_to(field_count + field_count / 8 + 2 * room, 0)
}

// Takes a bit for each separator, newline and quote in the 64 bytes from `at`. Returns those that
// end a field, and whether the bytes end between quotes.
fn without_quoted(
  text: [u8],
  at: Size,
  marks: u64,
  first_field_start: Int,
  starts_quoted: Bool,
) -> (u64, Bool) {
  var rest = marks, kept = u64(0), field_start = first_field_start, is_quoted = starts_quoted
  while rest != 0 {
    bit = masks.first_set_bit(rest)
    rest = masks.clear_first_set_bit(rest)
    if text[at + bit] == '"' {
      if text[field_start] == '"' { is_quoted = not is_quoted }
    } else if not is_quoted or text[at + bit] == '\n' {
      kept |= u64(1) << bit
      (field_start, is_quoted) = (at + bit + 1, false)
    }
  }

  (kept, is_quoted)
}
