// Splits a snapshot into records, one for each line, and records into fields.
//
// Nothing is unquoted or trimmed, so any bytes at all can be split, and joining the fields gives
// them back. In a field that begins with a quote, separators between quotes are part of the field.
import masks
import ./input { Input }

pub table Separator | byte: u8 {
  comma             | ','
  tab               | '\t'
  semicolon         | ';'
  bar               | '|'
}

pub table Ending | bytes: Str {
  lf             | "\n"
  crlf           | "\r\n"
  end_of_file    | ""
}

// Two records can be compared field by field only if they have the same shape.
pub data Shape { field_count: Int, ending: Ending }

// A record is `text[start..stop]`, which includes its ending. Field i stops at `ends[i]`, and the
// next starts one byte later.
pub data Record { text: [u8], start: Size, stop: Size, ends: [Size] }

pub inline fn Record.line(self) -> [u8] { @text[@start..@stop] }
pub inline fn Record.field_count(self) -> Int { @ends.size }
pub inline fn Record.end_of(self, column: Int) -> Int { @ends[column] }
pub inline fn Record.key(self) -> [u8] { @field(0) }

pub inline fn Record.start_of(self, column: Int) -> Int {
  if column == 0 { @start } else { @ends[column - 1] + 1 }
}

pub inline fn Record.field(self, column: Int) -> [u8] { @text[@start_of(column)..@end_of(column)] }

pub fn Record.shape(self) -> Shape {
  ending: Ending = match @stop - @end_of(@field_count() - 1) {
    0 => :end_of_file
    1 => :lf
    else => :crlf
  }

  Shape { field_count: @field_count(), ending }
}

// Returns the separator that comes first in the header, or a comma if it has none.
pub fn detect_separator(edit input: Input) -> Separator {
  input.fill_line()
  (header, _) = input.buffered().cut('\n')
  Separator.all.min_by(separator => header.find_or_end(separator.byte)) else panic("no separators")
}

// A snapshot that's being read. `load` splits the next record, and `skip` moves past it.
pub program_only unique type Snapshot {
  pub readonly input: Input,
  pub readonly separator: Separator,
  ends: List<Size> = [],
  loaded_size: Size = 0,  // This is 0 if no record is loaded.
  pub readonly line_number: Int = 1,
}

pub fn Snapshot.new(take input: Input, separator: Separator) -> Snapshot {
  Snapshot { input, separator }
}

// Makes the next record available, if it isn't already. Returns false if there are no more.
pub inline fn Snapshot.load(edit self) -> Bool {
  if @loaded_size > 0 { return true }
  @loaded_size = split_line(@input.buffered(), @separator.byte, edit @ends)
  if not @input.buffered()[..@loaded_size].ends_with("\n") {
    @input.fill_line()
    @loaded_size = split_line(@input.buffered(), @separator.byte, edit @ends)
  }

  @loaded_size > 0
}

pub inline fn Snapshot.record(self) -> Record {
  require @loaded_size > 0

  Record { text: @input.buffered(), start: 0, stop: @loaded_size, ends: @ends }
}

pub inline fn Snapshot.skip(edit self) {
  require @loaded_size > 0

  @skip_line(@loaded_size)
}

// Moves past the next record without splitting it, if it's buffered and is a copy of `record`.
pub inline fn Snapshot.skip_copy_of(edit self, record: Record) -> Bool {
  is_copy = record.line().ends_with("\n") and @input.buffered().starts_with(record.line())
  if is_copy { @skip_line(record.line().size) }
  is_copy
}

inline fn Snapshot.skip_line(edit self, size: Size) {
  @input.skip(size)
  @loaded_size = 0
  @line_number += 1
}

// Finds the ends of the fields in the first line of `text`, and returns that line's size.
simd fn split_line(text: [u8], separator: u8, edit ends: List<Size>) -> Size {
  ends.clear()
  var field_start = 0, is_quoted = false
  for block in 0..text.size by 64 {
    var marks = marks_in(text[block..], separator)
    while marks != 0 {
      at = block + masks.first_set_bit(marks)
      marks = masks.clear_first_set_bit(marks)
      if text[at] == separator {
        if is_quoted { continue }
        field_start = at + 1
        ends.push(at)
      } else if text[at] == '\n' {
        ends.push(if at > 0 and text[at - 1] == '\r' { at - 1 } else { at })
        return at + 1
      } else if text[field_start] == '"' {
        is_quoted = not is_quoted
      }
    }
  }

  ends.push(text.size)
  text.size
}

// Returns a bit for each separator, newline and quote in the first 64 bytes.
inline fn marks_in(text: [u8], separator: u8) -> u64 {
  if text.size >= 64 { return masks.bitmask_x64(k => is_mark(text[k], separator)) }
  var marks = u64(0)
  for k, byte in text { marks |= u64(is_mark(byte, separator)) << k }
  marks
}

inline fn is_mark(byte: u8, separator: u8) -> Bool {
  (byte == separator) | (byte == '\n') | (byte == '"')
}
