// A snapshot's records, one for each line, and their fields. The module `block` finds them.
//
// Nothing is unquoted or trimmed, so any bytes at all can be split, and joining the fields gives
// them back. In a field that begins with a quote, separators between quotes are part of the field.
import ./input { Input }

pub table Separator | byte: u8 {
  comma             | ','
  tab               | '\t'
  semicolon         | ';'
  bar               | '|'
}

pub table Ending | bytes: Str {
  lf             | "\n"
  crlf           | "\r\n"
  end_of_file    | ""
}

// Two records can be compared field by field only if they have the same shape.
pub data Shape { field_count: Int, ending: Ending }

// A record is `text[start..stop]`, which includes its ending. Field i stops at `ends[i]`, and the
// next starts one byte later.
pub data Record { text: [u8], start: Size, stop: Size, ends: [Size] }

pub inline fn Record.line(self) -> [u8] { @text[@start..@stop] }
pub inline fn Record.field_count(self) -> Int { @ends.size }
pub inline fn Record.end_of(self, column: Int) -> Int { @ends[column] }
pub inline fn Record.key(self) -> [u8] { @field(0) }

pub inline fn Record.start_of(self, column: Int) -> Int {
  if column == 0 { @start } else { @ends[column - 1] + 1 }
}

pub inline fn Record.field(self, column: Int) -> [u8] { @text[@start_of(column)..@end_of(column)] }

// Whether the record has a field in `column`, and that's exactly `value`.
pub spec fn Record.has_field(self, column: Int, value: [u8]) -> Bool {
  stop = @ends.get(column) else return false
  start = if column == 0 { @start } else { @ends[column - 1] + 1 }
  start + value.size == stop and appears_at(@text, value, start)
}

pub fn Record.shape(self) -> Shape {
  ending: Ending = match @stop - @end_of(@field_count() - 1) {
    0 => :end_of_file
    1 => :lf
    else => :crlf
  }

  Shape { field_count: @field_count(), ending }
}

const byte_order_mark = "\u{feff}"

// Returns the separator that ends the header's first field, if it has more than one.
pub fn detect_separator(edit input: Input) -> Separator? {
  input.fill_line()
  header = input.buffered_line().strip_prefix(byte_order_mark) else input.buffered_line()
  var is_quoted = false
  for byte in header {
    if byte == '"' and header.starts_with("\"") { is_quoted = not is_quoted }
    if not is_quoted and Separator.of_byte(byte) is some(separator) { return separator }
  }

  none
}

pub fn Separator.of_byte(byte: u8) -> Separator? {
  Separator.all.first_where(each => each.byte == byte)
}
