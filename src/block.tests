import ./plain
import ./records { Ending }

fn Block.plain_lines(self) -> List<plain.Line> {
  List.filled_by(@line_count, line => {
    record = @record(line)
    fields = List.filled_by(record.field_count(), column => copy record.field(column))
    plain.Line { fields, ending: record.shape().ending }
  })
}

fn split(text: Str) -> List<plain.Line> {
  var block = Block()
  block.set(text)
  block.split(:comma)
  block.plain_lines()
}

fn line_of(fields: [Str], ending: Ending) -> plain.Line {
  plain.Line { fields: fields.map(field => copy field.bytes), ending }
}

test "quotes, endings and empty fields" {
  expect split("") == []
  expect split("a,\"b,\"\"c\",5\" nail,\r\n\n\"open,x") == [
    line_of(["a", "\"b,\"\"c\"", "5\" nail", ""], :crlf),
    line_of([""], :lf),
    line_of(["\"open,x"], :end_of_file),
  ]
}

table Piece | text: Str {
  letter    | "a"
  long      | "twenty-nine bytes of ordinary"
  comma     | ","
  quote     | "\""
  cr        | "\r"
  lf        | "\n"
}

test "splitting matches a plain version, whatever the block held" (texts: List<List<Piece>>) {
  var block = Block()
  for pieces in texts {
    text = pieces.map(piece => piece.text).join("")
    block.set(text)
    block.split(:comma)
    expect block.plain_lines() == plain.split(text)
    for line in 0..block.line_count {
      record = block.record(line)
      for column in 0..record.field_count() {
        expect block.field_end(record.start_of(column), :comma) == record.end_of(column)
        place = Place { line, field: block.lines[line].first_field + column }
        for at in record.start_of(column)..=record.end_of(column) {
          expect block.locate(at) == place
        }
      }
    }
  }
}

test "quotes and endings may cross from one 64 bytes to the next, which may all be marks" {
  text = "x".repeat(each(54..66)) + ",\"a,\"\r\n" + each(",", "\n", "y,").repeat(7000) + "\nlast"
  expect split(text) == plain.split(text)
}
