import crc
import system { FakeDisk }
import ./helpers { input_of, snapshot_of }
import ./plain

with Fs, Disk, FileInfo, FileControl = FakeDisk.new()

data Split { fields: List<Text>, ending: Ending }

fn split(text: Str) -> List<Split> {
  var snapshot = snapshot_of("in", text), all = List<Split>()
  while snapshot.load() {
    record = snapshot.record()
    fields = List.filled_by(record.field_count(), column => record.field(column).utf8_lossy())
    all.push(Split { fields, ending: record.shape().ending })
    snapshot.skip()
  }

  expect snapshot.input.checksum == crc.crc64(0, text)
  all
}

fn plain_split(text: Str) -> List<Split> {
  plain.split(text).map(line => {
    Split { fields: line.fields.map(field => field.utf8_lossy()), ending: line.ending }
  })
}

test "quotes, endings and empty fields" {
  expect split("") == []
  expect split("a,\"b,\"\"c\",5\" nail,\r\n\n\"open,x") == [
    Split { fields: ["a", "\"b,\"\"c\"", "5\" nail", ""], ending: :crlf },
    Split { fields: [""], ending: :lf },
    Split { fields: ["\"open,x"], ending: :end_of_file },
  ]
}

table Piece | text: Str {
  letter    | "a"
  long      | "twenty-nine bytes of ordinary"
  comma     | ","
  quote     | "\""
  cr        | "\r"
  lf        | "\n"
}

test "splitting matches a plain version" (pieces: List<Piece>) {
  text = pieces.map(piece => piece.text).join("")
  expect split(text) == plain_split(text)
}

test "lines may cross the reader's chunks, or be longer than one" {
  // The first chunk has 4,096 bytes.
  text = "x".repeat(each(4088..4098)) + ",\"a,\"\r\n" + "y,".repeat(7000) + "\nlast"
  expect split(text) == plain_split(text)
}

fn separator_of(text: Str) -> Separator {
  var input = input_of("in", text)
  detect_separator(edit input)
}

test "the header's first separator is the file's" {
  expect separator_of("id;name, in full\n") == :semicolon
  expect separator_of("id\tname") == :tab
  expect separator_of("id\n1|2\n") == :comma
}
