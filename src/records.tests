import system { FakeDisk }
import ./helpers { input_of }

with Fs, Disk, FileInfo, FileControl = FakeDisk.new()

fn separator_of(text: Str) -> Separator? {
  var input = input_of("in", text)
  detect_separator(edit input)
}

test "the header's first separator is the file's" {
  expect separator_of("id;name, in full\n") == :semicolon
  expect separator_of("id\tname") == :tab
  expect separator_of("id\n1|2\n") is none
}

test "a separator between quotes doesn't count, as in any field that begins with one" {
  expect separator_of("{each("", byte_order_mark)}\"id, \"\"old\"\", long\";name") == :semicolon
  expect separator_of("5\" nail|size,mm") == :bar
}
