import system { FakeDisk }

with Fs, Disk, FileInfo, FileControl = FakeDisk.new()

fn message_after(outputs: Outputs) -> Text {
  outputs.fail_with(io.error("b", :full)) catch failure {
    match failure {
      Replaced(e) => e.message()
      io.Error(e) => e.unquoted()
    }
  }
}

test "the message names each output that was replaced, or that can't be looked at" {
  io.save("a", "same")
  var outputs = Outputs()
  outputs.add("a")
  outputs.add("b")
  expect message_after(outputs) == "b: the disk is full"
  io.save("a", "same")
  expect message_after(outputs) == "a was replaced, but then the save failed: b: the disk is full"
  io.save("b", "new")
  expect message_after(outputs).starts_with("a was replaced and b was replaced, but")
  Fs.failing_calls = [0]
  expect message_after(outputs).starts_with("a may have been replaced and b was replaced, but")
}
