import file_details
import system { FakeDisk }

with Fs, Disk, FileInfo, FileControl = FakeDisk.new()

fn make_outputs() {
  for folder in ["near", "far"] { io.make_folders("./{folder}") }
  io.save("near/file", "old")
  file_details.make_symlink("../far/target", "near/link")
}

test "a scratch file reads back what was added, and has no name" {
  make_outputs()
  outputs: List<Path> = ["near/file", "near/missing", "near/link", "/dev/null"]
  file = create(outputs[each(0..4)])
  sink.fill_scratch(file, (take output) => {
    for piece in ["one ", "two", "", " three"] { output.add(piece) }
    output
  })

  expect file.read_all() == "one two three".bytes
  expect io.list_names("near") == ["file", "link"] and io.read_text("near/file") == "old"
  expect io.list_names("far").is_empty() and io.list_names("/tmp").is_empty()
}

test "it's beside the output or a link's target, and in /tmp only for /dev/null" {
  make_outputs()
  places: List<(Path, Path)> = [("near/file", "near"), ("near/link", "far"), ("/dev/null", "/tmp")]
  (output, folder) = places[each(0..3)]

  // If it can't be rid of its name, it's left empty, and shows where it was made.
  earlier = io.list_names(folder)
  Disk.unlink.answer_next(:failed(:denied))
  expect create(output) fails io.Error { reason: :denied, .. }
  [left] = io.list_names(folder).filter(name => not earlier.has(name)) else panic("it's elsewhere")
  details = file_details.metadata("{folder}/{left}", follow: false) else panic("it has gone")
  expect details.mode & 0o777 == 0o600 and details.size == 0
}
