import file_details
import system { FakeDisk }
import tasks
import server/scenarios { check_all_or_nothing, read_file, run_command }

fn add_pieces(take sink: Sink) -> Sink {
  for piece in ["one ", "two", "", " three"] {
    sink.add(piece)
    _ = tasks.sleep(1ms)
  }

  sink
}

// With a tiny stride, the draft is synced while it's being written.
fn save_in_pieces() -> u8 {
  save("out", 4, add_pieces) catch _ { return 1 }
  0
}

test "a draft that's synced as it grows is saved exactly, or not at all" with scenarios {
  scenarios.run(save_in_pieces, autostart: false, files: [("out", "old")], () => {
    check_all_or_nothing("")
    expect run_command("").exit_code == 0 and read_file("out") == "one two three"
  })
}

// A disk reports a lost write only once, so the last sync would succeed.
test "a sync that fails while the draft grows isn't forgotten"
    with Fs, Disk, FileInfo, FileControl = FakeDisk.new() {
  io.save("out", "old")
  for _ in 0..each(0..3) { Disk.sync_yielding.answer_next(:done) }
  Disk.sync_yielding.answer_next(:failed(:other))
  expect save("out", 4, add_pieces) fails io.Error { reason: :other, .. }
  expect io.read_text("out") == "old" and io.list_names(".").size == 1
}

data Abandoned {}

test "a save that's abandoned leaves every file and link as it was"
    with Fs, Disk, FileInfo, FileControl = FakeDisk.new() {
  io.save("file", "old")
  file_details.make_symlink("file", "link")
  file_details.make_symlink("missing", "dangling")
  paths: List<Path> = ["file", "link", "missing", "dangling"]
  expect save(paths[each(0..4)], fill: (take sink) => {
    sink.add("more than a writer would buffer".repeat(10_000))
    fail Abandoned {}
  }) fails Abandoned {}

  expect io.list_names(".") == ["dangling", "file", "link"]
  expect io.read_text("file") == "old" and file_details.link_target("link") == "file".bytes
}

test "a path that's refused once isn't taken for /dev/null"
    with Fs, Disk, FileInfo, FileControl = FakeDisk.new() {
  io.save("file", "old")
  file_details.make_symlink("file", "link")
  Disk.draft.answer_next(:failed(:invalid))
  expect save("link", fill: add_pieces) fails io.Error { reason: :invalid, .. }
  expect io.read_text("file") == "old"
}

test "nobody else can read the draft of a private file"
    with Fs, Disk, FileInfo, FileControl = FakeDisk.new() {
  io.save_private("file", "old")
  file_details.make_symlink("file", "link")
  paths: List<Path> = ["file", "link"]
  save(paths[each(0..2)], fill: (take sink) => {
    expect modes_of_files() == [0o600, 0o600]
    add_pieces(sink)
  })

  expect modes_of_files() == [0o600] and io.read_text("file") == "one two three"
}

fn modes_of_files() -> List<Int> {
  io.list_names(".").filter(name => name != "link").filter_map(name => {
    (try file_details.metadata("./{name}", follow: false)).mode & 0o777
  })
}
