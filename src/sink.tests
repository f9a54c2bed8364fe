import tasks
import server/scenarios { check_all_or_nothing, read_file, run_command }

// With a tiny stride, the draft is synced while it's being written.
fn save_in_pieces() -> u8 {
  save("out", 4, (take sink) => {
    for piece in ["one ", "two", "", " three"] {
      sink.add(piece)
      _ = tasks.sleep(1ms)
    }

    sink
  }) catch _ {
    return 1
  }

  0
}

test "a draft that's synced as it grows is saved exactly, or not at all" with scenarios {
  scenarios.run(save_in_pieces, autostart: false, files: [("out", "old")], () => {
    check_all_or_nothing("")
    expect run_command("").exit_code == 0 and read_file("out") == "one two three"
  })
}
