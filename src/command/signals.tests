// Commands that are stopped by a signal.
import unix { SignalKind }
import server/scenarios { run_command }
import ./scenes { all_files, restore, saving_commands, with_outputs }

const stop_signals: List<(SignalKind, Int)> = [(:hup, 129), (:int, 130), (:term, 143)]

test "whenever a command is stopped, it ends by that signal, and leaves only whole outputs"
    with scenarios {
  with_outputs(() => {
    (command, (signal, exit_code)) = (each(saving_commands), each(stop_signals))
    earlier = all_files()
    expect run_command(command).exit_code == 0
    finished = all_files()

    // Each run is stopped a little later than the last, until one has ended by then.
    scenarios.set_disk_fault(:slow(10ms))
    for step in 0..100 {
      restore(earlier)
      process = scenarios.start_command(command)
      if process.wait_for_exit(3ms * step) is some(code) {
        expect step > 0 and code == 0
        return
      }

      process.signal(signal)
      expect process.wait_for_exit(1s) == exit_code and process.stderr() == ""
      for name, bytes in all_files() {
        expect earlier.get(name) == bytes or finished.get(name) == bytes
      }
    }

    panic("it never ended")
  })
}

test "a command that's waiting on a pipe can be stopped" with scenarios {
  with_outputs(() => {
    earlier = all_files()
    (signal, exit_code) = each(stop_signals)
    inputs = each("- patch", "old -", "- patch undo", "old patch - patch", "old patch -")
    process = scenarios.start_command("apply {inputs} {each("out", "link")}")
    expect process.wait_for_exit(1s) is none and all_files().size == earlier.size + 1
    process.signal(signal)
    expect process.wait_for_exit(1s) == exit_code and process.stderr() == ""
    expect all_files() == earlier
  })
}
