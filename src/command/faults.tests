// Kills, power cuts, a full or failing disk, and two runs at once.
import server/scenarios {
  CommandResult, check_all_or_nothing, check_concurrent, read_file, run_command, write_file,
}
import ./scenes {
  all_files, make_link, rearranged, saving_commands, set_free_space, townsfolk, tuesday,
  with_outputs, with_patch, with_tool,
}

type Fault = one_call | one_change | every_sync

// The fault begins after `count` calls of its kind have worked.
fn set_fault(fault: Fault, count: Int?) {
  counts: List<Int> = if count is some(passing) { [passing] } else { [] }
  scenarios.main_host().edit_disk(disk => match fault {
    :one_call => disk.failing_calls = counts
    :one_change => disk.failing_changes = counts
    :every_sync => disk.syncs_before_failure = count
  })
}

// Returns the outputs that the message says were replaced, whatever else it says.
fn said_to_be_replaced(result: CommandResult) -> List<Text> {
  result.stderr.split_text(" was replaced")
    .list()
    .reversed()[1..]
    .map(before => "{before.words().last() else ""}")
    .sorted()
}

test "whatever fails, an output is the old file or the new one" with scenarios {
  with_patch(() => check_all_or_nothing(each("apply old patch out", "diff new old patch")))
}

test "whatever fails on a day with a layout, an output is the old file or the new one"
    with scenarios {
  with_tool(() => {
    write_file("old", townsfolk)
    write_file("new", rearranged)
    expect run_command("diff old new patch").exit_code == 0
    check_all_or_nothing(each("apply old patch out", "diff old new other"))
  })
}

test "whatever fails, a link's target is the old file or the new one" with scenarios {
  with_patch(() => {
    write_file("target", "earlier")
    make_link("target", "link")
    check_all_or_nothing(each("apply old patch link", "diff old new link"))
    write_file("target", "earlier")
    expect run_command("apply old patch link") == CommandResult {}
      and read_file("target") == tuesday
  })
}

test "two updates of one copy at once give the new snapshot" with scenarios {
  with_patch(() => check_concurrent("apply old patch out", "apply old patch out"))
}

test "however little room there is, a command does all of its work or none" with scenarios {
  with_patch(() => {
    command = each(
      "invent old new --people 2",
      "invent out old --people 2",
      "diff new old patch",
      "diff new old patch --no-rules",
      "apply old patch old",
      "apply old patch undo patch old",
    )

    // Each run has a little more room than the last, until there's enough.
    earlier = all_files()
    for room in 0..=1000 by 10 {
      set_free_space(room)
      result = run_command(command)
      if result.exit_code == 0 {
        expect room > 0 and all_files() != earlier
        return
      }

      expect result.exit_code == 2 and result.stderr.ends_with("the disk is full\n")
      expect all_files() == earlier
    }

    panic("there was never enough room")
  })
}

test "if the disk fails after the rename, the message says that the output was replaced"
    with scenarios {
  with_outputs(() => {
    scenarios.set_disk_fault(:error_after(1))
    result = run_command("apply old patch out")
    expect result.exit_code == 2 and read_file("out") == tuesday
    expect said_to_be_replaced(result) == ["out"]
  })
}

test "whatever fails, the message names just the outputs that were replaced" with scenarios {
  with_outputs(() => {
    (command, fault, is_new) = (each(saving_commands), each(Fault.all), each(false, true))
    var has_failed_late = false
    for count in 0..if fault is :one_call { 200 } else { 30 } {
      for name in ["out", "target"] {
        write_file(name, "earlier")
        if is_new { scenarios.remove_file(name) }
      }

      earlier = all_files()
      set_fault(fault, count)
      result = run_command(command)
      set_fault(fault, none)
      later = all_files()
      replaced = [("link", "target"), ("out", "out")]
        .filter(((_, file)) => later.get(file) != earlier.get(file))
        .map(((output, _)) => "{output}")
      if result.exit_code == 0 {
        expect result.stderr == ""
      } else {
        expect result.exit_code == 2 and said_to_be_replaced(result) == replaced
        has_failed_late |= not replaced.is_empty()
      }
    }

    expect has_failed_late
  })
}
