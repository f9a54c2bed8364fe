// These tests, and those in command/, run the real main on a simulated machine.
import server/scenarios { CommandResult, read_file, run_command, write_file }
import ./command/scenes {
  all_files, expect_summary, monday, refusal, tuesday, with_patch, with_tool,
}

// Only this file can name `main`, so every scene starts here.
pub fn with_files(files: [(Str, [u8])], scene: fn()) {
  scenarios.run(main, autostart: false, files: files, scene)
}

test "diff and then apply" with scenarios {
  with_tool(() => {
    expect run_command("diff old new patch")
      == CommandResult { stdout: "0 rules, 1 edited record, 1 arrival, 1 removal: 52 bytes\n" }
    expect run_command("apply old patch out") == CommandResult {}
    expect run_command("apply - patch piped", input: monday) == CommandResult {}
    expect run_command("apply old patch old") == CommandResult {}
    for name in ["out", "piped", "old"] { expect read_file(name) == tuesday }
  })
}

test "tabs and numeric keys, and a patch that's checked without saving anything" with scenarios {
  with_tool(() => {
    write_file("old", "id\tname\n8\tAho\n9\tBerg\n10\tDahl\n")
    write_file("new", "id\tname\n9\tBerg\n10\tDahlin\n11\tEk\n")
    expect run_command("diff old new patch --numeric")
      == CommandResult { stdout: "0 rules, 1 edited record, 1 arrival, 1 removal: 46 bytes\n" }
    earlier = all_files()
    expect run_command("apply new patch out")
      == refusal(1, "the patch was made from a different snapshot")
    expect run_command("apply old patch /dev/null") == CommandResult {}
    expect all_files() == earlier
  })
}

test "a record whose ending or number of fields changes leaves and arrives" with scenarios {
  before = "id,name\n1,Aho\n2,Berg\n3,Dahl\n4,Ek\n"
  expect_summary(before, "id,name\n1,Aho\r\n2,Berg,Bo\n3,Dahl\n4,Ek", [
    "0 rules, 0 edited records, 3 arrivals, 3 removals: 61 bytes",
  ])
}

test "a register can be emptied, filled again, and have its key renamed" with scenarios {
  with_tool(() => {
    for text in ["", tuesday, tuesday.replace("id;", "number;")] {
      write_file("new", text)
      expect run_command("diff old new patch").exit_code == 0
      expect run_command("apply old patch old") == CommandResult {} and read_file("old") == text
    }
  })
}

test "a refused patch leaves the output as it was" with scenarios {
  with_patch(() => {
    expect run_command("apply new patch old")
      == refusal(1, "the patch was made from a different snapshot")
    expect run_command("apply old - old", input: "RCS1;x") == refusal(1, "the patch is damaged")
    expect run_command("apply old new out") == refusal(1, "PATCH isn't a patch")
    expect read_file("old") == monday and read_file("out") is none
  })
}
