// `invent`, and its two outputs.
import server/scenarios { CommandResult, read_file, run_command }
import ./scenes { monday, refusal, set_free_space, tuesday, with_tool }

test "invent writes two snapshots" with scenarios {
  with_tool(() => {
    expect run_command("invent old new --people 20") == CommandResult {}
    expect read_file("old")?.lines().size == 21
    expect read_file("new") != read_file("old")
    for command in ["invent /dev/null only_new", "invent only_old /dev/null"] {
      expect run_command("{command} --people 20") == CommandResult {}
    }

    expect read_file("only_old") == read_file("old") and read_file("only_new") == read_file("new")
  })
}

test "invent replaces neither snapshot if it can't write one" with scenarios {
  with_tool(() => {
    expect run_command("invent {each("old missing/x", "missing/x new")} --people 20")
      == refusal(2, "missing/x: no such file or folder")
    expect read_file("old") == monday and read_file("new") == tuesday
  })
}

test "invent refuses to put both days in one file" with scenarios {
  with_tool(() => {
    expect run_command("invent {each("old old", "old ./old", "out out", "out ./out")} --people 20")
      == refusal(2, "OLD and NEW can't be the same file")
    expect read_file("old") == monday and read_file("out") is none
  })
}

test "invent replaces neither snapshot if the disk has room for only one" with scenarios {
  with_tool(() => {
    set_free_space(2000)
    expect run_command("invent old new --people 20").exit_code == 2
    expect read_file("old") == monday and read_file("new") == tuesday
  })
}
