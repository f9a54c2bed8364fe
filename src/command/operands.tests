// Operands that are refused, and a NEW that was forgotten.
import server/scenarios { CommandResult, read_file, run_command, write_file }
import ./scenes { all_files, bytes_of, make_link, refusal, restore, tuesday, with_patch, with_tool }
import ./week { after_raise, with_week }

// `latest` is a link to `wednesday`, which has a layout. Standard input is `tuesday`.
const any_operand: List<Text> = ["mon", "tue", "tuesday", "wednesday", "nothing", "latest", "-"]

test "operands that can't work" with scenarios {
  with_patch(() => {
    same_file = refusal(2, "PATCH can't be the same file as a snapshot")
    for command in ["diff old new old", "diff old new ./new", "apply old patch patch"] {
      expect run_command(command) == same_file
    }

    expect run_command("apply - - out") == refusal(2, "OLD and PATCH can't both be standard input")
    expect run_command("diff old x out") == refusal(2, "x: no such file or folder")
  })
}

test "NEW can't be any of the patches, and only one input can be standard input" with scenarios {
  with_week(() => {
    earlier = all_files()
    for output in ["tuesday", "wednesday", "./nothing"] {
      expect run_command("apply mon tuesday wednesday nothing {output}")
        == refusal(2, "PATCH can't be the same file as a snapshot")
    }

    for operands in ["- - wednesday", "- tuesday -", "mon - -", "mon - wednesday -", "- - -"] {
      expect run_command("apply {operands} out")
        == refusal(2, "only one of OLD and the patches can be standard input")
    }

    expect run_command("apply mon out")
      == refusal(2, "too few arguments for OLD PATCH... NEW: expected at least 3 (see --help)")
    expect all_files() == earlier
  })
}

test "a patch isn't taken for a NEW that was forgotten" with scenarios {
  with_week(() => {
    earlier = all_files()
    expect run_command("apply mon tuesday wednesday")
      == refusal(2, "wednesday: it holds a patch, so it can't be NEW")
    expect all_files() == earlier
  })
}

test "NEW is refused by how it begins, before any patch is tried" with scenarios {
  with_week(() => {
    (text, is_refused) = each(
      ("RCS1", true),
      ("RCS2,name\n", true),
      ("RCS", false),
      ("RCS3,name\n", false),
      ("id,RCS1\n", false),
      ("", false),
    )

    write_file("out", text)
    if is_refused {
      expect run_command("apply {each("mon tuesday", "mon wednesday", "- missing")} ./out")
        == refusal(2, "./out: it holds a patch, so it can't be NEW")
      expect read_file("out") == text
    } else {
      expect run_command("apply mon tuesday out") == CommandResult {}
      expect read_file("out") == after_raise
    }
  })
}

test "a snapshot that begins as a patch does can be replaced in place" with scenarios {
  with_tool(() => {
    write_file("old", "RCS1,name\n1,Aho\n2,Berg\n")
    write_file("new", "RCS1,name\n1,Aho\n2,Dahl\n")
    expect run_command("diff old new update").stdout
      == "0 rules, 1 edited record, 0 arrivals, 0 removals: 38 bytes\n"
    expect run_command("apply old update new").exit_code == 2
    expect run_command("apply old update {each("old", "./old")}") == CommandResult {}
    expect read_file("old") == read_file("new")
  })
}

test "whatever operands apply is given, every patch survives" with scenarios {
  with_week(() => {
    make_link("wednesday", "latest")
    earlier = all_files()
    (first, last) = (each(any_operand), each(any_operand))
    for patches in any_operand + ["tuesday wednesday", "- latest", "wednesday nothing"] {
      restore(earlier)
      _ = run_command("apply {first} {patches} {last}", input: bytes_of("tuesday"))
      for name in ["tuesday", "wednesday", "nothing"] { expect bytes_of(name) == earlier[name] }
    }
  })
}
