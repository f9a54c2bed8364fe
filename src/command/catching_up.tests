// `apply` with several patches.
import server/scenarios {
  CommandResult, check_all_or_nothing, check_concurrent, read_file, run_command, write_file,
}
import ./scenes { all_files, bytes_of, refusal, set_free_space }
import ./week { retirees, with_country, with_week }

// Each of these operands fails, whichever day of the week it's given for.
table BadPatch | operand: Str       | exit_code: Int | problem: Str {
  cut_short    | "cut"              | 1              | "the patch is damaged"
  piped        | "-"                | 1              | "the patch is damaged"
  misfit       | "days/./other day" | 1              | "the patch was made from a different snapshot"
  snapshot     | "tue"              | 1              | "PATCH isn't a patch"
  missing      | "days/./missing"   | 2              | "no such file or folder"
  folder       | "days/./"          | 2              | "it's a folder"
}

test "several patches are applied in turn, and leave only the last day" with scenarios {
  with_week(() => {
    (operands, input) = each(
      ("mon tuesday wednesday", "mon"),
      ("- tuesday wednesday", "mon"),
      ("mon - wednesday", "tuesday"),
      ("mon tuesday - nothing", "wednesday"),
      ("mon tuesday wednesday nothing nothing", "mon"),
    )

    output = each("copy", "mon", "/dev/null")
    var expected = all_files()
    if output != "/dev/null" { expected[output] = with_country.bytes }
    expect run_command("apply {operands} {output}", input: bytes_of(input)) == CommandResult {}
    expect all_files() == expected
  })
}

test "patches are never reordered or skipped" with scenarios {
  with_week(() => {
    earlier = all_files()
    (patches, at_fault) = each(
      ("wednesday tuesday", "wednesday"),
      ("tuesday ./tuesday wednesday", "./tuesday"),
      ("tuesday wednesday ./wednesday", "./wednesday"),
    )

    expect run_command("apply mon {patches} {each("other", "mon", "/dev/null")}")
      == refusal(1, "{at_fault}: the patch was made from a different snapshot")
    expect all_files() == earlier
  })
}

test "the message names the first patch that's at fault, as it was given" with scenarios {
  with_week(() => {
    write_file("cut", bytes_of("tuesday")[..42])
    write_file("days/other", "id\n")
    expect run_command("diff days/other mon 'days/other day'").exit_code == 0
    (first, day) = (each(BadPatch.all), each(0..3))
    for later in ["nothing", "./cut", "./missing"] {
      patches = ["tuesday", "wednesday"].first_items(day).join(" ") + " '{first.operand}' {later}"
      expect run_command("apply mon {patches} mon", input: bytes_of("cut"))
        == refusal(first.exit_code, "{first.operand}: {first.problem}")
      expect read_file("mon") == retirees
    }
  })
}

test "a patch that can't even be looked up is named before any is applied" with scenarios {
  with_week(() => {
    write_file("locked/day", "")
    scenarios.main_host().edit_disk(disk => { disk.denied = ["locked/day"] })
    expect run_command("apply mon wednesday locked/./day mon")
      == refusal(2, "locked/./day: access is denied")
  })
}

test "a patch isn't blamed for a snapshot that can't be read or saved" with scenarios {
  with_week(() => {
    expect run_command("apply missing tuesday wednesday out")
      == refusal(2, "missing: no such file or folder")
    expect run_command("apply mon tuesday wednesday missing/out")
      == refusal(2, "missing/out: no such file or folder")
    set_free_space(10)
    expect run_command("apply mon tuesday wednesday out") == refusal(2, "out: the disk is full")
  })
}

test "whatever fails while catching up, an output is the old file or the last day" with scenarios {
  with_week(() => {
    write_file("out", "earlier")
    check_all_or_nothing("apply mon tuesday wednesday nothing out")
  })
}

test "two runs that catch up on one copy at once don't share their days in between" with scenarios {
  with_week(() => {
    check_concurrent("apply mon tuesday wednesday out", "apply tue wednesday nothing out")
  })
}
