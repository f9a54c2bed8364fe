// Helpers for the tests that run the command.
import file_details
import io
import server/scenarios { CommandResult, read_file, run_command, write_file }
import ../main { with_files }

pub const monday = "id;name;ward\n1;Ada;North\n2;Bo;North\n3;Cy;South\n"
pub const tuesday = "id;name;ward\n1;Ada;South\n3;Cy;South\n4;Di;North\n"

pub const townsfolk = """
  id,surname,given,born,town
  01,Berg,Anna,1961,Northby
  02,Holm,Erik,1974,Elmwick
  03,Lind,Sara,1988,Ashford
  04,Dahl,Omar,1953,Lakeside
  05,Wall,Tove,1999,Oakham
  06,Ryd,Nils,2004,Millby

  """

pub const rearranged = """
  id,given,surname,town,country
  01,Anna,Berg,Northby,SE
  02,Erik,Holm,Elmwick,SE
  03,Sara,Lind,Ashford,NO
  04,Omar,Dahl,Lakeside,SE
  05,Tove,Wall,Oakham,SE
  06,Nils,Ryd,Millby,SE

  """

// The snapshots are `old` and `new`.
pub fn with_tool(scene: fn()) { with_files([("old", monday), ("new", tuesday)], scene) }

// There's also the `patch` from `old` to `new`, and its `undo`.
pub fn with_patch(scene: fn()) {
  with_tool(() => {
    expect run_command("diff old new patch").exit_code == 0
    expect run_command("diff new old undo").exit_code == 0
    scene()
  })
}

// There are also two files to replace, `out` and `target`, and a `link` to the second.
pub fn with_outputs(scene: fn()) {
  with_patch(() => {
    for name in ["out", "target"] { write_file(name, "earlier") }
    make_link("target", "link")
    scene()
  })
}

// Each of these replaces `out`, `target` or both, and changes no other file.
pub const saving_commands: List<Text> = [
  "apply old patch out",
  "apply old patch link",
  "apply old patch undo patch out",
  "apply old patch undo patch link",
  "diff old new out",
  "diff old new link --no-rules",
  "invent out link --people 3",
  "invent link out --people 3",
  "invent /dev/null out --people 3",
]

pub fn refusal(exit_code: Int, message: Str) -> CommandResult {
  CommandResult { exit_code, stderr: "regdelta: {message}\n" }
}

// Checks all that `diff` prints, and that its patch is exact.
pub fn expect_summary(before: Str, after: Str, summary: [Str], options: Str = "") {
  with_tool(() => {
    write_file("old", before)
    write_file("new", after)
    expect run_command("diff old new patch {options}")
      == CommandResult { stdout: summary.join("\n") + "\n" }
    expect run_command("apply old patch out") == CommandResult {} and read_file("out") == after

    // A patch with no changes has one step, which passes on every line. Its first byte has room for
    // a gap of 31.
    size = if after.lines().size < 32 { 31 } else { 32 }
    expect run_command("diff new out nothing").stdout
      == "0 rules, 0 edited records, 0 arrivals, 0 removals: {size} bytes\n"
  })
}

pub fn bytes_of(name: Str) -> List<u8> {
  scenarios.read_file_bytes(name) else panic("it's missing")
}

// Every file in the folder, hidden or not, with its contents. That leaves out links.
pub fn all_files() -> Map<Text, List<u8>> {
  host = scenarios.main_host()
  names = host.run_function(() => io.list_names("."))
  var files = host.edit_disk(disk => copy disk.files)
  files.retain((name, _) => names.has(name))
  files
}

pub fn restore(files: Map<Text, List<u8>>) {
  for name, bytes in files { write_file(name, bytes) }
}

pub fn make_link(target: Path, name: Path) {
  scenarios.main_host().edit_disk(disk => with Fs, Disk, FileInfo, FileControl = edit disk {
    file_details.make_symlink(target, name)
  })
}

pub fn set_free_space(size: Int) {
  scenarios.main_host().edit_disk(disk => { disk.free_bytes = size })
}
