import system { FakeDisk }
import ./choose
import ./comparison { Sizes }
import ./diff
import ./helpers { Reshaping, applied, comparison_of }
import ./records { Separator }

with Fs, Disk, FileInfo, FileControl = FakeDisk.new()

// Saves each day's patch as `diff` would, and returns their paths.
fn save_patches(days: [Text]) -> List<Path> {
  List.filled_by(days.size - 1, day => {
    path: Path = "./patch{day}"
    var comparison = comparison_of(days[day], days[day + 1], Sizes {})
    choose.choose_layout(edit comparison, comparison.column_names())
    _ = diff.save_patch(comparison, path)
    path
  })
}

fn caught_up(first_day: Str, patches: [Path]) -> Text {
  io.save("first", first_day, durable: false)
  sink.save("last", (take output) => {
    apply_patches("first", patches.map(path => Patch { path, name: none }), "last", output)
  })

  io.read_text("last")
}

test "several patches give what they give one at a time" (stretches: [(Reshaping, Separator); 2]) {
  days = stretches.flat_map(((pair, separator)) => {
    [0, 1].map(day => pair.text(day).replace(",", "{Char(separator.byte)}"))
  })

  patches = save_patches(days)
  var latest = copy days[0]
  for at, patch in patches {
    latest = applied(latest, io.read(patch))
    expect caught_up(days[0], patches[..at + 1]) == latest and latest == days[at + 1]
  }
}

test "a day in between may be empty, or lack its last newline" {
  days: List<Text> = ["id,a\n1,x\n", each("", "\n", "id;a\n1;x"), "id|a\n2|y\n"]
  expect caught_up(days[0], save_patches(days)) == days[2]
}

test "a year of patches leaves no file open" {
  days: List<Text> = ["id,a\n1,x\n", "id;a\n1;y\n", "id,a\n2,z\n", "id,a\n1,x\n"]
  patches = save_patches(days)
  expect caught_up(days[0], List.filled_by(366, day => patches[day % 3]) + patches[..1]) == days[1]
  expect Disk.open_count() == 0
}
