// Finds out which outputs a failed command has replaced.
//
// Stet's own saves don't say whether they failed before their rename or after it, and a rename that
// fails may have been made all the same. So this looks at which file has the name.
import io
import system { Stat }

// `is_certain` is false if the disk wouldn't say.
pub data Replacement { name: Text, is_certain: Bool = true }

// A failure that came too late to leave these outputs as they were.
pub data Replaced { outputs: List<Replacement>, cause: io.Error }

// The outputs whose drafts are full, each with the file that had its name then.
pub type Outputs { ready: List<(Path, Stat?)> = [] }

pub fn Outputs.new() -> Outputs { Outputs {} }

// Call this as late as possible before the rename, so that another run's save isn't taken for ours.
pub fn Outputs.add(edit self, path: Path) { @ready.push((path, io.stat(path))) }

// Fails with `Replaced`, or with just the cause if every output is as it was.
pub fn Outputs.fail_with(self, take cause: io.Error) -> never {
  outputs = @ready.filter_map(((path, earlier)) => replacement_of(path, earlier))
  if outputs.is_empty() { fail cause }
  fail Replaced { outputs, cause }
}

fn replacement_of(path: Path, earlier: Stat?) -> Replacement? {
  name = path.display()
  found = try (io.stat(path) catch _ { return Replacement { name, is_certain: false } })
  if earlier is some(stat) and stat.is_same_file(found) { none } else { Replacement { name } }
}

pub fn Replaced.message(self) -> Text {
  news = @outputs.map(each => {
    "{each.name} {if each.is_certain { "was" } else { "may have been" }} replaced"
  })

  "{news.join(" and ")}, but then the save failed: {@cause.unquoted()}"
}
