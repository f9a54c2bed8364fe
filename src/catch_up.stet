// Applies patches one after another. Each is opened only when its turn comes, and each day in
// between goes to a scratch file, so neither memory nor open files grow with the number of patches.
import io
import ./apply
import ./input { Input }
import ./scratch
import ./script { OldSnapshot }
import ./sink { Sink }

// Adds the last patch's result to `output`, which will be saved at `new_path`. An input that has no
// path is standard input.
pub fn apply_patches(old_path: Path?, patches: [Path?], new_path: Path, take output: Sink) -> Sink {
  require not patches.is_empty()

  var latest_day: io.File? = none
  for patch in patches[..patches.size - 1] {
    next_day = scratch.create(new_path)
    sink.fill_scratch(next_day, (take between) => {
      apply_one(snapshot(latest_day.take(), old_path), patch, between)
    })

    latest_day = next_day
  }

  apply_one(snapshot(latest_day, old_path), patches[patches.size - 1], output)
}

// There's no `latest_day` until a patch has been applied.
fn snapshot(take latest_day: io.File?, old_path: Path?) -> OldSnapshot {
  if take latest_day is some(file) { :file(file, 0) } else { OldSnapshot.open(old_path) }
}

fn apply_one(take before: OldSnapshot, patch: Path?, take output: Sink) -> Sink {
  apply.apply_patch(before, Input(io.reader_or_stdin(patch)), output)
}
