// Applies patches one after another. Each is opened only when its turn comes, and each day in
// between goes to a scratch file, so a year needs no more open files or disk space than three days.
import io
import ./apply
import ./format
import ./input { Input }
import ./scratch
import ./script { OldSnapshot }
import ./sink { Sink }
import ./wire

// `path` is none for standard input. `name` is what a message calls the patch, and is none if
// there's no other to tell it from.
pub data Patch { path: Path?, name: Text? }

pub fn Patch.is_same_file(self, other: Path) -> Bool {
  path = @path else return false
  io.is_same_file(path, other) catch cause { fail @with_name(cause) }
}

// If the failure is about this patch, it may spell the name differently, as `a/b` for `a/./b`.
fn Patch.with_name(self, cause: io.Error) -> io.Error {
  is_own = cause.path == (@path?.display() else "standard input")
  if is_own and @name is some(name) { io.Error { ..cause, path: name } } else { cause }
}

pub table Flaw   | message: Str {
  wrong_snapshot | "the patch was made from a different snapshot"
  damaged        | "the patch is damaged"
  not_a_patch    | "PATCH isn't a patch"
}

pub data Refused { name: Text?, flaw: Flaw }

pub fn Refused.message(self) -> Text {
  if @name is some(name) { "{name}: {@flaw.message}" } else { @flaw.message }
}

// Adds the last patch's result to `output`, which will be saved at `new_path`. An input that has no
// path is standard input.
pub fn apply_patches(old_path: Path?, patches: [Patch], new_path: Path, take output: Sink) -> Sink {
  require not patches.is_empty()

  // Every patch is applied once, in the order given, and passes its checks.
  claim before apply_one(_, patch, _) {
    apply_one.calls.size < patches.size and identical(patch, patches[apply_one.calls.size])
  }

  claim if succeeds {
    apply_one.calls.size == patches.size and apply_one never failed
  }

  var latest_day: io.File? = none
  for at, patch in patches[..patches.size - 1] {
    invariant apply_one.calls.size == at and apply_one never failed

    next_day = scratch.create(new_path)
    sink.fill_scratch(next_day, (take between) => {
      apply_one(snapshot(latest_day.take(), old_path), patch, between)
    })

    latest_day = next_day
  }

  apply_one(snapshot(latest_day, old_path), patches[patches.size - 1], output)
}

// There's no `latest_day` until a patch has been applied.
fn snapshot(take latest_day: io.File?, old_path: Path?) -> OldSnapshot {
  if take latest_day is some(file) { :file(file, 0) } else { OldSnapshot.open(old_path) }
}

fn apply_one(take before: OldSnapshot, patch: Patch, take output: Sink) -> Sink {
  claim if succeeds {
    any apply.apply_patch(_, _, _, _) returned sink { sink.written == result.written }
  }

  claim before io.reader_or_stdin(path) { identical(path, patch.path) }

  apply.apply_patch(before, Input(io.reader_or_stdin(patch.path)), output) catch failure {
    flaw: Flaw = match failure {
      apply.WrongSnapshot(_) => :wrong_snapshot
      wire.DamagedPatch(_) => :damaged
      format.NotAPatch(_) => :not_a_patch
      io.Error(cause) => fail patch.with_name(cause)
    }

    fail Refused { name: patch.name, flaw }
  }
}
