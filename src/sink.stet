// Saves a file whole or not at all, from any core, and keeps a checksum and a count of its bytes.
import file_changes { Writer }
import io
import ./checksum { Checksum }

type Target = writer(Writer) | nowhere

pub unique type Sink { target: Target, pub readonly written: Checksum = Checksum {} }

pub fn Sink.add_summed(edit self, bytes: [u8], checksum: Checksum) {
  if edit @target is :writer(writer) { writer.add(bytes) }
  @written.append(checksum)
}

// Saves what `fill` adds to the sink, which it has to return. If it fails, the old file stays.
pub fn save<E>(path: Path, fill: fn(take Sink) -> Sink fails E | io.Error) {
  var has_begun = false
  file_changes.save_by_writer(path, (edit writer) => {
    has_begun = true
    sink = fill(Sink { target: :writer(writer.take()) })
    if take sink.target is :writer(returned) { writer = returned }
  }) catch io.Error(e) {
    if has_begun or e.reason is not :invalid { fail e }

    // A Writer can't have /dev/null. That's the only such path that this doesn't refuse too.
    io.save_with(path, _ => { _ = fill(Sink { target: :nowhere }) })
  }
}
