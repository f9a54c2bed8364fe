// Makes files that have no name, so that what's written there is gone however the program ends.
import io
import system
import ./sink

// Returns an empty one, which is on the disk where `output` will be saved. That's known to have
// room for a register, and to be trusted with one.
pub fn create(output: Path) -> io.File {
  // Nobody is given a file that still has a name.
  claim if succeeds {
    any Disk.unlink(file) returned answer { answer is :done and file == result.handle }
  }

  claim never uses files except [files.read, Disk.open_to_change, Disk.draft, Disk.unlink]

  if sink.is_null(output) { return create_beside("{io.temp_folder()}/regdelta.scratch") }
  match Disk.save_target(output) {
    :same => create_beside(output)

    // The save follows this link too, and the program's limits still apply to where it leads.
    :other(target) => create_beside(system.any_path(target))
  }
}

// It begins as a private draft, since the program's limits allow no other new name in the folder.
fn create_beside(path: Path) -> io.File {
  name = path.name() else fail io.error(path, :invalid)
  folder = match Disk.open_to_change(:path(path)) {
    :ok(opened) => opened
    :failed(reason) => fail io.error(path, reason)
  }

  file = match Disk.draft(folder, name.bytes, :anything, 0o600) {
    :ok(opened) => opened
    :failed(reason) => fail io.error(path, reason)
  }

  if Disk.unlink(file) is :failed(reason) { fail io.error(path, reason) }
  io.File.of(file, path.display())
}
