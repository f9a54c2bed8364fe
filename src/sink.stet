// Saves a file whole or not at all, from any core, and keeps a checksum and a count of its bytes.
//
// `io.save_with` would leave the disk idle until the end, and then wait for all of it. So this
// takes the same steps itself: it fills a hidden draft, syncs that, renames it and syncs the
// folder.
import crc
import file_changes { Writer }
import io
import system { FileId, OpenFile }
import tasks
import ./checksum { Checksum }
import ./outputs { Outputs, Replaced, Replacement }

// A draft is given disk space, and synced, each time that it has grown by this much.
const default_stride = 16 << 20

type Stride = Int where 1 <= it <= default_stride

// A scratch file has no stride, since reserving its space saves no time.
type Draft { file: FileId, name: Text, stride: Stride?, grown: tasks.Notify }
type Target = draft(Draft) | writer(Writer) | nowhere

fn Draft.new(file: io.File, stride: Stride?) -> Draft {
  Draft { file: file.handle.id(), name: file.name, stride, grown: tasks.Notify.new() }
}

pub unique type Sink { target: Target, pub readonly written: Checksum = Checksum {} }

// Counts what it's given, and saves none of it.
pub fn Sink.nowhere() -> Sink { Sink { target: :nowhere } }

// Where some bytes still have to be written. They're in the checksum already, so nothing would
// notice the hole that a dropped place left.
pub unique type Place {
  draft: Draft,
  at: Size,
  pub readonly bytes: ProofOnly<List<u8>>,
} must finish

// Counts these bytes as the next. If it returns a place, the caller has to write them there, which
// it can do while others use the sink.
pub fn Sink.admit(edit self, bytes: [u8], checksum: Checksum) -> Place? {
  proved require checksum.crc == crc.crc64_of(0, bytes) and checksum.size == bytes.size

  // The places follow each other, with no gap or overlap.
  claim @written.size == old @written.size + bytes.size
  claim if succeeds and old @target is :draft(_) {
    result is some(place) and place.at == old @written.size
  }

  claim if succeeds and result is some(place) { place.bytes == bytes }
  claim if succeeds and old @target is :writer(_) { Writer.add(_, bytes) returned _ }

  at = @written.size
  @written.append(checksum)
  match edit @target {
    :draft(draft) => return Place { draft, at, bytes: proof_only(bytes) }
    :writer(writer) => writer.add(bytes)
    :nowhere => {}
  }

  none
}

pub fn Sink.add(edit self, bytes: [u8]) {
  if @admit(bytes, Checksum.of_bytes(bytes)) is some(place) { place.write(bytes) }
}

pub fn Place.write(take self, bytes: [u8]) {
  proved require bytes == @bytes

  claim if succeeds { Disk.write_at(@draft.file, @at, bytes) returned :done }

  Place { draft, at, .. } = take self
  end = at + bytes.size
  if Disk.write_at(draft.file, at, bytes) is :failed(reason) {
    fail io.Error { path: draft.name, reason }
  }

  if draft.stride is some(stride) and end / stride > at / stride {
    // Reserving only makes writes quicker. If there's no space, one of those will say so.
    _ = Disk.reserve(draft.file, end, 2 * stride)
    draft.grown.wake_all()
  }
}

// Saves what `fill` adds to the sink, which it has to return. If it fails, the old file stays,
// unless the failure is `Replaced`.
pub fn save<E>(
  path: Path,
  stride: Stride = default_stride,
  fill: fn(take Sink) -> Sink fails E | io.Error,
) {
  // A draft only gets its name once it has been filled, and every task that wrote it has ended.
  claim before publish(file, _) {
    any fill_draft(filled, _, _) returned _ { filled.handle == file.handle }
  }

  // A failure after the draft has its name says so.
  claim if fails and publish returned _ { fails Replaced }

  // The bytes are only thrown away if the user asked for that.
  claim before discard(_) { is_null(path) }

  claim never uses files except [
    files.read,
    fill,
    create_draft,
    io.File.sync,
    io.File.resize,
    publish,
    Disk.unlink,
    io.sync_parent,
    save_plainly,
  ]

  (file, _folder) = create_draft(path) else return save_plainly(path, fill)
  var outputs = Outputs()
  {
    {
      fill_draft(file, stride, fill)
      outputs.add(path)
      publish(file, path)
    } catch io.Error(cause) {
      outputs.fail_with(cause)
    }
  } catch e {
    _ = Disk.unlink(file.handle)
    fail e
  }

  io.sync_parent(path) catch cause {
    fail Replaced { outputs: [Replacement { name: path.display() }], cause }
  }
}

// Whether what's saved there is meant to be thrown away. A Writer refuses this path.
pub fn is_null(path: Path) -> Bool { path.display() == "/dev/null" }

// Returns the draft, and its folder, which has to stay open. Returns none for a link, a device or a
// path that can't be saved.
fn create_draft(path: Path) -> (io.File, OpenFile)? {
  (name, text) = (try path.name(), path.display())
  if not text.bytes.ends_with(name.bytes)
      or text.starts_with("/dev/")
      or text.starts_with("/sys/") {
    return none
  }

  if Disk.save_target(path) is not :same { return none }
  :ok(folder) = Disk.open_to_change(:path(path)) else return none
  :ok(file) = Disk.draft(folder, name.bytes, :writable, none) else return none
  (io.File.of(file, text), folder)
}

type Progress = filling | filled

fn Progress.finish(edit self) { self = :filled }
fn Progress.is_filled(self) -> Bool { self is :filled }

shared port Filling = Progress { finish, is_filled }

fn fill_draft<E>(file: io.File, stride: Stride, fill: fn(take Sink) -> Sink fails E | io.Error) {
  // Giving back the space that was reserved cuts off none of the bytes.
  claim before io.File.resize(_, size) {
    any run_fill(_, _) returned sink { size == sink.written.size }
  }

  draft = Draft(file, stride)

  // A disk reports a lost write only once, so a full draft has to wait for the sync that's under
  // way. One that has failed or been canceled doesn't, and can be removed at once.
  (size, _) = with Filling = Progress.filling {
    tasks.all(
      () => {
        sink = run_fill(:draft(draft), fill)
        Filling.finish()
        draft.grown.wake_all()
        sink.written.size
      },
      () => while not Filling.is_filled() and draft.grown.wait() is :woke {
        if not Filling.is_filled() { file.sync() }
      },
    )
  }

  if size >= stride { file.resize(size) }
}

// Writes what `fill` adds to an empty file that needn't outlast the program, and so isn't synced.
pub fn fill_scratch<E>(file: io.File, fill: fn(take Sink) -> Sink fails E | io.Error) {
  _ = run_fill(:draft(Draft(file, none)), fill)
}

fn run_fill<E>(take target: Target, fill: fn(take Sink) -> Sink fails E | io.Error) -> Sink {
  fill(Sink { target })
}

fn publish(file: io.File, path: Path) {
  // The file that gets the name is the one that was synced, and nothing touches it in between.
  claim before Disk.publish(draft, _, _) {
    draft == file.handle and last io.File.sync(synced) returned _ and synced.handle == draft
  }

  claim never uses files except [io.File.sync, Disk.publish]
  claim succeeds == (Disk.publish returned :done)

  file.sync()
  match Disk.publish(file.handle, false, false) {
    :done => {}
    :failed(reason) => fail io.error(path, reason)
    :timed_out => fail io.error(path, :busy)
    :canceled => fail io.error(path, :canceled)
    else => fail io.error(path, :other)
  }
}

// The library follows a link, or says what's wrong with the path.
fn save_plainly<E>(path: Path, fill: fn(take Sink) -> Sink fails E | io.Error) {
  if is_null(path) { return discard(fill) }
  var outputs = Outputs()
  file_changes.save_by_writer(path, (edit writer) => {
    sink = run_fill(:writer(writer.take()), fill)
    :writer(returned) = take sink.target else panic("that's another sink")
    writer = returned
    outputs.add(path)
  }) catch io.Error(cause) {
    outputs.fail_with(cause)
  }
}

fn discard<E>(fill: fn(take Sink) -> Sink fails E | io.Error) { _ = run_fill(:nowhere, fill) }
