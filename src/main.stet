// The regdelta command, which reads the arguments, opens the files and reports failures.
import cli
import file_changes
import io
import sockets
import system
import tasks
import ./apply
import ./assemble
import ./catch_up { Patch }
import ./choose
import ./comparison { Comparison }
import ./diff
import ./format
import ./outputs { Replaced }
import ./scratch
import ./sink
import ./sorting
import ./summary
import ./two_days { Population }

// Sends the changes between two snapshots of a register as a small patch.
data Options { command: Command }

type Command =
  | diff(Diff)      // write the patch that turns OLD into NEW, and say what it holds
  | apply(Apply)    // write NEW from OLD and each PATCH in turn; one may be - for standard input
  | invent(Invent)  // write two days' snapshots of an invented register

data Diff {
  old_file: cli.File,
  new_file: cli.File,
  patch: cli.File,
  numeric: Bool,    // the keys are whole numbers, in rising order
  no_rules: Bool,   // send every change as an edit, which is quicker
  no_layout: Bool,  // don't follow changes of columns, which an older program can't apply
}

data Apply { old_file: cli.FileOrDash, patches: Patches, new_file: cli.File }
type Patches = List<cli.FileOrDash> where it.size > 0

data Invent {
  old_file: cli.File,
  new_file: cli.File,
  people: Size = 100_000,  // how many records OLD has
  seed: Int = 1,           // the same seed gives the same register
}

Options is cli.Cli { command as "COMMAND" }
Diff is cli.Cli { old_file as "OLD", new_file as "NEW", patch as "PATCH" }
Apply is cli.Cli { old_file as "OLD", patches as "PATCH", new_file as "NEW" }
Invent is cli.Cli { old_file as "OLD", new_file as "NEW" }

table BadOperands   | message: Str {
  patch_is_snapshot | "PATCH can't be the same file as a snapshot"
  one_for_both_days | "OLD and NEW can't be the same file"
  two_from_stdin    | "OLD and PATCH can't both be standard input"
  many_from_stdin   | "only one of OLD and the patches can be standard input"
}

// NEW was probably forgotten, so that the last patch was taken for it.
data NewHoldsPatch { name: Text }

// Nothing is written to a file once the sink has begun its draft's last sync.
claim before sink.Place.write(_, _) { sink.publish never called }
claim before Disk.resize(_, _) { sink.publish never called }

// Only the sink and Stet's own saves change files.
claim never uses Disk.publish except [
  sink.publish,
  file_changes.save_by_writer,
  two_days.save_yesterday,
]

claim never uses files except [
  files.read,
  sink.save,
  sink.Sink.admit,
  sink.Place.write,
  sink.fill_scratch,
  scratch.create,
  two_days.save,
]

fn run_diff(options: Diff) {
  // However the patch was made, it's only saved if each of its rules pays for itself.
  claim before Disk.publish(_, _, _) {
    last assemble.Assembler.finish returned totals and every entry in totals.rules { entry.pays() }
  }

  (old_path, new_path) = (options.old_file.path(), options.new_file.path())
  patch_path = options.patch.path()
  if io.is_same_file(patch_path, old_path) or io.is_same_file(patch_path, new_path) {
    fail BadOperands.patch_is_snapshot
  }

  var comparison =
    Comparison(old_path, new_path, if options.numeric { :numeric } else { :bytewise })
  column_names = comparison.column_names()
  if not options.no_layout { choose.choose_layout(edit comparison, column_names) }
  totals = if options.no_rules {
    diff.save_edits(comparison, patch_path)
  } else {
    diff.save_patch(comparison, patch_path)
  }

  print_summary(summary.describe(totals, comparison.layout, column_names))
}

// The patch has replaced the old file by now, so it's too late for the command to fail.
fn print_summary(text: Str) {
  io.write_stdout("{text}\n") catch e {
    if e.reason is not :closed | :canceled {
      _ = report(0, "the patch was saved, but its summary was lost")
    }
  }
}

// NEW may be OLD, since it's only replaced once all of it has been written and checked.
fn run_apply(options: Apply) {
  // NEW is only replaced after every patch's checksums have matched, even if it's a link.
  claim before Disk.publish(_, _, _) { apply.apply_patch returned _ }
  claim before Disk.publish(_, _, _) {
    any catch_up.apply_patches(_, patches, _, _) returned _ {
      patches.size == options.patches.size
        and every at, patch in patches { identical(patch.path, options.patches[at].path()) }
    }
  }

  claim before Disk.publish(_, _, _) {
    any would_replace_patch(_, path) returned false { identical(path, options.new_file.path()) }
  }

  (old_path, new_path) = (options.old_file.path(), options.new_file.path())
  patches = options.patches.map(given => {
    Patch {
      path: given.path(),
      name: if options.patches.size > 1 { "{given.text()}" } else { none },
    }
  })

  if Int(old_path is none) + patches.count(patch => patch.path is none) > 1 {
    fail if patches.size == 1 { BadOperands.two_from_stdin } else { BadOperands.many_from_stdin }
  }

  if patches.any(patch => patch.is_same_file(new_path)) { fail BadOperands.patch_is_snapshot }
  if would_replace_patch(old_path, new_path) {
    fail NewHoldsPatch { name: options.new_file.text() }
  }

  sink.save(new_path, (take output) => catch_up.apply_patches(old_path, patches, new_path, output))
}

// OLD is a snapshot, however it begins. A pipe or a device isn't opened, since that could block, or
// take another reader's bytes.
fn would_replace_patch(old_path: Path?, new_path: Path) -> Bool {
  if old_path is some(path) and io.is_same_file(path, new_path) { return false }
  stat = io.stat(new_path) else return false
  stat.kind is :file and stat.size > 0 and format.begins_as_patch(io.open(new_path))
}

fn run_invent(options: Invent) {
  (old_path, new_path) = (options.old_file.path(), options.new_file.path())

  // Unlike `io.is_same_file`, this works for a file that doesn't exist yet.
  if not sink.is_null(new_path)
      and io.is_within(old_path, new_path)
      and io.is_within(new_path, old_path) {
    fail BadOperands.one_for_both_days
  }

  two_days.save(Population { people: options.people, seed: options.seed }, old_path, new_path)
}

fn run(command: Command) {
  match command {
    :diff(options) => run_diff(options)
    :apply(options) => run_apply(options)
    :invent(options) => run_invent(options)
  }
}

// A signal ends the program this long after it came, even if that leaves a draft. Cleaning up takes
// far less, unless the disk has hung.
const grace = 1m

// A signal cancels the command, which then fails at its next wait, and so removes its drafts.
fn run_until_stopped(command: Command) {
  (_, received) = sockets.until_signal([:int, :term, :hup], grace, () => {
    run(command) catch failure {
      // After a signal, input that was cut short isn't a wrong snapshot or a damaged patch.
      if tasks.sleep(0s) is :woke { fail failure }
    }
  })

  if received is some(signal) { Signals.exit_with_signal(signal) }
}

fn report(exit_code: u8, message: Str) -> u8 {
  io.report(exit_code, "regdelta: {system.unquoted_line(message)}")
}

fn main() -> u8 {
  options = cli.read<Options>("regdelta") catch e { return cli.report(e) }
  run_until_stopped(options.command) catch failure {
    return match failure {
      sorting.Unsorted(e) => report(1, e.message())
      catch_up.Refused(e) => report(1, e.message())
      BadOperands(e) => report(2, e.message)
      NewHoldsPatch(e) => report(2, "{e.name}: it holds a patch, so it can't be NEW")
      Replaced(e) => report(2, e.message())
      io.Error(e) => report(2, e.unquoted())
    }
  }

  0
}
