// The regdelta command, which reads the arguments, opens the files and reports failures.
import cli
import io
import system
import ./invent

// Sends the changes between two snapshots of a register as a small patch.
data Options { command: Command }

type Command =
  | invent(Invent)  // write two days' snapshots of an invented register

data Invent {
  old_file: cli.File,
  new_file: cli.File,
  people: Size = 100_000,  // how many records OLD has
  seed: Int = 1,           // the same seed gives the same register
}

Options is cli.Cli { command as "COMMAND" }
Invent is cli.Cli { old_file as "OLD", new_file as "NEW" }

fn run_invent(options: Invent) {
  io.save_with(options.old_file.path(), add => {
    invent.write_snapshot(:yesterday, options.people, options.seed, add)
  })

  io.save_with(options.new_file.path(), add => {
    invent.write_snapshot(:today, options.people, options.seed, add)
  })
}

fn run(command: Command) {
  match command {
    :invent(options) => run_invent(options)
  }
}

fn report(exit_code: u8, message: Str) -> u8 {
  io.report(exit_code, "regdelta: {system.unquoted_line(message)}")
}

fn main() -> u8 {
  options = cli.read<Options>("regdelta") catch e { return cli.report(e) }
  run(options.command) catch e { return report(2, e.unquoted()) }
  0
}
