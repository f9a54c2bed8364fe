// Saves both days of an invented register, so that neither file is replaced until both are on the
// disk.
import file_changes { Writer }
import io
import tasks
import ./invent { Day }
import ./outputs { Outputs }
import ./sink

pub data Population { people: Size, seed: Int }

// If it fails after it has replaced either file, the failure is `Replaced`.
pub fn save(population: Population, old_path: Path, new_path: Path) {
  var outputs = Outputs()
  save_both_days(population, old_path, new_path, edit outputs) catch io.Error(cause) {
    outputs.fail_with(cause)
  }
}

// One save is inside the other.
fn save_both_days(population: Population, old_path: Path, new_path: Path, edit outputs: Outputs) {
  claim before save_yesterday(_, _, _) { sink.is_null(new_path) or Writer.sync returned _ }
  claim before Writer.add(_, _) { Writer.sync never called }

  if sink.is_null(new_path) { return save_yesterday(population, old_path, edit outputs) }
  file_changes.save_by_writer(new_path, (edit writer) => {
    write_day(:today, population, bytes => writer.add(bytes))
    writer.sync()
    save_yesterday(population, old_path, edit outputs)
    outputs.add(new_path)
  })
}

// This is public only so that main's claims can name it.
pub fn save_yesterday(population: Population, path: Path, edit outputs: Outputs) {
  io.save_with(path, add => {
    write_day(:yesterday, population, add)
    outputs.add(path)
  })
}

// A signal is only noticed at a wait. The other commands wait whenever they read.
fn write_day(day: Day, population: Population, add: fn([u8]) fails io.Error) {
  invent.write_snapshot(day, population.people, population.seed, bytes => {
    if not tasks.yield_now() { fail io.Error { path: "the register", reason: :canceled } }
    add(bytes)
  })
}
