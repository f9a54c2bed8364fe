// Helpers for tests that have a fake disk.
import io
import ./input { Input }
import ./records { Snapshot }

pub fn input_of(name: Str, bytes: [u8]) -> Input {
  io.save("./{name}", bytes, durable: false)
  Input(io.reader("./{name}"))
}

pub fn snapshot_of(name: Str, bytes: [u8]) -> Snapshot { Snapshot(input_of(name, bytes), :comma) }
