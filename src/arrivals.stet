// Codes each arrival by the fields in which it differs from the one before.
import io
import ./delta { Recipe, put_delta, read_delta }
import ./input { Input }
import ./records { Ending, Record, Separator }
import ./wire { number_bytes, put_number, read_number }

pub type Arrivals { latest: List<List<u8>> = [], literals: List<u8> = [] }

pub fn Arrivals.new() -> Arrivals { Arrivals {} }

// The writer and the reader each keep their own `latest`, and these claims keep the two in step.
spec fn base_of(latest: [List<u8>], column: Int) -> List<u8> { latest.get(column) else [] }

spec fn is_delta(bytes: [u8], base: [u8], value: [u8]) -> Bool {
  any recipe: Recipe { bytes == recipe.bytes() and recipe.turns(base, value) }
}

spec data Field { value: List<u8>, delta: List<u8> }

spec fn are_coded_from(latest: [List<u8>], fields: [Field]) -> Bool {
  every column, field in fields { is_delta(field.delta, base_of(latest, column), field.value) }
}

spec fn latest_after(latest: [List<u8>], fields: [Field]) -> List<List<u8>> {
  fields.map(field => field.value) + latest[min(fields.size, latest.size)..]
}

spec fn deltas_of(fields: [Field]) -> List<u8> { fields.flat_map(field => field.delta) }

spec fn head_bytes(field_count: Int, ending: Ending) -> List<u8> {
  number_bytes(3 * (field_count - 1) + Int(ending))
}

spec fn joined(fields: [Field], separator: Separator) -> List<u8> {
  last = fields.last() else return []
  if fields.size == 1 { return last.value }
  joined(fields[..fields.size - 1], separator) + [separator.byte] + last.value
}

pub fn Arrivals.put(edit self, edit out: List<u8>, record: Record) {
  claim any fields: List<Field> {
    fields.size == record.field_count()
      and (every column, field in fields { field.value == record.field(column) })
      and are_coded_from(old @latest, fields)
      and @latest == latest_after(old @latest, fields)
      and out == old out + head_bytes(fields.size, record.shape().ending) + deltas_of(fields)
  }

  put_number(edit out, 3 * (record.field_count() - 1) + Int(record.shape().ending))
  spec head = out
  spec var done: List<Field> = []
  for column in 0..record.field_count() {
    invariant done.size == column and out == head + deltas_of(done)
    invariant every at, field in done { field.value == record.field(at) }
    invariant are_coded_from(old @latest, done) and @latest == latest_after(old @latest, done)

    @latest.grow_to(column + 1, [])
    spec start = out.size
    put_delta(edit out, @latest[column], record.field(column))
    @remember(column, record.field(column))
    spec done += [Field { value: record.field(column), delta: out[start..] }]
  }
}

// Reads an arrival, and appends its line to `out`.
pub fn Arrivals.read(edit self, edit patch: Input, separator: Separator, edit out: List<u8>) {
  claim patch.seen.follows(old patch.seen)
  claim every whole: List<u8> {
    every fields: List<Field> {
      every ending: Ending {
        bytes = head_bytes(fields.size, ending) + deltas_of(fields)
        if 0 < fields.size <= Size.largest()
            and are_coded_from(old @latest, fields)
            and patch.came_to(old patch, whole, bytes) {
          fails io.Error
            or (succeeds
              and out == old out + joined(fields, separator) + ending.bytes.bytes
              and @latest == latest_after(old @latest, fields)
              and patch.went_past(old patch, bytes))
        }
      }
    }
  }

  number = read_number(edit patch)
  @read_fields(edit patch, number / 3 + 1, separator, edit out)
  out.extend(Ending.all[number % 3].bytes)
}

fn Arrivals.read_fields(
  edit self,
  edit patch: Input,
  count: Int,
  separator: Separator,
  edit out: List<u8>,
) {
  claim patch.seen.follows(old patch.seen)
  claim every whole: List<u8> {
    every fields: List<Field> {
      if fields.size == count
          and are_coded_from(old @latest, fields)
          and patch.came_to(old patch, whole, deltas_of(fields)) {
        fails io.Error
          or (succeeds
            and out == old out + joined(fields, separator)
            and @latest == latest_after(old @latest, fields)
            and patch.went_past(old patch, deltas_of(fields)))
      }
    }
  }

  for column in 0..count {
    invariant patch.seen.follows(old patch.seen)
    invariant every whole: List<u8> {
      every fields: List<Field> {
        if fields.size == count
            and are_coded_from(old @latest, fields)
            and patch.came_to(old patch, whole, deltas_of(fields)) {
          out == old out + joined(fields[..column], separator)
            and @latest == latest_after(old @latest, fields[..column])
            and patch.went_past(old patch, deltas_of(fields[..column]))
        }
      }
    }

    prove every fields: List<Field> {
      if fields.size == count {
        fields[..column + 1][..column] == fields[..column]
          and deltas_of(fields[..column + 1]) == deltas_of(fields[..column]) + fields[column].delta
          and deltas_of(fields[..column + 1]).is_prefix_of(deltas_of(fields))
      }
    }

    if column > 0 { out.push(separator.byte) }
    @read_field(edit patch, column, edit out)
  }
}

fn Arrivals.read_field(edit self, edit patch: Input, column: Int, edit out: List<u8>) {
  claim patch.seen.follows(old patch.seen)
  claim every whole: List<u8> {
    every field: Field {
      if column <= old @latest.size
          and is_delta(field.delta, base_of(old @latest, column), field.value)
          and patch.came_to(old patch, whole, field.delta) {
        fails io.Error
          or (succeeds
            and out == old out + field.value
            and @latest
              == (old @latest)[..column]
                + [field.value]
                + (old @latest)[min(column + 1, old @latest.size)..]
            and patch.went_past(old patch, field.delta))
      }
    }
  }

  @latest.grow_to(column + 1, [])
  start = out.size
  @literals.clear()
  delta = read_delta(edit patch, edit @literals)
  delta.apply(@latest[column], @literals, edit out)
  @remember(column, out[start..])
}

fn Arrivals.remember(edit self, column: Int, value: [u8]) {
  @latest[column].clear()
  @latest[column].extend(value)
}
