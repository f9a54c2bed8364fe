// The ways in which a rule can change a field.
import ./input { Input }
import ./wire { DamagedPatch, put_bytes, put_number, read_bytes, read_number }

pub type Change = set(List<u8>)

// Appends what `value` becomes. Returns false, and appends nothing, if the change doesn't fit it.
pub fn Change.rewrite(self, _value: [u8], edit out: List<u8>) -> Bool {
  match self {
    :set(new_value) => out.extend(new_value)
  }

  true
}

// A change begins with its kind, which is never 0, so that a 0 can end a list of rules.
pub fn Change.put(self, edit out: List<u8>) {
  match self {
    :set(new_value) => {
      put_number(edit out, 1)
      put_bytes(edit out, new_value)
    }
  }
}

pub fn read_change(edit patch: Input) -> Change? {
  match read_number(edit patch) {
    0 => none
    1 => :set(read_bytes(edit patch))
    else => fail DamagedPatch {}
  }
}

// Visits changes that would turn one value into the other, and hold at most `max_size` bytes.
pub inline fn each_change(_old_value: [u8], new_value: [u8], max_size: Size, visit: fn(Change)) {
  if new_value.size <= max_size { visit(:set(new_value)) }
}
