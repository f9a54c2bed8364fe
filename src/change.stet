// The ways in which a rule can change a field.
import io
import leb128
import ./input { Input }
import ./wire {
  DamagedPatch, number_bytes, put_bytes, put_number, read_bytes, read_number, string_bytes,
}

// Numbers have up to 18 digits, so that their sums and differences fit in an Int.
const max_number = 999_999_999_999_999_999

type Number = Int where -max_number <= it <= max_number
pub type Amount = Int where -2 * max_number <= it <= 2 * max_number

pub type Change = set(List<u8>) | replace_prefix(from: List<u8>, to: List<u8>) | add(Amount)

// What the change makes of a value, as FORMAT.md has it, or none if it doesn't fit.
pub spec fn Change.applied(self, value: [u8]) -> List<u8>? {
  match self {
    :set(new_value) => new_value
    :replace_prefix(from, to) => if from.is_prefix_of(value) {
      to + value[from.size..]
    } else {
      none
    }
    :add(amount) => signed_decimal((try number_in(value)) + amount)
  }
}

spec fn number_in(value: [u8]) -> Int? {
  number = try parsed_int(value)
  if -max_number <= number <= max_number and value == signed_decimal(number) {
    number
  } else {
    none
  }
}

// Appends what `value` becomes. Returns false, and appends nothing, if the change doesn't fit it.
pub fn Change.rewrite(self, value: [u8], edit out: List<u8>) -> Bool {
  claim result == (@applied(value) is not none) and out == old out + (@applied(value) else [])

  match self {
    :set(new_value) => out.extend(new_value)
    :replace_prefix(from, to) => {
      rest = value.strip_prefix(from) else return false
      out.extend(to)
      out.extend(rest)
    }
    :add(amount) => {
      number = parse_number(value) else return false
      out.extend_number(number + amount, 10)
    }
  }

  true
}

// Whether the change would make something else of `value`.
pub fn Change.alters(self, value: [u8]) -> Bool {
  claim result == (@applied(value) is some(new_value) and new_value != value)

  match self {
    :set(new_value) => value != new_value
    :replace_prefix(from, to) => value.starts_with(from) and from != to
    :add(amount) => amount != 0 and parse_number(value) is not none
  }
}

// Accepts a number only as `rewrite` would write it, so 007 is a code and not a number.
fn parse_number(value: [u8]) -> Number? {
  claim if result is some(number) { number_in(value) == number } else { number_in(value) is none }

  digits = value.strip_prefix("-") else value
  proof one_decimal(digits)
  if digits.starts_with("0") and value.size > 1 { return none }
  magnitude = try digits.parse_digits(10)
  Number.of(if digits.size < value.size { -magnitude } else { magnitude })
}

// Visits changes that would turn one value into the other, and whose strings have at most
// `max_size` bytes.
pub inline fn each_change(old_value: [u8], new_value: [u8], max_size: Size, visit: fn(Change)) {
  if new_value.size <= max_size { visit(exact(:set(new_value), old_value, new_value)) }

  kept = old_value.common_suffix(new_value).size
  if kept > 0 and max(old_value.size, new_value.size) - kept <= max_size {
    (from, to) = (old_value[..old_value.size - kept], new_value[..new_value.size - kept])
    visit(exact(:replace_prefix(from, to), old_value, new_value))
  }

  if parse_number(old_value) is some(old_number) and parse_number(new_value) is some(new_number) {
    visit(exact(:add(new_number - old_number), old_value, new_value))
  }
}

// The encoder sends no edit where a rule has such a change, without trying it on the field.
inline fn exact(take change: Change, old_value: [u8], new_value: [u8]) -> Change {
  proved require change.applied(old_value) == new_value

  change
}

// Gives each distinct change to a column a label, counting from 1.
pub type ChangeIndex { labels: Map<(Int, Change), u64> = Map() }

pub fn ChangeIndex.new() -> ChangeIndex { ChangeIndex {} }

pub fn ChangeIndex.add(edit self, column: Int, change: Change) -> u64 {
  @labels.get_or_insert((column, change), u64(@labels.size + 1))
}

// Returns 0 for a change that wasn't added.
pub fn ChangeIndex.label_of(self, column: Int, change: Change) -> u64 {
  @labels.get((column, change)) else 0
}

// A change begins with its kind, which is never 0, so that a 0 can end a list of rules.
pub spec fn Change.bytes(self) -> List<u8> {
  match self {
    :set(new_value) => number_bytes(1) + string_bytes(new_value)
    :replace_prefix(from, to) => number_bytes(2) + string_bytes(from) + string_bytes(to)
    :add(amount) =>
      number_bytes(3) + number_bytes(if amount < 0 { -2 * amount - 1 } else { 2 * amount })
  }
}

pub fn Change.put(self, edit out: List<u8>) {
  claim out == old out + @bytes()

  match self {
    :set(new_value) => {
      put_number(edit out, 1)
      put_bytes(edit out, new_value)
    }
    :replace_prefix(from, to) => {
      put_number(edit out, 2)
      put_bytes(edit out, from)
      put_bytes(edit out, to)
    }
    :add(amount) => {
      put_number(edit out, 3)
      leb128.put_zigzag(edit out, amount)
    }
  }
}

pub fn read_change(edit patch: Input) -> Change? {
  claim patch.seen.follows(old patch.seen)
  claim every whole: List<u8> {
    every change: Change {
      if patch.came_to(old patch, whole, change.bytes()) {
        fails io.Error
          or (succeeds and result == change and patch.went_past(old patch, change.bytes()))
      }
    }
  }

  claim every whole: List<u8> {
    if patch.came_to(old patch, whole, number_bytes(0)) {
      fails io.Error
        or (succeeds and result is none and patch.went_past(old patch, number_bytes(0)))
    }
  }

  match read_number(edit patch) {
    0 => none
    1 => :set(read_bytes(edit patch))
    2 => :replace_prefix(read_bytes(edit patch), read_bytes(edit patch))
    3 => :add(Amount.of(leb128.from_zigzag(u64(read_number(edit patch)))) else fail DamagedPatch {})
    else => fail DamagedPatch {}
  }
}
