// The ways in which a rule can change a field.
import io
import leb128
import ./amount { Amount, Decimals, Number, max_number }
import ./input { Input }
import ./wire {
  DamagedPatch, number_bytes, put_bytes, put_number, read_bytes, read_number, string_bytes,
}

pub type Raise = Int where -2 * max_number <= it <= 2 * max_number

pub type Change =
  | set(List<u8>)
  | replace_prefix(from: List<u8>, to: List<u8>)
  | add(Raise)                            // to a bare whole number
  | add_units(decimals: Decimals, Raise)  // to an amount with that many decimals

// What the change makes of a value, as FORMAT.md has it, or none if it doesn't fit.
pub spec fn Change.applied(self, value: [u8]) -> List<u8>? {
  match self {
    :set(new_value) => new_value
    :replace_prefix(from, to) => if from.is_prefix_of(value) {
      to + value[from.size..]
    } else {
      none
    }
    :add(raise) => signed_decimal((try number_in(value)) + raise)
    :add_units(decimals, raise) => {
      amount = try amount_in(value)
      if amount.notation.decimals == decimals {
        amount.notation.text(amount.units + raise)
      } else {
        none
      }
    }
  }
}

// `Amount.parse` is proved to accept just what `Notation.text` gives. No real value is too long for
// it.
spec fn amount_in(value: [u8]) -> Amount? {
  if value.size <= Size.max_items() { Amount.parse(value) } else { none }
}

spec fn number_in(value: [u8]) -> Int? {
  number = try parsed_int(value)
  if -max_number <= number <= max_number and value == signed_decimal(number) {
    number
  } else {
    none
  }
}

// Appends what `value` becomes. Returns false, and appends nothing, if the change doesn't fit it.
pub fn Change.rewrite(self, value: [u8], edit out: List<u8>) -> Bool {
  claim result == (@applied(value) is not none) and out == old out + (@applied(value) else [])

  match self {
    :set(new_value) => out.extend(new_value)
    :replace_prefix(from, to) => {
      rest = value.strip_prefix(from) else return false
      out.extend(to)
      out.extend(rest)
    }
    :add(raise) => {
      number = parse_number(value) else return false
      out.extend_number(number + raise, 10)
    }
    :add_units(decimals, raise) => {
      amount = Amount.parse(value) else return false
      if amount.notation.decimals != decimals { return false }
      amount.notation.write(amount.units + raise, edit out)
    }
  }

  true
}

// Whether the change would make something else of `value`.
pub fn Change.alters(self, value: [u8]) -> Bool {
  claim result == (@applied(value) is some(new_value) and new_value != value)

  match self {
    :set(new_value) => value != new_value
    :replace_prefix(from, to) => value.starts_with(from) and from != to
    :add(raise) => raise != 0 and parse_number(value) is not none
    :add_units(decimals, raise) => raise != 0 and Amount.parse(value)?.notation.decimals == decimals
  }
}

// Its number in FORMAT.md.
pub fn Change.kind(self) -> Int {
  match self {
    :set(_) => 1
    :replace_prefix(_, _) => 2
    :add(_) => 3
    :add_units(_, _) => 4
  }
}

// A raise with no decimals fits bare numbers as well as quoted ones. This returns the change that
// `each_change` offers for those, which is a byte shorter, and which older programs can apply.
pub fn Change.bare_form(self) -> Change? {
  if self is :add_units(0, raise) { :add(raise) } else { none }
}

// Accepts a number only as `rewrite` would write it, so 007 is a code and not a number.
fn parse_number(value: [u8]) -> Number? {
  claim if result is some(number) { number_in(value) == number } else { number_in(value) is none }

  digits = value.strip_prefix("-") else value
  proof one_decimal(digits)
  if digits.starts_with("0") and value.size > 1 { return none }
  magnitude = try digits.parse_digits(10)
  Number.of(if digits.size < value.size { -magnitude } else { magnitude })
}

// Visits changes that would turn one value into the other, and whose strings have at most
// `max_size` bytes.
pub inline fn each_change(old_value: [u8], new_value: [u8], max_size: Size, visit: fn(Change)) {
  if new_value.size <= max_size { visit(exact(:set(new_value), old_value, new_value)) }

  kept = old_value.common_suffix(new_value).size
  if kept > 0 and max(old_value.size, new_value.size) - kept <= max_size {
    (from, to) = (old_value[..old_value.size - kept], new_value[..new_value.size - kept])
    visit(exact(:replace_prefix(from, to), old_value, new_value))
  }

  if parse_number(old_value) is some(old_number) and parse_number(new_value) is some(new_number) {
    visit(exact(:add(new_number - old_number), old_value, new_value))
  } else if Amount.parse(old_value) is some(before)
      and Amount.parse(new_value) is some(after)
      and before.notation == after.notation {
    raise = after.units - before.units
    visit(exact(:add_units(before.notation.decimals, raise), old_value, new_value))
  }
}

// The encoder sends no edit where a rule has such a change, without trying it on the field.
inline fn exact(take change: Change, old_value: [u8], new_value: [u8]) -> Change {
  proved require change.applied(old_value) == new_value

  change
}

// Gives each distinct change to a column a label, counting from 1.
pub type ChangeIndex { labels: Map<(Int, Change), u64> = Map() }

pub fn ChangeIndex.new() -> ChangeIndex { ChangeIndex {} }

pub fn ChangeIndex.add(edit self, column: Int, change: Change) -> u64 {
  @labels.get_or_insert((column, change), u64(@labels.size + 1))
}

// Returns 0 for a change that wasn't added.
pub fn ChangeIndex.label_of(self, column: Int, change: Change) -> u64 {
  @labels.get((column, change)) else 0
}

// A change begins with its kind, which is never 0, so that a 0 can end a list of rules.
pub spec fn Change.bytes(self) -> List<u8> {
  match self {
    :set(new_value) => number_bytes(1) + string_bytes(new_value)
    :replace_prefix(from, to) => number_bytes(2) + string_bytes(from) + string_bytes(to)
    :add(raise) => number_bytes(3) + raise_bytes(raise)
    :add_units(decimals, raise) => number_bytes(4) + number_bytes(decimals) + raise_bytes(raise)
  }
}

spec fn raise_bytes(raise: Raise) -> List<u8> {
  number_bytes(if raise < 0 { -2 * raise - 1 } else { 2 * raise })
}

pub fn Change.put(self, edit out: List<u8>) {
  claim out == old out + @bytes()

  match self {
    :set(new_value) => {
      put_number(edit out, 1)
      put_bytes(edit out, new_value)
    }
    :replace_prefix(from, to) => {
      put_number(edit out, 2)
      put_bytes(edit out, from)
      put_bytes(edit out, to)
    }
    :add(raise) => {
      put_number(edit out, 3)
      put_raise(edit out, raise)
    }
    :add_units(decimals, raise) => {
      put_number(edit out, 4)
      put_number(edit out, decimals)
      put_raise(edit out, raise)
    }
  }
}

pub fn Change.size(self) -> Int {
  var bytes = List<u8>()
  @put(edit bytes)
  bytes.size
}

fn put_raise(edit out: List<u8>, raise: Raise) {
  claim out == old out + raise_bytes(raise)

  leb128.put_zigzag(edit out, raise)
}

pub fn read_change(edit patch: Input) -> Change? {
  claim patch.seen.follows(old patch.seen)
  claim every whole: List<u8> {
    every change: Change {
      if patch.came_to(old patch, whole, change.bytes()) {
        fails io.Error
          or (succeeds and result == change and patch.went_past(old patch, change.bytes()))
      }
    }
  }

  claim every whole: List<u8> {
    if patch.came_to(old patch, whole, number_bytes(0)) {
      fails io.Error
        or (succeeds and result is none and patch.went_past(old patch, number_bytes(0)))
    }
  }

  match read_number(edit patch) {
    0 => none
    1 => :set(read_bytes(edit patch))
    2 => :replace_prefix(read_bytes(edit patch), read_bytes(edit patch))
    3 => :add(read_raise(edit patch))
    4 => {
      decimals = Decimals.of(read_number(edit patch)) else fail DamagedPatch {}
      :add_units(decimals, read_raise(edit patch))
    }
    else => fail DamagedPatch {}
  }
}

fn read_raise(edit patch: Input) -> Raise {
  claim patch.seen.follows(old patch.seen)
  claim every whole: List<u8> {
    every raise: Raise {
      if patch.came_to(old patch, whole, raise_bytes(raise)) {
        fails io.Error
          or (succeeds and result == raise and patch.went_past(old patch, raise_bytes(raise)))
      }
    }
  }

  Raise.of(leb128.from_zigzag(u64(read_number(edit patch)))) else fail DamagedPatch {}
}
