// Codes a field's value as its difference from a base value that the reader already has.
import io
import ./input { Input }
import ./wire { number_bytes, number_size, put_number, read_number }

// The patch doesn't fit the data that it's being applied to.
pub data Mismatch {}

// A count takes a byte, so sharing fewer bytes than this saves nothing.
const min_shared = 2

// Returns how many bytes at the front of `base`, and how many at its back, `value` can reuse.
fn shared_ends(base: [u8], value: [u8]) -> (Size, Size) {
  // Those two ends, with the rest of `value` between them, are exactly `value`.
  claim result.0 + result.1 <= min(base.size, value.size)
  claim base[..result.0] + value[result.0..value.size - result.1] + base[base.size - result.1..]
    == value

  prefix = base.common_prefix(value).size
  front = if prefix >= min_shared { prefix } else { 0 }
  suffix = base[front..].common_suffix(value[front..]).size
  (front, if suffix >= min_shared { suffix } else { 0 })
}

// A delta as FORMAT.md describes it. Only claims use this.
pub type Recipe = keep | splice(front: Size, middle: List<u8>, back: Size)

pub spec fn Recipe.bytes(self) -> List<u8> {
  :splice(front, middle, back) = self else return number_bytes(0)
  number_bytes(1 + 4 * middle.size + 2 * Int(front > 0) + Int(back > 0))
    + count_bytes(front)
    + count_bytes(back)
    + middle
}

spec fn count_bytes(count: Int) -> List<u8> {
  if count > 0 { number_bytes(count) } else { [] }
}

pub spec fn Recipe.turns(self, base: [u8], value: [u8]) -> Bool {
  :splice(front, middle, back) = self else return value == base
  front + back <= base.size and value == base[..front] + middle + base[base.size - back..]
}

pub fn put_delta(edit out: List<u8>, base: [u8], value: [u8]) {
  claim any recipe: Recipe {
    out == old out + recipe.bytes() and recipe.turns(base, value)
  }

  claim out.size == old out.size + delta_size(base, value)

  if value == base {
    prove Recipe.keep.turns(base, value) and Recipe.keep.bytes() == number_bytes(0)
    put_number(edit out, 0)
    return
  }

  (front, back) = shared_ends(base, value)
  middle = value[front..value.size - back]
  put_number(edit out, 1 + 4 * middle.size + 2 * Int(front > 0) + Int(back > 0))
  if front > 0 { put_number(edit out, front) }
  if back > 0 { put_number(edit out, back) }
  out.extend(middle)
  spec written = Recipe.splice(front, middle, back)
  prove out == old out + written.bytes() and written.turns(base, value)
}

// Returns how many bytes `put_delta` would add.
pub fn delta_size(base: [u8], value: [u8]) -> Int {
  if value == base { return 1 }
  (front, back) = shared_ends(base, value)
  middle = value.size - front - back
  counts = (if front > 0 { number_size(front) } else { 0 })
    + (if back > 0 { number_size(back) } else { 0 })
  number_size(1 + 4 * middle + 2 * Int(front > 0) + Int(back > 0)) + counts + middle
}

// A delta that has been read. The bytes between the two ends are `literals[start..stop]`.
pub type Delta = keep | splice(front: Int, back: Int, start: Size, stop: Size)

spec fn Delta.stands_for(self, recipe: Recipe, literals: [u8]) -> Bool {
  :splice(front, back, start, stop) = self else return recipe is :keep
  recipe is :splice(its_front, middle, its_back)
    and (front, back) == (its_front, its_back)
    and start <= stop <= literals.size
    and literals[start..stop] == middle
}

// Reads a delta, and appends the bytes that it holds to `literals`.
pub fn read_delta(edit patch: Input, edit literals: List<u8>) -> Delta {
  claim patch.seen.follows(old patch.seen)
  claim every whole: List<u8> {
    every recipe: Recipe {
      if patch.came_to(old patch, whole, recipe.bytes()) {
        fails io.Error
          or (succeeds
            and result.stands_for(recipe, literals)
            and (old literals).is_prefix_of(literals)
            and patch.went_past(old patch, recipe.bytes()))
      }
    }
  }

  head = read_number(edit patch)
  if head == 0 { return :keep }
  code = head - 1
  front = if code & 2 != 0 { read_number(edit patch) } else { 0 }
  back = if code & 1 != 0 { read_number(edit patch) } else { 0 }
  start = literals.size
  wire.read_exactly(edit patch, code / 4, edit literals)
  :splice(front, back, start, literals.size)
}

// Appends the value that the delta stands for.
pub fn Delta.apply(self, base: [u8], literals: [u8], edit out: List<u8>) {
  claim every recipe: Recipe {
    every value: List<u8> {
      if @stands_for(recipe, literals) and recipe.turns(base, value) {
        succeeds and out == old out + value
      }
    }
  }

  match self {
    :keep => out.extend(base)
    :splice(front, back, start, stop) => {
      if front > base.size - back { fail Mismatch {} }
      out.extend(base[..front])
      out.extend(literals[start..stop])
      out.extend(base[base.size - back..])
    }
  }
}

// This is here for its claim: wherever a patch has what `put_delta` wrote, reading that and
// applying it to the same base gives the same value.
pub fn round_trip(base: [u8], value: [u8], edit written: List<u8>, edit patch: Input) -> List<u8> {
  claim every whole: List<u8> {
    if patch.came_to(old patch, whole, written) {
      fails io.Error or (succeeds and result == value and patch.went_past(old patch, written))
    }
  }

  written.clear()
  put_delta(edit written, base, value)
  var literals = List<u8>(), out = List<u8>()
  delta = read_delta(edit patch, edit literals)
  delta.apply(base, literals, edit out)
  out
}
